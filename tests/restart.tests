// Restarts, crashes and changes of limits.

import quotas { Conflict, Damaged, Keeper, Limit, Lowering, Receipt, Weight }
import ./helpers { spend }
import ./payment_helpers { Cap, Caps, clock_time, keys_of, limit_of, new_keeper, pay }

fn restart(keeper: Keeper<Cap>, caps: Caps = Caps {}) -> Keeper<Cap> {
  Keeper.restore(keeper.save(), limit_of(_, caps), [], [])
}

test "spending and receipts outlive a restart" {
  var before = new_keeper()
  _ = pay(edit before, "ann", 300, clock_time(12, 0))
  stored = pay(edit before, "bo", 450, clock_time(12, 5)).to_bytes()

  var keeper = restart(before)
  expect keeper.clock == clock_time(12, 5)
  expect keeper.remaining(:all, clock_time(12, 10)) == 450
  expect keeper.admit(keys_of("ann"), 300, clock_time(12, 10)) == :retry_at(clock_time(13, 0))
  expect pay(edit keeper, "cy", 100, clock_time(12, 10)).id == 2

  bo = Receipt<Cap>.from_bytes(stored)
  expect keeper.refund(bo) and not keeper.refund(bo)
  expect keeper.remaining(:all, clock_time(12, 10)) == 800
}

test "the clock and the numbers outlive a restart when nothing else does" {
  var before = new_keeper()
  ann = pay(edit before, "ann", 300, clock_time(12, 0))
  expect before.refund(ann)
  before.sweep(clock_time(15, 0))

  var keeper = restart(before)
  expect keeper.key_count() == 0 and not keeper.refund(ann)
  next = pay(edit keeper, "ann", 500, clock_time(12, 0))
  expect next.at == clock_time(15, 0) and next.id == 1
}

test "a new keeper is still new after a restart" {
  var keeper = restart(new_keeper())
  expect keeper.clock == new_keeper().clock
  expect pay(edit keeper, "ann", 500, clock_time(12, 0)).id == 0
}

test "a restore keeps a clock that's far in the future" {
  var keeper = new_keeper()
  keeper.sweep(clock_time(1_000_000, 0))
  expect restart(keeper).earliest_fit(keys_of("ann"), 1, clock_time(12, 0))
    == clock_time(1_000_000, 0)
}

test "a lower capacity forgives nothing" {
  var before = new_keeper()
  _ = pay(edit before, "ann", 200, clock_time(12, 0))
  second = pay(edit before, "ann", 200, clock_time(12, 10))
  _ = pay(edit before, "ann", 100, clock_time(12, 20))

  var keeper = restart(before, Caps { card: Limit { capacity: 250, window: 1h } })
  ann = keys_of("ann")
  now = clock_time(12, 30)
  expect keeper.remaining(:card("ann"), now) == 0
  expect keeper.admit(ann, 0, now) is :admitted(_)
  expect keeper.admit(ann, 251, now) == :never_fits
  expect keeper.admit(ann, 100, now) == :retry_at(clock_time(13, 10))
  expect keeper.refund(second)
  expect keeper.remaining(:card("ann"), now) == 0
  expect keeper.admit(ann, 100, now) == :retry_at(clock_time(13, 0))
}

test "a restored admission counts against all of its keys, by their new windows" {
  var before = new_keeper()
  first = spend(edit before, [:card("ann")], 100, clock_time(10, 0))
  second = pay(edit before, "ann", 200, clock_time(10, 30))
  _ = spend(edit before, [:card("ann")], 50, clock_time(12, 0))

  var longer = restart(before, Caps { card: Limit { capacity: 500, window: 3h } })
  expect longer.remaining(:card("ann"), clock_time(12, 0)) == 250
  expect not longer.refund(first)

  var shorter = restart(before, Caps { all: Limit { capacity: 1200, window: 1h } })
  expect keys_of("ann").map(key => shorter.remaining(key, clock_time(12, 0))) == [450, 1200]
  expect not shorter.refund(second)
}

test "a card can be blocked and then unblocked, and lowered meanwhile" {
  var keeper = new_keeper()
  now = clock_time(12, 0)
  hold = pay(edit keeper, "ann", 300, now)

  keeper = restart(keeper, Caps { card: Limit { capacity: 0, window: 1h } })
  expect keeper.admit(keys_of("ann"), 1, now) == :never_fits
  expect keeper.lower(hold, 100) == 200

  keeper = restart(keeper)
  expect keys_of("ann").map(key => keeper.remaining(key, now)) == [400, 1100]
}

test "a window that's shortened and then put back counts all that was paid in it" {
  var keeper = new_keeper()
  _ = pay(edit keeper, "ann", 300, clock_time(12, 0))

  keeper = restart(keeper, Caps { card: Limit { capacity: 500, window: 10m } })
  now = clock_time(12, 30)
  _ = pay(edit keeper, "ann", 400, now)

  keeper = restart(keeper)
  expect keys_of("ann").map(key => keeper.remaining(key, now)) == [0, 500]
  expect keeper.admit(keys_of("ann"), 100, now) == :retry_at(clock_time(13, 0))
  expect keeper.admit(keys_of("ann"), 101, now) == :retry_at(clock_time(13, 30))
}

test "a save holds no limits, and nothing that has expired or been refunded" {
  var busy = new_keeper()
  var quiet = Keeper<Cap>.new(limit_of(_, Caps { card: Limit { capacity: 7, window: 1m } }))
  _ = pay(edit busy, "ann", 300, clock_time(12, 0))
  expect busy.refund(pay(edit busy, "bo", 450, clock_time(35, 0)))
  for _ in 0..2 { _ = pay(edit quiet, "ann", 0, clock_time(12, 0)) }

  _ = pay(edit busy, "cy", 5, clock_time(36, 0))
  _ = pay(edit quiet, "cy", 5, clock_time(36, 0))
  expect busy.save() == quiet.save()
}

test "a lowered admission outlives a restart, and still goes by its own receipt" {
  var before = new_keeper(), other = new_keeper()
  hold = pay(edit before, "ann", 300, clock_time(12, 0))
  _ = pay(edit before, "bo", 450, clock_time(12, 5))
  expect before.lower(hold, 200) == 100

  var keeper = restart(before)
  expect keys_of("ann").map(key => keeper.remaining(key, clock_time(12, 5))) == [300, 550]
  expect not keeper.refund(pay(edit other, "ann", 200, clock_time(12, 0)))
  expect keeper.lower(hold, 200) == 0 and keeper.lower(hold, 50) == 150

  keeper = restart(keeper)
  expect keeper.refund(hold)
  expect keys_of("ann").map(key => keeper.remaining(key, clock_time(12, 5))) == [500, 750]
}

test "a longer window brings an admission back at its lowered weight" {
  var before = new_keeper()
  hold = pay(edit before, "ann", 300, clock_time(10, 0))
  before.sweep(clock_time(12, 0))
  expect before.lower(hold, 100) == 200

  keeper = restart(before, Caps { card: Limit { capacity: 500, window: 3h } })
  expect keys_of("ann").map(key => keeper.remaining(key, clock_time(12, 0))) == [400, 1100]
}

// A save that holds receipt 0, and receipts 0 to 4. The first was refunded after the save.
fn crash() -> (List<u8>, List<Receipt<Cap>>) {
  var keeper = new_keeper()
  var receipts: List<Receipt<Cap>> = [pay(edit keeper, "ann", 300, clock_time(12, 0))]
  save = keeper.save()
  receipts.push(pay(edit keeper, "bo", 450, clock_time(12, 5)))
  expect keeper.refund(receipts[0])
  receipts.push(pay(edit keeper, "ann", 500, clock_time(12, 10)))
  receipts.push(pay(edit keeper, "ann", 0, clock_time(12, 15)))
  receipts.push(pay(edit keeper, "cy", 200, clock_time(12, 20)))
  (save, receipts)
}

fn restore(
  save: [u8],
  given_out: [Receipt<Cap>],
  refunded: [Receipt<Cap>],
  lowerings: [Lowering<Cap>] = [],
) -> Keeper<Cap> {
  Keeper.restore(save, limit_of(_, Caps {}), given_out, refunded, lowerings)
}

test "the receipts and refunds since a save make up for a crash" {
  (save, receipts) = crash()
  var keeper = restore(save, [4, 2, 0, 1, 2].map(id => receipts[id]), [receipts[0]])
  now = clock_time(12, 20)
  expect keeper.clock == now
  expect [Cap.card("ann"), :card("bo"), :all].map(key => keeper.remaining(key, now)) == [0, 50, 50]
  expect not keeper.refund(receipts[0])
  expect keeper.admit(keys_of("ann"), 1, now) == :retry_at(clock_time(13, 10))
  expect pay(edit keeper, "cy", 50, now).id == 5
}

test "a restore forgets a sweep since the save" {
  var keeper = new_keeper()
  ann = pay(edit keeper, "ann", 300, clock_time(12, 0))
  save = keeper.save()
  keeper.sweep(clock_time(36, 0))
  expect not keeper.refund(ann)

  keeper = restore(save, [], [])
  expect keeper.clock == clock_time(12, 0) and keeper.refund(ann)
}

test "a later receipt is charged even if it doesn't fit" {
  (save, receipts) = crash()
  var keeper = restore(save, [4, 2, 0, 1, 2].map(id => receipts[id]), [])
  expect keeper.remaining(:all, clock_time(12, 20)) == 0
  expect keeper.admit(keys_of("ann"), 1, clock_time(12, 20)) == :retry_at(clock_time(36, 0))
}

test "a refunded receipt counts as given out, and leaves no key stored" {
  (save, receipts) = crash()
  var keeper = restore(save, [], [receipts[4], receipts[0], receipts[4]])
  expect keeper.clock == clock_time(12, 20) and keeper.key_count() == 0
  expect pay(edit keeper, "cy", 500, clock_time(12, 20)).id == 5
}

fn lowering(receipt: Receipt<Cap>, final_weight: Weight) -> Lowering<Cap> {
  Lowering { receipt, final_weight }
}

test "the lowerings since a save are made again, in any order, and give nothing back twice" {
  (save, receipts) = crash()
  (ann, bo) = (receipts[0], receipts[1])
  var lowerings: List<Lowering<Cap>> = [lowering(ann, 200), lowering(bo, 400), lowering(ann, 120)]
  if each(false, true) { lowerings = lowerings.reversed() + lowerings }

  var keeper = restore(save, [bo], [], lowerings)
  expect [Cap.card("ann"), :card("bo"), :all].map(key => keeper.remaining(key, clock_time(12, 5)))
    == [380, 100, 680]
  expect keeper.lower(ann, 120) == 0 and keeper.lower(bo, 400) == 0
  expect keeper.lower(ann, 0) == 120 and keeper.lower(bo, 0) == 400
}

test "a lowered receipt counts as given out, and one that's down to 0 leaves no key stored" {
  (save, receipts) = crash()
  var keeper = restore(save, [], [], [lowering(receipts[4], 50), lowering(receipts[0], 0)])
  expect keeper.clock == clock_time(12, 20) and keeper.key_count() == 2
  expect keeper.remaining(:all, clock_time(12, 20)) == 1150
  expect pay(edit keeper, "cy", 450, clock_time(12, 20)).id == 5
}

test "a restore's lowerings never raise a weight, or undo a refund" {
  var before = new_keeper()
  ann = pay(edit before, "ann", 300, clock_time(12, 0))
  expect before.lower(ann, 100) == 200
  save = before.save()
  bo = pay(edit before, "bo", 450, clock_time(12, 5))

  lowerings = [lowering(ann, 200), lowering(bo, 451)]
  expect restore(save, [ann], [], lowerings).save() == before.save()
  expect restore(save, [], [ann, bo], lowerings).key_count() == 0
}

test "a receipt from before the save isn't charged again, even under a longer window" {
  var before = new_keeper()
  expired = spend(edit before, [:card("ann")], 100, clock_time(10, 0))
  refunded = spend(edit before, [:card("ann")], 20, clock_time(12, 0))
  expect before.refund(refunded)

  caps = Caps { card: Limit { capacity: 500, window: 3h } }
  keeper = Keeper<Cap>.restore(before.save(), limit_of(_, caps), [expired, refunded], [])
  expect keeper.remaining(:card("ann"), clock_time(12, 0)) == 500
}

// Returns another keeper's receipt for a payment of 20 by Bo.
fn foreign_receipt(id: Int, now: Moment) -> Receipt<Cap> {
  var other = new_keeper()
  for _ in 0..id { _ = spend(edit other, [], 0, now) }
  pay(edit other, "bo", 20, now)
}

test "receipts that can't have come from one keeper conflict" {
  (save, receipts) = crash()
  bo = receipts[1]
  foreign = each(foreign_receipt(1, clock_time(12, 5)), foreign_receipt(2, clock_time(12, 1)))
  expect restore(save, [bo, foreign], []) fails Conflict(conflict) and conflict.id == foreign.id
  expect restore(save, [foreign, bo, foreign], []) fails Conflict { .. }
  expect restore(save, [bo], [foreign]) fails Conflict { .. }
  expect restore(save, [], [bo, foreign]) fails Conflict { .. }
  expect restore(save, [bo], [], [lowering(foreign, 5)]) fails Conflict { .. }
}

test "a later receipt conflicts if it's dated before the save's clock, and not if it's at it" {
  (save, _) = crash()
  early = foreign_receipt(1, each(clock_time(11, 0), clock_time(12, 0) - 1us))
  expect restore(save, [early], []) fails Conflict { id: 1 }
  expect restore(save, [], [early]) fails Conflict { id: 1 }
  expect restore(save, [foreign_receipt(1, clock_time(12, 0))], [])
      .remaining(:all, clock_time(12, 0))
    == 880
}

test "another keeper's receipt that's numbered before the save changes nothing" {
  (save, receipts) = crash()
  foreign = foreign_receipt(0, each(clock_time(11, 0), clock_time(12, 0), clock_time(13, 0)))
  expect restore(save, [receipts[0], foreign], [foreign]).save() == save
  expect restore(save, [], [], [lowering(foreign, 5)]).save() == save
}

test "damage is reported before a conflict" {
  (save, _) = crash()
  expect restore(save[1..], [foreign_receipt(1, clock_time(11, 0))], []) fails Damaged {}
}
