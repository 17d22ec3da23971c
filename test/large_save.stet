// Saves and restores a keeper that holds a million payments, and checks how long that takes.

import bytes { Bytes }
import quotas { Keeper, Limit, Lowering }
import ../tests/helpers { spend }

const payment_count = 1_000_000
const card_count = 50_000
const wide_count = 100_000

type Cap = card(Text) | all

Cap is Bytes

table limit_of(cap: Cap) -> Limit {
  :card(_) => Limit { capacity: 1_000_000_000, window: 1h }
  :all     => Limit { capacity: 1_000_000_000, window: 24h }
}

fn check_restore(label: Str, original: Keeper<Cap>, keys: [Cap], restore: fn() -> Keeper<Cap>) {
  start = Clock.monotonic()
  restored = restore()
  elapsed = Clock.monotonic() - start
  Console.print("{label}: {elapsed}")
  if elapsed >= 10s { panic("that's too slow") }

  now = original.clock
  if keys.any(key => restored.remaining(key, now) != original.remaining(key, now)) {
    panic("a key's room has changed")
  }
}

fn main() {
  noon = Moment.from_seconds(1_767_268_800)
  cards = List.filled_by(wide_count, n => Cap.card("card {n}"))
  var keeper = Keeper<Cap>.new(limit_of)
  first_save = keeper.save()
  var receipts = List.filled_by(payment_count, n => {
    spend(edit keeper, [cards[n % card_count], :all], 1 + n % 500, noon + n * 3ms)
  })

  receipts.push(spend(edit keeper, cards, 1, keeper.clock))
  keys = cards + [:all]
  check_restore("save and restore", keeper, keys, () => {
    save = keeper.save()
    Console.print("the save has {save.size.with_commas()} bytes")
    Keeper.restore(save, limit_of, [], []) catch _ { panic("the save is intact") }
  })

  receipts.reverse()
  refunded = receipts.filter(receipt => receipt.id % 2 == 0)
  for receipt in refunded { _ = keeper.refund(receipt) }
  check_restore("restore from the receipts alone", keeper, keys, () => {
    Keeper.restore(first_save, limit_of, receipts, refunded) catch _ {
      panic("they're from one keeper")
    }
  })

  lowerings = receipts.map(receipt => Lowering { receipt, final_weight: receipt.weight / 2 })
  for lowering in lowerings { _ = keeper.lower(lowering.receipt, lowering.final_weight) }
  check_restore("save and restore, with each payment lowered", keeper, keys, () => {
    Keeper.restore(keeper.save(), limit_of, [], []) catch _ { panic("the save is intact") }
  })

  check_restore("restore from the lowerings alone", keeper, keys, () => {
    Keeper.restore(first_save, limit_of, [], refunded, lowerings) catch _ {
      panic("they're from one keeper")
    }
  })

  _ = spend(edit keeper, [], 0, noon + 48h)
  last_size = keeper.save().size
  Console.print("two days later, the save has {last_size} bytes")
  if last_size >= 200 { panic("that's too large") }
}
