// Laws about several calls. This file is only here for its proofs, and users can't import it.

part proofs/lowering_laws, proofs/restart_laws, proofs/crash_law

import ./charge_log { Charge, held, live, lowered, with_weight }
import ./envelope { is_damaged_copy }
import ./quotas {
  Conflict, Damaged, Decision, Keeper, Limit, Lowering, Receipt, Snapshot, Weight, admits_at_least,
  are_in_order, can_follow_on, goes_below, lists, lists_at_least, names, receipts_in, receipts_of,
}

// A call with any arguments at all: times needn't be in order, and receipts needn't be genuine.
pub type Call =
  | admit(List<Text>, Weight, Moment)
  | refund(Receipt<Text>)
  | lower(Receipt<Text>, Weight)
  | sweep(Moment)

// Makes the calls on a new keeper, and returns a ledger of one key's unrefunded admissions, at
// their final weights. The ledger is kept from the receipts alone, and nothing in it ever expires.
pub fn run_with_ledger(
  take limit_of: fn(Text) -> Limit,
  calls: [Call],
  key: Text,
) -> (Keeper<Text>, List<Charge<Text>>) {
  spec limit = (old limit_of)(key)

  // No window, wherever it starts, holds more than the limit allows.
  claim is_within(result.1, limit)

  // The keeper counts just what the ledger has in the current window.
  claim agree(result.0, key, result.1, limit)

  // So a keeper that wasn't restored never has a key over its capacity.
  claim every time: Moment {
    if time >= result.0.clock { result.0.used(key, time) <= limit.capacity }
  }

  var keeper = Keeper.new(limit_of), ledger = List<Charge<Text>>()
  for call in calls {
    invariant identical(keeper.limit_of, old limit_of)
    invariant every charge in ledger { charge.weight > 0 }
    invariant is_within(ledger, limit) and agree(keeper, key, ledger, limit)
    invariant every charge in ledger { charge.at <= keeper.clock.micros() }

    match call {
      :admit(keys, weight, now) => {
        if keeper.admit(keys, weight, now) is :admitted(receipt) and weight > 0 and keys.has(key) {
          proof admitting_stays_within(ledger, limit, entry_of(receipt))
          ledger.push(entry_of(receipt))
        }
      }
      :refund(receipt) => {
        _ = keeper.refund(receipt)
        proof lowering_stays_within(ledger, limit, entry_of(receipt), 0)
        proof lowering_commutes(
          ledger,
          keeper.clock.micros() - limit.window.micros(),
          entry_of(receipt),
          0,
        )
        ledger = ledger_after(ledger, receipt, 0)
        prove agree(keeper, key, ledger, limit)
      }
      :lower(receipt, weight) => {
        _ = keeper.lower(receipt, weight)
        proof lowering_stays_within(ledger, limit, entry_of(receipt), weight)
        proof lowering_commutes(
          ledger,
          keeper.clock.micros() - limit.window.micros(),
          entry_of(receipt),
          weight,
        )
        ledger = ledger_after(ledger, receipt, weight)
        prove agree(keeper, key, ledger, limit)
      }
      :sweep(now) => {
        spec cutoff = keeper.clock.micros() - limit.window.micros()
        keeper.sweep(now)
        proof charge_log.live_later(ledger, cutoff, keeper.clock.micros() - limit.window.micros())
        prove agree(keeper, key, ledger, limit)
      }
    }
  }

  prove every time: Moment {
    if time >= keeper.clock { keeper.used(key, time) <= limit.capacity }
  } by {
    held_stays_within(ledger, limit, time)
  }

  (keeper, ledger)
}

// Makes a request, and then the same one at any other time, with nothing in between.
pub fn request_and_retry(
  edit keeper: Keeper<Text>,
  keys: [Text],
  weight: Weight,
  now: Moment,
  retry: Moment,
) -> (Decision<Text>, Decision<Text>) {
  // A retry succeeds at the quoted time or later, and fails any earlier.
  claim if result.0 is :retry_at(quoted) { (result.1 is :admitted(_)) == (retry >= quoted) }
  claim if result.0 is :never_fits { result.1 is :never_fits }

  first = keeper.admit(keys, weight, now)
  second = keeper.admit(keys, weight, retry)
  (first, second)
}

// Refunds a receipt, makes any other calls, and then refunds it again.
pub fn refund_twice(
  edit keeper: Keeper<Text>,
  receipt: Receipt<Text>,
  between: [Call],
) -> (Bool, Bool) {
  claim not (result.0 and result.1)

  prove every key: Text {
    if keeper.holds(key, receipt) { receipt.id < keeper.next_id }
  }

  first = keeper.refund(receipt)
  for call in between {
    invariant if first {
      receipt.id < keeper.next_id and every key in receipt.keys { not keeper.holds(key, receipt) }
    }

    spec before = keeper
    match call {
      :admit(keys, weight, now) => _ = keeper.admit(keys, weight, now)
      :refund(other) => _ = keeper.refund(other)
      :lower(other, weight) => _ = keeper.lower(other, weight)
      :sweep(now) => keeper.sweep(now)
    }

    prove every key: Text {
      if keeper.holds(key, receipt) { before.holds(key, receipt) or receipt.id == before.next_id }
    } by {
      cases call
    }
  }

  (first, keeper.refund(receipt))
}

// Makes the calls on a new keeper, and returns it with all the receipts that it gave out.
fn run_with_receipts(
  take limit_of: fn(Text) -> Limit,
  calls: [Call],
) -> (Keeper<Text>, List<Receipt<Text>>) {
  claim accounts_for(result.1, result.0)

  var keeper = Keeper.new(limit_of), issued = List<Receipt<Text>>()
  for call in calls {
    invariant issued.size == keeper.next_id and accounts_for(issued, keeper)

    match call {
      :admit(keys, weight, now) => {
        if keeper.admit(keys, weight, now) is :admitted(receipt) { issued.push(receipt) }
      }
      :refund(receipt) => _ = keeper.refund(receipt)
      :lower(receipt, weight) => _ = keeper.lower(receipt, weight)
      :sweep(now) => keeper.sweep(now)
    }
  }

  (keeper, issued)
}

pub data Refund {
  issued: List<Receipt<Text>>,
  before: Keeper<Text>,
  after: Keeper<Text>,
  has_freed: Bool,
}

// Makes the calls on a new keeper, and then refunds any receipt, from this keeper or another.
pub fn refund_after(
  take limit_of: fn(Text) -> Limit,
  calls: [Call],
  receipt: Receipt<Text>,
) -> Refund {
  // A receipt that the keeper didn't give out frees nothing.
  claim if result.has_freed { result.issued.has(receipt) }
  claim if not result.has_freed {
    every key: Text { result.after.charges(key) == result.before.charges(key) }
  }

  // No admission is left half refunded, and no other loses a charge.
  claim if result.has_freed {
    every key: Text, charge: Charge<Text> {
      result.after.charges(key).has(charge)
        == (result.before.charges(key).has(charge) and charge.id != receipt.id)
    }
  }

  (before, issued) = run_with_receipts(limit_of, calls)
  var after = copy before
  has_freed = after.refund(receipt)
  Refund { issued, before, after, has_freed }
}

// The most keys that were in use at once, and the most charges that counted against one chosen key.
pub spec data Peaks { keys: Int, charges: Int }

// Makes the calls on a new keeper, and notes its peaks after each. They needn't include a sweep.
pub fn run_with_peaks(
  take limit_of: fn(Text) -> Limit,
  calls: [Call],
  key: Text,
) -> (Keeper<Text>, ProofOnly<Peaks>) {
  claim result.0.key_count() <= 4 * result.1.keys
  claim result.0.log_size(key) <= 2 * result.1.charges

  var keeper = Keeper.new(limit_of)
  spec var peaks = Peaks { keys: 0, charges: 0 }
  for call in calls {
    invariant keeper.backlog() <= 4 * peaks.keys and keeper.log_size(key) <= 2 * peaks.charges

    match call {
      :admit(keys, weight, now) => _ = keeper.admit(keys, weight, now)
      :refund(receipt) => _ = keeper.refund(receipt)
      :lower(receipt, weight) => _ = keeper.lower(receipt, weight)
      :sweep(now) => keeper.sweep(now)
    }

    spec peaks = Peaks {
      keys: max(peaks.keys, keeper.busy_count()),
      charges: max(peaks.charges, keeper.charges(key).size),
    }
  }

  (keeper, proof_only(peaks))
}

// This doesn't call the keeper's own conversion, so that a slip there would break the proof.
fn entry_of(receipt: Receipt<Text>) -> Charge<Text> {
  Charge {
    id: receipt.id,
    at: receipt.at.micros(),
    weight: receipt.weight,
    admitted_weight: receipt.weight,
    keys: Frozen.of(receipt.keys),
  }
}

// Returns the ledger with the receipt's entry at no more than this weight, or without it for 0.
fn ledger_after(
  ledger: [Charge<Text>],
  receipt: Receipt<Text>,
  weight: Weight,
) -> List<Charge<Text>> {
  claim result == lowered(ledger, entry_of(receipt), weight)

  if weight == 0 {
    return ledger.filter(entry => not is_entry_of(entry, receipt))
  }

  ledger.map(entry => {
    if is_entry_of(entry, receipt) {
      Charge { ..entry, weight: min(entry.weight, weight) }
    } else {
      entry
    }
  })
}

spec fn weight_between(ledger: [Charge<Text>], start: Int, end: Int) -> Int {
  ledger.sum(charge => if start <= charge.at < end { charge.weight } else { 0 })
}

spec fn is_within(ledger: [Charge<Text>], limit: Limit) -> Bool {
  every start: Int {
    weight_between(ledger, start, start + limit.window.micros()) <= limit.capacity
  }
}

spec fn agree(keeper: Keeper<Text>, key: Text, ledger: [Charge<Text>], limit: Limit) -> Bool {
  keeper.charges(key) == live(ledger, keeper.clock.micros() - limit.window.micros())
}

// Each charge that counts against a key is from the receipt with its number, which names that key.
spec fn accounts_for(issued: [Receipt<Text>], keeper: Keeper<Text>) -> Bool {
  every key: Text {
    every charge in keeper.charges(key) {
      0 <= charge.id < issued.size
        and is_entry_of(charge, issued[charge.id])
        and issued[charge.id].keys.has(key)
    }
  }
}

fn is_entry_of(charge: Charge<Text>, receipt: Receipt<Text>) -> Bool {
  charge.id == receipt.id
    and charge.at == receipt.at.micros()
    and charge.admitted_weight == receipt.weight
    and charge.keys?.value == receipt.keys
}

proof fn admitting_stays_within(ledger: [Charge<Text>], limit: Limit, next: Charge<Text>) {
  require is_within(ledger, limit), every charge in ledger { charge.weight > 0 }
  require held(ledger, next.at - limit.window.micros()) + next.weight <= limit.capacity
  claim is_within(ledger + [next], limit)
}

proof fn held_stays_within(ledger: [Charge<Text>], limit: Limit, now: Moment) {
  require is_within(ledger, limit), every charge in ledger { charge.at <= now.micros() }
  claim held(ledger, now.micros() - limit.window.micros()) <= limit.capacity

  start = now.micros() - limit.window.micros() + 1
  prove held(ledger, start - 1) == weight_between(ledger, start, start + limit.window.micros())
}

proof fn lowering_stays_within(
  ledger: [Charge<Text>],
  limit: Limit,
  admitted: Charge<Text>,
  weight: Weight,
) {
  require is_within(ledger, limit), every charge in ledger { charge.weight > 0 }
  claim is_within(lowered(ledger, admitted, weight), limit)
}

proof fn lowering_commutes(
  ledger: [Charge<Text>],
  cutoff: Int,
  admitted: Charge<Text>,
  weight: Weight,
) {
  claim live(lowered(ledger, admitted, weight), cutoff)
    == lowered(live(ledger, cutoff), admitted, weight)
}
