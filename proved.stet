// Laws about several calls. This file is only here for its proofs, and users can't import it.

import ./charge_log { Charge, except_for, held, live }
import ./quotas { Keeper, Limit, Receipt, Weight }

// A call with any arguments at all: times needn't be in order, and receipts needn't be genuine.
pub type Call = admit(List<Text>, Weight, Moment) | refund(Receipt<Text>) | sweep(Moment)

// Makes the calls on a new keeper, and returns a ledger of one key's unrefunded admissions. The
// ledger is kept from the receipts alone, and nothing in it ever expires.
pub fn run_with_ledger(
  take limit_of: fn(Text) -> Limit,
  calls: [Call],
  key: Text,
) -> (Keeper<Text>, List<Charge>) {
  spec limit = (old limit_of)(key)

  // No window, wherever it starts, holds more than the limit allows.
  claim is_within(result.1, limit)

  // The keeper counts just what the ledger has in the current window.
  claim agree(result.0, key, result.1, limit)

  var keeper = Keeper.new(limit_of), ledger = List<Charge>()
  for call in calls {
    invariant identical(keeper.limit_of, old limit_of)
    invariant every charge in ledger { charge.weight > 0 }
    invariant is_within(ledger, limit) and agree(keeper, key, ledger, limit)

    match call {
      :admit(keys, weight, now) => {
        if keeper.admit(keys, weight, now) is :admitted(receipt) and weight > 0 and keys.has(key) {
          proof admitting_stays_within(ledger, limit, entry_of(receipt))
          ledger.push(entry_of(receipt))
        }
      }
      :refund(receipt) => {
        _ = keeper.refund(receipt)
        proof refunding_stays_within(ledger, limit, entry_of(receipt))
        proof refunding_commutes(
          ledger,
          keeper.clock.micros() - limit.window.micros(),
          entry_of(receipt),
        )
        if receipt.keys.has(key) { ledger.retain(charge => charge != entry_of(receipt)) }
      }
      :sweep(now) => keeper.sweep(now)
    }
  }

  (keeper, ledger)
}

// This doesn't call the keeper's own conversion, so that a slip there would break the proof.
fn entry_of(receipt: Receipt<Text>) -> Charge {
  Charge { id: receipt.id, at: receipt.at.micros(), weight: receipt.weight }
}

spec fn weight_between(ledger: [Charge], start: Int, end: Int) -> Int {
  ledger.sum(charge => if start <= charge.at < end { charge.weight } else { 0 })
}

spec fn is_within(ledger: [Charge], limit: Limit) -> Bool {
  every start: Int {
    weight_between(ledger, start, start + limit.window.micros()) <= limit.capacity
  }
}

spec fn agree(keeper: Keeper<Text>, key: Text, ledger: [Charge], limit: Limit) -> Bool {
  keeper.charges(key) == live(ledger, keeper.clock.micros() - limit.window.micros())
}

proof fn admitting_stays_within(ledger: [Charge], limit: Limit, next: Charge) {
  require is_within(ledger, limit), every charge in ledger { charge.weight > 0 }
  require held(ledger, next.at - limit.window.micros()) + next.weight <= limit.capacity
  claim is_within(ledger + [next], limit)

  prove every start: Int {
    weight_between(ledger + [next], start, start + limit.window.micros()) <= limit.capacity
  } by {
    window_is_held(ledger, start, start + limit.window.micros(), next.at - limit.window.micros())
  }
}

proof fn window_is_held(ledger: [Charge], start: Int, end: Int, cutoff: Int) {
  require every charge in ledger { charge.weight > 0 }
  claim if cutoff < start { weight_between(ledger, start, end) <= held(ledger, cutoff) }
}

proof fn refunding_stays_within(ledger: [Charge], limit: Limit, refunded: Charge) {
  require is_within(ledger, limit), every charge in ledger { charge.weight > 0 }
  claim is_within(except_for(ledger, refunded), limit)

  prove every start: Int {
    weight_between(except_for(ledger, refunded), start, start + limit.window.micros())
      <= limit.capacity
  } by {
    refunding_lightens(ledger, start, start + limit.window.micros(), refunded)
  }
}

proof fn refunding_lightens(ledger: [Charge], start: Int, end: Int, refunded: Charge) {
  require every charge in ledger { charge.weight > 0 }
  claim weight_between(except_for(ledger, refunded), start, end)
    <= weight_between(ledger, start, end)
}

proof fn refunding_commutes(ledger: [Charge], cutoff: Int, refunded: Charge) {
  claim live(except_for(ledger, refunded), cutoff) == except_for(live(ledger, cutoff), refunded)
}
