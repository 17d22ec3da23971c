// Lemmas about lists of charges.

part of charge_log

pub proof fn live_members(charges: [Charge], now: Int) {
  claim every charge: Charge {
    live(charges, now).has(charge)
      == (charges.has(charge) and charge.weight > 0 and charge.expires > now)
  }
}

proof fn live_is_in_order(charges: [Charge], now: Int) {
  require is_in_order(charges)
  claim is_in_order(live(charges, now))
}

proof fn clearing_removes_one(charges: [Charge], index: Int, now: Int) {
  require is_in_order(charges), 0 <= index < charges.size
  claim live(charges.with_item_at(index, Charge { ..charges[index], weight: 0 }), now)
    == except_for(live(charges, now), charges[index])

  rest = charges[..charges.size - 1]
  if index < rest.size {
    clearing_removes_one(rest, index, now)
    prove charges.with_item_at(index, Charge { ..charges[index], weight: 0 })
      == rest.with_item_at(index, Charge { ..charges[index], weight: 0 }) + [charges[rest.size]]
  } else {
    prove charges.with_item_at(index, Charge { ..charges[index], weight: 0 })
      == rest + [Charge { ..charges[index], weight: 0 }]
    prove except_for(live(rest, now), charges[index]) == live(rest, now)
  }

  prove charges == rest + [charges[rest.size]]
}

// Nothing from `first` on has expired, so only the refunded ones among those are dead.
proof fn few_are_dead(charges: [Charge], first: Int, now: Int) {
  require 0 <= first <= charges.size, every charge in charges { charge.weight >= 0 }
  require every i in first..charges.size { charges[i].expires > now }
  claim live(charges, now).size
    >= charges.size - first - charges.count(charge => charge.weight == 0)
}

spec fn weight_from(charges: [Charge], first: Int) -> Int {
  weights = charges.map(charge => charge.weight)
  weights.sum() - weights[..first].sum()
}

proof fn held_is_at_least(charges: [Charge], first: Int, time: Int) {
  require 0 <= first <= charges.size, every charge in charges { charge.weight >= 0 }
  claim if every i in first..charges.size { charges[i].expires > time } {
    held(charges, time) >= weight_from(charges, first)
  }
}

proof fn held_is_at_most(charges: [Charge], first: Int, time: Int) {
  require 0 <= first <= charges.size, every charge in charges { charge.weight >= 0 }
  claim if every i in 0..first { charges[i].expires <= time } {
    held(charges, time) <= weight_from(charges, first)
  }
}

pub proof fn live_later(charges: [Charge], now: Int, later: Int) {
  require now <= later
  claim live(live(charges, now), later) == live(charges, later)
}

pub proof fn held_of_live(charges: [Charge], now: Int, later: Int) {
  claim if now <= later and every charge in charges { charge.weight >= 0 } {
    held(live(charges, now), later) == held(charges, later) >= 0
  }
}

pub proof fn except_for_twice(charges: [Charge], removed: Charge) {
  claim except_for(except_for(charges, removed), removed) == except_for(charges, removed)
  claim not except_for(charges, removed).has(removed)
}
