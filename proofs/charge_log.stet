// Lemmas about lists of charges.

part of charge_log

pub proof fn live_members<K: Key + Copy + Owned>(charges: [Charge<K>], cutoff: Int) {
  claim every charge: Charge<K> {
    live(charges, cutoff).has(charge)
      == (charges.has(charge) and charge.weight > 0 and charge.at > cutoff)
  }
}

proof fn live_is_in_order<K: Key + Copy + Owned>(charges: [Charge<K>], cutoff: Int) {
  require is_in_order(charges)
  claim is_in_order(live(charges, cutoff))
}

proof fn clearing_removes_one<K: Key + Copy + Owned>(
  charges: [Charge<K>],
  index: Int,
  cutoff: Int,
) {
  require is_in_order(charges), 0 <= index < charges.size
  claim live(
    charges.with_item_at(index, Charge { ..charges[index], weight: 0, keys: none }),
    cutoff,
  ) == except_for(live(charges, cutoff), charges[index])

  rest = charges[..charges.size - 1]
  if index < rest.size {
    clearing_removes_one(rest, index, cutoff)
  } else {
    prove except_for(live(rest, cutoff), charges[index]) == live(rest, cutoff)
  }
}

// Nothing from `first` on has expired, so only the refunded ones among those are dead.
proof fn few_are_dead<K: Key + Copy + Owned>(charges: [Charge<K>], first: Int, cutoff: Int) {
  require 0 <= first <= charges.size, every charge in charges { charge.weight >= 0 }
  require every i in first..charges.size { charges[i].at > cutoff }
  claim live(charges, cutoff).size
    >= charges.size - first - charges.count(charge => charge.weight == 0)
}

spec fn weight_from<K: Key + Copy + Owned>(charges: [Charge<K>], first: Int) -> Int {
  weights = charges.map(charge => charge.weight)
  weights.sum() - weights[..first].sum()
}

proof fn held_is_at_least<K: Key + Copy + Owned>(charges: [Charge<K>], first: Int, cutoff: Int) {
  require 0 <= first <= charges.size, every charge in charges { charge.weight >= 0 }
  claim if every i in first..charges.size { charges[i].at > cutoff } {
    held(charges, cutoff) >= weight_from(charges, first)
  }
}

proof fn held_is_at_most<K: Key + Copy + Owned>(charges: [Charge<K>], first: Int, cutoff: Int) {
  require 0 <= first <= charges.size, every charge in charges { charge.weight >= 0 }
  claim if every i in 0..first { charges[i].at <= cutoff } {
    held(charges, cutoff) <= weight_from(charges, first)
  }
}

pub proof fn live_later<K: Key + Copy + Owned>(charges: [Charge<K>], cutoff: Int, later: Int) {
  about live(live(charges, cutoff), later)
  claim if cutoff <= later { live(live(charges, cutoff), later) == live(charges, later) }
}

pub proof fn held_of_live<K: Key + Copy + Owned>(charges: [Charge<K>], cutoff: Int, later: Int) {
  about held(live(charges, cutoff), later)
  claim if cutoff <= later and every charge in charges { charge.weight >= 0 } {
    held(live(charges, cutoff), later) == held(charges, later) >= 0
  }
}

pub proof fn held_with_one_more<K: Key + Copy + Owned>(
  charges: [Charge<K>],
  next: Charge<K>,
  cutoff: Int,
) {
  require next.at > cutoff, every charge in charges { charge.weight >= 0 }
  claim held(live(charges, cutoff) + [next], cutoff) == held(charges, cutoff) + next.weight
}

// Tidying drops only dead charges, so one that counts can still be added again.
pub proof fn can_still_follow<K: Key + Copy + Owned>(
  before: [Charge<K>],
  after: [Charge<K>],
  next: Charge<K>,
  cutoff: Int,
) {
  require can_follow(before, next), before.has(next), next.at > cutoff, is_in_order(after)
  require adds_nothing(before, after), live(after, cutoff) == live(before, cutoff)
  claim can_follow(after, next)
}

pub proof fn with_weight_twice<K: Key + Copy + Owned>(
  charges: [Charge<K>],
  changed: Charge<K>,
  weight: Int,
) {
  require weight < changed.weight

  spec once = with_weight(charges, changed, weight)
  claim with_weight(once, changed, weight) == once
}

// A list that has no other charge with this id is lowered by changing just this one.
pub proof fn lowering_changes_one<K: Key + Copy + Owned>(
  charges: [Charge<K>],
  changed: Charge<K>,
  weight: Int,
) {
  require weight < changed.weight,
    every charge in charges { charge.id != changed.id or charge == changed }
  claim lowered(charges, changed.as_admitted(), weight) == with_weight(charges, changed, weight)
  claim charges.has(changed) or with_weight(charges, changed, weight) == charges
}

pub proof fn live_ids_rise<K: Key + Copy + Owned>(log: ChargeLog<K>, cutoff: Int) {
  claim live(log.charges, cutoff).strictly_sorted((a, b) => a.id < b.id)
}
