// The charges that have been made to one key, oldest first. Times are in microseconds.
//
// A log doesn't know its key's window. Its callers pass a *cutoff*, which is one window before the
// present, and a charge that was made at or before the cutoff has expired.

part proofs/charge_log

import ./prefix_sums { PrefixSums }

// One admission's weight, and when it was admitted. Two keepers can give out the same id at the
// same time, so a charge also has all the keys of its admission, for a receipt to match. That list
// may be long, so a charge lets go of it once it's refunded, or is found to have expired.
pub data Charge<K: Key + Copy + Owned> {
  id: Int,
  at: Int,
  weight: Int,           // What it counts for now.
  admitted_weight: Int,  // What its receipt says, which is more if it has been lowered.
  keys: Frozen<List<K>>?,
}

// Compares two charges without their keys. JavaScript would go through the whole list, even if the
// two share it. That's safe for two of one keeper's charges, since those with the same id have the
// same keys. A receipt may be another keeper's, so `Keeper.find_charge` does compare its keys.
pub fn Charge.looks_like(self, other: Charge<K>) -> Bool {
  @id == other.id and @at == other.at and @weight == other.weight
}

// `sums` has the charges' weights, in the same order. A refunded charge keeps its place, with a
// weight of 0, so that the later ones needn't move.
pub type ChargeLog<K: Key + Copy + Owned> {
  pub readonly charges: List<Charge<K>>,
  sums: PrefixSums,
  refunded_count: Size,
  expired_count: Size,  // How many charges, from the oldest on, have been found to have expired.
}
  claim @sums.amounts == @charges.map(charge => charge.weight)
  claim @refunded_count == @charges.count(charge => charge.weight == 0)
  claim every charge in @charges { charge.weight >= 0 }
  claim is_in_order(@charges)
  claim @expired_count <= @charges.size
  claim every i in 0..@charges.size {
    if i < @expired_count or @charges[i].weight == 0 { @charges[i].keys is none }
  }

pub fn ChargeLog.new() -> ChargeLog<K> {
  claim result.charges.size == 0

  ChargeLog { charges: [], sums: PrefixSums.new(), refunded_count: 0, expired_count: 0 }
}

// Returns how many charges are stored, including those that no longer count.
pub fn ChargeLog.stored_count(self) -> Size { @charges.size }

// Adds a charge, whose id and time can't be less than any earlier one's. If the log already has
// that id it does nothing, so a request that names a key twice is charged once.
pub fn ChargeLog.add(edit self, take charge: Charge<K>) {
  proved require can_follow(@charges, charge)
  claim @charges == if (old @charges).has(charge) { old @charges } else { old @charges + [charge] }

  if @charges.last()?.id == charge.id { return }
  @sums.push(charge.weight)
  @charges.push(charge)
}

// Returns the charge with this id, if it still counts.
pub fn ChargeLog.find(self, id: Int, cutoff: Int) -> Charge<K>? {
  claim if result is some(found) {
    found.id == id and live(@charges, cutoff).has(found)
  } else {
    every charge in live(@charges, cutoff) { charge.id != id }
  }

  charge = try @charges.get(@charges.partition_point(other => other.id < id))
  if charge.id == id and charge.weight > 0 and charge.at > cutoff { charge } else { none }
}

// Returns the charges that still count.
pub fn ChargeLog.counting(self, cutoff: Int) -> List<Charge<K>> {
  claim result == live(@charges, cutoff)

  @charges.filter(charge => charge.weight > 0 and charge.at > cutoff)
}

// Lowers a charge to `weight`, if it still counts, and a weight of 0 refunds it. The stored weight
// has to match too. That's what keeps a key that's listed twice from being lowered twice.
pub fn ChargeLog.lower(edit self, charge: Charge<K>, weight: Int, cutoff: Int) {
  proved require 0 <= weight < charge.weight and has_no_lookalike(live(@charges, cutoff), charge)
  claim live(@charges, cutoff) == with_weight(live(old @charges, cutoff), charge, weight)
  claim adds_nothing(old @charges, @charges) and @charges.size == old @charges.size

  if charge.at <= cutoff { return }
  index = @charges.partition_point(other => other.id < charge.id)
  found = @charges.get(index) else return
  if not found.looks_like(charge) { return }

  proof clearing_removes_one(@charges, index, cutoff)
  @charges[index].weight = weight
  @sums.subtract(index, charge.weight - weight)
  if weight == 0 {
    @charges[index].keys = none
    @refunded_count += 1
  }
}

// Drops the charges that are refunded or have expired, once they may be more than half of
// the log. Waiting that long makes the rebuilding take amortized constant time.
pub fn ChargeLog.tidy(edit self, cutoff: Int) {
  claim live(@charges, cutoff) == live(old @charges, cutoff)
  claim adds_nothing(old @charges, @charges) and only_live_hold_keys(@charges, cutoff)
  claim @charges.size <= min(old @charges.size, 2 * live(@charges, cutoff).size)

  @release_expired(cutoff)
  tolerated = @charges.size / 2 - @refunded_count
  if @charges.get(tolerated) is some(charge) and charge.at > cutoff {
    proof few_are_dead(@charges, tolerated, cutoff)
    return
  }

  // This is done in place, since a copy of a charge has to update its keys' reference count.
  spec released = @charges
  var kept = replace(edit @charges, [])
  kept.retain(each => each.weight > 0 and each.at > cutoff)
  kept.shrink_to_fit()
  var sums = PrefixSums.new()
  for each in kept { sums.push(each.weight) }

  proof live_is_in_order(released, cutoff)
  self = ChargeLog { charges: kept, sums, refunded_count: 0, expired_count: 0 }
}

// Lets go of the keys of the charges that have expired since the last call.
fn ChargeLog.release_expired(edit self, cutoff: Int) {
  claim live(@charges, cutoff) == live(old @charges, cutoff)
  claim adds_nothing(old @charges, @charges) and only_live_hold_keys(@charges, cutoff)
  claim @charges.size == old @charges.size

  while @expired_count < @charges.size and @charges[@expired_count].at <= cutoff {
    @charges[@expired_count].keys = none
    @expired_count += 1
  }
}

// Returns the weight that hasn't expired.
pub fn ChargeLog.held_at(self, cutoff: Int) -> i128 {
  claim result == held(@charges, cutoff)

  expired = @charges.partition_point(charge => charge.at <= cutoff)
  @sums.total - @sums.sum_of_first(expired)
}

// Returns the first cutoff, from this one on, at which the log holds no more than `allowed`.
pub fn ChargeLog.drained_to(self, allowed: Int, cutoff: Int) -> Int {
  require allowed >= 0
  claim result >= cutoff
  claim every later: Int {
    if later >= cutoff { (held(@charges, later) <= allowed) == (later >= result) }
  }

  // Charges expire in order, so the wait is for the one that completes the excess. That may have
  // expired already.
  excess = @sums.total - allowed
  if excess <= 0 { return cutoff }
  index = @sums.index_reaching(excess)
  prove every other: Int {
    (held(@charges, other) <= allowed) == (other >= @charges[index].at)
  } by {
    held_is_at_least(@charges, index, other)
    held_is_at_most(@charges, index + 1, other)
  }

  max(cutoff, @charges[index].at)
}

// The claims are written in these terms.

// The charges that still count.
pub spec fn live<K: Key + Copy + Owned>(charges: [Charge<K>], cutoff: Int) -> [Charge<K>] {
  charges.filter(charge => charge.weight > 0 and charge.at > cutoff)
}

// The weight that still counts.
pub spec fn held<K: Key + Copy + Owned>(charges: [Charge<K>], cutoff: Int) -> Int {
  charges.sum(charge => if charge.at > cutoff { charge.weight } else { 0 })
}

pub spec fn except_for<K: Key + Copy + Owned>(
  charges: [Charge<K>],
  removed: Charge<K>,
) -> [Charge<K>] {
  charges.filter(charge => charge != removed)
}

// The charges with one of them at another weight, or without it if that's 0.
pub spec fn with_weight<K: Key + Copy + Owned>(
  charges: [Charge<K>],
  changed: Charge<K>,
  weight: Int,
) -> [Charge<K>] {
  if weight == 0 { return except_for(charges, changed) }
  charges.map(charge => if charge == changed { Charge { ..charge, weight } } else { charge })
}

// The charge as it was before any lowering, which is what its receipt says.
pub spec fn Charge.as_admitted(self) -> Charge<K> { Charge { ..self, weight: @admitted_weight } }

// Whether this is for the same admission as the other, and weighs as much or more.
pub spec fn Charge.is_at_least(self, other: Charge<K>) -> Bool {
  @as_admitted() == other.as_admitted() and @weight >= other.weight
}

pub spec fn has_at_least<K: Key + Copy + Owned>(charges: [Charge<K>], least: Charge<K>) -> Bool {
  any charge in charges { charge.is_at_least(least) }
}

// The charges with one admission at no more than `weight`, or without it if that's 0.
pub spec fn lowered<K: Key + Copy + Owned>(
  charges: [Charge<K>],
  admitted: Charge<K>,
  weight: Int,
) -> [Charge<K>] {
  if weight == 0 {
    return charges.filter(charge => charge.as_admitted() != admitted)
  }

  charges.map(charge => {
    if charge.as_admitted() == admitted and charge.weight > weight {
      Charge { ..charge, weight }
    } else {
      charge
    }
  })
}

pub spec fn has_no_lookalike<K: Key + Copy + Owned>(
  charges: [Charge<K>],
  sought: Charge<K>,
) -> Bool {
  every charge in charges { charge == sought or not charge.looks_like(sought) }
}

// Whether the log stays in order if it's given this charge.
pub spec fn can_follow<K: Key + Copy + Owned>(charges: [Charge<K>], next: Charge<K>) -> Bool {
  next.weight > 0 and every charge in charges { charge == next or is_before(charge, next) }
}

// Whether each charge that's in `after` was in `before`, though it may have lost its weight or
// keys.
pub spec fn adds_nothing<K: Key + Copy + Owned>(before: [Charge<K>], after: [Charge<K>]) -> Bool {
  every charge in after {
    any earlier in before { earlier.id == charge.id and earlier.at == charge.at }
  }
}

pub spec fn only_live_hold_keys<K: Key + Copy + Owned>(charges: [Charge<K>], cutoff: Int) -> Bool {
  every charge in charges {
    charge.keys is none or (charge.weight > 0 and charge.at > cutoff)
  }
}

spec fn is_before<K: Key + Copy + Owned>(a: Charge<K>, b: Charge<K>) -> Bool {
  a.id < b.id and a.at <= b.at
}

spec fn is_in_order<K: Key + Copy + Owned>(charges: [Charge<K>]) -> Bool {
  every j in 0..charges.size {
    every i in 0..j { is_before(charges[i], charges[j]) }
  }
}
