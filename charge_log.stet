// The charges that have been made to one key, oldest first. Times are in microseconds.

part proofs/charge_log

import ./prefix_sums { PrefixSums }

// One admission's weight, which counts against the key at every time before `expires`.
pub data Charge { id: Int, expires: Int, weight: Int }

// `sums` has the charges' weights, in the same order. A refunded charge keeps its place, with a
// weight of 0, so that the later ones needn't move.
pub type ChargeLog { pub readonly charges: List<Charge>, sums: PrefixSums, refunded_count: Size }
  claim @sums.amounts == @charges.map(charge => charge.weight)
  claim @refunded_count == @charges.count(charge => charge.weight == 0)
  claim every charge in @charges { charge.weight >= 0 }
  claim is_in_order(@charges)

pub fn ChargeLog.new() -> ChargeLog {
  claim result.charges.size == 0

  ChargeLog { charges: [], sums: PrefixSums.new(), refunded_count: 0 }
}

// Returns how many charges are stored, including those that no longer count.
pub fn ChargeLog.stored_count(self) -> Size { @charges.size }

// Adds a charge, whose id and expiry can't be less than any earlier one's. If the log already has
// that id it does nothing, so a request that names a key twice is charged once.
pub fn ChargeLog.add(edit self, charge: Charge) {
  proved require can_follow(@charges, charge)
  claim @charges == if (old @charges).has(charge) { old @charges } else { old @charges + [charge] }

  if @charges.last()?.id == charge.id { return }
  @charges.push(charge)
  @sums.push(charge.weight)
}

// Takes a charge back, and returns whether it was still counting at `now`. The whole charge has to
// match, so one that's been refunded already isn't found.
pub fn ChargeLog.refund(edit self, charge: Charge, now: Int) -> Bool {
  claim result == live(old @charges, now).has(charge)
  claim live(@charges, now) == except_for(live(old @charges, now), charge)
  claim adds_nothing(old @charges, @charges)

  proof live_members(@charges, now)
  if charge.weight <= 0 or charge.expires <= now { return false }
  index = @charges.partition_point(other => other.id < charge.id)
  if @charges.get(index) != charge { return false }

  proof clearing_removes_one(@charges, index, now)
  @charges[index].weight = 0
  @sums.subtract(index, charge.weight)
  @refunded_count += 1
  true
}

// Drops the charges that are refunded or have expired by `now`, once they may be more than half of
// the log. Waiting that long makes the rebuilding take amortized constant time.
pub fn ChargeLog.tidy(edit self, now: Int) {
  claim live(@charges, now) == live(old @charges, now)
  claim every charge in @charges { (old @charges).has(charge) }
  claim @charges.size <= 2 * live(@charges, now).size

  tolerated = @charges.size / 2 - @refunded_count
  if @charges.get(tolerated) is some(charge) and charge.expires > now {
    proof few_are_dead(@charges, tolerated, now)
    return
  }

  kept = @charges.filter(each => each.weight > 0 and each.expires > now)
  var sums = PrefixSums.new()
  for at, each in kept {
    invariant sums.amounts == kept[..at].map(charge => charge.weight)

    sums.push(each.weight)
  }

  proof live_is_in_order(@charges, now)
  self = ChargeLog { charges: kept, sums, refunded_count: 0 }
}

// Returns the weight that hasn't expired by `now`.
pub fn ChargeLog.held_at(self, now: Int) -> i128 {
  claim result == held(@charges, now)

  expired = @charges.partition_point(charge => charge.expires <= now)
  proof held_is_at_least(@charges, expired, now)
  proof held_is_at_most(@charges, expired, now)
  @sums.total - @sums.sum_of_first(expired)
}

// Returns the first time, from `now` on, at which the log holds no more than `allowed`.
pub fn ChargeLog.drained_to(self, allowed: Int, now: Int) -> Int {
  require allowed >= 0
  claim result >= now
  claim every time: Int {
    if time >= now { (held(@charges, time) <= allowed) == (time >= result) }
  }

  // Charges expire in order, so the wait is for the one that completes the excess. That may have
  // expired already.
  excess = @sums.total - allowed
  prove every time: Int { held(@charges, time) <= @sums.total } by {
    held_is_at_most(@charges, 0, time)
  }

  if excess <= 0 { return now }
  index = @sums.index_reaching(excess)
  prove every time: Int {
    (held(@charges, time) <= allowed) == (time >= @charges[index].expires)
  } by {
    held_is_at_least(@charges, index, time)
    held_is_at_most(@charges, index + 1, time)
  }

  max(now, @charges[index].expires)
}

// The claims are written in these terms.

// The charges that still count at `now`.
pub spec fn live(charges: [Charge], now: Int) -> [Charge] {
  charges.filter(charge => charge.weight > 0 and charge.expires > now)
}

// The weight that still counts at `time`.
pub spec fn held(charges: [Charge], time: Int) -> Int {
  charges.sum(charge => if charge.expires > time { charge.weight } else { 0 })
}

pub spec fn except_for(charges: [Charge], removed: Charge) -> [Charge] {
  charges.filter(charge => charge != removed)
}

// Whether the log stays in order if it's given this charge.
pub spec fn can_follow(charges: [Charge], next: Charge) -> Bool {
  next.weight > 0 and every charge in charges { charge == next or is_before(charge, next) }
}

// Whether each charge that's in `after` was in `before`, though perhaps with another weight.
pub spec fn adds_nothing(before: [Charge], after: [Charge]) -> Bool {
  every charge in after {
    any earlier in before {
      earlier.id == charge.id and earlier.expires == charge.expires
    }
  }
}

spec fn is_before(a: Charge, b: Charge) -> Bool { a.id < b.id and a.expires <= b.expires }

spec fn is_in_order(charges: [Charge]) -> Bool {
  every j in 0..charges.size {
    every i in 0..j { is_before(charges[i], charges[j]) }
  }
}
