// The charges that have been made to one key, oldest first. Times are in microseconds.

import ./prefix_sums { PrefixSums }

// One admission's weight, which counts against the key at every time before `expires`.
pub data Charge { id: Int, expires: Int, weight: Int }

// `sums` has the charges' weights, in the same order. A refunded charge keeps its place, with a
// weight of 0, so that the later ones needn't move.
pub type ChargeLog { charges: List<Charge>, sums: PrefixSums, refunded_count: Size }

pub fn ChargeLog.new() -> ChargeLog {
  ChargeLog { charges: [], sums: PrefixSums.new(), refunded_count: 0 }
}

// Returns how many charges are stored, including those that no longer count.
pub fn ChargeLog.stored_count(self) -> Size { @charges.size }

// Adds a charge, whose id and expiry can't be less than any earlier one's. If the log already has
// that id it does nothing, so a request that names a key twice is charged once.
pub fn ChargeLog.add(edit self, charge: Charge) {
  if @charges.last()?.id == charge.id { return }
  @charges.push(charge)
  @sums.push(charge.weight)
}

// Takes a charge back, and returns whether it was still counting at `now`. The whole charge has to
// match, so one that's been refunded already isn't found.
pub fn ChargeLog.refund(edit self, charge: Charge, now: Int) -> Bool {
  if charge.weight <= 0 or charge.expires <= now { return false }
  index = @charges.partition_point(other => other.id < charge.id)
  if @charges.get(index) != charge { return false }

  @charges[index].weight = 0
  @sums.subtract(index, charge.weight)
  @refunded_count += 1
  true
}

// Drops the charges that are refunded or have expired by `now`, once they may be more than half of
// the log. Waiting that long makes the rebuilding take amortized constant time.
pub fn ChargeLog.tidy(edit self, now: Int) {
  tolerated = @charges.size / 2 - @refunded_count
  if @charges.get(tolerated) is some(charge) and charge.expires > now { return }

  kept = @charges.filter(each => each.weight > 0 and each.expires > now)
  var sums = PrefixSums.new()
  for each in kept { sums.push(each.weight) }
  self = ChargeLog { charges: kept, sums, refunded_count: 0 }
}

// Returns the weight that hasn't expired by `now`.
pub fn ChargeLog.held_at(self, now: Int) -> i128 {
  expired = @charges.partition_point(charge => charge.expires <= now)
  @sums.total - @sums.sum_of_first(expired)
}

// Returns the first time, from `now` on, at which the log holds no more than `allowed`.
pub fn ChargeLog.drained_to(self, allowed: Int, now: Int) -> Int {
  require allowed >= 0

  // Charges expire in order, so the wait is for the one that completes the excess. That may have
  // expired already.
  excess = @sums.total - allowed
  if excess <= 0 { return now }
  max(now, @charges[@sums.index_reaching(excess)].expires)
}
