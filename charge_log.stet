// The charges that have been made to one key, oldest first. Times are in microseconds.

import ./prefix_sums { PrefixSums }

// One admission's weight, which counts against the key at every time before `expires`.
pub data Charge { id: Int, expires: Int, weight: Int }

// `sums` has the charges' weights, in the same order. A refunded charge keeps its place, with a
// weight of 0, so that the later ones needn't move.
pub type ChargeLog { charges: List<Charge>, sums: PrefixSums }

pub fn ChargeLog.new() -> ChargeLog { ChargeLog { charges: [], sums: PrefixSums.new() } }

// Adds a charge, whose id and expiry can't be less than any earlier one's. If the log already has
// that id it does nothing, so a request that names a key twice is charged once.
pub fn ChargeLog.add(edit self, charge: Charge) {
  if @charges.last()?.id == charge.id { return }
  @charges.push(charge)
  @sums.push(charge.weight)
}

// Takes a charge back, and returns whether it was still counting at `now`. The whole charge has to
// match, so one that's been refunded already isn't found.
pub fn ChargeLog.refund(edit self, charge: Charge, now: Int) -> Bool {
  if charge.weight <= 0 or charge.expires <= now { return false }
  index = @charges.partition_point(other => other.id < charge.id)
  if @charges.get(index) != charge { return false }

  @charges[index].weight = 0
  @sums.subtract(index, charge.weight)
  true
}

// Returns the weight that hasn't expired by `now`.
pub fn ChargeLog.held_at(self, now: Int) -> i128 {
  expired = @charges.partition_point(charge => charge.expires <= now)
  @sums.total - @sums.sum_of_first(expired)
}

// Returns the first time, from `now` on, at which the log holds no more than `allowed`.
pub fn ChargeLog.drained_to(self, allowed: Int, now: Int) -> Int {
  require allowed >= 0

  // Charges expire in order, so the wait is for the one that completes the excess. That may have
  // expired already.
  excess = @sums.total - allowed
  if excess <= 0 { return now }
  max(now, @charges[@sums.index_reaching(excess)].expires)
}
