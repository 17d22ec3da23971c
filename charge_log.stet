// The charges that have been made to one key, oldest first. Times are in microseconds.

import ./prefix_sums { PrefixSums }

// One admission's weight, which counts against the key at every time before `expires`.
pub data Charge { id: Int, expires: Int, weight: Int }

// `sums` has the charges' weights, in the same order.
pub type ChargeLog { charges: List<Charge>, sums: PrefixSums }

pub fn ChargeLog.new() -> ChargeLog { ChargeLog { charges: [], sums: PrefixSums.new() } }

// Adds a charge, whose id and expiry can't be less than any earlier one's. If the log already has
// that id it does nothing, so a request that names a key twice is charged once.
pub fn ChargeLog.add(edit self, charge: Charge) {
  if @charges.last()?.id == charge.id { return }
  @charges.push(charge)
  @sums.push(charge.weight)
}

// Returns the weight that hasn't expired by `now`.
pub fn ChargeLog.held_at(self, now: Int) -> i128 {
  expired = @charges.partition_point(charge => charge.expires <= now)
  @sums.total - @sums.sum_of_first(expired)
}

// Returns the first time, from `now` on, at which the log holds no more than `allowed`.
pub fn ChargeLog.drained_to(self, allowed: Int, now: Int) -> Int {
  require allowed >= 0

  // Charges expire in order, so the wait is for the one that completes the excess. That may have
  // expired already.
  excess = @sums.total - allowed
  if excess <= 0 { return now }
  max(now, @charges[@sums.index_reaching(excess)].expires)
}
