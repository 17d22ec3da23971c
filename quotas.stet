// Enforces several keyed, weighted limits at once, from an exact log of admissions.
//
// An admission at time t counts against a key from t up to, but not including, t plus the key's
// window. The caller supplies every time, so the package uses no clock.

pub module

import ./charge_log { Charge }
import ./key_logs { KeyLogs }

// What a request costs, in whatever unit its limits use, such as calls, bytes or cents.
pub type Weight = Int where it >= 0
pub type Window = Duration where it > 0s

// At most `capacity` in any stretch of time that's `window` long.
pub data Limit { capacity: Weight, window: Window }

pub type Decision<K: Key + Copy + Owned> =
  | admitted(Receipt<K>)
  | retry_at(Moment)  // The request was refused, and this is the first time that it would fit.
  | never_fits        // The request was refused, and no wait would help.

// The record of one admission, for the keeper that made it. `at` is the time that it was charged
// at, which is later than the supplied time if that had run backwards.
pub type Receipt<K: Key + Copy + Owned> {
  id: Int,
  pub readonly keys: List<K>,
  pub readonly weight: Weight,
  pub readonly at: Moment,
}

// Each key has one limit, which `limit_of` gives, and a log of its own.
pub type Keeper<K: Key + Copy + Owned> {
  limit_of: fn(K) -> Limit,
  logs: KeyLogs<K>,
  next_id: Int,

  // The latest time of any admission or sweep. A supplied time that's earlier is taken to be this
  // one, so a clock that runs backwards can't reopen a window.
  pub readonly clock: Moment,
}

const first_moment = Moment.checked_from_micros(-(1 << 59)) else panic("it's in a Moment's range")

pub fn Keeper.new(take limit_of: fn(K) -> Limit) -> Keeper<K> {
  Keeper { limit_of, logs: KeyLogs.new(), next_id: 0, clock: first_moment }
}

// Charges `weight` to all of the keys if it fits under each one's limit, and otherwise changes
// nothing. A key that's listed twice is charged once.
pub fn Keeper.admit(edit self, keys: [K], weight: Weight, now: Moment) -> Decision<K> {
  at = @earliest_fit(keys, weight, now) else return :never_fits
  if at > max(now, @clock) { return :retry_at(at) }

  receipt = Receipt { id: @next_id, keys, weight, at }
  @next_id += 1
  @clock = at
  if weight > 0 {
    for key in keys { @logs.add(key, receipt.charge(@limit_of(key)), at.micros()) }
  }

  // Checking two keys for each that may have been added clears idle ones faster than they come.
  @logs.tidy_next(2 * keys.size, at.micros())
  :admitted(receipt)
}

// Gives an admission's weight back to all of its keys, and returns whether that freed any. It's
// false if the receipt has been refunded already, had no weight or no keys, or had left all of its
// windows by the keeper's clock.
pub fn Keeper.refund(edit self, receipt: Receipt<K>) -> Bool {
  var has_freed = false
  for key in receipt.keys {
    if @logs.refund(key, receipt.charge(@limit_of(key)), @clock.micros()) { has_freed = true }
  }

  has_freed
}

// Returns the time at which `admit` would first charge this request, without charging it. That's
// none if the weight is more than a limit's capacity, or the wait would outlast a Moment's range.
pub fn Keeper.earliest_fit(self, keys: [K], weight: Weight, now: Moment) -> Moment? {
  var earliest = max(now, @clock).micros()
  for key in keys {
    allowed = @limit_of(key).capacity - weight
    if allowed < 0 { return none }
    if @logs.by_key.get(key) is some(log) { earliest = log.drained_to(allowed, earliest) }
  }

  Moment.checked_from_micros(earliest)
}

// Returns the most weight that the key has room for.
pub fn Keeper.remaining(self, key: K, now: Moment) -> Weight {
  capacity = @limit_of(key).capacity
  log = @logs.by_key.get(key) else return capacity
  Int(capacity - log.held_at(max(now, @clock).micros()))
}

// Moves the clock up to `now`, and forgets every key that has nothing left in its window. It looks
// at all the keys. Admissions clear a few each, so this is only needed to free memory promptly when
// traffic drops.
pub fn Keeper.sweep(edit self, now: Moment) {
  @clock = max(now, @clock)
  @logs.tidy_all(@clock.micros())
}

// Returns how many keys are stored, including idle ones that haven't been cleared yet.
pub fn Keeper.key_count(self) -> Size { @logs.by_key.size }

// Returns what this admission puts in the log of a key that has this limit. The expiry is added up
// in microseconds, since a Moment's own sum would stop at the end of its range, and expire early.
fn Receipt.charge(self, limit: Limit) -> Charge {
  Charge { id: @id, expires: @at.micros() + limit.window.micros(), weight: @weight }
}
