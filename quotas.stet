// Enforces several keyed, weighted limits at once, from an exact log of admissions.
//
// An admission at time t counts against a key from t up to, but not including, t plus the key's
// window. The caller supplies every time, so the package uses no clock.

pub module

// A server may call a keeper from a shared edit, where a panic would end the whole process.
must only panic explicitly

part restart, stored, proofs/quotas, proofs/restart

import bytes { Anywhere, Bytes }
import ./charge_log { Charge, can_follow, has_at_least, held, live, lowered, with_weight }
import ./envelope
import ./key_logs { KeyLogs, busy_count, is_busy, is_compact, keeps_places, stored }

// What a request costs, in whatever unit its limits use, such as calls, bytes or cents.
pub type Weight = Int where it >= 0
pub type Window = Duration where it > 0s

// At most `capacity` in any stretch of time that's `window` long.
pub data Limit { capacity: Weight, window: Window }

pub type Decision<K: Key + Copy + Owned> =
  | admitted(Receipt<K>)
  | retry_at(Moment)  // The request was refused, and this is the first time that it would fit.
  | never_fits        // The request was refused, and no wait would help.

// The record of one admission, for the keeper that made it. `at` is the time that it was charged
// at, which is later than the supplied time if that had run backwards. Lowering the admission
// doesn't change its receipt.
pub type Receipt<K: Key + Copy + Owned> {
  pub readonly id: Int,  // A keeper numbers its admissions from 0.
  pub readonly keys: List<K>,
  pub readonly weight: Weight,
  pub readonly at: Moment,
}

Receipt is Equal

// Each key has one limit, which `limit_of` gives, and a log of its own.
pub type Keeper<K: Key + Copy + Owned> {
  pub readonly limit_of: fn(K) -> Limit,
  internal readonly logs: KeyLogs<K>,
  internal readonly next_id: Int,

  // The latest time of any admission or sweep. A supplied time that's earlier is taken to be this
  // one, so a clock that runs backwards can't reopen a window.
  pub readonly clock: Moment,
}
  // So the next charge will be in order in any log.
  claim every key: K { are_before(stored(@logs.by_key, key), @next_id, @clock) }

  // An admission's charges are all alike, so any one of them shows whether a receipt is genuine.
  claim every key: K, other_key: K { agree_by_id(@charges(key), @charges(other_key)) }

  // A charge is only made to its admission's keys, and for no more than was admitted.
  claim every key: K {
    every charge in @charges(key) {
      names(charge, key) and charge.weight <= charge.admitted_weight
    }
  }

  claim every pub method {
    identical(@limit_of, old @limit_of) and @clock >= old @clock and @next_id >= old @next_id
  }

  // So the stored keys never outnumber four times the most that have been in use at once.
  claim every pub method { @backlog() <= max((old self).backlog(), 4 * @busy_count()) }

  // So no key stores more than twice the most charges that it has had in its window at once.
  claim every pub method { @grew_in_proportion(old self) }

const first_moment = Moment.checked_from_micros(-(1 << 59)) else panic("it's in a Moment's range")

pub fn Keeper.new(take limit_of: fn(K) -> Limit) -> Keeper<K> {
  claim identical(result.limit_of, old limit_of)
  claim every time: Moment { result.clock <= time }  // So it believes the first time it's given.
  claim result.next_id == 0
    and result.backlog() == 0
    and every key: K { result.charges(key).size == 0 and result.log_size(key) == 0 }

  Keeper { limit_of, logs: KeyLogs.new(), next_id: 0, clock: first_moment }
}

// Charges `weight` to all of the keys if it fits under each one's limit, and otherwise changes
// nothing. A key that's listed twice is charged once.
pub fn Keeper.admit(edit self, keys: [K], weight: Weight, now: Moment) -> Decision<K> {
  spec start = max(now, old @clock)

  // A request is admitted exactly when it fits, and a refusal changes nothing.
  claim (result is :admitted(_)) == (old self).fits(keys, weight, start)
  claim result is :admitted(_) or identical(self, old self)

  // No weight is admitted that leaves a key over its capacity, whatever the keeper held before.
  claim if result is :admitted(_) and weight > 0 {
    every key in keys { @used(key, @clock) <= @limit_of(key).capacity }
  }

  // The quoted time is the first at which it fits, and "never" means at no time at all.
  claim if result is :retry_at(quoted) {
    quoted > start and @first_fits_at(keys, weight, start, quoted)
  }

  claim if result is :never_fits { @never_fits(keys, weight, start) }

  // An admission is charged once to each of its keys, and to no other.
  claim if result is :admitted(receipt) {
    receipt.keys == keys
      and receipt.weight == weight
      and receipt.at == start
      and @clock == start
      and receipt.id == old @next_id
      and @next_id == receipt.id + 1
      and every key: K {
        @charges(key)
          == live((old self).charges(key), @cutoff(key))
            + if weight > 0 and keys.has(key) { [receipt.charge()] } else { [] }
      }
  }

  at = @earliest_fit(keys, weight, now) else return :never_fits
  if at > max(now, @clock) { return :retry_at(at) }

  receipt = Receipt { id: @next_id, keys, weight, at }
  @record(receipt, weight)

  // Each key now holds what it would have held anyway, and this weight.
  prove every key in keys {
    weight == 0 or @used(key, at) == (old self).used(key, at) + weight
  } by {
    charge_log.held_with_one_more((old self).charges(key), receipt.charge(), @cutoff(key))
  }

  :admitted(receipt)
}

// Charges an admission to all of its keys whether or not it fits, and makes it the latest one. The
// weight is less than the receipt's for a saved admission that had been lowered.
fn Keeper.record(edit self, receipt: Receipt<K>, weight: Weight) {
  proved require receipt.id >= @next_id and receipt.at >= @clock and weight <= receipt.weight
  claim @next_id == receipt.id + 1 and @clock == receipt.at and identical(@limit_of, old @limit_of)
  claim @backlog() <= max((old self).backlog(), 4 * @busy_count()) and @grew_in_proportion(old self)
  claim every key: K {
    @charges(key)
      == live((old self).charges(key), @cutoff(key))
        + if weight > 0 and receipt.keys.has(key) { [receipt.charge_of(weight)] } else { [] }
  }

  Receipt { id, keys, weight: admitted_weight, at } = receipt
  @next_id = id.checked_add(1) else panic("no keeper gives out this many numbers")
  @clock = at
  proof backlog_falls(old self, self)
  if weight > 0 {
    charge = Charge { id, at: at.micros(), weight, admitted_weight, keys: @logs.share(keys) }
    spec before_adding = self
    @logs.add_to_all(keys, charge, key => @limit_of(key).cutoff(@clock))
    proof adding_keeps_agreement(before_adding, @logs, keys, charge)
  }

  // Checking two keys for each that may have been added clears idle ones faster than they come.
  prove @backlog() <= (old self).backlog() + 2 * keys.size
  @logs.tidy_next(2 * keys.size, key => @limit_of(key).cutoff(@clock))
  prove @backlog() <= max((old self).backlog(), 4 * @busy_count())
}

// Gives what's left of an admission's weight back to all of its keys, and returns whether that
// freed any. It's false if the receipt isn't one that this keeper gave out, has been refunded
// already, had no weight or no keys, or had left all of its windows by the keeper's clock.
pub fn Keeper.refund(edit self, receipt: Receipt<K>) -> Bool {
  claim result == any key in receipt.keys { (old self).holds(key, receipt) }
  claim @clock == old @clock and @next_id == old @next_id

  // It takes this admission's charge from each of its keys, and touches nothing else.
  claim every key: K {
    @charges(key) == lowered((old self).charges(key), receipt.charge(), 0)
  }

  @lower(receipt, 0) > 0
}

// Makes an admission count for `final_weight` from now on, until it would have expired anyway, and
// returns how much weight that gave back. It returns 0 and changes nothing if the admission counts
// for no more than that already, or if `refund` would return false. Lowering to 0 is a refund.
pub fn Keeper.lower(edit self, receipt: Receipt<K>, final_weight: Weight) -> Weight {
  claim @clock == old @clock and @next_id == old @next_id

  // It gives back what the admission counted for, less the final weight.
  claim every key: K {
    every charge in (old self).charges(key) {
      if charge.as_admitted() == receipt.charge() { result == max(0, charge.weight - final_weight) }
    }
  }

  claim result == 0 or any key in receipt.keys { (old self).holds(key, receipt) }
  claim result > 0 or identical(self, old self)

  // It changes this admission's weight on each of its keys, and touches nothing else.
  claim every key: K {
    @charges(key) == lowered((old self).charges(key), receipt.charge(), final_weight)
  }

  charge = @find_charge(receipt) else return 0
  if charge.weight <= final_weight { return 0 }
  @logs.lower_in_all(receipt.keys, charge, final_weight, key => @limit_of(key).cutoff(@clock))
  proof lowering_keeps_agreement(old self, @logs, receipt.keys, charge, final_weight)
  proof backlog_falls(old self, self)
  charge.weight - final_weight
}

// Returns the receipt's charge, if it still counts against any key. This compares the lists of keys
// once, so that no log has to.
fn Keeper.find_charge(self, receipt: Receipt<K>) -> Charge<K>? {
  claim (result is not none) == any key in receipt.keys { @holds(key, receipt) }
  claim if result is some(charge) {
    charge.as_admitted() == receipt.charge() and charge.weight > 0 and every key: K {
      every each in @charges(key) { each.id != charge.id or each == charge }
    }
  }

  for key in receipt.keys {
    log = @logs.by_key.get(key) else continue
    charge = log.find(receipt.id, @limit_of(key).cutoff(@clock)) else continue
    is_genuine = charge.at == receipt.at.micros()
      and charge.admitted_weight == receipt.weight
      and charge.keys?.value == receipt.keys

    prove every each: K { agree_by_id(@charges(key), @charges(each)) }
    prove every each: K {
      if @holds(each, receipt) { charge.as_admitted() == receipt.charge() }
    }

    return if is_genuine { charge } else { none }
  }

  none
}

// Returns the time at which `admit` would first charge this request, without charging it. That's
// none if the weight is more than a limit's capacity, or the wait would outlast a Moment's range.
pub fn Keeper.earliest_fit(self, keys: [K], weight: Weight, now: Moment) -> Moment? {
  spec start = max(now, @clock)

  claim if result is some(time) {
    @first_fits_at(keys, weight, start, time)
  } else {
    @never_fits(keys, weight, start)
  }

  // This fits even if a restore has left a key over its capacity.
  if weight == 0 { return max(now, @clock) }

  var earliest = max(now, @clock).micros()
  for done, key in keys {
    invariant earliest >= start.micros()
    invariant every time: Moment {
      if time >= start {
        @fits(keys[..done], weight, time) == (time.micros() >= earliest)
      }
    }

    limit = @limit_of(key)
    if weight > limit.capacity { return none }
    if @logs.by_key.get(key) is some(log) {
      window = limit.window.micros()
      earliest = log.drained_to(limit.capacity - weight, earliest - window) + window
    }
  }

  Moment.checked_from_micros(earliest)
}

// Returns the most weight that the key has room for, which is 0 if a restore has left it over its
// capacity.
pub fn Keeper.remaining(self, key: K, now: Moment) -> Weight {
  claim result == max(0, @limit_of(key).capacity - @used(key, max(now, @clock)))

  limit = @limit_of(key)
  log = @logs.by_key.get(key) else return limit.capacity
  used = log.held_at(limit.cutoff(max(now, @clock)))
  if used < limit.capacity { Int(limit.capacity - used) } else { 0 }
}

// Moves the clock up to `now`, and forgets every key that has nothing left in its window. It looks
// at all the keys. Admissions clear a few each, so this is only needed to free memory promptly when
// traffic drops.
pub fn Keeper.sweep(edit self, now: Moment) {
  claim @clock == max(now, old @clock) and @next_id == old @next_id
  claim every key: K { @charges(key) == live((old self).charges(key), @cutoff(key)) }

  // No idle key is left, and no key stores more than twice the charges that still count.
  claim every key, log in @logs.by_key { is_compact(log, @cutoff(key)) }

  // A charge that no longer counts holds no memory outside its log, however wide its request was.
  claim every key, log in @logs.by_key {
    every charge in log.charges { @charges(key).has(charge) or charge.keys is none }
  }

  @clock = max(now, @clock)
  @logs.tidy_all(key => @limit_of(key).cutoff(@clock))

  // A sweep adds no charge, so those with the same id still agree.
  prove every key: K {
    every each in @charges(key) { (old self).charges(key).has(each) }
  }
}

// Returns how many keys are stored, including idle ones that haven't been cleared yet.
pub fn Keeper.key_count(self) -> Size { @logs.by_key.size }

// Returns the time of the latest charge that has expired by `now`. It's in microseconds, since a
// Moment's own arithmetic stops at the ends of its range.
fn Limit.cutoff(self, now: Moment) -> Int { now.micros() - @window.micros() }

// The claims are written in these terms.

internal spec fn Receipt.charge(self) -> Charge<K> { @charge_of(@weight) }

// The admission's charge, once it has been lowered to this weight.
internal spec fn Receipt.charge_of(self, weight: Weight) -> Charge<K> {
  Charge { id: @id, at: @at.micros(), weight, admitted_weight: @weight, keys: Frozen.of(@keys) }
}

// By the keeper's clock, a charge to this key has expired if it was made at or before this time.
internal spec fn Keeper.cutoff(self, key: K) -> Int { @limit_of(key).cutoff(@clock) }

// The charges that count against a key at the keeper's clock.
internal spec fn Keeper.charges(self, key: K) -> [Charge<K>] {
  live(stored(@logs.by_key, key), @cutoff(key))
}

// Whether the receipt's admission counts against a key, at any weight.
internal spec fn Keeper.holds(self, key: K, receipt: Receipt<K>) -> Bool {
  any charge in @charges(key) { charge.as_admitted() == receipt.charge() }
}

// How many charges are stored for a key, including those that no longer count.
internal spec fn Keeper.log_size(self, key: K) -> Int { stored(@logs.by_key, key).size }

spec fn Keeper.grew_in_proportion(self, before: Keeper<K>) -> Bool {
  every key: K {
    @log_size(key) <= max(before.log_size(key), 2 * @charges(key).size)
  }
}

// How many keys have a charge that counts at the keeper's clock.
internal spec fn Keeper.busy_count(self) -> Int { busy_count(@logs.by_key, key => @cutoff(key)) }

internal spec fn Keeper.backlog(self) -> Int { @logs.backlog(key => @cutoff(key)) }

// The weight that will still count against a key at a time that's no earlier than the clock.
internal spec fn Keeper.used(self, key: K, time: Moment) -> Int {
  held(@charges(key), @limit_of(key).cutoff(time))
}

internal spec fn Keeper.fits(self, keys: [K], weight: Int, time: Moment) -> Bool {
  weight == 0 or every key in keys { @used(key, time) + weight <= @limit_of(key).capacity }
}

// From `start` on, the request fits at `first` and at every later time, and at no earlier one.
internal spec fn Keeper.first_fits_at(
  self,
  keys: [K],
  weight: Int,
  start: Moment,
  first: Moment,
) -> Bool {
  first >= start and every time: Moment {
    if time >= start { @fits(keys, weight, time) == (time >= first) }
  }
}

internal spec fn Keeper.never_fits(self, keys: [K], weight: Int, start: Moment) -> Bool {
  every time: Moment {
    if time >= start { not @fits(keys, weight, time) }
  }
}

internal spec fn names<K: Key + Copy + Owned>(charge: Charge<K>, key: K) -> Bool {
  charge.keys is some(keys) and keys.value.has(key)
}

spec fn are_before<K: Key + Copy + Owned>(
  charges: [Charge<K>],
  next_id: Int,
  clock: Moment,
) -> Bool {
  every charge in charges { charge.id < next_id and charge.at <= clock.micros() }
}

spec fn agree_by_id<K: Key + Copy + Owned>(these: [Charge<K>], those: [Charge<K>]) -> Bool {
  opaque

  every this in these {
    every that in those { this.id != that.id or this == that }
  }
}
