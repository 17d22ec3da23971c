// A log for each key that's in use, and the clearing of keys that have gone idle. A cutoff is as in
// charge_log.stet, and each key has its own.

part proofs/key_logs

import ./charge_log {
  Charge, ChargeLog, adds_nothing, can_follow, has_no_lookalike, live, only_live_hold_keys,
  with_weight,
}

pub type KeyLogs<K: Key + Copy + Owned> {
  pub readonly by_key: Map<K, ChargeLog<K>>,

  // The positions below this one are still to be tidied in this round. A round goes downward, so
  // the last entry, which a removal moves into the gap, is never one that's still waiting.
  pub readonly untidied: Size,

  // The most keys that the map has held since it was last shrunk.
  peak_size: Size,
}
  claim @untidied <= @by_key.size

pub fn KeyLogs.new() -> KeyLogs<K> {
  claim result.by_key.size == 0 and every key: K { stored(result.by_key, key).size == 0 }

  KeyLogs { by_key: Map(), untidied: 0, peak_size: 0 }
}

// Adds a new charge to each of these keys, once even if a key is listed twice.
pub fn KeyLogs.add_to_all(edit self, keys: [K], charge: Charge<K>, cutoff_of: fn(K) -> Int) {
  proved require every key: K {
    can_follow(stored(@by_key, key), charge)
      and not stored(@by_key, key).has(charge)
      and charge.at > cutoff_of(key)
  }

  claim @has_added(old self, keys, charge, cutoff_of)
  claim @backlog(cutoff_of) <= (old self).backlog(cutoff_of) + 2 * keys.size

  for done, key in keys {
    invariant @has_added(old self, keys[..done], charge, cutoff_of)
    invariant @backlog(cutoff_of) <= (old self).backlog(cutoff_of) + 2 * done

    proof charge_log.live_members(stored(old @by_key, key), cutoff_of(key))
    spec previous = self
    @add(key, charge, cutoff_of(key))
    proof backlog_rises_by_two(previous, self, key, cutoff_of)
  }
}

fn KeyLogs.add(edit self, key: K, take charge: Charge<K>, cutoff: Int) {
  spec before = stored(old @by_key, key)

  proved require can_follow(before, charge) and charge.at > cutoff
  claim live(stored(@by_key, key), cutoff)
    == if live(before, cutoff).has(charge) {
      live(before, cutoff)
    } else {
      live(before, cutoff) + [charge]
    }

  claim can_follow(stored(@by_key, key), charge)
  claim stored(@by_key, key).size <= 2 * live(stored(@by_key, key), cutoff).size
  claim every other: K {
    other == key or stored(@by_key, other) == stored(old @by_key, other)
  }

  claim @by_key.size <= old @by_key.size + Int(not (old @by_key).has(key))
  claim keeps_places(old self, self)

  proof charge_log.live_members(before, cutoff)
  edit log = @by_key.get_or_insert(key, ChargeLog.new())
  log.add(charge)
  spec added = log.charges
  log.tidy(cutoff)
  proof charge_log.can_still_follow(added, log.charges, old charge, cutoff)
  @peak_size = max(@peak_size, @by_key.size)
}

// Returns these keys in the form that a charge holds. A client tends to name the same ones each
// time, so this reuses the list of the first key's latest charge if it can, which saves time and
// memory.
pub fn KeyLogs.share(self, keys: [K]) -> Frozen<List<K>> {
  claim result.value == keys

  if keys.first() is some(key)
      and @by_key.get(key)?.charges.last()?.keys is some(latest)
      and latest.value == keys {
    return latest
  }

  Frozen.of(copy keys)
}

// Lowers a charge on each of these keys that still holds it. A key that's listed twice is lowered
// once, since by its second turn its log has no charge of the old weight to match.
pub fn KeyLogs.lower_in_all(
  edit self,
  keys: [K],
  charge: Charge<K>,
  weight: Int,
  cutoff_of: fn(K) -> Int,
) {
  proved require 0 <= weight < charge.weight
  proved require every key: K { has_no_lookalike(@counting(key, cutoff_of), charge) }
  claim @has_lowered(old self, keys, charge, weight, cutoff_of)

  for done, key in keys {
    invariant @has_lowered(old self, keys[..done], charge, weight, cutoff_of)

    proof charge_log.with_weight_twice((old self).counting(key, cutoff_of), charge, weight)
    @lower(key, charge, weight, cutoff_of(key))
  }
}

fn KeyLogs.lower(edit self, key: K, charge: Charge<K>, weight: Int, cutoff: Int) {
  spec before = stored(old @by_key, key)

  proved require 0 <= weight < charge.weight and has_no_lookalike(live(before, cutoff), charge)
  claim live(stored(@by_key, key), cutoff) == with_weight(live(before, cutoff), charge, weight)
  claim adds_nothing(before, stored(@by_key, key)) and stored(@by_key, key).size <= before.size
  claim every other: K {
    other == key or stored(@by_key, other) == stored(old @by_key, other)
  }

  claim @by_key.size == old @by_key.size and keeps_places(old self, self)

  edit log = @by_key.get(key) else return
  log.lower(charge, weight, cutoff)
  log.tidy(cutoff)
}

// Tidies the next `count` logs in turn.
pub fn KeyLogs.tidy_next(edit self, count: Size, cutoff_of: fn(K) -> Int) {
  claim drops_only_dead(old @by_key, @by_key, cutoff_of)
  claim @backlog(cutoff_of)
    <= max((old self).backlog(cutoff_of) - count, 4 * busy_count(@by_key, cutoff_of))

  for done in 0..count {
    invariant @backlog(cutoff_of)
      <= max((old self).backlog(cutoff_of) - done, 4 * busy_count(@by_key, cutoff_of))

    if @by_key.is_empty() { break }
    if @untidied == 0 { @untidied = @by_key.size }
    @untidied -= 1
    tidy_at(edit @by_key, @untidied, cutoff_of)
  }

  prove drops_only_dead(old @by_key, @by_key, cutoff_of)
  @release_spare_room()
}

pub fn KeyLogs.tidy_all(edit self, cutoff_of: fn(K) -> Int) {
  claim drops_only_dead(old @by_key, @by_key, cutoff_of)
  claim every key, log in @by_key { is_compact(log, cutoff_of(key)) }
  claim @backlog(cutoff_of) <= 2 * busy_count(@by_key, cutoff_of)

  for position in reverse 0..@by_key.size { tidy_at(edit @by_key, position, cutoff_of) }

  @untidied = 0
  @release_spare_room()
}

// Tidies one log, and removes its key if that empties it.
fn tidy_at<K: Key + Copy + Owned>(
  edit by_key: Map<K, ChargeLog<K>>,
  position: Size,
  cutoff_of: fn(K) -> Int,
) {
  require position < by_key.size
  claim drops_only_dead(old by_key, by_key, cutoff_of)
  spec was_busy = is_busy((old by_key).entry_list()[position], cutoff_of)
  claim by_key.size == old by_key.size - if was_busy { 0 } else { 1 }
  claim busy_count(by_key, cutoff_of) == busy_count(old by_key, cutoff_of)
  claim identical(by_key.entry_list()[..position], (old by_key).entry_list()[..position])
  claim if every i in position + 1..old by_key.size {
    is_compact((old by_key).value_at(i), cutoff_of((old by_key).key_at(i)))
  } {
    every i in position..by_key.size { is_compact(by_key.value_at(i), cutoff_of(by_key.key_at(i))) }
  }

  cutoff = cutoff_of(by_key.key_at(position))
  edit log = by_key.value_at(position)
  log.tidy(cutoff)
  if log.stored_count() == 0 { by_key.swap_remove(by_key.key_at(position)) }
}

// A Map keeps its allocation as it empties, so one burst of keys would cost memory for good.
fn KeyLogs.release_spare_room(edit self) {
  claim identical(@by_key.entry_list(), (old @by_key).entry_list()) and @untidied == old @untidied
  claim every key: K { stored(@by_key, key) == stored(old @by_key, key) }

  // So the next call doesn't shrink it again, which would copy the whole map each time.
  claim @by_key.size >= @peak_size / 4

  if @by_key.size < @peak_size / 4 {
    @by_key.shrink_to_fit()
    @peak_size = @by_key.size
  }
}

// The charges that are stored for a key, whether or not they still count.
pub spec fn stored<K: Key + Copy + Owned>(by_key: Map<K, ChargeLog<K>>, key: K) -> [Charge<K>] {
  if by_key.get(key) is some(log) { log.charges } else { [] }
}

// The charges that still count against a key.
pub spec fn KeyLogs.counting(self, key: K, cutoff_of: fn(K) -> Int) -> [Charge<K>] {
  live(stored(@by_key, key), cutoff_of(key))
}

// Whether these are the earlier logs with the charge added to just these keys. A log that has grown
// stores at most twice the charges that count.
pub spec fn KeyLogs.has_added(
  self,
  before: KeyLogs<K>,
  keys: [K],
  charge: Charge<K>,
  cutoff_of: fn(K) -> Int,
) -> Bool {
  every key: K {
    @counting(key, cutoff_of)
        == before.counting(key, cutoff_of) + if keys.has(key) { [charge] } else { [] }
      and can_follow(stored(@by_key, key), charge)
      and stored(@by_key, key).size
        <= max(stored(before.by_key, key).size, 2 * @counting(key, cutoff_of).size)
  }
}

// Whether these are the earlier logs with the charge at this weight on just these keys. No log has
// grown, and no key has been added, removed or moved.
pub spec fn KeyLogs.has_lowered(
  self,
  before: KeyLogs<K>,
  keys: [K],
  charge: Charge<K>,
  weight: Int,
  cutoff_of: fn(K) -> Int,
) -> Bool {
  @by_key.size == before.by_key.size and keeps_places(before, self) and every key: K {
    counted = before.counting(key, cutoff_of)
    @counting(key, cutoff_of)
        == if keys.has(key) { with_weight(counted, charge, weight) } else { counted }
      and adds_nothing(stored(before.by_key, key), stored(@by_key, key))
      and stored(@by_key, key).size <= stored(before.by_key, key).size
  }
}

pub spec fn is_busy<K: Key + Copy + Owned>(
  entry: MapEntry<K, ChargeLog<K>>,
  cutoff_of: fn(K) -> Int,
) -> Bool {
  live(entry.value.charges, cutoff_of(entry.key)).size > 0
}

// How many keys have a charge that still counts.
pub spec fn busy_count<K: Key + Copy + Owned>(
  by_key: Map<K, ChargeLog<K>>,
  cutoff_of: fn(K) -> Int,
) -> Int {
  by_key.entry_list().count(entry => is_busy(entry, cutoff_of))
}

// A ceiling on the stored keys, which counts 1 for each key that this round has yet to check, and 2
// for each that it would leave behind. An added charge raises it by at most 2, and each check
// lowers it by 1. Starting a round takes it halfway to four times the busy keys.
pub spec fn KeyLogs.backlog(self, cutoff_of: fn(K) -> Int) -> Int {
  waiting = @by_key.entry_list().first_items(@untidied)
  kept = @by_key.size - @untidied + waiting.count(entry => is_busy(entry, cutoff_of))
  @untidied + 2 * kept
}

// Whether the round stays where it was, and no key moves.
pub spec fn keeps_places<K: Key + Copy + Owned>(before: KeyLogs<K>, after: KeyLogs<K>) -> Bool {
  after.untidied == before.untidied
    and after.by_key.size >= before.by_key.size
    and every i in 0..before.by_key.size { after.by_key.key_at(i) == before.by_key.key_at(i) }
}

pub spec fn drops_only_dead<K: Key + Copy + Owned>(
  before: Map<K, ChargeLog<K>>,
  after: Map<K, ChargeLog<K>>,
  cutoff_of: fn(K) -> Int,
) -> Bool {
  every key: K {
    live(stored(after, key), cutoff_of(key)) == live(stored(before, key), cutoff_of(key))
      and stored(after, key).size <= stored(before, key).size
      and adds_nothing(stored(before, key), stored(after, key))
  }
}

// Whether a log isn't empty, at least half of its charges still count, and the rest hold no keys.
pub spec fn is_compact<K: Key + Copy + Owned>(log: ChargeLog<K>, cutoff: Int) -> Bool {
  0 < log.charges.size <= 2 * live(log.charges, cutoff).size
    and only_live_hold_keys(log.charges, cutoff)
}
