// A log for each key that's in use, and the clearing of keys that have gone idle. Times are in
// microseconds.

import ./charge_log { Charge, ChargeLog }

pub type KeyLogs<K: Key + Copy + Owned> {
  pub readonly by_key: Map<K, ChargeLog>,

  // The positions below this one are still to be tidied in this round. A round goes downward, so
  // the last entry, which a removal moves into the gap, is never one that's still waiting.
  untidied: Size,

  // The most keys that the map has held since it was last shrunk.
  peak_size: Size,
}

pub fn KeyLogs.new() -> KeyLogs<K> { KeyLogs { by_key: Map(), untidied: 0, peak_size: 0 } }

pub fn KeyLogs.add(edit self, key: K, charge: Charge, now: Int) {
  edit log = @by_key.get_or_insert(key, ChargeLog.new())
  log.add(charge)
  log.tidy(now)
  @peak_size = max(@peak_size, @by_key.size)
}

// Returns whether the charge was still counting against the key.
pub fn KeyLogs.refund(edit self, key: K, charge: Charge, now: Int) -> Bool {
  edit log = @by_key.get(key) else return false
  was_counting = log.refund(charge, now)
  log.tidy(now)
  was_counting
}

// Tidies the next `count` logs in turn.
pub fn KeyLogs.tidy_next(edit self, count: Int, now: Int) {
  for _ in 0..min(count, @by_key.size) {
    if @untidied == 0 { @untidied = @by_key.size }
    @untidied -= 1
    tidy_at(edit @by_key, @untidied, now)
  }

  @release_spare_room()
}

pub fn KeyLogs.tidy_all(edit self, now: Int) {
  for position in reverse 0..@by_key.size { tidy_at(edit @by_key, position, now) }
  @untidied = 0
  @release_spare_room()
}

// Tidies one log, and removes its key if that empties it.
fn tidy_at<K: Key + Copy + Owned>(edit by_key: Map<K, ChargeLog>, position: Size, now: Int) {
  edit log = by_key.value_at(position)
  log.tidy(now)
  if log.stored_count() == 0 { by_key.swap_remove(by_key.key_at(position)) }
}

// A Map keeps its allocation as it empties, so one burst of keys would cost memory for good.
fn KeyLogs.release_spare_room(edit self) {
  if @by_key.size < @peak_size / 4 {
    @by_key.shrink_to_fit()
    @peak_size = @by_key.size
  }
}
