// A lemma about the backlog of keys that are still to be tidied.

part of key_logs

proof fn backlog_rises_by_two<K: Key + Copy + Owned>(
  before: KeyLogs<K>,
  after: KeyLogs<K>,
  key: K,
  cutoff_of: fn(K) -> Int,
) {
  require after.by_key.size <= before.by_key.size + Int(not before.by_key.has(key))
  require keeps_places(before, after)
  require every other: K {
    other == key or after.counting(other, cutoff_of) == before.counting(other, cutoff_of)
  }

  claim after.backlog(cutoff_of) <= before.backlog(cutoff_of) + 2

  waited =
    before.by_key.entry_list().first_items(before.untidied).map(entry => is_busy(entry, cutoff_of))
  waiting =
    after.by_key.entry_list().first_items(after.untidied).map(entry => is_busy(entry, cutoff_of))

  prove if before.by_key.position(key) is some(at) and at < waiting.size {
    waiting == waited.with_item_at(at, waiting[at])
  } else {
    waiting == waited
  }

  prove waiting.count(is_kept => is_kept)
    <= waited.count(is_kept => is_kept) + Int(before.by_key.has(key))
  prove before.backlog(cutoff_of)
    == 2 * before.by_key.size - before.untidied + 2 * waited.count(is_kept => is_kept)
  prove after.backlog(cutoff_of)
    == 2 * after.by_key.size - after.untidied + 2 * waiting.count(is_kept => is_kept)
}
