// Lemmas about a keeper's backlog.

part of quotas

// Expiry and refunds can only make keys idle.
proof fn backlog_falls<K: Key + Copy + Owned>(before: Keeper<K>, after: Keeper<K>) {
  require after.key_count() == before.key_count() and keeps_places(before.logs, after.logs)
  require every key: K { after.charges(key).size <= before.charges(key).size }
  claim after.backlog() <= before.backlog()
}

proof fn backlog_rises_by_two<K: Key + Copy + Owned>(before: Keeper<K>, after: Keeper<K>, key: K) {
  require after.key_count() <= before.key_count() + Int(not before.logs.by_key.has(key))
  require keeps_places(before.logs, after.logs)
  require every other: K {
    other == key or after.charges(other) == before.charges(other)
  }

  claim after.backlog() <= before.backlog() + 2

  waited = before.logs.by_key.entry_list()
    .first_items(before.logs.untidied)
    .map(entry => is_busy(entry, each => before.limit_of(each).cutoff(before.clock)))
  waiting = after.logs.by_key.entry_list()
    .first_items(after.logs.untidied)
    .map(entry => is_busy(entry, each => after.limit_of(each).cutoff(after.clock)))

  prove if before.logs.by_key.position(key) is some(at) and at < waiting.size {
    waiting == waited.with_item_at(at, waiting[at])
  } else {
    waiting == waited
  }
}
