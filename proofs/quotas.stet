// Lemmas about a keeper's backlog.

part of quotas

// Expiry and refunds can only make keys idle.
proof fn backlog_falls<K: Key + Copy + Owned>(before: Keeper<K>, after: Keeper<K>) {
  require after.key_count() == before.key_count() and keeps_places(before.logs, after.logs)
  require every key: K { after.charges(key).size <= before.charges(key).size }
  claim after.backlog() <= before.backlog()
}

proof fn backlog_rises_by_two<K: Key + Copy + Owned>(before: Keeper<K>, after: Keeper<K>, key: K) {
  require after.key_count() <= before.key_count() + Int(not before.logs.by_key.has(key))
  require keeps_places(before.logs, after.logs)
  require every other: K {
    other == key or after.charges(other) == before.charges(other)
  }

  claim after.backlog() <= before.backlog() + 2

  waited = before.logs.by_key.entry_list()
    .first_items(before.logs.untidied)
    .map(entry => is_busy(entry, each => before.limit_of(each).cutoff(before.clock)))
  waiting = after.logs.by_key.entry_list()
    .first_items(after.logs.untidied)
    .map(entry => is_busy(entry, each => after.limit_of(each).cutoff(after.clock)))

  prove if before.logs.by_key.position(key) is some(at) and at < waiting.size {
    waiting == waited.with_item_at(at, waiting[at])
  } else {
    waiting == waited
  }
}

proof fn one_for_each_id<K: Key + Copy + Owned>(charges: [Charge<K>]) {
  require charges.sorted((a, b) => a.id < b.id)

  spec kept = charges.deduped_by(charge => charge.id)
  claim every charge in kept { charges.has(charge) }
  claim every charge in charges {
    any each in kept { each.id == charge.id }
  }

  claim every j in 0..kept.size {
    every i in 0..j { kept[i].id < kept[j].id }
  }

  if charges.size > 0 { one_for_each_id(charges[..charges.size - 1]) }
}

// Once the receipts are sorted, any conflict shows as two that are out of order.
proof fn order_shows_conflicts<K: Key + Copy + Owned>(
  listed: [Admission<K>],
  selected: [Admission<K>],
  next_id: Int,
  clock: Moment,
) {
  require are_in_full(listed), is_selection(selected, listed, next_id)
  claim are_in_order(receipts_in(selected), next_id, clock)
    == can_follow_on(receipts_in(listed), next_id, clock)

  prove are_in_full(selected)
  prove every i in 1..selected.size { selected[i - 1].receipt != selected[i].receipt }
  prove every receipt in receipts_in(selected) {
    receipts_in(listed).has(receipt) and receipt.id >= next_id
  }

  prove every receipt in receipts_in(listed) {
    receipt.id < next_id or receipts_in(selected).has(receipt)
  }

  prove receipts_in(selected).sorted((a, b) => a.id < b.id)
  prove every i in 1..selected.size { receipts_in(selected)[i - 1] != receipts_in(selected)[i] }
}

internal proof fn lowering_caps<K: Key + Copy + Owned>(
  before: Keeper<K>,
  after: Keeper<K>,
  receipt: Receipt<K>,
  weight: Weight,
) {
  require every key: K {
    after.charges(key) == lowered(before.charges(key), receipt.charge(), weight)
  }

  claim every key: K, charge: Charge<K> {
    after.counts_at_least(key, charge)
      == (before.counts_at_least(key, charge)
        and not (receipt.charge() == charge.as_admitted() and weight < charge.weight))
  }
}
