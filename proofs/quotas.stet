// Lemmas about a keeper's backlog.

part of quotas

// Expiry and refunds can only make keys idle.
proof fn backlog_falls<K: Key + Copy + Owned>(before: Keeper<K>, after: Keeper<K>) {
  require after.key_count() == before.key_count() and keeps_places(before.logs, after.logs)
  require every key: K { after.charges(key).size <= before.charges(key).size }
  claim after.backlog() <= before.backlog()
}

proof fn backlog_rises_by_two<K: Key + Copy + Owned>(before: Keeper<K>, after: Keeper<K>, key: K) {
  require after.key_count() <= before.key_count() + Int(not before.logs.by_key.has(key))
  require keeps_places(before.logs, after.logs)
  require every other: K {
    other == key or after.charges(other) == before.charges(other)
  }

  claim after.backlog() <= before.backlog() + 2

  waited = before.logs.by_key.entry_list()
    .first_items(before.logs.untidied)
    .map(entry => is_busy(entry, each => before.limit_of(each).cutoff(before.clock)))
  waiting = after.logs.by_key.entry_list()
    .first_items(after.logs.untidied)
    .map(entry => is_busy(entry, each => after.limit_of(each).cutoff(after.clock)))

  prove if before.logs.by_key.position(key) is some(at) and at < waiting.size {
    waiting == waited.with_item_at(at, waiting[at])
  } else {
    waiting == waited
  }
}

proof fn one_for_each_id<K: Key + Copy + Owned>(charges: [Charge<K>]) {
  require charges.sorted((a, b) => a.id < b.id)

  spec kept = charges.deduped_by(charge => charge.id)
  claim every charge in kept { charges.has(charge) }
  claim every charge in charges {
    any each in kept { each.id == charge.id }
  }

  claim every j in 0..kept.size {
    every i in 0..j { kept[i].id < kept[j].id }
  }

  if charges.size > 0 { one_for_each_id(charges[..charges.size - 1]) }
}

// Once the receipts are sorted, any conflict shows as two that are out of order.
proof fn order_shows_conflicts<K: Key + Copy + Owned>(
  receipts: [Receipt<K>],
  selected: [Receipt<K>],
  next_id: Int,
  clock: Moment,
) {
  require is_selection(selected, receipts, next_id)
  claim are_in_order(selected, next_id, clock) == can_follow_on(receipts, next_id, clock)
}

internal proof fn lowering_caps<K: Key + Copy + Owned>(
  before: Keeper<K>,
  after: Keeper<K>,
  receipt: Receipt<K>,
  weight: Weight,
) {
  require every key: K {
    after.charges(key) == lowered(before.charges(key), receipt.charge(), weight)
  }

  claim every key: K, charge: Charge<K> {
    after.counts_at_least(key, charge)
      == (before.counts_at_least(key, charge)
        and not (receipt.charge() == charge.as_admitted() and weight < charge.weight))
  }
}

proof fn catching_up_adds<K: Key + Copy + Owned>(
  snapshot: Snapshot<K>,
  admitted: [Receipt<K>],
  before: Keeper<K>,
  after: Keeper<K>,
) {
  require before.is_charged_for(snapshot),
    identical(after.limit_of, before.limit_of),
    after.clock >= before.clock
  require every key: K, charge: Charge<K> {
    after.charges(key).has(charge)
      == (after.is_in_window(key, charge)
        and (before.charges(key).has(charge)
          or (charge.id >= snapshot.next_id and lists(admitted, key, charge))))
  }

  claim every key: K, charge: Charge<K> {
    after.counts_at_least(key, charge)
      == (after.is_in_window(key, charge)
        and (snapshot.counts_at_least(key, charge)
          or (charge.id >= snapshot.next_id and lists_at_least(admitted, key, charge))))
  }
}

proof fn refunding_removes<K: Key + Copy + Owned>(
  before: Keeper<K>,
  after: Keeper<K>,
  refunded: [Receipt<K>],
) {
  require every key: K, charge: Charge<K> {
    after.charges(key).has(charge)
      == (before.charges(key).has(charge) and not lists(refunded, key, charge.as_admitted()))
  }

  claim every key: K, charge: Charge<K> {
    after.counts_at_least(key, charge)
      == (before.counts_at_least(key, charge) and not lists(refunded, key, charge.as_admitted()))
  }
}
