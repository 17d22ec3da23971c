// Lemmas about a keeper's backlog.

part of quotas

// Expiry and refunds can only make keys idle.
proof fn backlog_falls<K: Key + Copy + Owned>(before: Keeper<K>, after: Keeper<K>) {
  require after.key_count() == before.key_count() and keeps_places(before.logs, after.logs)
  require every key: K { after.charges(key).size <= before.charges(key).size }
  claim after.backlog() <= before.backlog()
}

// Only the new charge has its id, so those with the same id still agree.
proof fn adding_keeps_agreement<K: Key + Copy + Owned>(
  before: Keeper<K>,
  after: KeyLogs<K>,
  keys: [K],
  charge: Charge<K>,
) {
  require after.has_added(before.logs, keys, charge, key => before.cutoff(key))
  require every key: K {
    every each in before.charges(key) { each.id < charge.id }
  }

  claim every key: K, other_key: K {
    agree_by_id(before.counting_in(after, key), before.counting_in(after, other_key))
  }

  prove every key: K {
    every each in before.counting_in(after, key) {
      each == charge or (each.id < charge.id and before.charges(key).has(each))
    }
  }
}

// Each key's copy of the charge changes alike, so those with the same id still agree.
proof fn lowering_keeps_agreement<K: Key + Copy + Owned>(
  before: Keeper<K>,
  after: KeyLogs<K>,
  keys: [K],
  charge: Charge<K>,
  weight: Weight,
) {
  require after.has_lowered(before.logs, keys, charge, weight, key => before.cutoff(key))
  require weight < charge.weight, charge.keys?.value == keys
  require every key: K {
    every each in before.charges(key) { each.id != charge.id or each == charge }
  }

  claim every key: K {
    before.counting_in(after, key) == lowered(before.charges(key), charge.as_admitted(), weight)
  }

  claim every key: K, other_key: K {
    agree_by_id(before.counting_in(after, key), before.counting_in(after, other_key))
  }

  prove every key: K { keys.has(key) or not before.charges(key).has(charge) }
  prove every key: K {
    before.counting_in(after, key) == with_weight(before.charges(key), charge, weight)
      and before.counting_in(after, key)
        == lowered(before.charges(key), charge.as_admitted(), weight)
  } by {
    charge_log.lowering_changes_one(before.charges(key), charge, weight)
  }

  prove every key: K {
    every each in before.counting_in(after, key) {
      if each.id == charge.id {
        before.charges(key).has(charge) and each == Charge { ..charge, weight }
      } else {
        before.charges(key).has(each)
      }
    }
  }
}

// What would count against a key if the keeper had these logs.
spec fn Keeper.counting_in(self, logs: KeyLogs<K>, key: K) -> [Charge<K>] {
  live(stored(logs.by_key, key), @cutoff(key))
}

proof fn one_for_each_id<K: Key + Copy + Owned>(charges: [Charge<K>]) {
  require charges.sorted((a, b) => a.id < b.id)

  spec kept = charges.deduped_by(charge => charge.id)
  claim every charge in kept { charges.has(charge) }
  claim every charge in charges {
    any each in kept { each.id == charge.id }
  }

  claim every j in 0..kept.size {
    every i in 0..j { kept[i].id < kept[j].id }
  }

  if charges.size > 0 { one_for_each_id(charges[..charges.size - 1]) }
}

// Once the receipts are sorted, any conflict shows as two that are out of order.
proof fn order_shows_conflicts<K: Key + Copy + Owned>(
  listed: [Admission<K>],
  selected: [Admission<K>],
  next_id: Int,
  clock: Moment,
) {
  require are_in_full(listed), is_selection(selected, listed, next_id)
  claim are_in_order(receipts_in(selected), next_id, clock)
    == can_follow_on(receipts_in(listed), next_id, clock)

  prove are_in_full(selected)
  prove every i in 1..selected.size { selected[i - 1].receipt != selected[i].receipt }
  prove every receipt in receipts_in(selected) {
    receipts_in(listed).has(receipt) and receipt.id >= next_id
  }

  prove every receipt in receipts_in(listed) {
    receipt.id < next_id or receipts_in(selected).has(receipt)
  }

  prove receipts_in(selected).sorted((a, b) => a.id < b.id)
  prove every i in 1..selected.size { receipts_in(selected)[i - 1] != receipts_in(selected)[i] }
}

internal proof fn lowering_caps<K: Key + Copy + Owned>(
  before: Keeper<K>,
  after: Keeper<K>,
  receipt: Receipt<K>,
  weight: Weight,
) {
  require every key: K {
    after.charges(key) == lowered(before.charges(key), receipt.charge(), weight)
  }

  claim every key: K, charge: Charge<K> {
    after.counts_at_least(key, charge)
      == (before.counts_at_least(key, charge)
        and not (receipt.charge() == charge.as_admitted() and weight < charge.weight))
  }
}
