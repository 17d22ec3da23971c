// Lemmas that a keeper's own claims still hold once its clock or its logs have changed.

part of quotas

// Expiry and refunds can only make keys idle.
proof fn backlog_falls<K: Key + Copy + Owned>(before: Keeper<K>, after: Keeper<K>) {
  require after.key_count() == before.key_count() and keeps_places(before.logs, after.logs)
  require every key: K { after.charges(key).size <= before.charges(key).size }
  claim after.backlog() <= before.backlog()
}

// Only the new charge has its id, so those with the same id still agree.
proof fn adding_keeps_agreement<K: Key + Copy + Owned>(
  before: Keeper<K>,
  after: KeyLogs<K>,
  keys: [K],
  charge: Charge<K>,
) {
  require after.has_added(before.logs, keys, charge, key => before.cutoff(key))
  require every key: K {
    every each in before.charges(key) { each.id < charge.id }
  }

  claim every key: K, other_key: K {
    agree_by_id(before.counting_in(after, key), before.counting_in(after, other_key))
  }
}

// Each key's copy of the charge changes alike, so those with the same id still agree.
proof fn lowering_keeps_agreement<K: Key + Copy + Owned>(
  before: Keeper<K>,
  after: KeyLogs<K>,
  keys: [K],
  charge: Charge<K>,
  weight: Weight,
) {
  require after.has_lowered(before.logs, keys, charge, weight, key => before.cutoff(key))
  require weight < charge.weight, charge.keys?.value == keys
  require every key: K {
    every each in before.charges(key) { each.id != charge.id or each == charge }
  }

  claim every key: K {
    before.counting_in(after, key) == lowered(before.charges(key), charge.as_admitted(), weight)
  }

  claim every key: K, other_key: K {
    agree_by_id(before.counting_in(after, key), before.counting_in(after, other_key))
  }

  prove every key: K {
    before.counting_in(after, key) == with_weight(before.charges(key), charge, weight)
      and before.counting_in(after, key)
        == lowered(before.charges(key), charge.as_admitted(), weight)
  } by {
    charge_log.lowering_changes_one(before.charges(key), charge, weight)
  }

  prove every key: K {
    every each in before.counting_in(after, key) {
      if each.id == charge.id {
        before.charges(key).has(charge) and each == Charge { ..charge, weight }
      } else {
        before.charges(key).has(each)
      }
    }
  }
}

// What would count against a key if the keeper had these logs.
spec fn Keeper.counting_in(self, logs: KeyLogs<K>, key: K) -> [Charge<K>] {
  live(stored(logs.by_key, key), @cutoff(key))
}
