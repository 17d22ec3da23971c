// Lemmas about the steps of a save and a restore.

part of quotas

proof fn one_for_each_id<K: Key + Copy + Owned>(charges: [Charge<K>]) {
  require charges.sorted((a, b) => a.id < b.id)

  spec kept = charges.deduped_by(charge => charge.id)
  claim every charge in kept { charges.has(charge) }
  claim every charge in charges {
    any each in kept { each.id == charge.id }
  }

  claim every j in 0..kept.size {
    every i in 0..j { kept[i].id < kept[j].id }
  }

  if charges.size > 0 { one_for_each_id(charges[..charges.size - 1]) }
}

// Once the receipts are sorted, any conflict shows as two that are out of order.
proof fn order_shows_conflicts<K: Key + Copy + Owned>(
  listed: [Admission<K>],
  selected: [Admission<K>],
  next_id: Int,
  clock: Moment,
) {
  require are_in_full(listed), is_selection(selected, listed, next_id)
  claim are_in_order(receipts_in(selected), next_id, clock)
    == can_follow_on(receipts_in(listed), next_id, clock)

  prove are_in_full(selected)
}

// What a lowering does, in the terms that a restore's claims use.
internal proof fn lowering_caps<K: Key + Copy + Owned>(
  before: Keeper<K>,
  after: Keeper<K>,
  receipt: Receipt<K>,
  weight: Weight,
) {
  require every key: K {
    after.charges(key) == lowered(before.charges(key), receipt.charge(), weight)
  }

  claim every key: K, charge: Charge<K> {
    after.counts_at_least(key, charge)
      == (before.counts_at_least(key, charge)
        and not (receipt.charge() == charge.as_admitted() and weight < charge.weight))
  }
}
