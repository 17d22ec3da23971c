// Laws about lowering, in terms of the weight that each key holds.

part of proved

// Lowers any receipt on any keeper.
pub fn lower_once(
  edit keeper: Keeper<Text>,
  receipt: Receipt<Text>,
  final_weight: Weight,
) -> Weight {
  // Each key that holds the admission loses just what was given back, until the admission would
  // have expired there. No other key loses anything.
  claim every key: Text, time: Moment {
    is_held = (old keeper).holds(key, receipt)
      and time.micros() < receipt.at.micros() + keeper.limit_of(key).window.micros()
    keeper.used(key, time) == (old keeper).used(key, time) - if is_held { result } else { 0 }
  }

  // No admission with another number changes.
  claim every key: Text, charge: Charge<Text> {
    if charge.id != receipt.id {
      keeper.charges(key).has(charge) == (old keeper).charges(key).has(charge)
    }
  }

  given_back = keeper.lower(receipt, final_weight)
  prove every key: Text, time: Moment {
    cutoff = time.micros() - keeper.limit_of(key).window.micros()
    is_held = (old keeper).holds(key, receipt) and receipt.at.micros() > cutoff
    held(keeper.charges(key), cutoff)
      == held((old keeper).charges(key), cutoff) - if is_held { given_back } else { 0 }
  } by {
    charges_are_in_order(old keeper, key)
    lowering_frees(
      (old keeper).charges(key),
      receipt.charge(),
      final_weight,
      given_back,
      time.micros() - keeper.limit_of(key).window.micros(),
    )
  }

  given_back
}

// Makes any calls on any keeper, and adds up what one receipt gives back. A refund doesn't say how
// much that is, so it's measured on one key, which can be any.
pub fn give_back_in_all(
  edit keeper: Keeper<Text>,
  receipt: Receipt<Text>,
  calls: [Call],
  key: Text,
) -> ProofOnly<Int> {
  claim result <= receipt.weight

  spec var total = 0
  for call in calls {
    invariant 0 <= total <= receipt.weight and (total == 0 or receipt.id < keeper.next_id)
    invariant has_at_most(keeper, receipt, receipt.weight - total)

    spec before = keeper
    match call {
      :admit(keys, weight, now) => _ = keeper.admit(keys, weight, now)
      :refund(other) => {
        _ = keeper.refund(other)
        proof refund_frees_what_is_left(before, keeper, other, key)
        spec total += if other == receipt {
          before.used(key, before.clock) - keeper.used(key, keeper.clock)
        } else {
          0
        }
      }
      :lower(other, final_weight) => {
        _given_back = keeper.lower(other, final_weight)
        proof quotas.lowering_caps(before, keeper, other, final_weight)
        spec total += if other == receipt { _given_back } else { 0 }
      }
      :sweep(now) => keeper.sweep(now)
    }
  }

  proof_only(total)
}

// Whether the receipt's admission counts for no more than this against any key.
spec fn has_at_most(keeper: Keeper<Text>, receipt: Receipt<Text>, most: Int) -> Bool {
  every key: Text {
    every charge in keeper.charges(key) {
      charge.as_admitted() != receipt.charge() or charge.weight <= most
    }
  }
}

proof fn lowering_frees(
  charges: [Charge<Text>],
  admitted: Charge<Text>,
  weight: Weight,
  freed: Int,
  cutoff: Int,
) {
  require charges.strictly_sorted((a, b) => a.id < b.id)
  require every charge in charges {
    charge.weight > 0
      and (charge.as_admitted() != admitted or freed == max(0, charge.weight - weight))
  }

  spec is_held = admitted.at > cutoff and any charge in charges { charge.as_admitted() == admitted }
  claim held(lowered(charges, admitted, weight), cutoff)
    == held(charges, cutoff) - if is_held { freed } else { 0 }

  if charges.size > 0 {
    lowering_frees(charges[..charges.size - 1], admitted, weight, freed, cutoff)
  }
}

proof fn refund_frees_what_is_left(
  before: Keeper<Text>,
  after: Keeper<Text>,
  receipt: Receipt<Text>,
  key: Text,
) {
  require identical(after.limit_of, before.limit_of), after.clock == before.clock
  require after.charges(key) == lowered(before.charges(key), receipt.charge(), 0)

  spec freed = before.used(key, before.clock) - after.used(key, after.clock)
  claim freed == 0 or any charge in before.charges(key) {
    charge.as_admitted() == receipt.charge() and charge.weight == freed
  }

  cutoff = before.clock.micros() - before.limit_of(key).window.micros()
  left = before.charges(key).first_where(charge => charge.as_admitted() == receipt.charge())?.weight
    else 0
  charges_are_in_order(before, key)
  lowering_frees(before.charges(key), receipt.charge(), 0, left, cutoff)
}
