// The law that a restored keeper answers every call as the original would. It has three parts:
//
// 1. Every keeper is *whole*, however it was made and whatever calls it has had.
// 2. A whole keeper that's saved, used and then restored with its receipts is *alike* the original.
// 3. Keepers that are alike give the same answer to any call, and are then still alike.

part of proved

pub fn new_is_whole(take limit_of: fn(Text) -> Limit) -> Keeper<Text> {
  claim is_whole(result)

  Keeper.new(limit_of)
}

pub fn restored_is_whole(
  save: [u8],
  take limit_of: fn(Text) -> Limit,
  given_out: [Receipt<Text>],
  refunded: [Receipt<Text>],
  lowerings: [Lowering<Text>],
) -> Keeper<Text> fails Damaged | Conflict {
  claim if succeeds { is_whole(result) }

  keeper = Keeper<Text>.restore(save, limit_of, given_out, refunded, lowerings)
  proof {
    if Snapshot<Text>.from_bytes(save) is some(snapshot) {
      restoring_makes_whole(snapshot, Journal { given_out, refunded, lowerings }, keeper)
    }
  }

  keeper
}

pub fn stays_whole(edit keeper: Keeper<Text>, call: Call) {
  proved require is_whole(keeper)
  claim is_whole(keeper)

  match call {
    :admit(keys, weight, now) => _ = keeper.admit(keys, weight, now)
    :refund(receipt) => _ = keeper.refund(receipt)
    :lower(receipt, weight) => _ = keeper.lower(receipt, weight)
    :sweep(now) => keeper.sweep(now)
  }
}

// What a keeper has done since it was saved.
pub data Journal {
  given_out: List<Receipt<Text>> = [],
  refunded: List<Receipt<Text>> = [],
  lowerings: List<Lowering<Text>> = [],
}

// Saves a keeper, makes any calls but sweeps, and restores the save with the same limits.
pub fn crash_and_restore(
  edit keeper: Keeper<Text>,
  calls: [Call],
  stored: Journal,
) -> ProofOnly<Bool> {
  proved require is_whole(keeper)
  require keeper.next_id <= 1 << 62
  claim result

  spec saved = keeper
  save = keeper.save()
  journal = run_with_journal(edit keeper, calls)
  spec is_complete = covers(stored, journal, saved)

  snapshot = Snapshot<Text>.from_bytes(save) else return proof_only(false)
  proof snapshot_is_faithful(saved, snapshot)

  restored = Keeper<Text>.restore(
    save, keeper.limit_of, stored.given_out, stored.refunded, stored.lowerings,
  ) catch _ {
    return proof_only(not is_complete)
  }

  prove if is_complete { are_alike(restored, keeper) } by {
    restored_is_alike(saved, snapshot, journal, stored, keeper, restored)
  }

  proof_only(if is_complete { are_alike(restored, keeper) } else { true })
}

// Makes the calls that aren't sweeps, and notes each receipt, and each refund or lowering that
// freed some weight.
fn run_with_journal(edit keeper: Keeper<Text>, calls: [Call]) -> Journal {
  claim leads_to(old keeper, result, keeper)

  var journal = Journal {}
  for call in calls {
    invariant leads_to(old keeper, journal, keeper)

    match call {
      :admit(keys, weight, now) => {
        if keeper.admit(keys, weight, now) is :admitted(receipt) { journal.given_out.push(receipt) }
      }
      :refund(receipt) => {
        proof held_is_known(old keeper, journal, keeper, receipt)
        spec before = keeper
        if keeper.refund(receipt) { journal.refunded.push(receipt) }
        proof quotas.lowering_caps(before, keeper, receipt, 0)
      }
      :lower(receipt, final_weight) => {
        proof held_is_known(old keeper, journal, keeper, receipt)
        spec before = keeper
        if keeper.lower(receipt, final_weight) > 0 {
          journal.lowerings.push(Lowering { receipt, final_weight })
        }

        proof quotas.lowering_caps(before, keeper, receipt, final_weight)
      }
      :sweep(_) => {}
    }
  }

  journal
}

pub fn answer_alike(
  edit this: Keeper<Text>,
  edit that: Keeper<Text>,
  call: Call,
  key: Text,
  time: Moment,
) -> Bool {
  proved require are_alike(this, that)
  claim result and are_alike(this, that)

  is_same_room = this.remaining(key, time) == that.remaining(key, time)
  is_same_answer = match call {
    :admit(keys, weight, now) => {
      prove every moment: Moment {
        this.fits(keys, weight, moment) == that.fits(keys, weight, moment)
      }

      is_same_quote = this.earliest_fit(keys, weight, now) == that.earliest_fit(keys, weight, now)
      is_same_decision = this.admit(keys, weight, now) == that.admit(keys, weight, now)
      is_same_quote and is_same_decision
    }
    :refund(receipt) => this.refund(receipt) == that.refund(receipt)
    :lower(receipt, weight) => this.lower(receipt, weight) == that.lower(receipt, weight)
    :sweep(now) => {
      this.sweep(now)
      that.sweep(now)
      true
    }
  }

  is_same_room and is_same_answer
}

spec fn are_alike(this: Keeper<Text>, that: Keeper<Text>) -> Bool {
  identical(this.limit_of, that.limit_of)
    and this.clock == that.clock
    and this.next_id == that.next_id
    and every key: Text { this.charges(key) == that.charges(key) }
}

// Whether each admission counts against just those of its keys whose windows hold it, and their
// numbers are in the order of their times.
spec fn is_whole(keeper: Keeper<Text>) -> Bool {
  keeper.next_id >= 0
    and every key: Text, charge: Charge<Text> {
      if keeper.charges(key).has(charge) { charge.id >= 0 and names(charge, key) }
    }
    and every key: Text, other: Text, charge: Charge<Text> {
      if keeper.charges(key).has(charge)
          and names(charge, other)
          and keeper.is_in_window(other, charge) {
        keeper.charges(other).has(charge)
      }
    }
    and every key: Text, other: Text, this: Charge<Text>, that: Charge<Text> {
      if keeper.charges(key).has(this) and keeper.charges(other).has(that) and this.id < that.id {
        this.at <= that.at
      }
    }
}

// Whether the stored lists have all that's in the journal, in any order and any number of times,
// and otherwise only receipts, refunds and lowerings from before the save.
spec fn covers(stored: Journal, journal: Journal, saved: Keeper<Text>) -> Bool {
  every receipt in journal.given_out { stored.given_out.has(receipt) }
    and every receipt in journal.refunded { stored.refunded.has(receipt) }
    and every receipt in stored.given_out {
      journal.given_out.has(receipt) or receipt.id < saved.next_id
    }
    and every receipt in stored.refunded {
      journal.refunded.has(receipt)
        or (receipt.id < saved.next_id and every key: Text { not saved.holds(key, receipt) })
    }
    and every lowering in journal.lowerings { stored.lowerings.has(lowering) }
    and every lowering in stored.lowerings {
      journal.lowerings.has(lowering)
        or (lowering.receipt.id < saved.next_id and every key: Text, charge: Charge<Text> {
          if saved.charges(key).has(charge) and charge.as_admitted() == lowering.receipt.charge() {
            charge.weight <= lowering.final_weight
          }
        })
    }
}

spec fn leads_to(before: Keeper<Text>, journal: Journal, after: Keeper<Text>) -> Bool {
  identical(after.limit_of, before.limit_of)
    and are_in_order(journal.given_out, before.next_id, before.clock)
    and after.goes_on_from(journal.given_out, before.next_id, before.clock)
    and every receipt in journal.refunded {
      receipt.id < before.next_id or journal.given_out.has(receipt)
    }
    and every lowering in journal.lowerings {
      lowering.receipt.id < before.next_id or journal.given_out.has(lowering.receipt)
    }
    and every key: Text, charge: Charge<Text> {
      was_admitted =
        before.counts_at_least(key, charge) or lists_at_least(journal.given_out, key, charge)
      after.counts_at_least(key, charge)
        == (was_admitted
          and after.is_in_window(key, charge)
          and not lists(journal.refunded, key, charge.as_admitted())
          and not goes_below(journal.lowerings, charge))
    }
}

proof fn held_is_known(
  before: Keeper<Text>,
  journal: Journal,
  after: Keeper<Text>,
  receipt: Receipt<Text>,
) {
  require leads_to(before, journal, after)
  claim every key: Text {
    if after.holds(key, receipt) {
      receipt.id < before.next_id or journal.given_out.has(receipt)
    }
  }
}

proof fn restoring_makes_whole(snapshot: Snapshot<Text>, stored: Journal, keeper: Keeper<Text>) {
  spec admitted = stored.given_out + stored.refunded + receipts_of(stored.lowerings)

  require snapshot.is_valid(), can_follow_on(admitted, snapshot.next_id, snapshot.clock)
  require keeper.is_restored_from(snapshot, stored.given_out, stored.refunded, stored.lowerings)

  claim is_whole(keeper)

  prove every key: Text, charge: Charge<Text> {
    if keeper.charges(key).has(charge) { keeper.counts_at_least(key, charge) }
  }

  prove every key: Text, charge: Charge<Text> {
    if keeper.charges(key).has(charge) {
      lists(receipts_in(snapshot.admissions), key, charge.as_admitted())
        or (charge.id >= snapshot.next_id and lists(admitted, key, charge.as_admitted()))
    }
  }

  prove every key: Text, other: Text, charge: Charge<Text> {
    if keeper.charges(key).has(charge)
        and names(charge, other)
        and keeper.is_in_window(other, charge) {
      keeper.charges(other).has(charge)
    }
  }
}

proof fn snapshot_is_faithful(keeper: Keeper<Text>, snapshot: Snapshot<Text>) {
  require is_whole(keeper), snapshot.is_of(keeper), keeper.next_id <= 1 << 62
  claim snapshot.is_valid() and keeper.is_charged_for(snapshot)
}

proof fn restored_is_alike(
  saved: Keeper<Text>,
  snapshot: Snapshot<Text>,
  journal: Journal,
  stored: Journal,
  original: Keeper<Text>,
  restored: Keeper<Text>,
) {
  require snapshot.clock == saved.clock and snapshot.next_id == saved.next_id
  require saved.is_charged_for(snapshot)
  require leads_to(saved, journal, original), covers(stored, journal, saved)
  require restored.is_restored_from(snapshot, stored.given_out, stored.refunded, stored.lowerings)
  require identical(restored.limit_of, original.limit_of)
  claim are_alike(restored, original)

  admitted = stored.given_out + stored.refunded + receipts_of(stored.lowerings)
  prove every receipt in admitted { receipt.id < saved.next_id or journal.given_out.has(receipt) }
  prove restored.next_id == original.next_id and restored.clock == original.clock
  prove every key: Text, charge: Charge<Text> {
    restored.counts_at_least(key, charge) == original.counts_at_least(key, charge)
  } by {
    if original.is_in_window(key, charge) {
      prove admits_at_least(snapshot.admissions, key, charge) == saved.counts_at_least(key, charge)
        or not saved.is_in_window(key, charge)
      prove saved.is_in_window(key, charge)
      if charge.id >= saved.next_id {
        prove not saved.counts_at_least(key, charge)
        prove lists(admitted, key, charge.as_admitted())
          == lists(journal.given_out, key, charge.as_admitted())
        prove lists(stored.refunded, key, charge.as_admitted())
          == lists(journal.refunded, key, charge.as_admitted())
      } else {
        prove not lists(journal.given_out, key, charge.as_admitted())
        if saved.counts_at_least(key, charge) {
          prove lists(stored.refunded, key, charge.as_admitted())
            == lists(journal.refunded, key, charge.as_admitted())
        }
      }
    }
  }

  same_weights_same_members(restored, original)
  same_weights_same_members(original, restored)

  prove every key: Text { restored.charges(key) == original.charges(key) } by {
    // Both lists are in order, so having the same members makes them equal.
    charges_are_in_order(restored, key)
    charges_are_in_order(original, key)
    same_members_sorted(restored.charges(key), original.charges(key), (a, b) => a.id < b.id)
  }
}

proof fn same_weights_same_members(this: Keeper<Text>, that: Keeper<Text>) {
  require every key: Text, charge: Charge<Text> {
    this.counts_at_least(key, charge) == that.counts_at_least(key, charge)
  }

  claim every key: Text, charge: Charge<Text> {
    if this.charges(key).has(charge) { that.charges(key).has(charge) }
  }
}

proof fn charges_are_in_order(keeper: Keeper<Text>, key: Text) {
  claim keeper.charges(key).strictly_sorted((a, b) => a.id < b.id)

  if keeper.logs.by_key.get(key) is some(log) {
    charge_log.live_ids_rise(log, keeper.clock.micros() - keeper.limit_of(key).window.micros())
  }
}
