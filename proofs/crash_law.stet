// The law that a restored keeper answers every call as the original would. It has three parts:
//
// 1. Every keeper is *whole*, however it was made and whatever calls it has had.
// 2. A whole keeper that's saved, used and then restored with its receipts is *alike* the original.
// 3. Keepers that are alike give the same answer to any call, and are then still alike.

part of proved

pub fn new_is_whole(take limit_of: fn(Text) -> Limit) -> Keeper<Text> {
  claim is_whole(result)

  Keeper.new(limit_of)
}

pub fn restored_is_whole(
  save: [u8],
  take limit_of: fn(Text) -> Limit,
  given_out: [Receipt<Text>],
  refunded: [Receipt<Text>],
) -> Keeper<Text> fails Damaged | Conflict {
  claim if succeeds { is_whole(result) }

  Keeper.restore(save, limit_of, given_out, refunded)
}

pub fn stays_whole(edit keeper: Keeper<Text>, call: Call) {
  proved require is_whole(keeper)
  claim is_whole(keeper)

  match call {
    :admit(keys, weight, now) => _ = keeper.admit(keys, weight, now)
    :refund(receipt) => _ = keeper.refund(receipt)
    :sweep(now) => keeper.sweep(now)
  }
}

// What a keeper has done since it was saved.
pub data Journal { given_out: List<Receipt<Text>> = [], refunded: List<Receipt<Text>> = [] }

// Saves a keeper, makes any calls but sweeps, and restores the save with the same limits.
pub fn crash_and_restore(
  edit keeper: Keeper<Text>,
  calls: [Call],
  stored: Journal,
) -> ProofOnly<Bool> {
  proved require is_whole(keeper)
  require keeper.next_id <= 1 << 62
  claim result

  spec saved = keeper
  save = keeper.save()
  journal = run_with_journal(edit keeper, calls)
  spec is_complete = covers(stored, journal, saved)

  snapshot = Snapshot<Text>.from_bytes(save) else return proof_only(false)
  proof snapshot_is_faithful(saved, snapshot)

  restored = Keeper<Text>.restore(
    save, keeper.limit_of, stored.given_out, stored.refunded,
  ) catch _ {
    return proof_only(not is_complete)
  }

  prove if is_complete { are_alike(restored, keeper) } by {
    restored_is_alike(saved, snapshot, journal, stored, keeper, restored)
  }

  proof_only(if is_complete { are_alike(restored, keeper) } else { true })
}

// Makes the calls that aren't sweeps, and notes each receipt, and each refund that returned true.
fn run_with_journal(edit keeper: Keeper<Text>, calls: [Call]) -> Journal {
  claim leads_to(old keeper, result, keeper)

  var journal = Journal {}
  for call in calls {
    invariant leads_to(old keeper, journal, keeper)

    match call {
      :admit(keys, weight, now) => {
        if keeper.admit(keys, weight, now) is :admitted(receipt) { journal.given_out.push(receipt) }
      }
      :refund(receipt) => {
        prove every key: Text {
          if keeper.charges(key).has(receipt.charge()) {
            receipt.id < old keeper.next_id or journal.given_out.has(receipt)
          }
        } by {
          prove if (old keeper).charges(key).has(receipt.charge()) {
            receipt.id < old keeper.next_id
          }

          prove every each in journal.given_out {
            each.charge() != receipt.charge() or each == receipt
          }
        }

        if keeper.refund(receipt) { journal.refunded.push(receipt) }
      }
      :sweep(_) => {}
    }
  }

  journal
}

pub fn answer_alike(
  edit this: Keeper<Text>,
  edit that: Keeper<Text>,
  call: Call,
  key: Text,
  time: Moment,
) -> Bool {
  proved require are_alike(this, that)
  claim result and are_alike(this, that)

  is_same_room = this.remaining(key, time) == that.remaining(key, time)
  is_same_answer = match call {
    :admit(keys, weight, now) => {
      prove every moment: Moment {
        this.fits(keys, weight, moment) == that.fits(keys, weight, moment)
      }

      is_same_quote = this.earliest_fit(keys, weight, now) == that.earliest_fit(keys, weight, now)
      is_same_decision = this.admit(keys, weight, now) == that.admit(keys, weight, now)
      is_same_quote and is_same_decision
    }
    :refund(receipt) => this.refund(receipt) == that.refund(receipt)
    :sweep(now) => {
      this.sweep(now)
      that.sweep(now)
      true
    }
  }

  is_same_room and is_same_answer
}

spec fn are_alike(this: Keeper<Text>, that: Keeper<Text>) -> Bool {
  identical(this.limit_of, that.limit_of)
    and this.clock == that.clock
    and this.next_id == that.next_id
    and every key: Text { this.charges(key) == that.charges(key) }
}

// Whether each admission counts against just those of its keys whose windows hold it, and their
// numbers are in the order of their times.
spec fn is_whole(keeper: Keeper<Text>) -> Bool {
  keeper.next_id >= 0
    and every key: Text, charge: Charge<Text> {
      if keeper.charges(key).has(charge) { charge.id >= 0 and names(charge, key) }
    }
    and every key: Text, other: Text, charge: Charge<Text> {
      if keeper.charges(key).has(charge)
          and names(charge, other)
          and keeper.is_in_window(other, charge) {
        keeper.charges(other).has(charge)
      }
    }
    and every key: Text, other: Text, this: Charge<Text>, that: Charge<Text> {
      if keeper.charges(key).has(this) and keeper.charges(other).has(that) and this.id < that.id {
        this.at <= that.at
      }
    }
}

// Whether the stored lists have all that's in the journal, in any order and any number of times,
// and otherwise only receipts and refunds from before the save.
spec fn covers(stored: Journal, journal: Journal, saved: Keeper<Text>) -> Bool {
  every receipt in journal.given_out { stored.given_out.has(receipt) }
    and every receipt in journal.refunded { stored.refunded.has(receipt) }
    and every receipt in stored.given_out {
      journal.given_out.has(receipt) or receipt.id < saved.next_id
    }
    and every receipt in stored.refunded {
      journal.refunded.has(receipt)
        or (receipt.id < saved.next_id and not saved.has_charge(receipt.charge()))
    }
}

spec fn leads_to(before: Keeper<Text>, journal: Journal, after: Keeper<Text>) -> Bool {
  identical(after.limit_of, before.limit_of)
    and are_in_order(journal.given_out, before.next_id, before.clock)
    and after.goes_on_from(journal.given_out, before.next_id, before.clock)
    and every receipt in journal.refunded {
      receipt.id < before.next_id or journal.given_out.has(receipt)
    }
    and every key: Text, charge: Charge<Text> {
      was_admitted = before.charges(key).has(charge) or lists(journal.given_out, key, charge)
      after.charges(key).has(charge)
        == (was_admitted
          and after.is_in_window(key, charge)
          and not lists(journal.refunded, key, charge))
    }
}

proof fn snapshot_is_faithful(keeper: Keeper<Text>, snapshot: Snapshot<Text>) {
  require is_whole(keeper), snapshot.is_of(keeper), keeper.next_id <= 1 << 62
  claim snapshot.is_valid() and keeper.is_charged_for(snapshot)
}

proof fn restored_is_alike(
  saved: Keeper<Text>,
  snapshot: Snapshot<Text>,
  journal: Journal,
  stored: Journal,
  original: Keeper<Text>,
  restored: Keeper<Text>,
) {
  require snapshot.clock == saved.clock and snapshot.next_id == saved.next_id
  require saved.is_charged_for(snapshot)
  require leads_to(saved, journal, original), covers(stored, journal, saved)
  require restored.is_restored_from(snapshot, stored.given_out, stored.refunded, [])
  require identical(restored.limit_of, original.limit_of)
  claim are_alike(restored, original)

  prove restored.next_id == original.next_id and restored.clock == original.clock
  prove every key: Text, charge: Charge<Text> {
    restored.charges(key).has(charge) == original.charges(key).has(charge)
  }

  prove every key: Text { restored.charges(key) == original.charges(key) } by {
    // Both lists are in order, so having the same members makes them equal.
    charges_are_in_order(restored, key)
    charges_are_in_order(original, key)
    same_members_sorted(restored.charges(key), original.charges(key), (a, b) => a.id < b.id)
  }
}

proof fn charges_are_in_order(keeper: Keeper<Text>, key: Text) {
  claim keeper.charges(key).strictly_sorted((a, b) => a.id < b.id)

  if keeper.logs.by_key.get(key) is some(log) {
    charge_log.live_ids_rise(log, keeper.clock.micros() - keeper.limit_of(key).window.micros())
  }
}
