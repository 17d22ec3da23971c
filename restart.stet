// Turns keepers and receipts into bytes and back, so that they can outlive a process.

part of quotas

// The bytes aren't a save or a receipt as it was written, or their keys can't be read as this type.
pub data Damaged {}

Damaged is Shown {
  fn text(self) -> LogLine { "the stored bytes are damaged" }
}

// The receipts since a save can't all have come from the keeper that made it. The one with this
// number shares it with another, or is dated before the save's clock or a lower number.
pub data Conflict { id: Int }

Conflict is Shown {
  fn text(self) -> LogLine {
    "receipt {@id} conflicts with the save or with another receipt"
  }
}

// A call of `lower`, for a restore to make again. It's harmless to list one that gave nothing back.
pub data Lowering<K: Key + Copy + Owned> { receipt: Receipt<K>, final_weight: Weight }

// An admission and what it counts for now, which is less than its receipt says if it was lowered.
internal data Admission<K: Key + Copy + Owned> { receipt: Receipt<K>, weight: Weight }

fn Admission.in_full(take receipt: Receipt<K>) -> Admission<K> {
  Admission { weight: receipt.weight, receipt }
}

// What a save holds. Each admission is there once, with all of its keys, in the order of their
// numbers.
internal data Snapshot<K: Key + Copy + Owned> {
  clock: Moment,
  next_id: Int,
  admissions: List<Admission<K>>,
}

// No keeper lives to give out this many numbers. Bytes that say one did are refused, since a keeper
// that was restored from them could run out, and panic.
const number_limit = 1 << 62

// Returns bytes that `Receipt.from_bytes` reads back, in any process and any later release.
pub fn Receipt.to_bytes<K: Key + Copy + Owned + Bytes<Anywhere>>(self) -> List<u8> {
  claim envelope.is_intact(:receipt, result)

  envelope.wrap(:receipt, bytes.encode(pack<K>([@entry()], [@keys])))
}

// Reads what `to_bytes` wrote. It notices accidents and not forgeries, so never read a receipt that
// a client has held.
pub fn Receipt.from_bytes<K: Key + Copy + Owned + Bytes<Anywhere>>(stored: [u8]) -> Receipt<K>
    fails Damaged {
  claim if succeeds {
    envelope.is_intact(:receipt, stored) and 0 <= result.id < number_limit
  }

  contents = envelope.unwrap(:receipt, stored) else fail Damaged {}
  packed = bytes.try_decode<PackedReceipts>(contents) else fail Damaged {}
  admissions = unpack<K>(packed, none) else fail Damaged {}
  [admission] = admissions else fail Damaged {}
  if not (0 <= admission.receipt.id < number_limit) { fail Damaged {} }
  admission.receipt
}

// Returns bytes for `Keeper.restore`. They hold the clock, the next receipt number and each
// admission that still counts against some key, with the weight that it has left, but no limits.
pub fn Keeper.save<K: Key + Copy + Owned + Bytes<Anywhere>>(self) -> List<u8> {
  claim envelope.is_intact(:save, result)

  @snapshot().to_bytes()
}

// Makes a keeper from a save, and from the receipts that were given out, refunded and lowered
// since. Each list may be in any order, repeat itself, reach back before the save or skip numbers,
// and a refunded or lowered receipt counts as given out too.
//
// The limits needn't be the old ones. Each admission counts against all of its keys by their new
// windows, even if that leaves one over its capacity.
pub fn Keeper.restore<K: Key + Copy + Owned + Bytes<Anywhere>>(
  save: [u8],
  take limit_of: fn(K) -> Limit,
  given_out: [Receipt<K>],
  refunded: [Receipt<K>],
  lowerings: [Lowering<K>] = [],
) -> Keeper<K> fails Damaged | Conflict {
  claim if Snapshot<K>.from_bytes(save) is some(snapshot) and snapshot.is_valid() {
    if can_follow_on(
      given_out + refunded + receipts_of(lowerings),
      snapshot.next_id,
      snapshot.clock,
    ) {
      succeeds
        and identical(result.limit_of, old limit_of)
        and result.is_restored_from(snapshot, given_out, refunded, lowerings)
    } else {
      fails Conflict
    }
  } else {
    fails Damaged
  }

  // No idle key is stored.
  claim if succeeds {
    every key, log in result.logs.by_key { is_compact(log, result.cutoff(key)) }
  }

  snapshot = Snapshot<K>.from_bytes(save) else fail Damaged {}
  var keeper = Keeper.from_snapshot(snapshot, limit_of)
  keeper.catch_up(listed_in_full(given_out, refunded, lowerings))
  keeper.lower_all(refunded, lowerings)
  spec unswept = keeper
  keeper.sweep(keeper.clock)
  prove every key: K { keeper.charges(key) == unswept.charges(key) }
  keeper
}

fn Keeper.snapshot(self) -> Snapshot<K> {
  claim result.is_of(self)

  var charges = List<Charge<K>>()
  for key, log in @logs.by_key {
    invariant every each: K {
      _rest.has(each) or every charge in @charges(each) { charges.has(charge) }
    }

    invariant every charge in charges { @has_charge(charge) }

    charges.append(log.counting(@limit_of(key).cutoff(@clock)))
  }

  // This goes by ids, since comparing whole charges could take as long as their lists of keys.
  spec all = charges
  prove every a in all {
    every b in all { a.id != b.id or a == b }
  }

  charges.sort_by_int(charge => charge.id)
  proof one_for_each_id(charges)
  charges.dedup_by(charge => charge.id)
  prove every charge in all { charges.has(charge) }
  prove every charge in charges { @has_charge(charge) }
  admissions = charges.map(charge => admission_of(charge))
  prove every i in 0..charges.size {
    admissions[i].charge() == charges[i] and admissions[i].receipt.id == charges[i].id
  }

  Snapshot { clock: @clock, next_id: @next_id, admissions }
}

fn admission_of<K: Key + Copy + Owned>(charge: Charge<K>) -> Admission<K> {
  claim result.charge() == charge

  keys = charge.keys else panic("a charge that counts has its keys")
  admitted = Weight.of(charge.admitted_weight) else panic("a charge's weight came from a Weight")
  weight = Weight.of(charge.weight) else panic("a charge that counts has some weight")
  at = Moment.checked_from_micros(charge.at) else panic("a charge's time came from a Moment")
  Admission { receipt: Receipt { id: charge.id, keys: keys.value, weight: admitted, at }, weight }
}

fn Keeper.from_snapshot(snapshot: Snapshot<K>, take limit_of: fn(K) -> Limit) -> Keeper<K>
    fails Damaged {
  claim succeeds == snapshot.is_valid()
  claim if succeeds {
    identical(result.limit_of, old limit_of)
      and result.clock == snapshot.clock
      and result.next_id == snapshot.next_id
      and result.is_charged_for(snapshot)
  }

  is_in_range = 0 <= snapshot.next_id <= number_limit and snapshot.admissions.all(admission => {
    Admission { receipt, weight } = admission
    receipt.id < snapshot.next_id
      and receipt.at <= snapshot.clock
      and (weight == receipt.weight or 0 < weight < receipt.weight)
  })

  if not is_in_range { fail Damaged {} }

  var keeper = Keeper.new(limit_of)
  keeper.replay(snapshot.admissions) catch _ { fail Damaged {} }
  keeper.next_id = snapshot.next_id
  keeper.sweep(snapshot.clock)
  keeper
}

// Charges the admissions that came after this keeper's latest. It may fail partway, so it's only
// for a keeper that's then dropped.
fn Keeper.catch_up(edit self, take listed: List<Admission<K>>) fails Conflict {
  spec receipts = receipts_in(old listed)

  proved require are_in_full(listed)
  claim succeeds == can_follow_on(receipts, old @next_id, old @clock)
  claim if succeeds {
    identical(@limit_of, old @limit_of)
      and @goes_on_from(receipts, old @next_id, old @clock)
      and every key: K, charge: Charge<K> {
        @counts_at_least(key, charge)
          == (@is_in_window(key, charge)
            and ((old self).counts_at_least(key, charge)
              or (charge.id >= old @next_id and lists_at_least(receipts, key, charge))))
      }
  }

  later = numbered_from(@next_id, listed)
  proof order_shows_conflicts(old listed, later, @next_id, @clock)
  prove every key: K, charge: Charge<K> {
    admits_at_least(later, key, charge)
      == (charge.id >= @next_id and lists_at_least(receipts, key, charge))
  }

  @replay(later)
}

// Makes the lowerings, and the refunds, which are lowerings to 0. Their order doesn't matter, since
// each admission ends at the lowest weight.
fn Keeper.lower_all(edit self, refunded: [Receipt<K>], lowerings: [Lowering<K>]) {
  claim @is_lowered_from(old self, refunded, lowerings)

  // Joining the lists would copy every receipt.
  for done, receipt in refunded {
    invariant @is_lowered_from(old self, refunded[..done], [])

    _ = @lower(receipt, 0)
  }

  for done, lowering in lowerings {
    invariant @is_lowered_from(old self, refunded, lowerings[..done])

    spec before = self
    _ = @lower(lowering.receipt, lowering.final_weight)
    proof lowering_caps(before, self, lowering.receipt, lowering.final_weight)
  }
}

// Returns the admission of each receipt in any of the lists, as it was before it was lowered.
fn listed_in_full<K: Key + Copy + Owned>(
  given_out: [Receipt<K>],
  refunded: [Receipt<K>],
  lowerings: [Lowering<K>],
) -> List<Admission<K>> {
  claim receipts_in(result) == given_out + refunded + receipts_of(lowerings) and are_in_full(result)

  var listed = List<Admission<K>>()
  listed.reserve(given_out.size + refunded.size + lowerings.size)
  for receipt in given_out { listed.push(Admission.in_full(receipt)) }
  for receipt in refunded { listed.push(Admission.in_full(receipt)) }
  for lowering in lowerings { listed.push(Admission.in_full(lowering.receipt)) }
  listed
}

// Returns the admissions from this number on, in order. One that's repeated is kept once, unless a
// different one has its number too.
fn numbered_from<K: Key + Copy + Owned>(
  first_id: Int,
  take admissions: List<Admission<K>>,
) -> List<Admission<K>> {
  claim is_selection(result, old admissions, first_id)

  admissions.retain(admission => admission.receipt.id >= first_id)
  admissions.sort_by_int(admission => admission.receipt.id)
  admissions.dedup()
  admissions
}

// Charges each admission in turn, and fails at the first one that's out of order.
fn Keeper.replay(edit self, admissions: [Admission<K>]) fails Conflict {
  spec receipts = receipts_in(admissions)

  proved require every admission in admissions { admission.weight <= admission.receipt.weight }
  claim succeeds == are_in_order(receipts, old @next_id, old @clock)
  claim if succeeds {
    identical(@limit_of, old @limit_of)
      and @goes_on_from(receipts, old @next_id, old @clock)
      and every key: K, charge: Charge<K> {
        @counts_at_least(key, charge)
          == (@is_in_window(key, charge)
            and ((old self).counts_at_least(key, charge)
              or admits_at_least(admissions, key, charge)))
      }
  }

  for done, admission in admissions {
    invariant identical(@limit_of, old @limit_of)
    invariant @next_id == if done == 0 { old @next_id } else { receipts[done - 1].id + 1 }
    invariant @clock == if done == 0 { old @clock } else { receipts[done - 1].at }
    invariant @next_id >= old @next_id and @clock >= old @clock
    invariant are_in_order(receipts[..done], old @next_id, old @clock)
    invariant every each in receipts[..done] { each.id < @next_id and each.at <= @clock }
    invariant every key: K, charge: Charge<K> {
      @counts_at_least(key, charge)
        == (@is_in_window(key, charge)
          and ((old self).counts_at_least(key, charge)
            or admits_at_least(admissions[..done], key, charge)))
    }

    Admission { receipt, weight } = admission
    if receipt.id < @next_id or receipt.at < @clock { fail Conflict { id: receipt.id } }
    @record(receipt, weight)
  }
}

// The claims are written in these terms.

internal spec fn Admission.charge(self) -> Charge<K> { @receipt.charge_of(@weight) }

internal spec fn receipts_in<K: Key + Copy + Owned>(admissions: [Admission<K>]) -> [Receipt<K>] {
  admissions.map(admission => admission.receipt)
}

spec fn are_in_full<K: Key + Copy + Owned>(admissions: [Admission<K>]) -> Bool {
  every admission in admissions { admission.weight == admission.receipt.weight }
}

// Whether this has the keeper's clock and next number, and just the admissions that count against
// some key, once each and at the weights that they count for.
internal spec fn Snapshot.is_of(self, keeper: Keeper<K>) -> Bool {
  @clock == keeper.clock
    and @next_id == keeper.next_id
    and every key: K {
      every charge in keeper.charges(key) {
        any admission in @admissions { admission.charge() == charge }
      }
    }
    and every admission in @admissions { keeper.has_charge(admission.charge()) }
    and every j in 0..@admissions.size {
      every i in 0..j { @admissions[i].receipt.id < @admissions[j].receipt.id }
    }
}

internal spec fn Keeper.has_charge(self, charge: Charge<K>) -> Bool {
  any key: K { @charges(key).has(charge) }
}

internal spec fn Snapshot.is_valid(self) -> Bool {
  0 <= @next_id <= number_limit
    and are_in_order(receipts_in(@admissions), 0, first_moment)
    and every admission in @admissions {
      admission.receipt.id < @next_id
        and admission.receipt.at <= @clock
        and admission.weight <= admission.receipt.weight
        and (admission.weight > 0 or admission.receipt.weight == 0)
    }
}

// Whether the receipts' numbers rise and their times never fall, starting from these.
internal spec fn are_in_order<K: Key + Copy + Owned>(
  receipts: [Receipt<K>],
  next_id: Int,
  clock: Moment,
) -> Bool {
  every receipt in receipts { receipt.id >= next_id and receipt.at >= clock }
    and every j in 0..receipts.size {
      every i in 0..j {
        receipts[i].id < receipts[j].id and receipts[i].at <= receipts[j].at
      }
    }
}

// Whether the receipts that are numbered from `next_id` on could have come from one keeper, which
// had this clock when that was its next number.
internal spec fn can_follow_on<K: Key + Copy + Owned>(
  receipts: [Receipt<K>],
  next_id: Int,
  clock: Moment,
) -> Bool {
  every this in receipts {
    if this.id >= next_id {
      this.at >= clock and every that in receipts {
        if that.id == this.id { that == this } else { that.id < this.id or that.at >= this.at }
      }
    }
  }
}

// Whether the keeper's next number and clock are the least that come after these ones and after the
// receipts that are numbered from `next_id` on.
internal spec fn Keeper.goes_on_from(
  self,
  receipts: [Receipt<K>],
  next_id: Int,
  clock: Moment,
) -> Bool {
  @next_id >= next_id
    and @clock >= clock
    and every receipt in receipts {
      if receipt.id >= next_id { receipt.id < @next_id and receipt.at <= @clock }
    }
    and ((@next_id == next_id and @clock == clock) or any last in receipts {
      last.id >= next_id and @next_id == last.id + 1 and @clock == last.at
    })
}

// Whether each admission counts for the least of its saved or admitted weight and its lowerings,
// against just the keys whose windows hold it, unless it's been refunded.
internal spec fn Keeper.is_restored_from(
  self,
  snapshot: Snapshot<K>,
  given_out: [Receipt<K>],
  refunded: [Receipt<K>],
  lowerings: [Lowering<K>],
) -> Bool {
  admitted = given_out + refunded + receipts_of(lowerings)
  @goes_on_from(admitted, snapshot.next_id, snapshot.clock) and every key: K, charge: Charge<K> {
    was_admitted = admits_at_least(snapshot.admissions, key, charge)
      or (charge.id >= snapshot.next_id and lists_at_least(admitted, key, charge))
    @counts_at_least(key, charge)
      == (was_admitted
        and @is_in_window(key, charge)
        and not lists(refunded, key, charge.as_admitted())
        and not goes_below(lowerings, charge))
  }
}

// Whether this is the earlier keeper, less just what these refunds and lowerings take.
spec fn Keeper.is_lowered_from(
  self,
  before: Keeper<K>,
  refunded: [Receipt<K>],
  lowerings: [Lowering<K>],
) -> Bool {
  identical(@limit_of, before.limit_of)
    and @clock == before.clock
    and @next_id == before.next_id
    and every key: K, charge: Charge<K> {
      @counts_at_least(key, charge)
        == (before.counts_at_least(key, charge)
          and not lists(refunded, key, charge.as_admitted())
          and not goes_below(lowerings, charge))
    }
}

internal spec fn receipts_of<K: Key + Copy + Owned>(lowerings: [Lowering<K>]) -> [Receipt<K>] {
  lowerings.map(lowering => lowering.receipt)
}

// Whether one of the lowerings takes this charge's admission below this charge's weight.
internal spec fn goes_below<K: Key + Copy + Owned>(
  lowerings: [Lowering<K>],
  charge: Charge<K>,
) -> Bool {
  any lowering in lowerings {
    lowering.receipt.charge() == charge.as_admitted() and lowering.final_weight < charge.weight
  }
}

// Whether this charge has some weight, and its admission counts against the key for that or more.
// Knowing that of every charge is knowing just what the key holds.
internal spec fn Keeper.counts_at_least(self, key: K, charge: Charge<K>) -> Bool {
  charge.weight > 0 and has_at_least(@charges(key), charge)
}

// Whether one of the admissions is this charge's, names the key and has this weight or more.
internal spec fn admits_at_least<K: Key + Copy + Owned>(
  admissions: [Admission<K>],
  key: K,
  charge: Charge<K>,
) -> Bool {
  any admission in admissions {
    admission.charge().is_at_least(charge) and admission.receipt.keys.has(key)
  }
}

// The same, for admissions that count for what their receipts say.
internal spec fn lists_at_least<K: Key + Copy + Owned>(
  receipts: [Receipt<K>],
  key: K,
  charge: Charge<K>,
) -> Bool {
  lists(receipts, key, charge.as_admitted()) and charge.weight <= charge.admitted_weight
}

// Whether `selected` has the admissions from this number on, in order, with no two alike side by
// side.
spec fn is_selection<K: Key + Copy + Owned>(
  selected: [Admission<K>],
  listed: [Admission<K>],
  first_id: Int,
) -> Bool {
  every each in selected { listed.has(each) and each.receipt.id >= first_id }
    and every each in listed { each.receipt.id < first_id or selected.has(each) }
    and selected.sorted((a, b) => a.receipt.id < b.receipt.id)
    and every i in 1..selected.size { selected[i - 1] != selected[i] }
}

// Whether each key is charged for just those admissions that name it and are in its window.
internal spec fn Keeper.is_charged_for(self, snapshot: Snapshot<K>) -> Bool {
  every key: K, charge: Charge<K> {
    @counts_at_least(key, charge)
      == (@is_in_window(key, charge) and admits_at_least(snapshot.admissions, key, charge))
  }
}

internal spec fn Keeper.is_in_window(self, key: K, charge: Charge<K>) -> Bool {
  charge.weight > 0 and charge.at > @cutoff(key)
}

// Whether one of the receipts is for this charge to this key.
internal spec fn lists<K: Key + Copy + Owned>(
  receipts: [Receipt<K>],
  key: K,
  charge: Charge<K>,
) -> Bool {
  any receipt in receipts { receipt.charge() == charge and receipt.keys.has(key) }
}
