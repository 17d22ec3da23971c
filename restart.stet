// Turns keepers and receipts into bytes and back, so that they can outlive a process.

part of quotas

// The bytes aren't a save or a receipt as it was written, with this type of key.
pub data Damaged {}

Damaged is Shown {
  fn text(self) -> LogLine { "the stored bytes are damaged" }
}

// The receipts since a save can't all have come from the keeper that made it. The one with this
// number shares it with another, or is dated before the save's clock or a lower number.
pub data Conflict { id: Int }

Conflict is Shown {
  fn text(self) -> LogLine {
    "receipt {@id} conflicts with the save or with another receipt"
  }
}

// What a save holds. Each admission is there once, with all of its keys, in the order of their
// numbers.
data Snapshot<K: Key + Copy + Owned> { clock: Moment, next_id: Int, admissions: List<Receipt<K>> }

// These lines are private, so users can only store a value with its checksum. `is_saved` records
// the versions of any records in the keys, so that their `upgrade` functions work.
Snapshot<K: Key + Copy + Owned + Bytes<For>> is Bytes { is_saved = true }
Receipt<K: Key + Copy + Owned + Bytes<For>> is Bytes { is_saved = true }

// No keeper lives to give out this many numbers. Bytes that say one did are refused, since a keeper
// that was restored from them could run out, and panic.
const number_limit = 1 << 62

// Returns bytes that `Receipt.from_bytes` reads back, in any process and any later release.
pub fn Receipt.to_bytes<K: Key + Copy + Owned + Bytes<Anywhere>>(self) -> List<u8> {
  envelope.wrap(:receipt, bytes.encode(self))
}

// Reads what `to_bytes` wrote. It notices accidents and not forgeries, so never read a receipt that
// a client has held.
pub fn Receipt.from_bytes<K: Key + Copy + Owned + Bytes<Anywhere>>(stored: [u8]) -> Receipt<K>
    fails Damaged {
  contents = envelope.unwrap(:receipt, stored) else fail Damaged {}
  receipt = bytes.try_decode<Receipt<K>>(contents) else fail Damaged {}
  if not (0 <= receipt.id < number_limit) { fail Damaged {} }
  receipt
}

// Returns bytes for `Keeper.restore`. They hold the clock, the next receipt number and each
// admission that still counts against some key, but no limits.
pub fn Keeper.save<K: Key + Copy + Owned + Bytes<Anywhere>>(self) -> List<u8> {
  envelope.wrap(:save, bytes.encode(@snapshot()))
}

// Makes a keeper from a save, and from the receipts that were given out and refunded since. Either
// list may be in any order, repeat itself, reach back before the save or skip numbers, and a
// refunded receipt counts as given out too.
//
// The limits needn't be the old ones. Each admission counts against all of its keys by their new
// windows, even if that leaves one over its capacity.
pub fn Keeper.restore<K: Key + Copy + Owned + Bytes<Anywhere>>(
  save: [u8],
  take limit_of: fn(K) -> Limit,
  given_out: [Receipt<K>],
  refunded: [Receipt<K>],
) -> Keeper<K> fails Damaged | Conflict {
  contents = envelope.unwrap(:save, save) else fail Damaged {}
  snapshot = bytes.try_decode<Snapshot<K>>(contents) else fail Damaged {}
  var keeper = Keeper.from_snapshot(snapshot, limit_of)
  keeper.catch_up(given_out, refunded)
  keeper
}

fn Keeper.snapshot(self) -> Snapshot<K> {
  var charges = List<Charge<K>>()
  for key, log in @logs.by_key { charges.append(log.counting(@limit_of(key).cutoff(@clock))) }

  // This goes by ids, since comparing whole charges could take as long as their lists of keys.
  charges.sort_by_int(charge => charge.id)
  charges.dedup_by(charge => charge.id)
  Snapshot {
    clock: @clock,
    next_id: @next_id,
    admissions: charges.map(charge => receipt_of(charge)),
  }
}

fn receipt_of<K: Key + Copy + Owned>(charge: Charge<K>) -> Receipt<K> {
  keys = charge.keys else panic("a charge that counts has its keys")
  weight = Weight.of(charge.weight) else panic("a charge that counts has some weight")
  at = Moment.checked_from_micros(charge.at) else panic("a charge's time came from a Moment")
  Receipt { id: charge.id, keys: keys.value, weight, at }
}

fn Keeper.from_snapshot(snapshot: Snapshot<K>, take limit_of: fn(K) -> Limit) -> Keeper<K>
    fails Damaged {
  if not (0 <= snapshot.next_id <= number_limit) { fail Damaged {} }

  var keeper = Keeper.new(limit_of)
  for receipt in snapshot.admissions {
    is_in_order = keeper.next_id <= receipt.id < snapshot.next_id
      and keeper.clock <= receipt.at <= snapshot.clock
    if not is_in_order { fail Damaged {} }
    keeper.record(receipt)
  }

  keeper.next_id = snapshot.next_id
  keeper.sweep(snapshot.clock)
  keeper
}

// Charges the admissions that came after this keeper's latest, and then makes the refunds. It may
// fail partway, so it's only for a keeper that's then dropped.
fn Keeper.catch_up(edit self, given_out: [Receipt<K>], refunded: [Receipt<K>]) fails Conflict {
  var later = given_out.filter(receipt => receipt.id >= @next_id)
    + refunded.filter(receipt => receipt.id >= @next_id)
  later.sort_by_int(receipt => receipt.id)
  later.dedup()
  for receipt in later {
    if receipt.id < @next_id or receipt.at < @clock { fail Conflict { id: receipt.id } }
    @record(receipt)
  }

  for receipt in refunded { _ = @refund(receipt) }
  @sweep(@clock)
}
