// Turns keepers and receipts into bytes and back, so that they can outlive a process.

part of quotas

// The bytes aren't a save or a receipt as it was written, with this type of key.
pub data Damaged {}

Damaged is Shown {
  fn text(self) -> LogLine { "the stored bytes are damaged" }
}

// What a save holds. Each admission is there once, with all of its keys, in the order of their
// numbers.
data Snapshot<K: Key + Copy + Owned> { clock: Moment, next_id: Int, admissions: List<Receipt<K>> }

// These lines are private, so users can only store a value with its checksum. `is_saved` records
// the versions of any records in the keys, so that their `upgrade` functions work.
Snapshot<K: Key + Copy + Owned + Bytes<For>> is Bytes { is_saved = true }
Receipt<K: Key + Copy + Owned + Bytes<For>> is Bytes { is_saved = true }

// No keeper lives to give out this many numbers. Bytes that say one did are refused, since a keeper
// that was restored from them could run out, and panic.
const number_limit = 1 << 62

// Returns bytes that `Receipt.from_bytes` reads back, in any process and any later release.
pub fn Receipt.to_bytes<K: Key + Copy + Owned + Bytes<Anywhere>>(self) -> List<u8> {
  envelope.wrap(:receipt, bytes.encode(self))
}

// Reads what `to_bytes` wrote. It notices accidents and not forgeries, so never read a receipt that
// a client has held.
pub fn Receipt.from_bytes<K: Key + Copy + Owned + Bytes<Anywhere>>(stored: [u8]) -> Receipt<K>
    fails Damaged {
  contents = envelope.unwrap(:receipt, stored) else fail Damaged {}
  receipt = bytes.try_decode<Receipt<K>>(contents) else fail Damaged {}
  if not (0 <= receipt.id < number_limit) { fail Damaged {} }
  receipt
}

// Returns bytes for `Keeper.restore`. They hold the clock, the next receipt number and each
// admission that still counts against some key, but no limits.
pub fn Keeper.save<K: Key + Copy + Owned + Bytes<Anywhere>>(self) -> List<u8> {
  envelope.wrap(:save, bytes.encode(@snapshot()))
}

// Makes a keeper from a save. The limits needn't be the ones that it had, and each admission counts
// against all of its keys by their new windows.
pub fn Keeper.restore<K: Key + Copy + Owned + Bytes<Anywhere>>(
  save: [u8],
  take limit_of: fn(K) -> Limit,
) -> Keeper<K> fails Damaged {
  contents = envelope.unwrap(:save, save) else fail Damaged {}
  snapshot = bytes.try_decode<Snapshot<K>>(contents) else fail Damaged {}
  Keeper.from_snapshot(snapshot, limit_of)
}

fn Keeper.snapshot(self) -> Snapshot<K> {
  var charges = List<Charge<K>>()
  for key, log in @logs.by_key { charges.append(log.counting(@limit_of(key).cutoff(@clock))) }

  // This goes by ids, since comparing whole charges could take as long as their lists of keys.
  charges.sort_by_int(charge => charge.id)
  charges.dedup_by(charge => charge.id)
  Snapshot {
    clock: @clock,
    next_id: @next_id,
    admissions: charges.map(charge => receipt_of(charge)),
  }
}

fn receipt_of<K: Key + Copy + Owned>(charge: Charge<K>) -> Receipt<K> {
  keys = charge.keys else panic("a charge that counts has its keys")
  weight = Weight.of(charge.weight) else panic("a charge that counts has some weight")
  at = Moment.checked_from_micros(charge.at) else panic("a charge's time came from a Moment")
  Receipt { id: charge.id, keys: keys.value, weight, at }
}

fn Keeper.from_snapshot(snapshot: Snapshot<K>, take limit_of: fn(K) -> Limit) -> Keeper<K>
    fails Damaged {
  if not (0 <= snapshot.next_id <= number_limit) { fail Damaged {} }

  var keeper = Keeper.new(limit_of)
  for receipt in snapshot.admissions {
    is_in_order = keeper.next_id <= receipt.id < snapshot.next_id
      and keeper.clock <= receipt.at <= snapshot.clock
    if not is_in_order { fail Damaged {} }
    keeper.record(receipt)
  }

  keeper.next_id = snapshot.next_id
  keeper.sweep(snapshot.clock)
  keeper
}
