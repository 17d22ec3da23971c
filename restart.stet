// Turns keepers and receipts into bytes and back, so that they can outlive a process.

part of quotas

// The bytes aren't a save or a receipt as it was written, with this type of key.
pub data Damaged {}

Damaged is Shown {
  fn text(self) -> LogLine { "the stored bytes are damaged" }
}

// This line is private, so users can only store a receipt with its checksum. `is_saved` records the
// versions of any records in its keys, so that their `upgrade` functions work.
Receipt<K: Key + Copy + Owned + Bytes<For>> is Bytes { is_saved = true }

// No keeper lives to give out this many numbers. Bytes that say one did are refused, since a keeper
// that was restored from them could run out, and panic.
const number_limit = 1 << 62

// Returns bytes that `Receipt.from_bytes` reads back, in any process and any later release.
pub fn Receipt.to_bytes<K: Key + Copy + Owned + Bytes<Anywhere>>(self) -> List<u8> {
  envelope.wrap(:receipt, bytes.encode(self))
}

// Reads what `to_bytes` wrote. It notices accidents and not forgeries, so never read a receipt that
// a client has held.
pub fn Receipt.from_bytes<K: Key + Copy + Owned + Bytes<Anywhere>>(stored: [u8]) -> Receipt<K>
    fails Damaged {
  contents = envelope.unwrap(:receipt, stored) else fail Damaged {}
  receipt = bytes.try_decode<Receipt<K>>(contents) else fail Damaged {}
  if not (0 <= receipt.id < number_limit) { fail Damaged {} }
  receipt
}
