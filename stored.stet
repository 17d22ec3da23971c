// The layout of saves and receipts inside their envelopes. Later releases have to read these types,
// so see `stet doc SCHEMAS` before you change one.

part of quotas

// `keys` is the bytes of a KeyLists, which has a list for each entry. That keeps the records from
// being generic. `stet add` can't prove the guards in writing a generic record, and would tell each
// user that this package isn't proved.
data PackedReceipts { entries: List<PackedEntry>, keys: List<u8> }
data PackedEntry { id: Int, weight: Weight, at: Moment }
data PackedSnapshot { clock: Moment, next_id: Int, admissions: PackedReceipts }
type KeyLists<K: Key + Copy + Owned> = distinct List<List<K>>

// If some admission has been lowered, this follows the PackedSnapshot, with a weight for each. So
// any other save has the bytes that it had before there was lowering.
data PackedWeights { weights: List<Weight> }

// `is_saved` records the versions of the records inside, so that their `upgrade` functions work.
PackedReceipts is Bytes { is_saved = true }
PackedSnapshot is Bytes { is_saved = true }
PackedWeights is Bytes { is_saved = true }
KeyLists<K: Key + Copy + Owned + Bytes<For>> is Bytes { is_saved = true }

fn Receipt.entry(self) -> PackedEntry { PackedEntry { id: @id, weight: @weight, at: @at } }

fn pack<K: Key + Copy + Owned + Bytes<Anywhere>>(
  take entries: List<PackedEntry>,
  take key_lists: List<List<K>>,
) -> PackedReceipts {
  PackedReceipts { entries, keys: bytes.encode(KeyLists<K>(key_lists)) }
}

// If there are no weights, each admission counts for what its receipt says.
fn unpack<K: Key + Copy + Owned + Bytes<Anywhere>>(
  packed: PackedReceipts,
  weights: List<Weight>?,
) -> List<Admission<K>>? {
  key_lists = try bytes.try_decode<KeyLists<K>>(packed.keys)
  if key_lists.value.size != packed.entries.size { return none }
  if weights is some(left) and left.size != packed.entries.size { return none }

  List.filled_by(packed.entries.size, index => {
    PackedEntry { id, weight, at } = packed.entries[index]
    Admission {
      receipt: Receipt { id, keys: key_lists.value[index], weight, at },
      weight: if weights is some(left) { left[index] } else { weight },
    }
  })
}

fn Snapshot.to_bytes<K: Key + Copy + Owned + Bytes<Anywhere>>(self) -> List<u8> {
  admissions =
    pack(@admissions.map(each => each.receipt.entry()), @admissions.map(each => each.receipt.keys))
  var contents = bytes.encode(PackedSnapshot { clock: @clock, next_id: @next_id, admissions })
  if @admissions.any(each => each.weight != each.receipt.weight) {
    bytes.encode_to(PackedWeights { weights: @admissions.map(each => each.weight) }, edit contents)
  }

  envelope.wrap(:save, contents)
}

internal fn Snapshot.from_bytes<K: Key + Copy + Owned + Bytes<Anywhere>>(
  save: [u8],
) -> Snapshot<K>? {
  claim envelope.is_intact(:save, save) or result is none

  contents = try envelope.unwrap(:save, save)
  var end = 0
  packed = try bytes.try_decode_at<PackedSnapshot>(contents, edit end)
  rest = try contents.slice(end, contents.size)
  weights = if rest.is_empty() {
    none
  } else {
    some((try bytes.try_decode<PackedWeights>(rest)).weights)
  }

  admissions = try unpack<K>(packed.admissions, weights)
  Snapshot { clock: packed.clock, next_id: packed.next_id, admissions }
}
