// Forged bytes, which have a good checksum but which no keeper wrote. Making them takes the private
// layout in stored.stet. tests/saved_bytes.tests has the bytes that a user could come by.

import ./tests/helpers { at }

fn receipt_numbered(id: Int) -> Receipt<Int> {
  Receipt { id, keys: [1], weight: 1, at: Moment.epoch() }
}

fn packed_copies(count: Size) -> PackedReceipts {
  receipt = receipt_numbered(0)
  pack(List.filled(count, receipt.entry()), List.filled(count, receipt.keys))
}

test "a receipt with a number that no keeper could reach is damaged" {
  stored = receipt_numbered(each(Int.min_value(), -1, number_limit, Int.max_value())).to_bytes()
  expect Receipt<Int>.from_bytes(stored) fails Damaged {}
}

test "a receipt can have any other number" {
  receipt = receipt_numbered(each(0, number_limit - 1))
  expect Receipt<Int>.from_bytes(receipt.to_bytes()) == receipt
}

// A receipt's fields, with none of the limits of their types.
data LooseEntry { id: Int, weight: Int, at: Int }
data LooseReceipts is Bytes { entries: List<LooseEntry>, keys: List<u8> }

test "a receipt is read just if its weight and time are in range" {
  weight = each(-1, 0, Int.max_value())
  micros =
    each(Int.min_value(), -(1 << 59) - 1, -(1 << 59), 1 << 59, (1 << 59) + 1, Int.max_value())
  keys = packed_copies(1).keys
  stored = envelope.wrap(:receipt, bytes.encode(LooseReceipts {
    entries: [LooseEntry { id: 0, weight, at: micros }],
    keys,
  }))

  if weight >= 0 and Moment.checked_from_micros(micros) is some(time) {
    expect Receipt<Int>.from_bytes(stored) == Receipt { id: 0, keys: [1], weight, at: time }
  } else {
    expect Receipt<Int>.from_bytes(stored) fails Damaged {}
  }
}

test "a stored receipt has just one entry, and one list of keys" {
  entry_count = each(0..3)
  list_count = each(0..3)
  packed = PackedReceipts {
    entries: packed_copies(entry_count).entries,
    keys: packed_copies(list_count).keys,
  }

  stored = envelope.wrap(:receipt, bytes.encode(packed))
  if entry_count == 1 and list_count == 1 {
    expect Receipt<Int>.from_bytes(stored) == receipt_numbered(0)
  } else {
    expect Receipt<Int>.from_bytes(stored) fails Damaged {}
  }
}

fn limit_of(_key: Int) -> Limit { Limit { capacity: 3, window: 1h } }

// Restores a save whose admissions have these numbers and times, which are in seconds.
fn restore_forged(clock: Int, next_id: Int, admissions: [(Int, Int)]) -> Keeper<Int> {
  snapshot = Snapshot {
    clock: at(clock * 1s),
    next_id,
    admissions: admissions.map(((id, time)) => {
      Admission.in_full(Receipt { ..receipt_numbered(id), at: at(time * 1s) })
    }),
  }

  Keeper.restore(snapshot.to_bytes(), limit_of, [], [])
}

test "a save whose numbers or times are out of order is damaged" {
  expect restore_forged(5, 2, [(0, 5), (1, 5)]).remaining(1, at(5s)) == 1
  expect restore_forged(5, 2, [(1, 5), (0, 5)]) fails Damaged {}
  expect restore_forged(5, 2, [(1, 5), (1, 5)]) fails Damaged {}
  expect restore_forged(5, 2, [(0, 5), (1, 4)]) fails Damaged {}
  expect restore_forged(5, 2, [(0, 5), (1, 6)]) fails Damaged {}
  expect restore_forged(5, 2, [(0, 5), (2, 5)]) fails Damaged {}
  expect restore_forged(5, 2, [(each(-1, Int.max_value()), 5)]) fails Damaged {}
}

// Restores a save that has one admission of 3, and these weights.
fn restore_lowered(weights: [Weight]) -> Keeper<Int> {
  receipt = Receipt { ..receipt_numbered(0), weight: 3 }
  admissions = pack<Int>([receipt.entry()], [receipt.keys])
  var contents = bytes.encode(PackedSnapshot { clock: at(0s), next_id: 1, admissions })
  bytes.encode_to(PackedWeights { weights }, edit contents)
  Keeper.restore(envelope.wrap(:save, contents), limit_of, [], [])
}

test "a save is damaged unless each admission has one weight that a lowering could leave" {
  for weight in 1..=3 {
    expect restore_lowered([weight]).remaining(1, at(0s)) == 3 - weight
  }

  expect restore_lowered([each(0, 4, Int.max_value())]) fails Damaged {}
  expect restore_lowered([]) fails Damaged {}
  expect restore_lowered([1, 1]) fails Damaged {}
}

test "a saved admission with no weight or no keys is ignored" {
  receipt =
    each(Receipt { ..receipt_numbered(0), weight: 0 }, Receipt { ..receipt_numbered(0), keys: [] })
  snapshot = Snapshot { clock: at(0s), next_id: 1, admissions: [Admission.in_full(receipt)] }

  expect Keeper<Int>.restore(snapshot.to_bytes(), limit_of, [], []).key_count() == 0
}

test "a save can't leave a keeper without numbers" {
  expect restore_forged(0, each(-1, number_limit + 1, Int.max_value()), []) fails Damaged {}
  expect restore_forged(0, number_limit, []).admit([1], 1, at(0s)) is :admitted(_)
}

test "no change to a save's contents causes a panic, even with a good checksum" {
  save = each(restore_forged(5, 3, [(0, 1), (2, 5)]).save(), restore_lowered([2]).save())
  contents = envelope.unwrap(:save, save) else panic("it's intact")
  for index in 0..contents.size {
    for byte in 0..256 {
      var changed = copy contents
      changed[index] = u8(byte)
      var keeper = Keeper<Int>.restore(envelope.wrap(:save, changed), limit_of, [], []) catch _ {
        continue
      }

      expect keeper.admit([1], 0, at(0s)) is :admitted(_)
      expect Keeper<Int>.restore(keeper.save(), limit_of, [], []).save() == keeper.save()
    }
  }
}
