// Bytes that have a good checksum, but that no keeper wrote.

fn receipt_numbered(id: Int) -> Receipt<Int> {
  Receipt { id, keys: [1], weight: 1, at: Moment.epoch() }
}

test "a receipt with a number that no keeper could reach is damaged" {
  stored = receipt_numbered(each(Int.min_value(), -1, number_limit, Int.max_value())).to_bytes()
  expect Receipt<Int>.from_bytes(stored) fails Damaged {}
}

test "a receipt can have any other number" {
  receipt = receipt_numbered(each(0, number_limit - 1))
  expect Receipt<Int>.from_bytes(receipt.to_bytes()) == receipt
}

// A receipt's fields, with none of the limits of their types.
data LooseReceipt is Bytes { id: Int, keys: List<Int>, weight: Int, at: Int }

test "a receipt is read just if its weight and time are in range" {
  weight = each(-1, 0, Int.max_value())
  at = each(Int.min_value(), -(1 << 59) - 1, -(1 << 59), 1 << 59, (1 << 59) + 1, Int.max_value())
  stored = envelope.wrap(:receipt, bytes.encode(LooseReceipt { id: 0, keys: [1], weight, at }))
  if weight >= 0 and Moment.checked_from_micros(at) is some(time) {
    expect Receipt<Int>.from_bytes(stored) == Receipt { id: 0, keys: [1], weight, at: time }
  } else {
    expect Receipt<Int>.from_bytes(stored) fails Damaged {}
  }
}
