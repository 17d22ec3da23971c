// The kinds of damage that are always noticed.

part of envelope

// Whether `damaged` is `original` cut short, extended, or with one byte changed.
pub spec fn is_damaged_copy(damaged: [u8], original: [u8]) -> Bool {
  shared = min(damaged.size, original.size)
  if damaged.size != original.size { return damaged[..shared] == original[..shared] }
  any index in 0..shared {
    damaged[index] != original[index] and damaged == original.with_item_at(index, damaged[index])
  }
}

pub proof fn damage_is_noticed(kind: Kind, original: [u8], damaged: [u8]) {
  require is_intact(kind, original)
  claim if is_damaged_copy(damaged, original) { not is_intact(kind, damaged) }

  prove every index in 0..original.size {
    if damaged.size == original.size and damaged[index] != original[index] {
      not is_intact(kind, original.with_item_at(index, damaged[index]))
    }
  } by {
    change_is_noticed(kind, original, index, damaged[index])
  }
}

proof fn change_is_noticed(kind: Kind, original: [u8], index: Int, byte: u8) {
  require is_intact(kind, original), 0 <= index < original.size, byte != original[index]
  claim not is_intact(kind, original.with_item_at(index, byte))

  end = original.size - checksum_size
  if index < end { crc.crc64_shows_change(0, original[..end], index, byte) }
}
