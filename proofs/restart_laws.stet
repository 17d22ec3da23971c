// Laws about saving and restoring.

part of proved

// Stores any receipt that a keeper could give out, and reads it back.
pub fn store_and_read(receipt: Receipt<Text>) -> Receipt<Text> fails Damaged {
  require 0 <= receipt.id < 1 << 62
  claim succeeds and result == receipt

  Receipt.from_bytes(receipt.to_bytes())
}

// Bytes that are read as a receipt aren't a damaged copy of one, or a save.
pub fn read_other_bytes(
  other: [u8],
  receipt: Receipt<Text>,
  keeper: Keeper<Text>,
) -> ProofOnly<Bool> {
  claim result

  stored = receipt.to_bytes()
  save = keeper.save()
  _ = Receipt<Text>.from_bytes(other) catch _ { return proof_only(true) }
  proof envelope.damage_is_noticed(:receipt, stored, other)
  proof_only(not is_damaged_copy(other, stored) and other != save)
}

// Unless a restore fails for damage, its bytes aren't a damaged copy of a save, or a receipt.
pub fn restore_other_bytes(
  other: [u8],
  receipt: Receipt<Text>,
  keeper: Keeper<Text>,
  given_out: [Receipt<Text>],
  refunded: [Receipt<Text>],
  lowerings: [Lowering<Text>],
) -> ProofOnly<Bool> {
  claim result

  stored = receipt.to_bytes()
  save = keeper.save()
  _ = Keeper<Text>.restore(other, keeper.limit_of, given_out, refunded, lowerings) catch failure {
    if failure is Damaged(_) { return proof_only(true) }
    keeper
  }

  proof envelope.damage_is_noticed(:save, save, other)
  proof_only(not is_damaged_copy(other, save) and other != stored)
}

// Makes a call on any keeper, including one that a restore has left with a key over its capacity.
pub fn call_any_keeper(edit keeper: Keeper<Text>, call: Call, key: Text) {
  // A key that's within its capacity stays so, and one that's over it gains no weight.
  claim keeper.used(key, keeper.clock)
    <= max(keeper.limit_of(key).capacity, (old keeper).used(key, old keeper.clock))

  match call {
    :admit(keys, weight, now) => _ = keeper.admit(keys, weight, now)
    :refund(receipt) => _ = keeper.refund(receipt)
    :lower(receipt, weight) => _ = keeper.lower(receipt, weight)
    :sweep(now) => keeper.sweep(now)
  }
}
