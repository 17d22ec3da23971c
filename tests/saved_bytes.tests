// The bytes of saves and receipts, as a user of the package sees them.

import bytes { Bytes }
import codec
import quotas { Damaged, Keeper, Limit, Receipt, Weight }
import ./helpers { spend }
import ./payment_helpers { Cap, Caps, clock_time, limit_of, new_keeper, pay }

// Every shorter start of the bytes, every change to one byte, and every byte that could be added.
fn damaged_copies(stored: [u8]) -> List<List<u8>> {
  var copies = List.filled_by(stored.size, size => copy stored[..size])
  for byte in 0..256 {
    copies.push(stored + [u8(byte)])
    for index in 0..stored.size {
      var changed = copy stored
      changed[index] = u8(byte)
      if changed != stored { copies.push(changed) }
    }
  }

  copies
}

fn ann_and_bo() -> (Keeper<Cap>, Receipt<Cap>) {
  var keeper = new_keeper()
  _ = pay(edit keeper, "ann", 300, clock_time(12, 0))
  bo = pay(edit keeper, "bo", 450, clock_time(12, 5))
  (keeper, bo)
}

test "a receipt reads back equal, and refunds its admission once" {
  var (keeper, bo) = ann_and_bo()
  read_back = Receipt<Cap>.from_bytes(bo.to_bytes())
  expect read_back == bo
  expect keeper.refund(read_back) and not keeper.refund(bo)
}

test "any receipt reads back equal" (keys: List<Cap>, weight: Weight, now: Moment) {
  if new_keeper().admit(keys, weight, now) is :admitted(receipt) {
    expect Receipt<Cap>.from_bytes(receipt.to_bytes()) == receipt
  }
}

test "a damaged receipt is refused" {
  for damaged in damaged_copies(ann_and_bo().1.to_bytes()) {
    expect Receipt<Cap>.from_bytes(damaged) fails Damaged {}
  }
}

fn restore(save: [u8]) -> Keeper<Cap> { Keeper.restore(save, limit_of(_, Caps {}), [], []) }

test "a damaged save is refused" {
  var (keeper, bo) = ann_and_bo()
  if each(false, true) { _ = keeper.lower(bo, 120) }
  for damaged in damaged_copies(keeper.save()) { expect restore(damaged) fails Damaged {} }
}

test "a save isn't a receipt, and a receipt isn't a save" {
  (keeper, bo) = ann_and_bo()
  expect Receipt<Cap>.from_bytes(keeper.save()) fails Damaged {}
  expect restore(bo.to_bytes()) fails Damaged {}
}

test "other bytes are neither" (other: List<u8>) {
  expect Receipt<Cap>.from_bytes(other) fails Damaged {}
  expect restore(other) fails Damaged {}
}

fn limit_of_text(_key: Text) -> Limit { Limit { capacity: 1, window: 1h } }

test "a save or a receipt for another type of key is refused" {
  (keeper, bo) = ann_and_bo()
  expect Receipt<Text>.from_bytes(bo.to_bytes()) fails Damaged {}
  expect Keeper<Text>.restore(keeper.save(), limit_of_text, [], []) fails Damaged {}
}

// Users have stored bytes like these, so never change them to make a test pass.
const first_receipt = "51575231250000000000000082abed87f1a103ad42d85d19ce1e0093ed665247"
  + "060119c2014b6162c178d142626fc0e158736c51e69308da73"

const first_save = "515753314c0000000000000083f91a0b3c07631e0093ed665247060282abed87"
  + "f1a203ad42d85d19ce1e00f00b5552470600192c011e0093ed665247060119c2"
  + "01566262c178d143616e6ec0e15862c178d142626fc0e15816ededc2a3f4c6ed"

test "a receipt that the first release wrote can still be read" {
  stored = codec.from_hex(first_receipt) else panic("it's hex")
  expect Receipt<Cap>.from_bytes(stored) == ann_and_bo().1
}

test "a save that the first release wrote can still be read" {
  var keeper = restore(codec.from_hex(first_save) else panic("it's hex"))
  expect keeper.clock == clock_time(12, 5)
  expect [Cap.card("ann"), :card("bo"), :all].map(key => keeper.remaining(key, clock_time(12, 5)))
    == [200, 50, 450]
  expect keeper.refund(ann_and_bo().1)
  expect pay(edit keeper, "cy", 1, clock_time(12, 5)).id == 2
}

test "a save with no lowered admission is written as the first release wrote it" {
  expect codec.hex(ann_and_bo().0.save()) == first_save
}

// The same keeper's save, once Bo's payment had been lowered to 120.
const first_lowered_save = "51575331550000000000000083f91a0b3c07631e0093ed665247060282abed87"
  + "f1a203ad42d85d19ce1e00f00b5552470600192c011e0093ed665247060119c2"
  + "01566262c178d143616e6ec0e15862c178d142626fc0e158812741e9022c0178"
  + "001d7f294c05e49fce"

test "a save that the first release with lowering wrote can still be read" {
  var keeper = restore(codec.from_hex(first_lowered_save) else panic("it's hex"))
  expect [Cap.card("ann"), :card("bo"), :all].map(key => keeper.remaining(key, clock_time(12, 5)))
    == [200, 380, 780]
  expect keeper.lower(ann_and_bo().1, 0) == 120
}

test "a save with a lowered admission is written as that release wrote it" {
  var (keeper, bo) = ann_and_bo()
  _ = keeper.lower(bo, 120)
  expect codec.hex(keeper.save()) == first_lowered_save
}

// This type's field is private and it has no line for Bytes, so it can't be written.
type Handle { number: Int }

fn limit_of_handle(_handle: Handle) -> Limit { Limit { capacity: 1, window: 1h } }

test "keys that can't be written as bytes work for everything else" {
  var keeper = Keeper<Handle>.new(limit_of_handle)
  handle = Handle { number: 7 }
  receipt = spend(edit keeper, [handle], 1, clock_time(12, 0))
  expect keeper.earliest_fit([handle], 1, clock_time(12, 0)) == clock_time(13, 0)
  expect keeper.refund(receipt) and keeper.remaining(handle, clock_time(12, 0)) == 1
  keeper.sweep(clock_time(12, 0))
  expect keeper.key_count() == 0
}

// A key as one release of a program has it, and as the next does.
data OldAccount is Bytes { number: Int }

data Account { name: Text }

Account is Bytes {
  version = 2
  fn upgrade(take old: OldAccount) -> Account { Account { name: "account {old.number}" } }
}

fn limit_of_old_account(_key: OldAccount) -> Limit { Limit { capacity: 5, window: 1h } }
fn limit_of_account(_key: Account) -> Limit { Limit { capacity: 5, window: 1h } }

test "stored keys are upgraded when their type has a new version" {
  var before = Keeper<OldAccount>.new(limit_of_old_account)
  receipt = spend(edit before, [OldAccount { number: 7 }], 2, clock_time(12, 0))

  var keeper = Keeper<Account>.restore(before.save(), limit_of_account, [], [])
  expect keeper.remaining(Account { name: "account 7" }, clock_time(12, 0)) == 3
  expect Keeper<Account>.restore(keeper.save(), limit_of_account, [], []).save() == keeper.save()
  expect keeper.refund(Receipt<Account>.from_bytes(receipt.to_bytes()))
}
