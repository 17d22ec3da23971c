// Spending caps that outlive the process. Each run carries on from the files that the last one
// left.

import bytes { Bytes }
import io
import quotas { Damaged, Keeper, Limit, Lowering, Receipt, Weight }

type Cap = card(Text) | all_cards

Cap is Bytes

table limit_of(cap: Cap) -> Limit {
  :card(_)   => Limit { capacity: 500, window: 1h }
  :all_cards => Limit { capacity: 1200, window: 24h }
}

fn make_and_sync(folder: Path) {
  io.make_folders(folder)
  io.sync(folder)
}

fn ids_in(folder: Path) -> List<Int> {
  io.list_names(folder).filter_map(name => name.to_int())  // A crash can leave other files.
}

fn receipts_in(folder: Path) -> List<Receipt<Cap>> {
  ids_in(folder).map(id => Receipt<Cap>.from_bytes(io.read("{folder}/{id}")))
}

fn receipt_for(id: Int) -> Receipt<Cap> { Receipt<Cap>.from_bytes(io.read("paid/{id}")) }

fn weight_in(stored: [u8]) -> Weight {
  dollars = stored.to_int() else fail Damaged {}
  Weight.of(dollars) else fail Damaged {}
}

fn stored_lowerings() -> List<Lowering<Cap>> {
  ids_in("lowered").map(id => {
    Lowering { receipt: receipt_for(id), final_weight: weight_in(io.read("lowered/{id}")) }
  })
}

fn is_first_run() -> Bool {
  not ["save", "paid", "refunded", "lowered"].any(name => io.exists("./{name}"))
}

// If this fails, stop. A new keeper in its place would give everyone a fresh allowance.
fn start() -> Keeper<Cap> {
  if is_first_run() { io.save("save", Keeper<Cap>.new(limit_of).save()) }
  save = io.read("save")

  // The save is synced before any folder is made, since folders without it look like a lost save.
  io.sync_parent("save")

  // The folders are synced before they're read. A write may have landed and never finished, and
  // once the keeper has gone by it, a power cut mustn't undo it.
  make_and_sync("paid")
  make_and_sync("refunded")
  make_and_sync("lowered")

  Keeper.restore(save, limit_of, receipts_in("paid"), receipts_in("refunded"), stored_lowerings())
}

// Returns the payment's number, which is all that a client should be given.
fn pay(edit keeper: Keeper<Cap>, card: Str, dollars: Weight) -> Int? {
  :admitted(receipt) =
    keeper.admit([:card(card), :all_cards], dollars, Clock.now()) else return none
  io.save("paid/{receipt.id}", receipt.to_bytes()) catch error {
    _ = keeper.refund(receipt)  // The card won't be charged, so it gets its room back.
    fail error
  }

  Console.print("charging {card} ${dollars}")  // Only act on it once it's stored.
  receipt.id
}

fn refund(edit keeper: Keeper<Cap>, id: Int) {
  receipt = receipt_for(id)
  io.save("refunded/{id}", receipt.to_bytes())  // Store it first,
  free_room(edit keeper, receipt, 0)            // and then act on it.
}

// Keeps the lowest, in whatever order they come. Updates of one file take turns.
fn store_settlement(id: Int, dollars: Weight) {
  io.update("lowered/{id}", before => {
    lowest = if before is some(stored) { min(weight_in(stored), dollars) } else { dollars }
    "{lowest}".into_bytes()
  })
}

fn settle(edit keeper: Keeper<Cap>, id: Int, dollars: Weight) {
  receipt = receipt_for(id)
  store_settlement(id, dollars)             // Store it first,
  free_room(edit keeper, receipt, dollars)  // and then act on it.
}

// Lowering to 0 is a refund that also says how much was left.
fn free_room(edit keeper: Keeper<Cap>, receipt: Receipt<Cap>, final_weight: Weight) {
  given_back = keeper.lower(receipt, final_weight)
  if given_back > 0 { Console.print("${given_back} may be spent again") }
}

fn main() {
  _lock = io.lock("./")  // This waits for any other run to end, and is held until this one does.
  var keeper = start()
  _ = pay(edit keeper, "ann", 300)
  io.save("save", keeper.save())  // Do this now and then.
  if pay(edit keeper, "bo", 450) is some(id) { refund(edit keeper, id) }
  if pay(edit keeper, "cy", 100) is some(id) { settle(edit keeper, id, 40) }
}
