import file_details
import sim
import system { FakeDisk, FakeLog, FakeStdout }
import tasks

with Fs, Disk, FileInfo, FileControl = FakeDisk.new(),
  Console = FakeStdout.new(),
  Log = FakeLog.new()

// `Disk.restart(seed)` is a power cut, and its seed picks which unsynced changes survive. With this
// one none do. A test tries as many seeds as its other choices leave time for.
const seed_that_loses_all = 0
const seeds_per_failed_step = 4
const seeds_per_crash = 9
const seeds_per_first_start = 20

// The writes, syncs and other changes that a first start makes to the disk.
const first_start_changes = 15

// No step makes this many file operations.
const step_operation_limit = 60

// Returns the lines that `work` prints.
fn printed_by<E>(work: fn() fails E) -> List<Text> fails E {
  before = Console.out.size
  work()
  Console.out[before..].utf8_lossy().lines().map(line => copy line)
}

fn printed_by_a_run() -> List<Text> {
  printed_by(() => { expect main() == 0 })
}

fn expect_a_run_to_stop() {
  files = copy Fs.files
  names = io.list_names(".")
  expect printed_by(() => { expect main() == 1 }).is_empty()
  expect Fs.files == files and io.list_names(".") == names
}

// Returns the room that this card has, and that all cards have.
fn room(keeper: Keeper<Cap>, card: Str) -> (Int, Int) {
  (keeper.remaining(:card(card), Clock.now()), keeper.remaining(:all_cards, Clock.now()))
}

fn room_after(spent: Int) -> (Int, Int) { (500 - spent, 1200 - spent) }

// The first half of main.
fn pay_and_save() {
  var keeper = start()
  _ = pay(edit keeper, "ann", 300)
  io.save("save", keeper.save())
  _ = pay(edit keeper, "bo", 450)
}

// Starts, and then refunds or settles payment 0.
fn give_back(is_refund: Bool) {
  var keeper = start()
  if is_refund { refund(edit keeper, 0) } else { settle(edit keeper, 0, 40) }
}

// What each step prints once Cy has paid $100, and how much he has then spent.
table Step   | output: Str               | spent: Int {
  payment    | "charging cy $50"         | 150
  refund     | "$100 may be spent again" | 0
  settlement | "$60 may be spent again"  | 40
  save       | ""                        | 100
}

fn Step.run(self, edit keeper: Keeper<Cap>) {
  match self {
    :payment => _ = pay(edit keeper, "cy", 50)
    :refund => refund(edit keeper, 0)
    :settlement => settle(edit keeper, 0, 40)
    :save => io.save("save", keeper.save())
  }
}

// Fails each of the step's file operations in turn, and returns whether the step failed.
fn Step.fails_on_a_bad_disk(self, edit keeper: Keeper<Cap>) -> Bool {
  operation = each(0..=step_operation_limit)
  Fs.failing_calls = [operation]
  var has_failed = false
  @run(edit keeper) catch _ { has_failed = true }

  // So none was left out.
  if operation == step_operation_limit { expect not Fs.failing_calls.is_empty() }
  Fs.failing_calls = []
  has_failed
}

// What becomes of one of the example's files or folders.
type Fate = kept | lost | broken_link

// Lets tasks share a keeper.
type Gate { keeper: Keeper<Cap> }

fn Gate.lower(edit self, receipt: Receipt<Cap>, dollars: Weight) -> Weight {
  @keeper.lower(receipt, dollars)
}

shared port SharedGate = Gate { lower }

// What a hold of $100 is settled for, which may be more than it.
type Sale = Int where 0 <= it <= 120
type Sales = List<Sale> where it.size <= 4

// Restarting.

test "a second run remembers Ann's payment, Bo's refund and Cy's settlement" {
  bo_and_cy: List<Text> = [
    "charging bo $450",
    "$450 may be spent again",
    "charging cy $100",
    "$60 may be spent again",
  ]
  expect printed_by_a_run() == ["charging ann $300"] + bo_and_cy
  expect printed_by_a_run() == bo_and_cy
  expect io.list_names("paid") == ["0", "1", "2", "3", "4"]
  expect start().remaining(:card("cy"), Clock.now()) == 420
}

test "a run that only saved as it started is made up for by its receipts" {
  _ = start()
  first_save = io.read("save")
  _ = printed_by_a_run()
  io.save("save", first_save)
  expect start().remaining(:all_cards, Clock.now()) == 860
}

// Settling and refunding.

test "refunding a settled payment after a restart gives back only what was left" {
  _ = printed_by_a_run()
  var keeper = start()
  expect printed_by(() => settle(edit keeper, 2, 40)).is_empty()
  expect printed_by(() => refund(edit keeper, 2)) == ["$40 may be spent again"]
}

test "a restart goes by the lower of two settlements, though the higher was stored last" {
  var keeper = start()
  expect pay(edit keeper, "cy", 100) == 0
  expect keeper.lower(receipt_for(0), 60) == 40
  expect keeper.lower(receipt_for(0), 40) == 20
  store_settlement(0, 40)
  store_settlement(0, 60)

  keeper = start()
  expect room(keeper, "cy") == (460, 1160)
  expect printed_by(() => refund(edit keeper, 0)) == ["$40 may be spent again"]
}

test "settling for more than the hold gives nothing back, and it can still be settled for less" {
  var keeper = start()
  expect pay(edit keeper, "bo", 100) == 0
  expect printed_by(() => settle(edit keeper, 0, 150)).is_empty()

  keeper = start()
  expect room(keeper, "bo") == (400, 1100)
  expect printed_by(() => settle(edit keeper, 0, 70)) == ["$30 may be spent again"]
  expect room(start(), "bo") == (430, 1130)
}

test "settling a refunded payment gives nothing back, and a number that nobody has is refused" {
  var keeper = start()
  expect pay(edit keeper, "cy", 100) == 0
  refund(edit keeper, 0)
  expect printed_by(() => settle(edit keeper, 0, 40)).is_empty()

  files = copy Fs.files
  expect refund(edit keeper, 7) fails io.Error { .. }
  expect settle(edit keeper, 7, 40) fails io.Error { .. }
  expect Fs.files == files
  expect room(start(), "cy") == (500, 1200)
}

// Damaged and lost files.

test "a damaged save stops the program" {
  io.save("save", "something else")
  expect start() fails quotas.Damaged {}
}

test "a final weight that can't be read stops the program" {
  _ = printed_by_a_run()
  io.save("lowered/2", each("", "-40"))
  expect store_settlement(2, 60) fails quotas.Damaged {}
  expect start() fails quotas.Damaged {}
}

test "a lost save stops each run until it's put back" {
  _ = printed_by_a_run()
  io.remove("paid/0")
  io.rename("save", "elsewhere")
  for _ in 0..2 { expect_a_run_to_stop() }
  io.rename("elsewhere", "save")
  expect printed_by_a_run().filter(line => line.starts_with("charging"))
    == ["charging bo $450", "charging cy $100"]
}

test "a lost save stops the program, whether all of the receipts are left or none" {
  _ = printed_by_a_run()
  io.remove("save")
  are_folders_emptied = each(false, true)
  if are_folders_emptied {
    for folder in ["paid", "refunded", "lowered"] {
      for name in io.list_names("./{folder}") { io.remove("./{folder}/{name}") }
    }
  }

  expect_a_run_to_stop()
}

test "a save that's a link into a missing folder stops the program" {
  file_details.make_symlink("unmounted/save", "save")
  expect_a_run_to_stop()
}

test "whatever else is lost with the save, it's only a first run if nothing is left" {
  first_output = printed_by_a_run()
  var is_anything_left = false
  for name in ["save", "paid", "refunded", "lowered"] {
    fate = if name == "save" { each(Fate.lost, Fate.broken_link) } else { each(Fate.all) }
    if fate != :kept { io.remove_tree("./{name}") }
    if fate == :broken_link { file_details.make_symlink("unmounted/gone", "./{name}") }
    if fate != :lost { is_anything_left = true }
  }

  if is_anything_left { expect_a_run_to_stop() } else { expect printed_by_a_run() == first_output }
}

test "a settled payment's receipt can only be deleted along with its settlement" {
  for _ in 0..2 { _ = printed_by_a_run() }
  io.remove("paid/2")
  expect_a_run_to_stop()

  io.remove("lowered/2")
  expect printed_by_a_run().filter(line => line.starts_with("charging"))
    == ["charging bo $450", "charging cy $100"]
  expect room(start(), "cy") == (380, 780)
}

// Failed writes.

test "a refund that can't be stored frees nothing, and a retry does it all" {
  var keeper = start()
  expect pay(edit keeper, "ann", 500) == 0
  io.rename("refunded", "elsewhere")
  expect refund(edit keeper, 0) fails io.Error { .. }
  expect room(keeper, "ann") == (0, 700)
  expect pay(edit keeper, "ann", 460) is none

  io.rename("elsewhere", "refunded")
  expect printed_by(() => refund(edit keeper, 0)) == ["$500 may be spent again"]
  expect printed_by(() => { _ = pay(edit keeper, "ann", 460) }) == ["charging ann $460"]
  expect room(keeper, "ann") == (40, 740) and room(start(), "ann") == (40, 740)
}

test "a settlement that can't be stored frees nothing, and a retry does it all" {
  var keeper = start()
  expect pay(edit keeper, "ann", 500) == 0
  io.rename("lowered", "elsewhere")
  expect settle(edit keeper, 0, 40) fails io.Error { .. }
  expect room(keeper, "ann") == (0, 700)

  io.rename("elsewhere", "lowered")
  expect printed_by(() => settle(edit keeper, 0, 40)) == ["$460 may be spent again"]
  expect room(keeper, "ann") == (460, 1160) and room(start(), "ann") == (460, 1160)
}

test "a payment that can't be stored uses no room, and a retry is charged once" {
  var keeper = start()
  io.rename("paid", "elsewhere")
  expect printed_by(() => { expect pay(edit keeper, "ann", 300) fails io.Error { .. } }).is_empty()
  expect room(keeper, "ann") == (500, 1200)

  io.rename("elsewhere", "paid")
  expect printed_by(() => { _ = pay(edit keeper, "ann", 300) }) == ["charging ann $300"]
  expect room(keeper, "ann") == (200, 900) and room(start(), "ann") == (200, 900)
  io.save("save", keeper.save())
  expect room(start(), "ann") == (200, 900)
}

test "wherever a step fails, the room stays as it was, and a retry does the whole job" {
  var keeper = start()
  expect pay(edit keeper, "cy", 100) == 0
  step = each(Step.all)
  output = printed_by(() => {
    if step.fails_on_a_bad_disk(edit keeper) {
      expect room(keeper, "cy") == room_after(100)
      step.run(edit keeper)
    }
  })

  expect output.join("\n") == step.output and room(keeper, "cy") == room_after(step.spent)

  // A failed payment's receipt may have landed, and then it counts beside the retry's.
  Disk.restart(each(0..seeds_per_failed_step))
  landed = if ids_in("paid").size == 3 { 50 } else { 0 }
  expect room(start(), "cy") == room_after(step.spent + landed)
}

// Crashes and power cuts.

// Main has too many faults for one simulation to try. So besides the mix of all kinds, it gets a
// few kinds at a time, and each of those groups is small enough to be tried in full.
test "crashes never let Ann be charged twice in an hour" {
  kinds: List<sim.FaultKind> = each(
    sim.FaultKind.all,
    [:crash],
    [:error],
    [:slow],
    [:lost_request, :lost_reply, :late_request, :outage],
  )

  output = printed_by(() => {
    // A clock that jumps looks just like an hour passing, after which she may pay again.
    simulate(only: kinds, except: [:clock_jump], () => sim.with_crashes(() => { _ = main() }))
    Disk.restart(Sim.below(seeds_per_crash))
    expect main() == 0
  })

  expect output.count(line => line.contains("charging ann")) <= 1
}

// Main's parts are short enough for the next two tests to try every fault in one mix.
test "crashes while paying and saving never let Ann be charged twice" {
  output = printed_by(() => {
    simulate(except: [:clock_jump], () => sim.with_crashes(() => {
      pay_and_save() catch _ {}
    }))

    Disk.restart(Sim.below(seeds_per_crash))
    pay_and_save()
  })

  expect output.count(line => line.contains("charging ann")) <= 1
}

test "crashes never let a refund or a settlement be given twice" {
  var keeper = start()
  is_refund = each(false, true)
  expect pay(edit keeper, "cy", 100) == 0
  output = printed_by(() => {
    simulate(() => sim.with_crashes(() => {
      give_back(is_refund) catch _ {}
    }))

    Disk.restart(Sim.below(seeds_per_crash))
    give_back(is_refund)
  })

  expect output.count(line => line.contains("may be spent again")) <= 1
}

test "a first start makes no more changes than the next test cuts it off at" {
  _ = start()
  expect Fs.changes_tried <= first_start_changes
}

// The second start finds whatever the first hadn't synced, which the power cut can still take away.
test "a first start can be cut off anywhere, and the next lose power, and a third still works" {
  Fs.failing_changes = [each(0..first_start_changes)]
  _ = start() catch _ {}
  Fs.failing_changes = []
  Disk.power_loss_after = each(0..first_start_changes)
  _ = start() catch _ {}
  Disk.restart(each(0..seeds_per_first_start))
  expect room(start(), "ann") == (500, 1200)
}

test "a power cut can't undo a failed write once a restart has gone by it" {
  var keeper = start()
  expect pay(edit keeper, "cy", 100) == 0
  _ = each(Step.all).fails_on_a_bad_disk(edit keeper)
  offered = room(start(), "cy")
  Disk.restart(seed_that_loses_all)
  expect room(start(), "cy") == offered
}

// Races. runs.tests has those between whole processes.

test "two runs that start together charge Ann once between them" {
  output = printed_by(() => { expect tasks.map_index(2, _ => main()) == [0, 0] })
  expect output.count(line => line.contains("charging ann")) == 1
  expect io.list_names("paid") == ["0", "1", "2", "3", "4"]
  expect room(start(), "ann") == (200, 820) and room(start(), "cy") == (420, 820)
}

test "however tasks race to settle a hold, it gives back just its weight in all" (sales: Sales) {
  var keeper = start()
  expect pay(edit keeper, "cy", 100) == 0
  hold = receipt_for(0)
  with SharedGate = Gate { keeper } {
    given_back = simulate(only: [], () => tasks.map(sales, dollars => {
      store_settlement(0, dollars)
      SharedGate.lower(hold, dollars)
    }))

    var restarted = start()
    expect given_back.sum() + restarted.lower(hold, 0) == 100
  }
}
