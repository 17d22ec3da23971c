import sim
import system { FakeDisk, FakeLog, FakeStdout }

with Fs, Disk, FileInfo, FileControl = FakeDisk.new(), Log = FakeLog.new()

fn printed_by_a_run() -> List<Text> {
  var stdout = FakeStdout.new()
  with Console = edit stdout { expect main() == 0 }
  stdout.out.utf8_lossy().lines().map(line => copy line)
}

test "a second run remembers Ann's payment, Bo's refund and Cy's settlement" {
  bo_and_cy: List<Text> = [
    "charging bo $450",
    "$450 may be spent again",
    "charging cy $100",
    "$60 may be spent again",
  ]
  expect printed_by_a_run() == ["charging ann $300"] + bo_and_cy
  expect printed_by_a_run() == bo_and_cy
  expect io.list_names("paid") == ["0", "1", "2", "3", "4"]
  expect start().remaining(:card("cy"), Clock.now()) == 420
}

test "refunding a settled payment after a restart gives back only what was left" {
  _ = printed_by_a_run()
  var keeper = start(), stdout = FakeStdout.new()
  with Console = edit stdout {
    settle(edit keeper, 2, 40)
    refund(edit keeper, 2)
  }

  expect stdout.out.utf8_lossy() == "$40 may be spent again\n"
}

test "a run that never saved is made up for by its receipts" {
  _ = printed_by_a_run()
  io.remove("save")
  expect start().remaining(:all_cards, Clock.now()) == 860
}

test "a damaged save stops the program" {
  io.save("save", "something else")
  expect start() fails quotas.Damaged {}
}

test "a final weight that can't be read stops the program" {
  _ = printed_by_a_run()
  io.save("lowered/2", each("", "-40"))
  expect start() fails quotas.Damaged {}
}

test "crashes never let Ann be charged twice in an hour" {
  var stdout = FakeStdout.new()
  with Console = edit stdout {
    // A clock that jumps looks just like an hour passing, after which she may pay again.
    simulate(except: [:clock_jump], () => sim.with_crashes(() => { _ = main() }))
    Disk.restart(Sim.below(9))
    expect main() == 0
  }

  expect stdout.out.utf8_lossy().count("charging ann") <= 1
}
