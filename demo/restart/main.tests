import sim
import system { FakeDisk, FakeLog, FakeStdout }

with Fs, Disk, FileInfo, FileControl = FakeDisk.new(), Log = FakeLog.new()

fn printed_by_a_run() -> List<Text> {
  var stdout = FakeStdout.new()
  with Console = edit stdout { expect main() == 0 }
  stdout.out.utf8_lossy().lines().map(line => copy line)
}

test "a second run remembers Ann's payment and Bo's refund" {
  expect printed_by_a_run() == ["charging ann $300", "charging bo $450", "$450 may be spent again"]
  expect printed_by_a_run() == ["charging bo $450", "$450 may be spent again"]
  expect io.list_names("paid") == ["0", "1", "2"]
}

test "a run that never saved is made up for by its receipts" {
  _ = printed_by_a_run()
  io.remove("save")
  expect start().remaining(:all_cards, Clock.now()) == 900
}

test "a damaged save stops the program" {
  io.save("save", "something else")
  expect start() fails quotas.Damaged {}
}

test "crashes never let Ann be charged twice in an hour" {
  var stdout = FakeStdout.new()
  with Console = edit stdout {
    // A clock that jumps looks just like an hour passing, after which she may pay again.
    simulate(except: [:clock_jump], () => sim.with_crashes(() => { _ = main() }))
    Disk.restart(Sim.below(9))
    expect main() == 0
  }

  expect stdout.out.utf8_lossy().count("charging ann") <= 1
}
