import system { FakeLog, FakeStdout }

test "the demo pays, refuses and refunds" {
  var stdout = FakeStdout.new()
  with Console = edit stdout, Log = FakeLog.new() { main() }
  expect stdout.out.utf8_lossy().lines() == [
    "2026-01-01T12:00:00.000Z ann $300: paid, with $200 left on the card",
    "2026-01-01T12:05:00.000Z bo $450: paid, with $50 left on the card",
    "2026-01-01T12:10:00.000Z ann $300: refused until 2026-01-01T13:00:00.000Z",
    "2026-01-01T13:00:00.000Z ann $300: paid, with $200 left on the card",
    "2026-01-01T14:00:00.000Z cy $600: can never be paid",
    "2026-01-01T14:00:00.000Z cy $400: refused until 2026-01-02T12:00:00.000Z",
    "refunding bo: true, and again: false",
    "2026-01-01T14:00:00.000Z cy $400: paid, with $100 left on the card",
    "keys still in use an hour later: 1",
  ]
}
