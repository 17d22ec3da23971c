fn charge_of(id: Int, at: Int, weight: Int) -> Charge<Int> {
  Charge { id, at, weight, admitted_weight: weight, keys: Frozen.of(List.filled(1, 0)) }
}

// Returns a log whose charges have ids from 0, and these times and weights.
fn log_of(charges: [(Int, Int)]) -> ChargeLog<Int> {
  var log = ChargeLog<Int>.new()
  for id, (at, weight) in charges { log.add(charge_of(id, at, weight)) }
  log
}

test "a charge stops counting when the cutoff reaches it" {
  log = log_of([(10, 1), (20, 2), (20, 4), (30, 8)])
  expect [9, 10, 19, 20, 29, 30].map(cutoff => log.held_at(cutoff)) == [15, 14, 14, 8, 8, 0]
}

test "a log drains as soon as enough has expired, and never in the past" {
  log = log_of([(10, 1), (20, 2), (20, 4), (30, 8)])
  expect [15, 14, 13, 8, 7, 0].map(allowed => log.drained_to(allowed, 5)) == [5, 10, 20, 20, 30, 30]
  expect log.drained_to(8, 25) == 25
  expect ChargeLog<Int>.new().drained_to(0, 5) == 5
}

test "a charge that's added twice counts once" {
  var log = log_of([(10, 3)])
  log.add(charge_of(0, 10, 3))
  expect log.held_at(0) == 3
}

test "a refunded charge is neither held nor waited for" {
  var log = log_of([(10, 1), (20, 2), (30, 4)])
  log.lower(charge_of(1, 20, 2), 0, 5)
  expect log.held_at(5) == 5 and log.drained_to(3, 5) == 30
}

test "a lowered charge keeps its time and its keys, and is held at its new weight" {
  var log = log_of([(10, 1), (20, 8), (30, 4)])
  for _ in 0..2 { log.lower(charge_of(1, 20, 8), 2, 5) }
  expect log.find(1, 5) == Charge { ..charge_of(1, 20, 8), weight: 2 }
  expect [5, 19, 20].map(cutoff => log.held_at(cutoff)) == [7, 6, 4]
  expect [7, 6, 5].map(allowed => log.drained_to(allowed, 5)) == [5, 10, 20]
}

test "a charge is only found while it counts" {
  var log = log_of([(10, 1), (20, 2), (30, 4)])
  log.lower(charge_of(1, 20, 2), 0, 10)
  expect log.find(2, 10) == charge_of(2, 30, 4)
  expect [-1, 0, 1, 3].all(id => log.find(id, 10) is none)
}

test "a charge that stays in the log lets go of its keys once it's refunded or has expired" {
  var log = log_of([(10, 1), (20, 2), (30, 4), (40, 8)])
  log.lower(charge_of(2, 30, 4), 0, 5)
  log.tidy(10)
  expect log.charges.map(charge => charge.keys is none) == [true, false, true, false]
}

test "tidying waits until over half of the log may be dead" {
  var log = log_of([(10, 1), (20, 2), (30, 4), (40, 8)])
  log.tidy(20)
  expect log.stored_count() == 4
  log.lower(charge_of(3, 40, 8), 0, 20)
  log.tidy(20)
  expect log.stored_count() == 1 and log.held_at(20) == 4
}
