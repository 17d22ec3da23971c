// Settling an admission for less than it held.

import quotas { Keeper, Limit }
import ./helpers { spend }
import ./payment_helpers { Cap, Caps, clock_time, keys_of, limit_of, new_keeper, pay }

// Returns the room on Ann's card, and on all cards together.
fn room(keeper: Keeper<Cap>, now: Moment) -> List<Int> {
  keys_of("ann").map(key => keeper.remaining(key, now))
}

test "a hold that's settled for less still expires at its own time" {
  var keeper = new_keeper()
  hold = pay(edit keeper, "ann", 300, clock_time(12, 0))
  expect keeper.lower(hold, 120) == 180
  expect room(keeper, clock_time(12, 59)) == [380, 1080]
  expect room(keeper, clock_time(13, 0)) == [500, 1080]
}

test "lowering brings a quoted time forward, and leaves the clock and the numbers alone" {
  var keeper = new_keeper()
  _ = pay(edit keeper, "ann", 300, clock_time(12, 0))
  second = pay(edit keeper, "ann", 200, clock_time(12, 20))
  expect keeper.admit(keys_of("ann"), 400, clock_time(12, 30)) == :retry_at(clock_time(13, 20))
  expect keeper.lower(second, 50) == 150
  expect keeper.clock == clock_time(12, 20)
  expect keeper.admit(keys_of("ann"), 400, clock_time(12, 30)) == :retry_at(clock_time(13, 0))
  expect pay(edit keeper, "ann", 150, clock_time(12, 30)).id == 2
}

test "an admission can be lowered again and then refunded, and is never raised" {
  var keeper = new_keeper()
  hold = pay(edit keeper, "ann", 300, clock_time(12, 0))
  expect [200, 200, 250, 301, 50].map(weight => keeper.lower(hold, weight)) == [100, 0, 0, 0, 150]
  expect room(keeper, clock_time(12, 0)) == [450, 1150]
  expect keeper.refund(hold)
  expect room(keeper, clock_time(12, 0)) == [500, 1200]
  expect not keeper.refund(hold)
  expect keeper.lower(hold, 0) == 0
}

test "a key that's listed twice is lowered once, and lowering to 0 is a refund" {
  var keeper = new_keeper()
  hold = spend(edit keeper, [:card("ann"), :card("ann"), :all], 300, clock_time(12, 0))
  expect keeper.lower(hold, 100) == 200
  expect room(keeper, clock_time(12, 0)) == [400, 1100]
  expect keeper.lower(hold, 0) == 100
  expect not keeper.refund(hold)
  keeper.sweep(clock_time(12, 0))
  expect keeper.key_count() == 0
}

test "a late lowering frees only the limits that it still counts against" {
  var keeper = new_keeper()
  first = pay(edit keeper, "ann", 300, clock_time(12, 0))
  _ = pay(edit keeper, "ann", 500, clock_time(14, 0))
  expect keeper.lower(first, 100) == 200
  expect room(keeper, clock_time(14, 0)) == [0, 600]
  keeper.sweep(clock_time(36, 0))
  expect keeper.lower(first, 0) == 0
  expect keeper.remaining(:all, clock_time(36, 0)) == 700
}

test "another keeper's receipt lowers nothing, even if it has the weight that's left" {
  var keeper = new_keeper(), other = new_keeper()
  own = pay(edit keeper, "ann", 300, clock_time(12, 0))
  foreign = pay(edit other, "ann", 200, clock_time(12, 0))
  expect keeper.lower(foreign, 50) == 0
  expect keeper.lower(own, 200) == 100
  expect keeper.lower(foreign, 50) == 0 and not keeper.refund(foreign)
  expect room(keeper, clock_time(12, 0)) == [300, 1000]
}

test "the order of its keys is part of a receipt" {
  var keeper = new_keeper(), other = new_keeper()
  own = pay(edit keeper, "ann", 100, clock_time(12, 0))
  foreign = spend(edit other, [:all, :card("ann")], 100, clock_time(12, 0))
  expect keeper.lower(foreign, 40) == 0 and not keeper.refund(foreign)
  expect room(keeper, clock_time(12, 0)) == [400, 1100]
  expect keeper.refund(own)
}

test "an admission with no weight or no keys has nothing to give back" {
  var keeper = new_keeper()
  expect keeper.lower(pay(edit keeper, "ann", 0, clock_time(12, 0)), 0) == 0
  expect keeper.lower(spend(edit keeper, [], 300, clock_time(12, 0)), 100) == 0
}

test "the largest weight can be lowered" {
  most = Int.max_value()
  var keeper = Keeper<Cap>.new(limit_of(_, Caps { all: Limit { capacity: most, window: 1h } }))
  hold = spend(edit keeper, [:all], most, clock_time(12, 0))
  expect [most, most - 1, 1, 0].map(weight => keeper.lower(hold, weight)) == [0, 1, most - 2, 1]
}
