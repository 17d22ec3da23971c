// What moves a keeper's clock, and what doesn't.

import ./payment_helpers { clock_time, keys_of, new_keeper, pay }

test "asking about a later time doesn't move the clock" {
  var keeper = new_keeper()
  _ = pay(edit keeper, "ann", 500, clock_time(12, 0))
  expect keeper.remaining(:card("ann"), clock_time(14, 0)) == 500
  expect keeper.earliest_fit(keys_of("ann"), 500, clock_time(14, 0)) == clock_time(14, 0)
  expect keeper.admit(keys_of("ann"), 1, clock_time(12, 30)) == :retry_at(clock_time(13, 0))
}
