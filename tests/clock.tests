// What moves a keeper's clock, and what doesn't.

import ./payments { at, keys_of, new_keeper, pay }

test "asking about a later time doesn't move the clock" {
  var keeper = new_keeper()
  _ = pay(edit keeper, "ann", 500, at(12, 0))
  expect keeper.remaining(:card("ann"), at(14, 0)) == 500
  expect keeper.earliest_fit(keys_of("ann"), 500, at(14, 0)) == at(14, 0)
  expect keeper.admit(keys_of("ann"), 1, at(12, 30)) == :retry_at(at(13, 0))
}
