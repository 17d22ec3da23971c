// Each of these takes well under a second. If a call's cost grew with all that's stored, it would
// take minutes, and run out of time. test/javascript.sh runs them as JavaScript too.

import quotas { Keeper, Limit, Weight }
import random
import ./helpers { at, spend }

const count = 100_000

fn limit_of(_key: Text) -> Limit { Limit { capacity: count, window: 1s } }

test "one request can name very many keys, and be refunded" {
  var keeper = Keeper<Text>.new(limit_of)
  keys = List.filled_by(count, n => "{n}")
  receipt = spend(edit keeper, keys, 1, at(0s))
  expect keeper.admit(keys + ["other"], 1, at(0s)) is :admitted(_)
  expect keeper.refund(receipt)
  expect keys.all(key => keeper.remaining(key, at(0s)) == count - 1)
}

test "admissions stay quick among many busy keys, and after a larger burst has gone" {
  var keeper = Keeper<Text>.new(limit_of)
  for n in 0..2 * count { expect keeper.admit(["{n}"], 1, at(0s)) is :admitted(_) }
  keeper.sweep(at(1s))
  for n in 0..count / 2 { expect keeper.admit(["{n}"], 1, at(1s)) is :admitted(_) }
  expect keeper.key_count() == count / 2
}

test "a full log stays quick to refuse from, refund from and refill" {
  var keeper = Keeper<Text>.new(limit_of)
  receipts = List.filled_by(count, n => spend(edit keeper, ["all"], 1, at(n * 1us)))
  for receipt in receipts {
    expect keeper.admit(["all"], 1, at(500ms)) == :retry_at(receipt.at + 1s)
    expect keeper.refund(receipt)
    expect keeper.admit(["all"], 1, at(500ms)) is :admitted(_)
  }
}

fn daily_limit(_key: Text) -> Limit { Limit { capacity: 10_000_000, window: 24h } }

test "each of very many admissions can be lowered twice, in any order" {
  set_time_limit(10s)
  var keeper = Keeper<Text>.new(daily_limit), rng = random.new(1)
  var receipts = List.filled_by(200_000, n => spend(edit keeper, ["all"], 10, at(n * 1ms)))
  for final_weight in [7, 4] {
    rng.shuffle(edit receipts)
    for receipt in receipts { expect keeper.lower(receipt, final_weight) == 3 }
  }

  expect keeper.remaining("all", keeper.clock) == 9_200_000
}

test "a request for very many keys is quick to lower, before and after a restart" {
  distinct_count = each(1, count)
  keys = List.filled_by(count, n => "{n % distinct_count}")
  var keeper = Keeper<Text>.new(limit_of)
  receipt = spend(edit keeper, keys, 10, at(0s))
  expect keeper.lower(receipt, 7) == 3

  keeper = Keeper.restore(keeper.save(), limit_of, [], [])
  expect keeper.lower(receipt, 4) == 3
  expect keys.all(key => keeper.remaining(key, at(0s)) == count - 4)
}

test "another keeper's receipt for very many keys is quick to refuse" {
  var keeper = Keeper<Text>.new(limit_of), other = Keeper<Text>.new(limit_of)
  keys = List.filled_by(2 * count, n => "{n}")
  expect keeper.admit(keys + ["mine"], 1, at(0s)) is :admitted(_)
  foreign = spend(edit other, keys + ["theirs"], 1, at(0s))
  expect not keeper.refund(foreign)
}

type Request { keys: List<Text>, weight: Weight = 1, now: Moment = at(0s) }

test "any receipt is refunded in time that follows its keys, whichever keeper made it" {
  distinct_count = each(1, 2 * count)
  request = Request { keys: List.filled_by(2 * count, n => "{n % distinct_count}") }
  var offered = copy request
  match each(0..6) {
    0 => {}
    1 => offered.keys[0] = "other"
    2 => offered.keys[2 * count - 1] = "other"
    3 => offered.keys.push("other")
    4 => offered.weight = 2
    else => offered.now = at(1us)
  }

  var keeper = Keeper<Text>.new(limit_of), other = Keeper<Text>.new(limit_of)
  own = spend(edit keeper, request.keys, request.weight, request.now)
  foreign = spend(edit other, offered.keys, offered.weight, offered.now)

  // The admission is refunded once, by the first receipt that's equal to its own.
  expect keeper.refund(foreign) == (offered == request)
  expect keeper.refund(own) == (offered != request)
  expect not keeper.refund(foreign)
}

test "a request for very many keys is saved once, and is quick to restore and refund" {
  var keeper = Keeper<Text>.new(limit_of)
  first_save = keeper.save()
  keys = List.filled_by(count, n => "{n}")
  receipt = spend(edit keeper, keys, 1, at(0s))
  expect keeper.save().size < receipt.to_bytes().size + 100

  var restored =
    Keeper<Text>.restore(each(first_save, keeper.save()), limit_of, [receipt, receipt], [])
  expect keys.all(key => restored.remaining(key, at(0s)) == count - 1)
  expect restored.refund(receipt)
}
