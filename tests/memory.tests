// What a keeper stores, first counted in keys and charges, and then in bytes.

import sim
import tasks
import ../quotas { Keeper, Limit, Weight }  // By its path, so that the logs can be read.
import ./helpers { at, spend }

fn limit_of(_key: Int, capacity: Weight) -> Limit { Limit { capacity, window: 1s } }

// Each key may have `capacity` in any second.
fn new_keeper(capacity: Weight) -> Keeper<Int> { Keeper.new(limit_of(_, capacity)) }

fn Keeper.stored_count(self) -> Int {
  var count = 0
  for _, log in @logs.by_key { count += log.stored_count() }
  count
}

test "keys that are used once don't pile up" {
  var keeper = new_keeper(1000)
  for n in 0..20_000 {
    // So 200 keys are in their windows.
    _ = spend(edit keeper, [2 * n, 2 * n + 1], 1, at(n * 10ms))
    expect keeper.key_count() <= 400
  }
}

test "keys don't pile up, however many a request names" {
  width = each(1, 3, 10, 100)
  var keeper = new_keeper(1000)
  for n in 0..300 {
    // Ten requests are in their windows.
    _ = spend(edit keeper, List.filled_by(width, index => n * width + index), 1, at(n * 100ms))
    expect keeper.key_count() <= 2 * 10 * width
  }
}

test "a busy key stores at most twice what's in its window" {
  var keeper = new_keeper(1000)
  for n in 0..5000 {
    _ = spend(edit keeper, [0], 1, at(n * 10ms))
    expect keeper.stored_count() <= 200
  }
}

test "keys that take turns being busy don't each keep their busiest log" {
  var keeper = new_keeper(1000)
  for turn in 0..40 {
    // Every key stays in use, and at most 2 * (40 + 200) charges are in their windows.
    now = at(turn * 600ms)
    _ = spend(edit keeper, List.filled_by(40, key => key), 1, now)
    for _ in 0..200 { _ = spend(edit keeper, [turn], 1, now) }
    expect keeper.stored_count() <= 2 * 480
  }
}

test "refused, refunded and weightless requests don't pile up" {
  var keeper = new_keeper(1000)
  _ = spend(edit keeper, [0], 999, at(0s))
  for n in 1..1000 {
    expect keeper.admit([n, 0], 2, at(0s)) is :retry_at(_)
    expect keeper.refund(spend(edit keeper, [n, 0], 1, at(0s)))
    _ = spend(edit keeper, [-n, 0], 0, at(0s))
    expect keeper.key_count() <= 2 and keeper.stored_count() <= 2
  }
}

test "a burst of keys is cleared by later admissions" {
  var keeper = new_keeper(1000)
  for n in 0..1000 { _ = spend(edit keeper, [n], 1, at(0s)) }
  for _ in 0..501 { _ = spend(edit keeper, [0], 1, at(1s)) }
  expect keeper.key_count() == 1
}

test "a sweep forgets just the idle keys" {
  var keeper = new_keeper(1000)
  for n in 0..1000 { _ = spend(edit keeper, [n], 1, at(n * 1ms)) }
  keeper.sweep(at(1900ms))
  expect keeper.key_count() == 99
  expect [900, 901].map(key => keeper.remaining(key, at(1900ms))) == [1000, 999]
}

// Those counts don't show the room that a Map or a List keeps after it empties, so the tests below
// measure real memory.

const burst_size = 2000
const roomy = 1_000_000  // A capacity that no burst reaches.

// Keeps many keepers that have each been through a burst, within enough memory for just a few
// bursts.
fn expect_memory_back(burst: concurrent fn(edit Keeper<Int>)) {
  tasks.isolated(limits: tasks.Limits { memory: 1 << 20 }, () => {
    var keepers = List<Keeper<Int>>()
    for _ in 0..40 {
      var keeper = new_keeper(roomy)
      burst(edit keeper)
      keepers.push(keeper)
    }

    expect keepers.all(keeper => keeper.key_count() == 1)
  })
}

test "memory comes back when a sweep clears a burst of keys" {
  expect_memory_back((edit keeper) => {
    for key in 0..burst_size { _ = spend(edit keeper, [key], 1, at(0s)) }
    _ = spend(edit keeper, [0], 1, at(500ms))
    keeper.sweep(at(1s))
  })
}

test "memory comes back when later admissions clear a burst of keys" {
  expect_memory_back((edit keeper) => {
    for key in 0..burst_size { _ = spend(edit keeper, [key], 1, at(0s)) }
    for second in 1..=burst_size { _ = spend(edit keeper, [0], 1, at(second * 1s)) }
  })
}

test "memory comes back when a burst on one key expires" {
  expect_memory_back((edit keeper) => {
    for _ in 0..burst_size { _ = spend(edit keeper, [0], 1, at(0s)) }
    _ = spend(edit keeper, [0], 1, at(1s))
  })
}

test "memory comes back when a burst on one key is refunded" {
  expect_memory_back((edit keeper) => {
    _ = spend(edit keeper, [0], 1, at(0s))
    receipts = List.filled_by(burst_size, _ => spend(edit keeper, [0], 1, at(0s)))
    for receipt in receipts { expect keeper.refund(receipt) }
  })
}

test "a restored keeper holds no memory for a burst that has since expired or been refunded" {
  is_refunded = each(false, true)
  expect_memory_back((edit keeper) => {
    save = keeper.save()
    burst = List.filled_by(burst_size / 2, key => spend(edit keeper, [key], 1, at(0s)))
    last = spend(edit keeper, [0], 1, at(if is_refunded { 0s } else { 1s }))
    refunded = if is_refunded { burst[..] } else { [] }
    keeper = Keeper.restore(save, limit_of(_, roomy), burst + [last], refunded) catch _ {
      panic("they're from one keeper")
    }
  })
}

// A thousand keys, which begin with key 0 and are a little different for each batch.
fn batch_keys(batch: Int) -> List<Int> {
  List.filled_by(1000, index => if index == 0 { 0 } else { batch + index })
}

test "memory comes back when wide requests expire, though one of their keys is still busy" {
  expect_memory_back((edit keeper) => {
    for batch in 0..8 { _ = spend(edit keeper, batch_keys(batch), 1, at(0s)) }
    for _ in 0..8 { _ = spend(edit keeper, [0], 1, at(500ms)) }
    keeper.sweep(at(1s))
  })
}

test "memory comes back when wide requests are refunded, though one of their keys is still busy" {
  expect_memory_back((edit keeper) => {
    for _ in 0..8 { _ = spend(edit keeper, [0], 1, at(0s)) }
    for batch in 0..8 {
      expect keeper.refund(spend(edit keeper, batch_keys(batch), 1, at(0s)))
    }

    keeper.sweep(at(0s))
  })
}

test "a client that names the same keys each time stores them once" {
  var keeper = new_keeper(roomy)
  for _ in 0..3 { _ = spend(edit keeper, [0, 1], 1, at(0s)) }

  // The logs have room for a fourth charge, so this only allocates the receipt's own two keys.
  expect sim.bytes_allocated(() => { _ = spend(edit keeper, [0, 1], 1, at(0s)) }) <= 32
}
