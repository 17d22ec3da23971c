// Counts of keys and charges don't show the room that a Map or a List keeps after it empties, so
// these tests run under a real memory limit.

import quotas { Keeper, Limit }
import sim
import tasks
import ./helpers { at, spend }

const burst_size = 2000

fn limit_of(_key: Int) -> Limit { Limit { capacity: 1_000_000, window: 1s } }

// Keeps many keepers that have each been through a burst, within enough memory for just a few
// bursts.
fn expect_memory_back(burst: concurrent fn(edit Keeper<Int>)) {
  tasks.isolated(limits: tasks.Limits { memory: 1 << 20 }, () => {
    var keepers = List<Keeper<Int>>()
    for _ in 0..40 {
      var keeper = Keeper<Int>.new(limit_of)
      burst(edit keeper)
      keepers.push(keeper)
    }

    expect keepers.all(keeper => keeper.key_count() == 1)
  })
}

test "memory comes back when a sweep clears a burst of keys" {
  expect_memory_back((edit keeper) => {
    for key in 0..burst_size { _ = spend(edit keeper, [key], 1, at(0s)) }
    _ = spend(edit keeper, [0], 1, at(500ms))
    keeper.sweep(at(1s))
  })
}

test "memory comes back when later admissions clear a burst of keys" {
  expect_memory_back((edit keeper) => {
    for key in 0..burst_size { _ = spend(edit keeper, [key], 1, at(0s)) }
    for second in 1..=burst_size { _ = spend(edit keeper, [0], 1, at(second * 1s)) }
  })
}

test "memory comes back when a burst on one key expires" {
  expect_memory_back((edit keeper) => {
    for _ in 0..burst_size { _ = spend(edit keeper, [0], 1, at(0s)) }
    _ = spend(edit keeper, [0], 1, at(1s))
  })
}

test "memory comes back when a burst on one key is refunded" {
  expect_memory_back((edit keeper) => {
    _ = spend(edit keeper, [0], 1, at(0s))
    receipts = List.filled_by(burst_size, _ => spend(edit keeper, [0], 1, at(0s)))
    for receipt in receipts { expect keeper.refund(receipt) }
  })
}

test "a restored keeper holds no memory for a burst that has since expired or been refunded" {
  is_refunded = each(false, true)
  expect_memory_back((edit keeper) => {
    save = keeper.save()
    burst = List.filled_by(burst_size / 2, key => spend(edit keeper, [key], 1, at(0s)))
    last = spend(edit keeper, [0], 1, at(if is_refunded { 0s } else { 1s }))
    refunded = if is_refunded { burst[..] } else { [] }
    keeper = Keeper.restore(save, limit_of, burst + [last], refunded) catch _ {
      panic("they're from one keeper")
    }
  })
}

// A thousand keys, which begin with key 0 and are a little different for each batch.
fn batch_keys(batch: Int) -> List<Int> {
  List.filled_by(1000, index => if index == 0 { 0 } else { batch + index })
}

test "memory comes back when wide requests expire, though one of their keys is still busy" {
  expect_memory_back((edit keeper) => {
    for batch in 0..8 { _ = spend(edit keeper, batch_keys(batch), 1, at(0s)) }
    for _ in 0..8 { _ = spend(edit keeper, [0], 1, at(500ms)) }
    keeper.sweep(at(1s))
  })
}

test "memory comes back when wide requests are refunded, though one of their keys is still busy" {
  expect_memory_back((edit keeper) => {
    for _ in 0..8 { _ = spend(edit keeper, [0], 1, at(0s)) }
    for batch in 0..8 {
      expect keeper.refund(spend(edit keeper, batch_keys(batch), 1, at(0s)))
    }

    keeper.sweep(at(0s))
  })
}

test "a client that names the same keys each time stores them once" {
  var keeper = Keeper<Int>.new(limit_of)
  for _ in 0..3 { _ = spend(edit keeper, [0, 1], 1, at(0s)) }

  // The logs have room for a fourth charge, so this only allocates the receipt's own two keys.
  expect sim.bytes_allocated(() => { _ = spend(edit keeper, [0, 1], 1, at(0s)) }) <= 32
}
