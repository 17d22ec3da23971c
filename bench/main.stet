// Times a keeper that holds millions of admissions.

import quotas { Keeper, Limit, Receipt }
import random

const count = 5_000_000

type Scope = account(Int) | everyone

table limit_of(scope: Scope) -> Limit {
  :account(_) => Limit { capacity: 100, window: 1m }
  :everyone   => Limit { capacity: count, window: 24h }
}

fn roomy_limit_of(_scope: Scope) -> Limit { Limit { capacity: 2 * count, window: 24h } }

// Runs `step` on each number below `count`, and prints the mean time and how many returned true.
fn measure(label: Str, step: fn(Int) -> Bool) {
  start = Clock.monotonic()
  var true_count = 0
  for n in 0..count { true_count += Int(step(n)) }
  nanoseconds = (Clock.monotonic() - start).micros() * 1000 / count
  Console.print("{label.pad_end(44)}{nanoseconds} ns each, {true_count.with_commas()} true")
}

fn main() {
  start = Moment.epoch()
  var rng = random.new(1), keeper = Keeper<Scope>.new(limit_of)
  measure("admit, 10,000 accounts and an overall limit", n => {
    keeper.admit([:account(rng.below(10_000)), :everyone], 1, start + n * 1ms) is :admitted(_)
  })

  measure("refuse, with any weight, from a full log", _ => {
    keeper.admit([:everyone], 1 + rng.below(count), start) is :retry_at(_)
  })

  measure("ask what remains of a full log", _ => {
    keeper.remaining(:everyone, start + 24h + rng.below(count) * 1ms) > 0
  })

  keeper = Keeper.new(limit_of)
  measure("admit, a new account each time", n => {
    keeper.admit([:account(n)], 1, start + n * 1ms) is :admitted(_)
  })

  Console.print("  {keeper.key_count().with_commas()} keys are stored, of which 60,000 are in use")
  keeper.sweep(keeper.clock)
  Console.print("  {keeper.key_count().with_commas()} are left after a sweep")

  var receipts = List<Receipt<Scope>>()
  for _ in 0..count {
    if keeper.admit([:everyone], 1, start) is :admitted(receipt) { receipts.push(receipt) }
  }

  rng.shuffle(edit receipts)
  measure("refund, in random order", n => keeper.refund(receipts[n]))

  keeper = Keeper.new(roomy_limit_of)
  receipts.clear()
  for _ in 0..count {
    if keeper.admit([:everyone], 2, start) is :admitted(receipt) { receipts.push(receipt) }
  }

  rng.shuffle(edit receipts)
  measure("lower, in random order", n => keeper.lower(receipts[n], 1) == 1)
}
