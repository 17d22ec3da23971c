import ./tests/helpers { at, spend }

type Scope = account(Text) | everyone

table limit_of(scope: Scope) -> Limit {
  :account(_) => Limit { capacity: 10, window: 1m }
  :everyone   => Limit { capacity: 25, window: 24h }
}

const ann: List<Scope> = [:account("ann"), :everyone]
const bo: List<Scope> = [:account("bo"), :everyone]
const last_moment = Moment.checked_from_micros(1 << 59) else panic("it's in a Moment's range")

fn new_keeper() -> Keeper<Scope> { Keeper.new(limit_of) }

test "an admission stops counting exactly one window later" {
  var keeper = new_keeper()
  _ = spend(edit keeper, ann, 10, at(30s))
  expect keeper.admit(ann, 1, at(60s)) == :retry_at(at(90s))
  expect keeper.admit(ann, 1, at(90s - 1us)) == :retry_at(at(90s))
  expect keeper.admit(ann, 10, at(90s)) is :admitted(_)
}

test "a heavier request waits for more admissions to expire" {
  var keeper = new_keeper()
  for (weight, time) in [(2, 0s), (3, 10s), (4, 20s)] {
    _ = spend(edit keeper, ann, weight, at(time))
  }

  expect [1, 2, 3, 4, 6, 7, 10].map(weight => keeper.earliest_fit(ann, weight, at(25s)))
    == [25s, 60s, 60s, 70s, 70s, 80s, 80s].map(time => some(at(time)))
}

test "the quoted time is that of the slowest limit" {
  var keeper = new_keeper()
  _ = spend(edit keeper, ann, 10, at(0s))
  _ = spend(edit keeper, bo, 10, at(1s))
  expect keeper.admit(ann, 5, at(2s)) == :retry_at(at(1m))
  expect keeper.admit(ann, 6, at(2s)) == :retry_at(at(24h))
}

test "a request that one limit refuses isn't charged to the others" {
  var keeper = new_keeper()
  _ = spend(edit keeper, ann, 10, at(0s))
  expect keeper.admit([:everyone, :account("ann")], 1, at(1s)) is :retry_at(_)
  expect keeper.remaining(:everyone, at(1s)) == 15
  expect keeper.remaining(:account("ann"), at(1s)) == 0
  expect keeper.remaining(:account("bo"), at(1s)) == 10
}

test "a request that's over any capacity never fits, and doesn't move the clock" {
  var keeper = new_keeper()
  expect keeper.admit(ann, 11, at(1000h)) == :never_fits
  expect spend(edit keeper, ann, 10, at(0s)).at == at(0s)
}

test "a time that runs backwards is taken to be the latest one" {
  var keeper = new_keeper()
  _ = spend(edit keeper, ann, 6, at(100s))
  expect spend(edit keeper, ann, 4, at(0s)).at == at(100s)
  expect keeper.admit(ann, 1, at(60s)) == :retry_at(at(160s))
}

test "a key that's listed twice is charged once" {
  var keeper = new_keeper()
  _ = spend(edit keeper, ann + ann, 6, at(0s))
  expect keeper.remaining(:account("ann"), at(0s)) == 4
}

test "a request with no weight or no keys always fits" {
  var keeper = new_keeper()
  _ = spend(edit keeper, ann, 10, at(0s))
  expect keeper.admit(ann, 0, at(0s)) is :admitted(_)
  expect keeper.admit([], Int.max_value(), at(0s)) is :admitted(_)
}

test "limits hold at both ends of time" {
  var keeper = new_keeper()
  expect spend(edit keeper, ann, 10, first_moment).at == first_moment
  expect keeper.admit(ann, 1, first_moment) == :retry_at(first_moment + 1m)

  _ = spend(edit keeper, ann, 10, last_moment - 1m)
  expect keeper.admit(ann, 1, last_moment - 1m) == :retry_at(last_moment)
  _ = spend(edit keeper, ann, 10, last_moment)
  expect keeper.admit(ann, 1, last_moment) == :never_fits
}

fn same_limit(_key: Int, limit: Limit) -> Limit { limit }

test "the largest weights don't overflow" {
  most = Int.max_value()
  var keeper = Keeper<Int>.new(same_limit(_, Limit { capacity: most, window: 1s }))
  for second in 0..5 {
    _ = spend(edit keeper, [0], most, at(second * 1s))
    expect keeper.admit([0], most, at(second * 1s)) == :retry_at(at(second * 1s + 1s))
  }
}

test "a capacity of 0 blocks a key" {
  var keeper = Keeper<Int>.new(same_limit(_, Limit { capacity: 0, window: 1s }))
  expect keeper.admit([0], 1, at(0s)) == :never_fits
}

test "a key that's over its capacity has no room, and admits only a weight of 0" {
  var keeper = new_keeper()
  for id in 0..3 {
    keeper.record(Receipt { id, keys: ann, weight: 6, at: at(id * 10s) }, 6)
  }

  expect ann.map(key => keeper.remaining(key, at(20s))) == [0, 7]
  expect keeper.admit(ann, 1, at(20s)) == :retry_at(at(70s))
  expect keeper.admit(ann, 5, at(20s)) == :retry_at(at(80s))
  expect keeper.earliest_fit(ann, 0, at(20s)) == at(20s)
  expect spend(edit keeper, ann, 0, at(20s)).at == at(20s)
}

test "a key can be over its capacity by more than an Int holds" {
  most = Int.max_value()
  var keeper = Keeper<Int>.new(same_limit(_, Limit { capacity: most, window: 1m }))
  for id in 0..4 {
    keeper.record(Receipt { id, keys: [0], weight: most, at: at(id * 1s) }, most)
  }

  expect keeper.remaining(0, at(3s)) == 0
  expect keeper.admit([0], 1, at(3s)) == :retry_at(at(63s))
}

test "a refund frees every limit, once" {
  var keeper = new_keeper()
  first = spend(edit keeper, ann, 5, at(0s))
  _ = spend(edit keeper, ann, 5, at(0s))
  expect keeper.refund(first)
  expect not keeper.refund(first)
  expect ann.map(key => keeper.remaining(key, at(0s))) == [5, 20]
}

test "a refund can bring the quoted time forward" {
  var keeper = new_keeper()
  _ = spend(edit keeper, ann, 5, at(0s))
  second = spend(edit keeper, ann, 3, at(10s))
  expect keeper.earliest_fit(ann, 8, at(20s)) == at(70s)
  expect keeper.refund(second)
  expect keeper.earliest_fit(ann, 8, at(20s)) == at(60s)
}

test "a late refund frees only the limits that it still counts against" {
  var keeper = new_keeper()
  early = spend(edit keeper, ann, 10, at(0s))
  _ = spend(edit keeper, ann, 10, at(5m))
  expect keeper.refund(early)
  expect ann.map(key => keeper.remaining(key, at(5m))) == [0, 15]
}

test "a receipt that has left all of its windows frees nothing" {
  var keeper = new_keeper()
  early = spend(edit keeper, ann, 10, at(0s))
  _ = spend(edit keeper, ann, 10, at(24h))
  expect not keeper.refund(early)
  expect ann.map(key => keeper.remaining(key, at(24h))) == [0, 15]
}

test "another keeper's receipt doesn't refund a different admission that has its id" {
  var keeper = new_keeper(), other = new_keeper()
  _ = spend(edit keeper, ann, 5, at(0s))
  expect not keeper.refund(spend(edit other, ann, 5, at(1s)))
}

test "another keeper's receipt doesn't refund an admission that only differs in its keys" {
  var keeper = new_keeper(), other = new_keeper()
  own = spend(edit keeper, bo, 10, at(0s))
  foreign = spend(edit other, each(ann, [:everyone], bo + ann), 10, at(0s))

  // After a minute the accounts' logs are gone, so only the overall log can tell them apart.
  now = at(each(0s, 1m))
  keeper.sweep(now)
  expect not keeper.refund(foreign)
  expect keeper.remaining(:everyone, now) == 15
  expect keeper.refund(own)
}

test "a copy of a keeper honors the receipts from before it was made, and not later ones" {
  var keeper = new_keeper()
  earlier = spend(edit keeper, ann, 1, at(0s))
  var copied = copy keeper
  later = spend(edit keeper, ann, 5, at(0s))
  _ = spend(edit copied, bo, 5, at(0s))
  expect not copied.refund(later)
  expect copied.refund(earlier)
  expect copied.remaining(:everyone, at(0s)) == 20
}

test "a receipt that's equal to one of the keeper's own is the same receipt, and is refunded once" {
  var keeper = new_keeper(), other = new_keeper()
  own = spend(edit keeper, ann, 5, at(0s))
  _ = spend(edit keeper, ann, 5, at(0s))
  twin = spend(edit other, ann, 5, at(0s))
  expect twin == own
  expect keeper.refund(twin) and not keeper.refund(own)
  expect ann.map(key => keeper.remaining(key, at(0s))) == [5, 20]
}

test "a key that's been forgotten can't be reopened by an earlier time or an old receipt" {
  var keeper = Keeper<Int>.new(same_limit(_, Limit { capacity: 1000, window: 1s }))
  first = spend(edit keeper, [0], 1000, at(0s))
  keeper.sweep(at(1s))
  expect spend(edit keeper, [0], 1000, at(0s)).at == at(1s)
  expect not keeper.refund(first)
  expect keeper.admit([0], 1, at(0s)) == :retry_at(at(2s))
}
