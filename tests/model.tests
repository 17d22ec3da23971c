// Compares a keeper with a plain model, which forgets nothing and finds each answer by trying every
// time in turn. Times are whole microseconds, so that every boundary is met.

import quotas { Keeper, Limit, Receipt }
import random

type Key = Int where 0 <= it < 6

const capacities = [3, 3, 8, 20, 60, 0]
const windows = [1, 4, 4, 15, 90, 2]

fn limit_of(key: Key) -> Limit {
  Limit { capacity: capacities[key], window: windows[key] * 1us }
}

fn moment(time: Int) -> Moment { Moment.epoch() + time * 1us }

data Admission { keys: List<Key>, weight: Int, time: Int, is_refunded: Bool = false }

type Model { admissions: List<Admission> = [], clock: Int = Int.min_value() }

// Returns the key's unrefunded weight in the window that ends with this time.
fn Model.used(self, key: Key, time: Int) -> Int {
  var used = 0
  for each in @admissions {
    if time - windows[key] < each.time <= time and not each.is_refunded and each.keys.has(key) {
      used += each.weight
    }
  }

  used
}

fn Model.earliest_fit(self, keys: [Key], weight: Int, now: Int) -> Int? {
  start = max(now, @clock)
  for time in start..start + 100 {
    if keys.all(key => @used(key, time) + weight <= capacities[key]) { return time }
  }

  none
}

// A keeper and a model that are given the same calls.
type Trial {
  keeper: Keeper<Key> = Keeper.new(limit_of),
  model: Model = Model {},
  receipts: List<Receipt<Key>> = [],
  now: Int = 0,
}

type SmallWeight = Int where 0 <= it <= 9
type Shift = Int where -6 <= it <= 12

type Step = request(List<Key>, SmallWeight) | refund(u8) | shift_time(Shift) | sweep

fn Trial.take_step(edit self, step: Step) {
  match step {
    :request(keys, weight) => @request(keys, weight)
    :refund(age) => if age < @receipts.size { @refund(@receipts.size - 1 - age) }
    :shift_time(shift) => @now += shift
    :sweep => @sweep()
  }

  for key in 0..capacities.size {
    used = @model.used(key, max(@now, @model.clock))
    expect @keeper.remaining(key, moment(@now)) == capacities[key] - used
  }
}

fn Trial.request(edit self, keys: [Key], weight: SmallWeight) {
  expected = @model.earliest_fit(keys, weight, @now)
  expect @keeper.earliest_fit(keys, weight, moment(@now)) == expected.map(moment)

  var rival = copy @keeper
  match @keeper.admit(keys, weight, moment(@now)) {
    :admitted(receipt) => {
      time = max(@now, @model.clock)
      expect expected == time
      expect receipt.keys == keys and receipt.weight == weight and receipt.at == moment(time)
      @receipts.push(receipt)
      @model.admissions.push(Admission { keys, weight, time })
      @model.clock = time

      // Another keeper gives the same number, time and weight to a request for just some of the
      // keys.
      if not keys.is_empty() {
        :admitted(foreign) =
          rival.admit(keys[1..], weight, moment(@now)) else panic("fewer keys fit")
        expect foreign != receipt and not @keeper.refund(foreign)
      }
    }
    :retry_at(quoted) => {
      expect expected == quoted.micros()
      var retried = copy @keeper
      expect retried.admit(keys, weight, quoted - 1us) is :retry_at(again) and again == quoted
      expect retried.admit(keys, weight, quoted) is :admitted(_)
    }
    :never_fits => expect expected is none
  }
}

fn Trial.refund(edit self, index: Int) {
  clock = @model.clock
  edit admission = @model.admissions[index]
  is_in_window = admission.keys.any(key => admission.time + windows[key] > clock)
  expected = is_in_window and admission.weight > 0 and not admission.is_refunded
  admission.is_refunded = true
  expect @keeper.refund(@receipts[index]) == expected
}

fn Trial.sweep(edit self) {
  @keeper.sweep(moment(@now))
  @model.clock = max(@now, @model.clock)
  var busy_count = 0
  for key in 0..capacities.size { busy_count += Int(@model.used(key, @model.clock) > 0) }
  expect @keeper.key_count() == busy_count
}

// The fullest window always ends at some admission's time.
fn Trial.expect_no_window_overfull(self) {
  for admission in @model.admissions {
    for key in admission.keys { expect @model.used(key, admission.time) <= capacities[key] }
  }
}

test "a keeper agrees with the model" (steps: List<Step>) {
  var trial = Trial {}
  for step in steps { trial.take_step(step) }
  trial.expect_no_window_overfull()
}

// Generated lists are short, and seldom fill the larger limits.
test "a keeper agrees with the model over long, busy runs" {
  var rng = random.new(each(0..6)), trial = Trial {}
  for _ in 0..600 {
    trial.take_step(match rng.below(41) {
      0..=23 => :request(List.filled_by(1 + rng.below(3), _ => rng.below(5)), rng.below(5))
      24..=27 => :refund(u8(rng.below(20)))
      28 => :sweep
      else => :shift_time(rng.below(7) - 2)
    })
  }

  trial.expect_no_window_overfull()
  expect 100 < trial.receipts.size < 320  // Plenty were admitted, and plenty refused.
}
