// Compares a keeper with a plain model, which forgets nothing and finds each answer by trying every
// time in turn. Times are whole microseconds, so that every boundary is met.

import quotas { Keeper, Limit, Lowering, Receipt }
import random
import ./helpers { at, spend }

type Key = Int where 0 <= it < 6

const key_count = 6

// A keeper starts with the usual limits, and a restore may change them.
table Limits | capacities: [Int; 6] | windows: [Int; 6] {
  usual      | [3, 3, 8, 20, 60, 0] | [1, 4, 4, 15, 90, 2]
  lower      | [1, 0, 4, 5, 12, 0]  | [1, 4, 4, 15, 90, 2]
  longer     | [3, 3, 8, 20, 60, 9] | [30, 9, 90, 40, 95, 20]
  shorter    | [9, 3, 2, 20, 30, 4] | [1, 2, 1, 3, 10, 1]
}

fn limit_of(key: Key, limits: Limits) -> Limit {
  Limit { capacity: limits.capacities[key], window: limits.windows[key] * 1us }
}

fn moment(time: Int) -> Moment { at(time * 1us) }

data Admission {
  id: Int,
  keys: List<Key>,
  weight: Int,
  time: Int,
  given_back: Int = 0,
  is_refunded: Bool = false,
}

fn admission_of(receipt: Receipt<Key>) -> Admission {
  Admission {
    id: receipt.id,
    keys: receipt.keys,
    weight: receipt.weight,
    time: receipt.at.micros(),
  }
}

type Model {
  limits: Limits = :usual,
  admissions: List<Admission> = [],
  clock: Int = Int.min_value(),
  next_id: Int = 0,
}

// Returns the key's unrefunded weight in the window that ends with this time.
fn Model.used(self, key: Key, time: Int) -> Int {
  var used = 0
  for each in @admissions {
    if time - @limits.windows[key] < each.time <= time
        and not each.is_refunded
        and each.keys.has(key) {
      used += each.weight - each.given_back
    }
  }

  used
}

fn Model.earliest_fit(self, keys: [Key], weight: Int, now: Int) -> Int? {
  start = max(now, @clock)
  for time in start..start + 100 {
    if weight == 0 or keys.all(key => @used(key, time) + weight <= @limits.capacities[key]) {
      return time
    }
  }

  none
}

fn Model.counts(self, admission: Admission) -> Bool {
  is_in_window = admission.keys.any(key => admission.time + @limits.windows[key] > @clock)
  is_in_window and admission.weight > 0 and not admission.is_refunded
}

// Returns the position of the admission that this is the receipt for.
fn Model.find(self, receipt: Receipt<Key>) -> Size? {
  @admissions.find_where(
    each => Admission { ..each, given_back: 0, is_refunded: false } == admission_of(receipt)
  )
}

fn Model.refund(edit self, receipt: Receipt<Key>) -> Bool {
  index = @find(receipt) else return false
  has_freed = @counts(@admissions[index])
  @admissions[index].is_refunded = true
  has_freed
}

fn Model.lower(edit self, receipt: Receipt<Key>, final_weight: Int) -> Int {
  index = @find(receipt) else return 0
  if not @counts(@admissions[index]) { return 0 }

  edit admission = @admissions[index]
  left = admission.weight - admission.given_back
  if final_weight >= left { return 0 }
  admission.given_back += left - final_weight
  admission.is_refunded = final_weight == 0
  left - final_weight
}

fn Model.saved(self) -> Model {
  Model { ..self, admissions: @admissions.filter(admission => @counts(admission)) }
}

fn Model.restored(
  self,
  limits: Limits,
  given_out: [Receipt<Key>],
  refunded: [Receipt<Key>],
  lowerings: [Lowering<Key>],
) -> Model {
  var model = Model { ..self, limits }
  for receipt in given_out + refunded + lowerings.map(lowering => lowering.receipt) {
    if receipt.id >= @next_id {
      model.admissions.push_unique(admission_of(receipt))
      model.clock = max(model.clock, receipt.at.micros())
      model.next_id = max(model.next_id, receipt.id + 1)
    }
  }

  for lowering in lowerings { _ = model.lower(lowering.receipt, lowering.final_weight) }
  for receipt in refunded { _ = model.refund(receipt) }
  model
}

// A keeper and a model that are given the same calls.
type Trial {
  keeper: Keeper<Key> = Keeper.new(limit_of(_, Limits.usual)),
  model: Model = Model {},
  receipts: List<Receipt<Key>> = [],
  now: Int = 0,

  // What a caller would have stored, in case of a crash.
  save: List<u8> = Keeper<Key>.new(limit_of(_, Limits.usual)).save(),
  saved_model: Model = Model {},
  given_out: List<Receipt<Key>> = [],
  refunded: List<Receipt<Key>> = [],
  lowerings: List<Lowering<Key>> = [],
}

type SmallWeight = Int where 0 <= it <= 9
type Shift = Int where -6 <= it <= 12

type Step =
  | request(List<Key>, SmallWeight)
  | refund(u8)
  | lower(u8, SmallWeight)
  | shift_time(Shift)
  | sweep

fn Trial.take_step(edit self, step: Step) {
  match step {
    :request(keys, weight) => @request(keys, weight)
    :refund(age) => if age < @receipts.size { @refund(@receipts.size - 1 - age) }
    :lower(age, weight) => if age < @receipts.size { @lower(@receipts.size - 1 - age, weight) }
    :shift_time(shift) => @now += shift
    :sweep => @sweep()
  }

  @expect_same_room()
}

fn Trial.expect_same_room(self) {
  for key in 0..key_count {
    used = @model.used(key, max(@now, @model.clock))
    expect @keeper.remaining(key, moment(@now)) == max(0, @model.limits.capacities[key] - used)
  }
}

fn Trial.request(edit self, keys: [Key], weight: SmallWeight) {
  expected = @model.earliest_fit(keys, weight, @now)
  expect @keeper.earliest_fit(keys, weight, moment(@now)) == expected.map(moment)

  var rival = copy @keeper
  match @keeper.admit(keys, weight, moment(@now)) {
    :admitted(receipt) => {
      time = max(@now, @model.clock)
      expect expected == time
      expect receipt.keys == keys and receipt.weight == weight and receipt.at == moment(time)
      expect receipt.id == @model.next_id
      @receipts.push(receipt)
      @given_out.push(receipt)
      @model.admissions.push(Admission { id: @model.next_id, keys, weight, time })
      @model.clock = time
      @model.next_id += 1

      // Another keeper gives the same number, time and weight to a request for just some of the
      // keys.
      if not keys.is_empty() {
        foreign = spend(edit rival, keys[1..], weight, moment(@now))
        expect foreign != receipt and @keeper.lower(foreign, 1) == 0 and not @keeper.refund(foreign)
      }
    }
    :retry_at(quoted) => {
      expect expected == quoted.micros()
      var retried = copy @keeper
      expect retried.admit(keys, weight, quoted - 1us) is :retry_at(again) and again == quoted
      expect retried.admit(keys, weight, quoted) is :admitted(_)
    }
    :never_fits => expect expected is none
  }
}

fn Trial.refund(edit self, index: Int) {
  receipt = @receipts[index]
  has_freed = @keeper.refund(receipt)
  expect has_freed == @model.refund(receipt)
  if has_freed { @refunded.push(receipt) }
}

fn Trial.lower(edit self, index: Int, final_weight: SmallWeight) {
  receipt = @receipts[index]
  given_back = @keeper.lower(receipt, final_weight)
  expect given_back == @model.lower(receipt, final_weight)
  if given_back > 0 { @lowerings.push(Lowering { receipt, final_weight }) }
}

fn Trial.sweep(edit self) {
  @keeper.sweep(moment(@now))
  @model.clock = max(@now, @model.clock)
  @expect_no_idle_key()
}

fn Trial.expect_no_idle_key(self) {
  var busy_count = 0
  for key in 0..key_count { busy_count += Int(@model.used(key, @model.clock) > 0) }
  expect @keeper.key_count() == busy_count
}

// The fullest window always ends at some admission's time.
fn Trial.expect_no_window_overfull(self) {
  for admission in @model.admissions {
    for key in admission.keys {
      expect @model.used(key, admission.time) <= @model.limits.capacities[key]
    }
  }
}

test "a keeper agrees with the model" (steps: List<Step>) {
  var trial = Trial {}
  for step in steps { trial.take_step(step) }
  trial.expect_no_window_overfull()
}

fn random_step(edit rng: random.Rng) -> Step {
  match rng.below(49) {
    0..=23 => :request(List.filled_by(1 + rng.below(3), _ => rng.below(5)), rng.below(5))
    24..=27 => :refund(u8(rng.below(20)))
    28 => :sweep
    29..=36 => :lower(u8(rng.below(8)), rng.below(4))
    else => :shift_time(rng.below(7) - 2)
  }
}

// Generated lists are short, and seldom fill the larger limits.
test "a keeper agrees with the model over long, busy runs" {
  var rng = random.new(each(0..6)), trial = Trial {}
  for _ in 0..720 { trial.take_step(random_step(edit rng)) }
  trial.expect_no_window_overfull()
  expect 100 < trial.receipts.size < 320  // Plenty were admitted, and plenty refused.
  expect trial.lowerings.count(lowering => lowering.final_weight > 0) > 5
}

fn Trial.take_save(edit self) {
  @save = @keeper.save()
  @saved_model = @model.saved()
}

// Returns the receipts in another order and with some repeated, after a trip through bytes.
fn jumbled(receipts: [Receipt<Key>], edit rng: random.Rng) -> List<Receipt<Key>> {
  var stored = receipts.map(receipt => receipt.to_bytes())
  stored.append(stored.filter(_ => rng.below(4) == 0))
  rng.shuffle(edit stored)
  stored.map(each => Receipt<Key>.from_bytes(each))
}

// The lists are never cleared, so they reach back before the save.
fn Trial.restored_keeper(self, limits: Limits, edit rng: random.Rng) -> Keeper<Key> {
  given_out = jumbled(@given_out, edit rng)
  refunded = jumbled(@refunded, edit rng)
  var lowerings = @lowerings + @lowerings.filter(_ => rng.below(4) == 0)
  rng.shuffle(edit lowerings)
  Keeper.restore(@save, limit_of(_, limits), given_out, refunded, lowerings)
}

// Restores the last save, perhaps after losing some of the stored receipts, refunds and lowerings.
fn Trial.crash(edit self, limits: Limits, is_lossy: Bool, edit rng: random.Rng) {
  if is_lossy {
    @given_out.retain(_ => rng.below(3) > 0)
    @refunded.retain(_ => rng.below(3) > 0)
    @lowerings.retain(_ => rng.below(3) > 0)
  }

  @keeper = @restored_keeper(limits, edit rng)
  @model = @saved_model.restored(limits, @given_out, @refunded, @lowerings)
  expect @keeper.clock.micros() == max(@model.clock, -(1 << 59))
  @expect_same_room()
  @expect_no_idle_key()
}

type Event = step(Step) | save | crash(Limits, Bool)

test "a keeper agrees with the model through crashes and changes of limits" (
  events: List<Event>,
  seed: u32,
) {
  var rng = random.new(seed), trial = Trial {}
  for event in events {
    match event {
      :step(step) => trial.take_step(step)
      :save => trial.take_save()
      :crash(limits, is_lossy) => trial.crash(limits, is_lossy, edit rng)
    }
  }
}

test "a keeper agrees with the model over long, busy runs with crashes" {
  var rng = random.new(each(0..6)), trial = Trial {}, overfull_count = 0
  for _ in 0..720 {
    match rng.below(25) {
      0 => trial.take_save()
      1 => trial.crash(Limits.all[rng.below(Limits.all.size)], rng.below(2) == 0, edit rng)
      else => trial.take_step(random_step(edit rng))
    }

    model = trial.model
    for key in 0..key_count {
      overfull_count += Int(model.used(key, model.clock) > model.limits.capacities[key])
    }
  }

  expect overfull_count > 0 and trial.refunded.size > 0
}

// The model isn't told of the restores, so it goes on answering as the original would.
test "with the same limits and all receipts, a restored keeper answers as the original would" {
  var rng = random.new(each(0..6)), trial = Trial {}
  for _ in 0..720 {
    step = random_step(edit rng)
    trial.take_step(step)
    if step is :sweep or rng.below(30) == 0 { trial.take_save() }
    if rng.below(15) == 0 {
      restored = trial.restored_keeper(:usual, edit rng)
      expect restored.clock == trial.keeper.clock and restored.save() == trial.keeper.save()
      trial.keeper = restored
    }
  }

  trial.expect_no_window_overfull()
}
