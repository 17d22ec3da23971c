// Cards with spending caps, for the tests that are written in terms of payments.

import bytes { Bytes }
import quotas { Keeper, Limit, Receipt, Weight }
import ./helpers { spend }

pub type Cap = card(Text) | all

pub Cap is Bytes

pub data Caps {
  card: Limit = Limit { capacity: 500, window: 1h },
  all: Limit = Limit { capacity: 1200, window: 24h },
}

pub fn limit_of(cap: Cap, caps: Caps) -> Limit {
  match cap {
    :card(_) => caps.card
    :all => caps.all
  }
}

pub fn new_keeper() -> Keeper<Cap> { Keeper.new(limit_of(_, Caps {})) }

// A time of day. The hours go on past 24 for later days.
pub fn clock_time(hour: Int, minute: Int) -> Moment {
  Moment.from_seconds(1_767_225_600) + hour * 1h + minute * 1m
}

pub fn keys_of(card: Str) -> List<Cap> { [:card(card), :all] }

pub fn pay(edit keeper: Keeper<Cap>, card: Str, weight: Weight, now: Moment) -> Receipt<Cap> {
  spend(edit keeper, keys_of(card), weight, now)
}
