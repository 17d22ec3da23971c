// Rolling spending caps: each card may spend $500 in any hour, and all cards $1,200 in any day.

import quotas { Keeper, Limit, Receipt, Weight }

type Cap = card(Text) | all_cards

table limit_of(cap: Cap) -> Limit {
  :card(_)   => Limit { capacity: 500, window: 1h }
  :all_cards => Limit { capacity: 1200, window: 24h }
}

fn pay(edit keeper: Keeper<Cap>, card: Str, dollars: Weight, now: Moment) -> Receipt<Cap>? {
  request = "{now} {card} ${dollars}"
  match keeper.admit([:card(card), :all_cards], dollars, now) {
    :admitted(receipt) => {
      Console.print("{request}: paid, with ${keeper.remaining(:card(card), now)} left on the card")
      return receipt
    }
    :retry_at(time) => Console.print("{request}: refused until {time}")
    :never_fits => Console.print("{request}: can never be paid")
  }

  none
}

fn main() {
  // A real program would pass Clock.now() to each call.
  noon = Moment.from_seconds(1_767_268_800)
  var keeper = Keeper<Cap>.new(limit_of)

  _ = pay(edit keeper, "ann", 300, noon)
  hotel = pay(edit keeper, "bo", 450, noon + 5m) else panic("both caps have room")
  _ = pay(edit keeper, "ann", 300, noon + 10m)  // Her own cap refuses this.
  _ = pay(edit keeper, "ann", 300, noon + 1h)
  _ = pay(edit keeper, "cy", 600, noon + 2h)
  _ = pay(edit keeper, "cy", 400, noon + 2h)  // The cap on all cards refuses this.

  Console.print("refunding bo: {keeper.refund(hotel)}, and again: {keeper.refund(hotel)}")
  _ = pay(edit keeper, "cy", 400, noon + 2h)

  keeper.sweep(noon + 3h)
  Console.print("keys still in use an hour later: {keeper.key_count()}")
}
