// Lowers, refunds and restores one request for 100,000 cards, and checks how long that takes.

import quotas { Keeper, Limit, Lowering }
import ../tests/helpers { spend }

fn limit_of(_card: Text) -> Limit { Limit { capacity: 500, window: 1h } }

fn check_room(keeper: Keeper<Text>, cards: [Text], room: Int) {
  if cards.any(card => keeper.remaining(card, keeper.clock) != room) {
    panic("a card has the wrong room")
  }
}

fn main() {
  start = Clock.monotonic()
  cards = List.filled_by(100_000, n => "card {n}")
  var keeper = Keeper<Text>.new(limit_of)
  receipt = spend(edit keeper, cards, 100, Clock.now())
  save = keeper.save()
  if keeper.lower(receipt, 40) != 60 { panic("lowering should give back 60") }
  if not keeper.refund(receipt) { panic("there's weight left to refund") }
  check_room(keeper, cards, 500)

  lowering = Lowering { receipt, final_weight: 40 }
  check_room(Keeper.restore(save, limit_of, [], [], [lowering]), cards, 460)

  elapsed = Clock.monotonic() - start
  Console.print("that took {elapsed}")
  if elapsed >= 10s { panic("that's too slow") }
}
