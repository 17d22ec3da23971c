// A keeper is a plain value, so tasks share one through a port. They read the clock before they
// reach it, so their times can arrive out of order.

import quotas { Decision, Keeper, Limit, Receipt, Weight }
import tasks

fn limit_of(_key: Int) -> Limit { Limit { capacity: 3, window: 1s } }

type Gate { keeper: Keeper<Int> = Keeper.new(limit_of) }

fn Gate.admit(edit self, weight: Weight, now: Moment) -> Decision<Int> {
  @keeper.admit([0], weight, now)
}

fn Gate.refund(edit self, receipt: Receipt<Int>) -> Bool { @keeper.refund(receipt) }

fn Gate.lower(edit self, receipt: Receipt<Int>, weight: Weight) -> Weight {
  @keeper.lower(receipt, weight)
}

shared port SharedGate = Gate { admit, refund, lower }

fn wait_for_admission(lag: Duration, weight: Weight = 1) -> Receipt<Int> {
  loop {
    now = Clock.now()
    _ = tasks.sleep(lag)
    match SharedGate.admit(weight, now) {
      :admitted(receipt) => return receipt
      :retry_at(time) => _ = tasks.sleep(time - Clock.now())
      :never_fits => panic("the weight is under the capacity")
    }
  }
}

test "tasks that race with stale times all get in, within the limit" with SharedGate = Gate {} {
  simulate(() => {
    lags = List.filled_by(10, n => n * 7 % 10 * 150ms)
    times = tasks.map(lags, lag => wait_for_admission(lag).at).sorted()
    for n in 3..10 { expect times[n] - times[n - 3] >= 1s }
  })
}

test "of several tasks that refund one receipt, one succeeds" with SharedGate = Gate {} {
  simulate(() => {
    receipt = wait_for_admission(0s)
    expect tasks.map([1, 2, 3, 4], _ => SharedGate.refund(receipt)).count(freed => freed) == 1
  })
}

test "tasks that lower one receipt give each part of its weight back once"
    with SharedGate = Gate {} {
  simulate(() => {
    receipt = wait_for_admission(0s, 3)
    final_weights: List<Weight> = [2, 1, 2, 1, 3]
    expect tasks.map(final_weights, weight => SharedGate.lower(receipt, weight)).sum() == 2
    expect SharedGate.refund(receipt)
  })
}
