// A keeper is a plain value, so tasks share one through a port. They read the clock before they
// reach it, so their times can arrive out of order.

import quotas { Decision, Keeper, Limit, Receipt }
import tasks

fn limit_of(_key: Int) -> Limit { Limit { capacity: 3, window: 1s } }

type Gate { keeper: Keeper<Int> = Keeper.new(limit_of) }

fn Gate.admit(edit self, now: Moment) -> Decision<Int> { @keeper.admit([0], 1, now) }
fn Gate.refund(edit self, receipt: Receipt<Int>) -> Bool { @keeper.refund(receipt) }

shared port SharedGate = Gate { admit, refund }

fn wait_for_admission(lag: Duration) -> Receipt<Int> {
  loop {
    now = Clock.now()
    _ = tasks.sleep(lag)
    match SharedGate.admit(now) {
      :admitted(receipt) => return receipt
      :retry_at(time) => _ = tasks.sleep(time - Clock.now())
      :never_fits => panic("the weight is under the capacity")
    }
  }
}

test "tasks that race with stale times all get in, within the limit" with SharedGate = Gate {} {
  simulate(() => {
    lags = List.filled_by(10, n => n * 7 % 10 * 150ms)
    times = tasks.map(lags, lag => wait_for_admission(lag).at).sorted()
    for n in 3..10 { expect times[n] - times[n - 3] >= 1s }
  })
}

test "of several tasks that refund one receipt, one succeeds" with SharedGate = Gate {} {
  simulate(() => {
    receipt = wait_for_admission(0s)
    expect tasks.map([1, 2, 3, 4], _ => SharedGate.refund(receipt)).count(freed => freed) == 1
  })
}
