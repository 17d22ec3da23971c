// Helpers for the tests. This isn't a .tests file, so that the scripts in test/ can use it too.

import quotas { Keeper, Receipt, Weight }

pub fn at(since_epoch: Duration) -> Moment { Moment.epoch() + since_epoch }

// Admits a request that has to fit.
pub fn spend<K: Key + Copy + Owned>(
  edit keeper: Keeper<K>,
  keys: [K],
  weight: Weight,
  now: Moment,
) -> Receipt<K> {
  :admitted(receipt) = keeper.admit(keys, weight, now) else panic("the request was refused")
  receipt
}
