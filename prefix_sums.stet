// A growing list of amounts that can add up any prefix, find where the running total reaches a
// target, and lower an amount, each in logarithmic time. It's a Fenwick tree.

// Subtotal i is the sum of the amounts from `span_start(i)` up to and including i. The sums are
// 128 bits wide, so no list that fits in memory can overflow them.
pub type PrefixSums { subtotals: List<i128>, pub readonly total: i128 }

pub fn PrefixSums.new() -> PrefixSums { PrefixSums { subtotals: [], total: 0 } }

// Adds an amount at the end, in amortized constant time.
pub fn PrefixSums.push(edit self, amount: Int) {
  require amount >= 0

  index = @subtotals.size
  var subtotal: i128 = amount, start = index
  while start > span_start(index) {
    subtotal += @subtotals[start - 1]
    start = span_start(start - 1)
  }

  @subtotals.push(subtotal)
  @total += amount
}

// Takes `amount` off the item at `index`, which has to hold at least that much.
pub fn PrefixSums.subtract(edit self, index: Size, amount: Int) {
  var at = index
  while at < @subtotals.size {
    @subtotals[at] -= amount
    at = next_covering(at)
  }

  @total -= amount
}

// Returns the sum of the first `count` amounts.
pub fn PrefixSums.sum_of_first(self, count: Size) -> i128 {
  var sum: i128 = 0, end = count
  while end > 0 {
    sum += @subtotals[end - 1]
    end = span_start(end - 1)
  }

  sum
}

// Returns the index of the amount that brings the running total up to `target` or past it.
pub fn PrefixSums.index_reaching(self, target: i128) -> Size {
  require 0 < target <= @total

  var index = 0, missing = target
  for level in reverse 0..@subtotals.size.bit_width() {
    next = index + (1 << level)
    if next <= @subtotals.size and @subtotals[next - 1] < missing {
      missing -= @subtotals[next - 1]
      index = next
    }
  }

  index
}

// Returns the first index that the subtotal at `index` covers.
fn span_start(index: Size) -> Size { index & (index + 1) }

// Returns the next subtotal whose span takes in that of the one at `index`.
fn next_covering(index: Size) -> Int { index | (index + 1) }
