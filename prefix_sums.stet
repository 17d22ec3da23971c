// A growing list of amounts that can add up any prefix, find where the running total reaches a
// target, and lower an amount, each in logarithmic time. It's a Fenwick tree.

part proofs/prefix_sums

// Subtotal i is the sum of the amounts from `span_start(i)` up to and including i. The sums are
// 128 bits wide, so no list that fits in memory can overflow them.
pub type PrefixSums {
  subtotals: List<i128>,
  pub readonly total: i128,
  pub readonly amounts: ProofOnly<List<Int>>,
}
  claim @subtotals.size == @amounts.size and @total == @amounts.sum()
  claim every i in 0..@subtotals.size { @subtotals[i] == span_sum(@amounts, i) }
  claim every amount in @amounts { amount >= 0 }

pub fn PrefixSums.new() -> PrefixSums {
  claim result.amounts.size == 0

  PrefixSums { subtotals: [], total: 0, amounts: proof_only([]) }
}

// Adds an amount at the end, in amortized constant time.
pub fn PrefixSums.push(edit self, amount: Int) {
  require amount >= 0
  claim @amounts == old @amounts + [amount]

  index = @subtotals.size
  var subtotal: i128 = amount, start = index
  while start > span_start(index) {
    invariant span_start(index) <= start <= index
    invariant start == span_start(index) or next_covering(start - 1) == index
    invariant subtotal == amount + @amounts.sum() - sum_before(@amounts, start)

    proof children_tile_span(index, start - 1)
    proof sums_are_small(@amounts, span_start(start - 1))
    proof sums_are_small(@amounts, index)
    subtotal += @subtotals[start - 1]
    start = span_start(start - 1)
  }

  @subtotals.push(subtotal)
  @total += amount
  @amounts = proof_only(@amounts + [amount])
}

// Takes `amount` off the item at `index`, which has to hold at least that much.
pub fn PrefixSums.subtract(edit self, index: Size, amount: Int) {
  proved require index < @amounts.size and 0 <= amount <= @amounts[index]
  claim @amounts == (old @amounts).with_item_at(index, (old @amounts)[index] - amount)

  var at: Int = index
  while at < @subtotals.size {
    invariant @subtotals.size == @amounts.size and 0 <= at and span_start(at) <= index <= at
    invariant every i in 0..@subtotals.size {
      @subtotals[i]
        == span_sum(@amounts, i) - if i < at and span_start(i) <= index <= i { amount } else { 0 }
    }

    proof next_covering_skips_none(at)
    @subtotals[at] -= amount
    at = next_covering(at)
  }

  @total -= amount
  @amounts = proof_only(@amounts.with_item_at(index, @amounts[index] - amount))
}

// Returns the sum of the first `count` amounts.
pub fn PrefixSums.sum_of_first(self, count: Size) -> i128 {
  proved require count <= @amounts.size
  claim result == @amounts[..count].sum()

  var sum: i128 = 0, end = count
  while end > 0 {
    invariant 0 <= end <= count and sum + sum_before(@amounts, end) == sum_before(@amounts, count)

    sum += @subtotals[end - 1]
    end = span_start(end - 1)
  }

  sum
}

// Returns the index of the amount that brings the running total up to `target` or past it.
pub fn PrefixSums.index_reaching(self, target: i128) -> Size {
  require 0 < target <= @total
  claim result < @amounts.size
  claim @amounts[..result].sum() < target <= @amounts[..result + 1].sum()

  var index = 0, missing = target
  for level in reverse 0..@subtotals.size.bit_width() {
    // The index is a multiple of the step, so one subtotal covers the whole of the next step.
    invariant 0 <= index <= @amounts.size and index & ((1 << level) - 1) == 0
    invariant 0 < missing and missing == target - sum_before(@amounts, index)
    invariant target <= sum_before(@amounts, min(index + (1 << level), @amounts.size))

    proof aligned_span(index, level)
    next = index + (1 << level)
    if next <= @subtotals.size and @subtotals[next - 1] < missing {
      missing -= @subtotals[next - 1]
      index = next
    }
  }

  index
}

// Returns the first index that the subtotal at `index` covers.
fn span_start(index: Size) -> Size { index & (index + 1) }

// Returns the next subtotal whose span takes in that of the one at `index`.
fn next_covering(index: Size) -> Int { index | (index + 1) }

spec fn sum_before(amounts: [Int], end: Int) -> Int { amounts[..end].sum() }

spec fn span_sum(amounts: [Int], index: Int) -> Int {
  sum_before(amounts, index + 1) - sum_before(amounts, span_start(index))
}
