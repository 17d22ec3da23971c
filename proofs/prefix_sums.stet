// Lemmas about a Fenwick tree's spans and sums.

part of prefix_sums

// A span's children end just before its last index, and follow each other back to its start.
proof fn children_tile_span(parent: Size, child: Size) {
  require next_covering(child) == parent
  claim span_start(parent) <= span_start(child) <= child
  claim span_start(child) == span_start(parent) or next_covering(span_start(child) - 1) == parent
}

proof fn next_covering_skips_none(index: Size) {
  require index < 1 << 48
  claim index < next_covering(index) < 1 << 49
  claim span_start(next_covering(index)) <= span_start(index)
  claim every i in index + 1..next_covering(index) { span_start(i) > index }
}

proof fn aligned_span(index: Size, level: Int) {
  require 0 <= level < 50, index <= 1 << 48, index & ((1 << (level + 1)) - 1) == 0
  claim span_start(index + (1 << level) - 1) == index
  claim index & ((1 << level) - 1) == 0 and (index + (1 << level)) & ((1 << level) - 1) == 0
}

proof fn sums_are_small(amounts: [Int], end: Int) {
  require 0 <= end <= amounts.size, every amount in amounts { 0 <= amount < 1 << 63 }
  claim 0 <= sum_before(amounts, end) <= end * (1 << 63)
}
