fn expect_same(sums: PrefixSums, amounts: [Int]) {
  var running: i128 = 0
  for index, amount in amounts {
    expect sums.sum_of_first(index) == running
    if amount > 0 {
      expect sums.index_reaching(running + 1) == index
      expect sums.index_reaching(running + amount) == index
    }

    running += amount
  }

  expect sums.sum_of_first(amounts.size) == running and sums.total == running
}

test "lists of every size up to 70 add up, whichever amount is cleared" {
  for size in 1..=70 {
    for cleared in 0..size {
      var amounts = List.filled_by(size, index => index * 7 % 5), sums = PrefixSums.new()
      for amount in amounts { sums.push(amount) }
      sums.subtract(cleared, amounts[cleared])
      amounts[cleared] = 0
      expect_same(sums, amounts)
    }
  }
}

type Amount = Int where it >= 0
type Step = push(Amount) | halve(u8)

test "it agrees with a plain list" (steps: List<Step>) {
  var sums = PrefixSums.new(), amounts = List<Int>()
  for step in steps {
    match step {
      :push(amount) => {
        sums.push(amount)
        amounts.push(amount)
      }
      :halve(pick) => if not amounts.is_empty() {
        index = Int(pick) % amounts.size
        sums.subtract(index, amounts[index] / 2)
        amounts[index] -= amounts[index] / 2
      }
    }

    expect_same(sums, amounts)
  }
}

test "the total can pass 64 bits" {
  amounts = List.filled(9, Int.max_value())
  var sums = PrefixSums.new()
  for amount in amounts { sums.push(amount) }
  expect_same(sums, amounts)
}
