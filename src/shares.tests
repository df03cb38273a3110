test of {
  1000, [56, 28, 21]    => [533, 267, 200]
  1000, [700, 250, 106] => [663, 237, 100]
  100, [700, 250, 50]   => [70, 25, 5]
  100, [7, 7, 7]        => [34, 33, 33]
  10, [1, 3]            => [3, 7]
  10, [3, 1]            => [8, 2]
  100, [999, 1]         => [100, 0]
  100, [993, 7]         => [99, 1]
  1, [5, 5]             => [1, 0]
  2_147_483_647, [9]    => [2_147_483_647]
}

test "the largest weights are shared out exactly" {
  most = Int.max_value()
  expect of(2_147_483_647, [most, most]) == [1_073_741_824, 1_073_741_823]
  expect of(2_147_483_647, [most - 1, most]) == [1_073_741_823, 1_073_741_824]
  expect of(2_147_483_647, [most, 1, most, most]) == [715_827_883, 0, 715_827_882, 715_827_882]
}

test "in a long table of ties, the earliest lines get the spare units" {
  expect of(2500, List.filled(1000, Weight(7))) == List.filled(500, 3) + List.filled(500, 2)
}

type Weights = List<Weight> where it.size > 0

test "shares add up, are less than a unit off, and favor the largest remainders" (
  total: Total,
  weights: Weights,
) {
  shares = of(total, weights)
  expect shares.size == weights.size and shares.sum() == total

  // What each entry is still owed, out of `sum`. It's negative for one that was rounded up.
  sum = weights.sum(weight => i128(weight))
  owed = List.filled_by(weights.size, row => i128(weights[row]) * total - sum * shares[row])
  for row, own in owed {
    expect -sum < own < sum
    if own >= 0 { continue }
    for other, theirs in owed {
      expect theirs < own + sum or (theirs == own + sum and row < other)
    }
  }
}
