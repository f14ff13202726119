expect split(1_000, [1, 2, 7]) == [100, 200, 700]
expect split(1_000, [3]) == [1_000]
expect split(1_000, []).is_empty()
expect split(0, [1, 2]) == [0, 0]

// The exact shares are 14.29, 28.57 and 57.14, so the odd euro goes to the second.
expect split(100, [1, 2, 4]) == [14, 29, 57]

// In a tie, the earlier ones pay.
expect split(101, [1, 1, 1]) == [34, 34, 33]
expect split(2, [5, 5, 5]) == [1, 1, 0]

expect split(1_000_000_000, [1_000, 1]) == [999_000_999, 999_001]

test "the fees match those found by sorting the fractions" (cost: Euros, weights: List<Weight>) {
  if weights.is_empty() { return }
  total: Int = weights.sum()
  var expected: List<Int> = weights.map(weight => cost * weight / total)
  order = List.filled_by(weights.size, i => i).sorted_by(i => -(cost * weights[i] % total))
  left_over = cost - expected.sum()
  for i in order[..left_over] { expected[i] += 1 }
  expect split(cost, weights) == expected
}
