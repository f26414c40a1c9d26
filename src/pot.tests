test spread {
  100, [1, 3]     => [25, 75]
  100, [1, 1, 1]  => [33, 33, 34]
  -100, [1, 1, 1] => [-33, -33, -34]
  7, [0, 2, 0]    => [0, 7, 0]
  0, [5, 5]       => [0, 0]
}

test "a product beyond 128 bits is still exact" {
  huge = i128(Int.max_value()) * Int.max_value()
  expect spread(-huge, [huge - 1, 1]) == [1 - huge, -1]
}

test "the parts add up, and each is close to its proportion" (amount: Int, others: List<u32>) {
  weights = others.map(weight => i128(weight)) + [1]
  parts = spread(amount, weights)
  expect parts.sum() == amount
  for i, part in parts {
    expect (part - i128(amount) * weights[i] / weights.sum()).abs() <= weights.size
  }
}

test accrue {
  100, [1, 3]       => [25, 75]
  10, [1, 1, 1, 1]  => [2, 3, 2, 3]
  -10, [1, 1, 1, 1] => [-2, -3, -2, -3]
  7, [0, 2, 0]      => [0, 7, 0]
  0, [0, 0]         => [0, 0]
}
