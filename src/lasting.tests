import ./helpers { second }

// Each weight lasts for a second. Returns how much of each counts.
fn counts(weights: [Int], shortest: Duration) -> List<Int> {
  steps = List.filled_by(weights.size + 1, at => Step {
    at: second(at),
    rise: (weights.get(at) else 0) - (weights.get(at - 1) else 0),
  })

  kept = lasting_part(steps, shortest)
  List.filled_by(weights.size, at => {
    Int(kept.sum(step => if step.at <= second(at) { step.rise } else { 0 }))
  })
}

test "a weight counts if it's sustained for just the shortest span, and not for less" {
  expect counts([0, 5, 5, 5], 3s) == [0, 5, 5, 5]
  expect counts([0, 5, 5, 5], 3s + 1us) == [0, 0, 0, 0]
}

test "a weight that varies counts as far as it was sustained" {
  expect counts([30, 31, 32, 30, 31, 32], 3s) == [30, 30, 30, 30, 30, 30]
  expect counts([30, 31, 32, 30, 31, 32], 2s) == [30, 31, 31, 30, 31, 31]
  expect counts([1, 2, 3, 4, 5, 4, 3, 2], 4s) == [1, 2, 3, 3, 3, 3, 3, 2]
}

test "a dip is a break, but only in the weight above it" {
  expect counts([5, 5, 2, 5, 5, 0, 5, 5], 3s) == [2, 2, 2, 2, 2, 0, 0, 0]
}

test "a spike takes nothing from the weight that lasted on either side" {
  expect counts([4, 4, 9, 1], 3s) == [4, 4, 4, 1] and counts([1, 9, 4, 4], 3s) == [1, 4, 4, 4]
}

expect lasting_part([], 1s).is_empty()
