fn hundredths(amounts: [Int]) -> List<i128> { amounts.map(amount => i128(amount) * billion / 100) }

test "the largest fractions go up" {
  expect round_parts(1, hundredths([49, 2, 49])) == [1, 0, 0]
  expect round_parts(4, hundredths([110, 0, 290])) == [1, 0, 3]
  expect round_parts(-4, hundredths([-110, 0, -290])) == [-1, 0, -3]
}

// Quarters often tie, and do so between costs and credits too.
test "parts with the opposite signs are rounded the opposite way" (quarters: List<i8>) {
  parts = hundredths(quarters.map(count => Int(count) * 25))
  total = (parts.sum() + each(0, billion - 1)).floor_div(billion)
  expect round_parts(-total, parts.map(part => -part))
    == round_parts(total, parts).map(whole => -whole)
}

test "a parent of many small children isn't rounded many times" {
  amounts = hundredths([0, 0, 0] + List.filled(100, 40) + List.filled(100, 60))
  parents = [Size(0), 0, 0] + List.filled(100, Size(1)) + List.filled(100, Size(2))
  expect round_tree(amounts, parents)[..3].map(tally => tally.total) == [100, 40, 60]
}

test "every figure in a tree is within a unit, and they add up" (nodes: List<(u8, i32)>) {
  var amounts: List<i128> = [0], parents: List<Size> = [0]
  for (parent, thousandths) in nodes {
    parents.push(Int(parent) % amounts.size)
    amounts.push(i128(thousandths) * 1_000_000)
  }

  amounts[0] = (-amounts.sum()).floor_mod(billion)
  tallies = round_tree(amounts, parents)
  var totals = copy amounts, below = List.filled(amounts.size, i128(0))
  for node in reverse 1..amounts.size {
    totals[parents[node]] += totals[node]
    below[parents[node]] += tallies[node].total
  }

  expect tallies.sum(tally => tally.own) * billion == amounts.sum()
  for node, tally in tallies {
    expect (tally.own * billion - amounts[node]).abs() < billion
    expect (tally.total * billion - totals[node]).abs() < billion
    expect tally.total == tally.own + below[node]
  }
}
