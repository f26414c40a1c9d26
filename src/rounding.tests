fn hundredths(amounts: [Int]) -> List<i128> { amounts.map(amount => i128(amount) * billion / 100) }

test "the largest fractions go up" {
  expect round_parts(1, hundredths([49, 2, 49])) == [1, 0, 0]
  expect round_parts(4, hundredths([110, 0, 290])) == [1, 0, 3]
  expect round_parts(-4, hundredths([-110, 0, -290])) == [-1, 0, -3]
}

test "a parent of many small children isn't rounded many times" {
  amounts = hundredths([0, 0, 0] + List.filled(100, 40) + List.filled(100, 60))
  var children = List.filled(amounts.size, List<Size>())
  children[0] = [1, 2]
  for leaf in 3..amounts.size {
    children[if leaf < 103 { 1 } else { 2 }].push(leaf)
  }

  expect round_tree(amounts, children)[..3].map(tally => tally.total) == [100, 40, 60]
}

test "every figure in a tree is within a unit, and they add up" (nodes: List<(u8, i32)>) {
  var amounts: List<i128> = [0], children = [List<Size>()].list()
  for (parent, thousandths) in nodes {
    children[Int(parent) % amounts.size].push(amounts.size)
    children.push([])
    amounts.push(i128(thousandths) * 1_000_000)
  }

  amounts[0] = (-amounts.sum()).floor_mod(billion)
  tallies = round_tree(amounts, children)
  totals = subtree_totals(amounts, children)
  expect tallies.sum(tally => tally.own) * billion == amounts.sum()
  for node, tally in tallies {
    expect (tally.own * billion - amounts[node]).abs() < billion
    expect (tally.total * billion - totals[node]).abs() < billion
    expect tally.total == tally.own + children[node].sum(child => tallies[child].total)
  }
}
