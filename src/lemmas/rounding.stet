part of rounding

// Each node but the root is in exactly one family, so the root's total counts everything once.
proof fn root_has_everything(tallies: [Tally], parents: [Size]) {
  require is_tree(parents), every node in 0..parents.size { adds_up(tallies, parents, node) }
  claim tallies.sum(tally => tally.own) == tallies[0].total

  families_so_far(tallies, parents, parents.size)
  prove range_list(1, parents.size)
      .sum(child => if parents[child] < parents.size { tallies[child].total } else { 0 })
    == tallies[1..].sum(tally => tally.total)
}

// What the first `count` nodes pass down is what their children get.
proof fn families_so_far(tallies: [Tally], parents: [Size], count: Int) {
  require tallies.size == parents.size, 0 <= count <= parents.size
  require every node in 0..count { adds_up(tallies, parents, node) }
  decreases count
  claim tallies[..count].sum(tally => tally.total) - tallies[..count].sum(tally => tally.own)
    == range_list(1, parents.size)
      .sum(child => if parents[child] < count { tallies[child].total } else { 0 })

  if count > 0 { families_so_far(tallies, parents, count - 1) }
}

// If every node adds up, each total is the sum of all that's under it.
proof fn totals_are_subtrees(tallies: [Tally], amounts: [i128], parents: [Size]) {
  require is_tree(parents), every node in 0..parents.size { adds_up(tallies, parents, node) }
  require amounts.size == tallies.size, every node, tally in tallies { tally.own == amounts[node] }
  claim every node, tally in tallies { tally.total == subtree_sum(amounts, parents, node) }

  spec totals = tallies.map(tally => Int(tally.total))
  prove every node in 0..totals.size {
    totals[node] == amounts[node] + children_sum(totals, parents, node)
  } by {
    children_are_summed(totals, parents, node)
  }

  prove every node, tally in tallies { tally.total == subtree_sum(amounts, parents, node) } by {
    total_is_subtree_sum(totals, amounts, parents, node)
  }
}

proof fn children_are_summed(totals: [Int], parents: [Size], node: Int) {
  require is_tree(parents), totals.size == parents.size
  claim children(parents, node).sum(child => totals[child]) == children_sum(totals, parents, node)

  filter_sum(range_list(1, parents.size), child => parents[child] == node, child => totals[child])
  prove range_list(0, parents.size) == [0] + range_list(1, parents.size)
  sum_same(
    range_list(1, parents.size),
    child => if parents[child] == node { totals[child] } else { 0 },
    child => if has_parent(parents, child) and parents[child] == node { totals[child] } else { 0 },
  )
}

spec fn unsigned_total(tallies: [Tally], node: Int) -> Int {
  if 0 <= node < tallies.size { magnitude(tallies[node].total) } else { 0 }
}

spec fn unsigned_totals(family: [Size], tallies: [Tally]) -> Int {
  family.sum(child => unsigned_total(tallies, child))
}

// The totals, ignoring signs, of the nodes from `first` on whose parents are before `bound`.
spec fn still_waiting(tallies: [Tally], parents: [Size], first: Int, bound: Int) -> Int {
  range_list(1, parents.size).sum(node => {
    if node >= first and parents[node] < bound { unsigned_total(tallies, node) } else { 0 }
  })
}

// Once the nodes from `done` on are added up, these totals have yet to go into their parents'.
spec fn waiting(tallies: [Tally], parents: [Size], done: Int) -> Int {
  still_waiting(tallies, parents, done, done)
}

proof fn children_are_waiting(tallies: [Tally], parents: [Size], node: Int, family: [Size]) {
  require is_tree(parents), tallies.size == parents.size
  require family.map(child => Int(child)) == children(parents, node)
  claim every child in family { child < tallies.size }
  claim still_waiting(tallies, parents, node + 1, node) >= 0
  claim waiting(tallies, parents, node + 1)
    == still_waiting(tallies, parents, node + 1, node) + unsigned_totals(family, tallies)

  prove unsigned_totals(family, tallies)
    == children(parents, node).sum(child => unsigned_total(tallies, child))

  filter_sum(
    range_list(1, parents.size),
    child => parents[child] == node,
    child => unsigned_total(tallies, child),
  )
}

proof fn waits_for_its_parent(before: [Tally], after: [Tally], parents: [Size], node: Int) {
  require before.size == parents.size, after.size == parents.size, 0 <= node < parents.size
  require every i in node + 1..after.size { after[i] == before[i] }
  claim waiting(after, parents, node)
    <= still_waiting(before, parents, node + 1, node) + magnitude(after[node].total)

  if node > 0 {
    sum_differs_at(
      range_list(1, parents.size),
      node - 1,
      i => if i >= node and parents[i] < node { unsigned_total(after, i) } else { 0 },
      i => if i >= node + 1 and parents[i] < node { unsigned_total(before, i) } else { 0 },
    )
  }
}
