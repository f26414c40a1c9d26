part of rounding

// Each node but the root is in exactly one family, so the root's total counts everything once.
proof fn root_has_everything(tallies: [Tally], parents: [Size]) {
  require is_tree(parents), every node in 0..parents.size { adds_up(tallies, parents, node) }
  claim tallies.sum(tally => tally.own) == tallies[0].total

  families_so_far(tallies, parents, parents.size)
  prove range_list(1, parents.size)
      .sum(child => if parents[child] < parents.size { tallies[child].total } else { 0 })
    == tallies[1..].sum(tally => tally.total)
}

// What the first `count` nodes pass down is what their children get.
proof fn families_so_far(tallies: [Tally], parents: [Size], count: Int) {
  require tallies.size == parents.size, 0 <= count <= parents.size
  require every node in 0..count { adds_up(tallies, parents, node) }
  decreases count
  claim tallies[..count].sum(tally => tally.total) - tallies[..count].sum(tally => tally.own)
    == range_list(1, parents.size)
      .sum(child => if parents[child] < count { tallies[child].total } else { 0 })

  if count > 0 { families_so_far(tallies, parents, count - 1) }
}
