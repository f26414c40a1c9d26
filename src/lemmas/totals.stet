part of totals

// What's true of the rounded tree is true of the activities that were read from it.
proof fn has_tallies(activities: [Activity], tallies: [Tally], parents: [Size], charge: Charge) {
  require tallies.size == activities.size + 1, parents.size == tallies.size
  require every node in 0..tallies.size { adds_up(tallies, parents, node) }
  require every at, activity in activities {
    activity.own.of(charge) == tallies[at + 1].own
      and activity.total.of(charge) == tallies[at + 1].total
      and parents[at + 1] == if activity.parent is some(parent) { parent + 1 } else { root }
  }

  claim activities.sum(activity => activity.own.of(charge)) + tallies[root].own
    == tallies.sum(tally => tally.own)
  claim rolls_up(activities, charge)

  prove activities.sum(activity => activity.own.of(charge)) == tallies[1..].sum(tally => tally.own)
  prove tallies.sum(tally => tally.own) == tallies[0].own + tallies[1..].sum(tally => tally.own)
  prove every at, activity in activities {
    activity.total.of(charge)
      == activity.own.of(charge)
        + activities.sum(child => if child.parent == at { child.total.of(charge) } else { 0 })
  } by {
    prove adds_up(tallies, parents, at + 1)
    filter_sum(
      range_list(1, parents.size),
      child => parents[child] == at + 1,
      child => tallies[child].total,
    )
    prove range_list(1, parents.size)
        .map(child => if parents[child] == at + 1 { tallies[child].total } else { 0 })
      == activities.map(child => if child.parent == at { child.total.of(charge) } else { 0 })
  }
}
