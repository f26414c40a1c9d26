part of totals

// What's true of the rounded tree is true of the activities that were read from it.
proof fn has_tallies(activities: [Activity], tallies: [Tally], parents: [Size], charge: Charge) {
  require tallies.size == activities.size + 1, parents.size == tallies.size
  require every node in 0..tallies.size { adds_up(tallies, parents, node) }
  require every at, activity in activities {
    activity.own.of(charge) == tallies[at + 1].own
      and activity.total.of(charge) == tallies[at + 1].total
      and parents[at + 1] == if activity.parent is some(parent) { parent + 1 } else { root }
  }

  claim activities.sum(activity => activity.own.of(charge)) + tallies[root].own
    == tallies.sum(tally => tally.own)
  claim rolls_up(activities, charge)

  prove activities.sum(activity => activity.own.of(charge)) == tallies[1..].sum(tally => tally.own)
  prove tallies.sum(tally => tally.own) == tallies[0].own + tallies[1..].sum(tally => tally.own)
  prove every at, activity in activities {
    activity.total.of(charge)
      == activity.own.of(charge)
        + activities.sum(child => if child.parent == at { child.total.of(charge) } else { 0 })
  } by {
    prove adds_up(tallies, parents, at + 1)
    filter_sum(
      range_list(1, parents.size),
      child => parents[child] == at + 1,
      child => tallies[child].total,
    )
    prove range_list(1, parents.size)
        .map(child => if parents[child] == at + 1 { tallies[child].total } else { 0 })
      == activities.map(child => if child.parent == at { child.total.of(charge) } else { 0 })
  }
}

// Going up by the parents reaches just the activities that the path is inside.
proof fn under_is_within(parents: [Size], nodes: [Node], inner: Int, outer: Int) {
  require is_well_formed(nodes), are_parents_of(parents, nodes)
  require 0 <= inner < nodes.size, 0 <= outer < nodes.size
  decreases inner
  claim is_under(parents, inner + 1, outer + 1) == is_within(nodes, inner, outer)

  // Both sides take the same step, from an activity to its parent.
  within_by_parent(nodes, inner, outer)
  if nodes[inner].parent is some(parent) { under_is_within(parents, nodes, parent, outer) }
}

proof fn subtree_is_borne_within(
  amounts: [i128],
  parents: [Size],
  slices: [TimeSlice],
  nodes: [Node],
  outer: Int,
  charge: Charge,
) {
  require is_well_formed(nodes), are_parents_of(parents, nodes), 0 <= outer < nodes.size
  require amounts.size == parents.size
  require every at in 0..nodes.size { amounts[at + 1] == borne(slices, at, charge) }
  claim subtree_sum(amounts, parents, outer + 1) == borne_within(slices, nodes, outer, charge)

  prove every at in 0..nodes.size {
    is_under(parents, at + 1, outer + 1) == is_within(nodes, at, outer)
  } by {
    under_is_within(parents, nodes, at, outer)
  }

  borne_by_each(slices, nodes, outer, charge)
  prove subtree_sum(amounts, parents, outer + 1)
    == range_list(1, amounts.size)
      .sum(node => if is_under(parents, node, outer + 1) { Int(amounts[node]) } else { 0 })
}

// Adding up one activity at a time gives the same as adding up one slice at a time.
proof fn borne_by_each(slices: [TimeSlice], nodes: [Node], outer: Int, charge: Charge) {
  decreases slices.size
  claim borne_within(slices, nodes, outer, charge) == range_list(0, nodes.size).sum(at => {
    if is_within(nodes, at, outer) { borne(slices, at, charge) } else { 0 }
  })

  if slices.last() is some(last) {
    spec earlier = slices[..slices.size - 1]
    borne_by_each(earlier, nodes, outer, charge)
    share_of_each(last.shares, nodes, outer, charge)
  }
}

proof fn share_of_each(shares: [Share], nodes: [Node], outer: Int, charge: Charge) {
  decreases shares.size
  claim share_within(shares, nodes, outer, charge) == range_list(0, nodes.size).sum(at => {
    if is_within(nodes, at, outer) { share_of(shares, at, charge) } else { 0 }
  })

  if shares.last() is some(last) {
    spec earlier = shares[..shares.size - 1]
    share_of_each(earlier, nodes, outer, charge)
    if last.activity < nodes.size {
      sum_differs_at(
        range_list(0, nodes.size),
        last.activity,
        at => if is_within(nodes, at, outer) { share_of(shares, at, charge) } else { 0 },
        at => if is_within(nodes, at, outer) { share_of(earlier, at, charge) } else { 0 },
      )
    }
  }
}

// No figure is larger than the bill's own charges, ignoring signs, so it fits if they do.
pub proof fn figures_can_be_summed(
  metered: Costs,
  idle: Costs,
  activities: [Activity],
  slices: [TimeSlice],
  bill: Bill,
) {
  spec usage = bill.readings.sum(reading => magnitude(reading.cost))
  spec (standing, peak) = (magnitude(bill.standing_charge), magnitude(bill.peak_charge))

  require usage + standing + peak <= Int.max_value()
  require unsigned_sliced(slices, :usage) <= usage * billion
  require unsigned_sliced(slices, :standing) <= standing * billion
  require unsigned_sliced(slices, :peak) <= peak * billion
  require is_no_larger(metered, slices), is_no_larger(idle, slices)
  require every activity in activities {
    is_no_larger(activity.own, slices) and is_no_larger(activity.total, slices)
  }

  claim can_sum(metered) and can_sum(idle)
  claim every activity in activities { can_sum(activity.own) and can_sum(activity.total) }
}

// The figures for one charge don't depend on the other two.
pub proof fn totals_agree(
  first: Totals,
  a: [TimeSlice],
  second: Totals,
  b: [TimeSlice],
  charge: Charge,
) {
  require are_alike_in(a, b, charge),
    identical(nodes_of(first.activities), nodes_of(second.activities))
  require are_totals_of(first.idle, first.activities, a),
    are_totals_of(second.idle, second.activities, b)
  claim first.idle.of(charge) == second.idle.of(charge)
  claim first.activities.size == second.activities.size and every at, activity in first.activities {
    activity.path == second.activities[at].path
      and activity.own.of(charge) == second.activities[at].own.of(charge)
      and activity.total.of(charge) == second.activities[at].total.of(charge)
  }

  spec nodes = nodes_of(first.activities)
  prove left_idle(a, charge) == left_idle(b, charge)
  prove every activity in 0..nodes.size {
    borne(a, activity, charge) == borne(b, activity, charge)
  } by {
    bears_alike(a, b, activity, charge)
  }

  prove amounts_of(a, charge, nodes.size) == amounts_of(b, charge, nodes.size)

  spec parents = parents_of(nodes)
  if tallies_of(a, charge, parents, nodes) returns ours
      and tallies_of(b, charge, parents, nodes) returns theirs {
    prove ours == theirs
  }
}

proof fn bears_alike(a: [TimeSlice], b: [TimeSlice], activity: Int, charge: Charge) {
  require are_alike_in(a, b, charge)
  claim borne(a, activity, charge) == borne(b, activity, charge)

  prove every at, slice in a {
    share_of(slice.shares, activity, charge) == share_of(b[at].shares, activity, charge)
  }
}
