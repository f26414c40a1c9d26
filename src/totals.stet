// Adds up the slices for each activity and parent, in whole units.

part lemmas/totals

import ./amounts { Charge, Costs, billion, can_sum, magnitude, most_cost, unsigned_sum }
import ./bill { Bill }
import ./lemmas/subtrees { is_under, subtree_sum }
import ./rounding { Tally, adds_up, is_bounded, is_rounded, is_tree, round_tree }
import ./slices { Share, TimeSlice, shared, unsigned_shares }
import ./terms/figures {
  are_alike_in, borne, borne_within, left_idle, share_of, share_within, sliced, unsigned_sliced,
}
import ./terms/shares { are_shared_among }
import ./tree { Node, has_right_parents, is_well_formed, is_within, within_by_parent }

pub data Activity {
  path: List<Text>,
  // A position in the report's activities.
  parent: Size?,
  // What it bears itself.
  own: Costs,
  // The same, with all that's nested in it.
  total: Costs,
}

// The activities, without their costs.
pub spec fn nodes_of(activities: [Activity]) -> [Node] {
  activities.map(activity => Node { path: activity.path, parent: activity.parent })
}

pub data Totals { metered: Costs, idle: Costs, activities: List<Activity> }

// Each activity's total is its own cost and its children's totals.
pub spec fn rolls_up(activities: [Activity], charge: Charge) -> Bool {
  every at, activity in activities {
    activity.total.of(charge)
      == activity.own.of(charge)
        + activities.sum(child => if child.parent == at { child.total.of(charge) } else { 0 })
  }
}

// For rounding, the resource itself is the root of the tree. Its own amount is the idle share, its
// total is what was metered, and activity n is node n + 1.
const root = 0

// No charge is more than its slices come to, ignoring signs and rounding up.
pub spec fn is_no_larger(costs: Costs, slices: [TimeSlice]) -> Bool {
  every charge: Charge {
    magnitude(costs.of(charge)) * billion < unsigned_sliced(slices, charge) + billion
  }
}

// Each charge's figures are those that `round_tree` gives for its amounts, and for nothing else.
pub spec fn are_totals_of(idle: Costs, activities: [Activity], slices: [TimeSlice]) -> Bool {
  opaque

  nodes = nodes_of(activities)
  is_well_formed(nodes)
    and parents_of(nodes) returns _
    and are_shared_among(slices, nodes.size)
    and every charge: Charge {
      unsigned_sliced(slices, charge) <= most_cost
        and sliced(slices, charge) % billion == 0
        and tallies_of(slices, charge, parents_of(nodes), nodes) returns _
        and have_tallies(
          idle,
          activities,
          tallies_of(slices, charge, parents_of(nodes), nodes),
          charge,
        )
    }
}

spec fn have_tallies(
  idle: Costs,
  activities: [Activity],
  tallies: [Tally],
  charge: Charge,
) -> Bool {
  tallies.size == activities.size + 1
    and idle.of(charge) == tallies[root].own
    and every at, activity in activities {
      activity.own.of(charge) == tallies[at + 1].own
        and activity.total.of(charge) == tallies[at + 1].total
    }
}

pub fn totals_of(slices: [TimeSlice], nodes: [Node]) -> Totals {
  proved require is_well_formed(nodes)
  proved require are_shared_among(slices, nodes.size)
  proved require every charge: Charge { unsigned_sliced(slices, charge) <= most_cost }
  proved require every charge: Charge { sliced(slices, charge) % billion == 0 }
  claim never panics
  claim every charge: Charge {
    result.metered.of(charge) * billion == sliced(slices, charge)
  }

  claim every charge: Charge {
    result.activities.sum(activity => activity.own.of(charge)) + result.idle.of(charge)
      == result.metered.of(charge)
  }

  claim identical(nodes_of(result.activities), nodes)
  claim result.activities.size == nodes.size
  claim every at, activity in result.activities {
    activity.path == nodes[at].path and activity.parent == nodes[at].parent
  }

  claim every charge: Charge {
    is_rounded(result.idle.of(charge), left_idle(slices, charge))
  }

  claim every charge: Charge {
    every at, activity in result.activities {
      is_rounded(activity.own.of(charge), borne(slices, at, charge))
        and is_rounded(activity.total.of(charge), borne_within(slices, nodes, at, charge))
    }
  }

  claim every charge: Charge { rolls_up(result.activities, charge) }
  claim is_no_larger(result.metered, slices) and is_no_larger(result.idle, slices)
  claim every activity in result.activities {
    is_no_larger(activity.own, slices) and is_no_larger(activity.total, slices)
  }

  claim are_totals_of(result.idle, result.activities, slices)

  parents = parents_of(nodes)
  usage = tallies_of(slices, :usage, parents, nodes)
  standing = tallies_of(slices, :standing, parents, nodes)
  peak = tallies_of(slices, :peak, parents, nodes)
  activities = List.filled_by(nodes.size, at => Activity {
    path: nodes[at].path,
    parent: nodes[at].parent,
    own: own_costs(usage[at + 1], standing[at + 1], peak[at + 1]),
    total: total_costs(usage[at + 1], standing[at + 1], peak[at + 1]),
  })

  proof has_tallies(activities, usage, parents, :usage)
  proof has_tallies(activities, standing, parents, :standing)
  proof has_tallies(activities, peak, parents, :peak)
  Totals {
    metered: total_costs(usage[root], standing[root], peak[root]),
    idle: own_costs(usage[root], standing[root], peak[root]),
    activities,
  }
}

// Returns each node's figures for one charge, in whole units.
fn tallies_of(slices: [TimeSlice], charge: Charge, parents: [Size], nodes: [Node]) -> List<Tally> {
  proved require is_well_formed(nodes) and are_parents_of(parents, nodes)
  proved require are_shared_among(slices, nodes.size)
    and unsigned_sliced(slices, charge) <= most_cost
  proved require sliced(slices, charge) % billion == 0
  claim result.size == parents.size
    and every node in 0..result.size { adds_up(result, parents, node) }
  claim every tally in result { is_bounded(tally, unsigned_sliced(slices, charge)) }
  claim result[root].total * billion == sliced(slices, charge)
  claim result.sum(tally => tally.own) == result[root].total
  claim is_rounded(result[root].own, left_idle(slices, charge))
  claim every at in 0..nodes.size {
    is_rounded(result[at + 1].own, borne(slices, at, charge))
      and is_rounded(result[at + 1].total, borne_within(slices, nodes, at, charge))
  }

  amounts = amounts_of(slices, charge, nodes.size)
  prove every at in 0..nodes.size {
    subtree_sum(amounts, parents, at + 1) == borne_within(slices, nodes, at, charge)
  } by {
    subtree_is_borne_within(amounts, parents, slices, nodes, at, charge)
  }

  round_tree(amounts, parents)
}

spec fn are_parents_of(parents: [Size], nodes: [Node]) -> Bool {
  parents.size == nodes.size + 1 and is_tree(parents) and every at, node in nodes {
    parents[at + 1] == if node.parent is some(parent) { parent + 1 } else { root }
  }
}

fn parents_of(nodes: [Node]) -> List<Size> {
  proved require has_right_parents(nodes)
  claim are_parents_of(result, nodes)

  [Size(root)]
    + nodes.map(node => Size(if node.parent is some(parent) { parent + 1 } else { root }))
}

// Returns what each node bears of one charge, in billionths.
fn amounts_of(slices: [TimeSlice], charge: Charge, activity_count: Size) -> List<i128> {
  proved require are_shared_among(slices, activity_count)
    and unsigned_sliced(slices, charge) <= most_cost
  claim unsigned_sum(result) <= unsigned_sliced(slices, charge)
  claim result.size == activity_count + 1 and result.sum() == sliced(slices, charge)
  claim result[root] == left_idle(slices, charge)
  claim every activity in 0..activity_count {
    result[activity + 1] == borne(slices, activity, charge)
  }

  var amounts = List.filled(activity_count + 1, i128(0))
  for at, slice in slices {
    invariant amounts.size == activity_count + 1 and amounts.sum() == sliced(slices[..at], charge)
    invariant amounts[root] == left_idle(slices[..at], charge)
    invariant unsigned_sum(amounts) <= unsigned_sliced(slices[..at], charge)

    prove unsigned_sum(amounts) + magnitude(slice.costs.of(charge).billionths) <= most_cost
    prove magnitude(amounts[root]) <= unsigned_sum(amounts)
    idle = slice.costs.of(charge).billionths - add_shares(edit amounts, slice.shares, charge)
    amounts[root] += idle
  }

  amounts
}

// Adds each share to its activity's amount, and returns what they come to.
fn add_shares(edit amounts: [i128], shares: [Share], charge: Charge) -> i128 {
  proved require every share in shares { share.activity + 1 < amounts.size }
  proved require unsigned_sum(amounts) + unsigned_shares(shares, charge) <= most_cost
  claim unsigned_sum(amounts) <= unsigned_sum(old amounts) + unsigned_shares(shares, charge)
  claim result == shared(shares, charge) and magnitude(result) <= unsigned_shares(shares, charge)
  claim amounts.sum()
    == (old amounts).sum() + shares.sum(share => share.costs.of(charge).billionths)
  claim every node, amount in amounts {
    amount == (old amounts)[node] + share_of(shares, node - 1, charge)
  }

  var added = i128(0)
  for at, share in shares {
    invariant added == shared(shares[..at], charge)
    invariant magnitude(added) <= unsigned_shares(shares[..at], charge)
    invariant unsigned_sum(amounts)
      <= unsigned_sum(old amounts) + unsigned_shares(shares[..at], charge)

    prove magnitude(amounts[share.activity + 1]) <= unsigned_sum(amounts)
    amounts[share.activity + 1] += share.costs.of(charge).billionths
    added += share.costs.of(charge).billionths
  }

  added
}

// These fit, since a bill is refused if its costs could add up to more than an Int.
fn own_costs(usage: Tally, standing: Tally, peak: Tally) -> Costs {
  proved require is_bounded(usage, most_cost)
    and is_bounded(standing, most_cost)
    and is_bounded(peak, most_cost)

  Costs { usage: Int(usage.own), standing: Int(standing.own), peak: Int(peak.own) }
}

fn total_costs(usage: Tally, standing: Tally, peak: Tally) -> Costs {
  proved require is_bounded(usage, most_cost)
    and is_bounded(standing, most_cost)
    and is_bounded(peak, most_cost)

  Costs { usage: Int(usage.total), standing: Int(standing.total), peak: Int(peak.total) }
}
