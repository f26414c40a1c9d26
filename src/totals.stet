// Adds up the slices for each activity and parent, in whole units.

import ./amounts { Charge, Costs }
import ./rounding { Tally, round_tree }
import ./slices { TimeSlice }
import ./tree { Node }

pub data Activity {
  path: List<Text>,
  // A position in the report's activities.
  parent: Size?,
  // What it bears itself.
  own: Costs,
  // The same, with all that's nested in it.
  total: Costs,
}

pub data Totals { metered: Costs, idle: Costs, activities: List<Activity> }

// For rounding, the resource itself is the root of the tree. Its own amount is the idle share, its
// total is what was metered, and activity n is node n + 1.
const root = 0

pub fn totals_of(slices: [TimeSlice], nodes: [Node]) -> Totals {
  children = children_of(nodes)
  usage = round_tree(amounts_of(slices, :usage, nodes.size), children)
  standing = round_tree(amounts_of(slices, :standing, nodes.size), children)
  peak = round_tree(amounts_of(slices, :peak, nodes.size), children)
  activities = List.filled_by(nodes.size, at => Activity {
    path: nodes[at].path,
    parent: nodes[at].parent,
    own: own_costs(usage[at + 1], standing[at + 1], peak[at + 1]),
    total: total_costs(usage[at + 1], standing[at + 1], peak[at + 1]),
  })

  Totals {
    metered: total_costs(usage[root], standing[root], peak[root]),
    idle: own_costs(usage[root], standing[root], peak[root]),
    activities,
  }
}

fn children_of(nodes: [Node]) -> List<List<Size>> {
  var children = List.filled(nodes.size + 1, List<Size>())
  for at, node in nodes {
    children[if node.parent is some(parent) { parent + 1 } else { root }].push(at + 1)
  }

  children
}

// Returns what each node bears of one charge, in billionths.
fn amounts_of(slices: [TimeSlice], charge: Charge, activity_count: Size) -> List<i128> {
  var amounts = List.filled(activity_count + 1, i128(0))
  for slice in slices {
    if slice.is_idle() { amounts[root] += slice.costs.of(charge).billionths }
    for share in slice.shares {
      amounts[share.activity + 1] += share.costs.of(charge).billionths
    }
  }

  amounts
}

// These fit, since a bill is refused if its costs could add up to more than an Int.
fn own_costs(usage: Tally, standing: Tally, peak: Tally) -> Costs {
  Costs { usage: Int(usage.own), standing: Int(standing.own), peak: Int(peak.own) }
}

fn total_costs(usage: Tally, standing: Tally, peak: Tally) -> Costs {
  Costs { usage: Int(usage.total), standing: Int(standing.total), peak: Int(peak.total) }
}
