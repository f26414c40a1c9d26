// Says who is inside whom among the activities that are running, by their paths alone. It's only
// for claims, and shares no code with what works that out.

import ./timeline { Running, is_ascending }
import ./tree { Node, is_sorted_by_path, is_within }

// Each is in the tree, has some weight, and is listed once, in the tree's order.
pub spec fn can_share(running: [Running], nodes: [Node]) -> Bool {
  is_sorted_by_path(nodes)
    and is_ascending(running)
    and every each in running { each.activity < nodes.size and each.weight > 0 }
}

// The one at `inner` is the one at `outer`, or is nested in it at any depth.
pub spec fn runs_within(running: [Running], nodes: [Node], inner: Int, outer: Int) -> Bool {
  0 <= inner < running.size
    and 0 <= outer < running.size
    and is_within(nodes, running[inner].activity, running[outer].activity)
}

// It isn't nested in anything that's running.
pub spec fn is_outermost(running: [Running], nodes: [Node], at: Int) -> Bool {
  every other in 0..running.size { other == at or not runs_within(running, nodes, at, other) }
}

// The one at `inner` is nested in the one at `outer`, with nothing running in between.
pub spec fn is_held_by(running: [Running], nodes: [Node], inner: Int, outer: Int) -> Bool {
  inner != outer and runs_within(running, nodes, inner, outer) and every other in 0..running.size {
    if runs_within(running, nodes, inner, other) and runs_within(running, nodes, other, outer) {
      other == inner or other == outer
    }
  }
}

pub spec fn outermost_weight(running: [Running], nodes: [Node]) -> Int {
  range_list(0, running.size)
    .sum(at => if is_outermost(running, nodes, at) { running[at].weight } else { 0 })
}
