// Says who is inside whom among the activities that are running, by their paths alone. It shares
// no code with what works that out.

import ../pot { is_due }
import ../timeline { Running, is_ascending, is_in_range }
import ../tree { Node, is_sorted_by_path, is_within }

// Each is in the tree, has some weight, and is listed once, in the tree's order.
pub spec fn can_share(running: [Running], nodes: [Node]) -> Bool {
  is_sorted_by_path(nodes)
    and is_ascending(running)
    and is_in_range(running)
    and every each in running { each.activity < nodes.size and each.weight > 0 }
}

// The one at `inner` is the one at `outer`, or is nested in it at any depth.
pub spec fn runs_within(running: [Running], nodes: [Node], inner: Int, outer: Int) -> Bool {
  0 <= inner < running.size
    and 0 <= outer < running.size
    and is_within(nodes, running[inner].activity, running[outer].activity)
}

// It isn't nested in anything that's running.
pub spec fn is_outermost(running: [Running], nodes: [Node], at: Int) -> Bool {
  every other in 0..running.size { other == at or not runs_within(running, nodes, at, other) }
}

// The one at `inner` is nested in the one at `outer`, with nothing running in between.
pub spec fn is_directly_in(running: [Running], nodes: [Node], inner: Int, outer: Int) -> Bool {
  inner != outer and runs_within(running, nodes, inner, outer) and every other in 0..running.size {
    if runs_within(running, nodes, inner, other) and runs_within(running, nodes, other, outer) {
      other == inner or other == outer
    }
  }
}

pub spec fn outermost_weight(running: [Running], nodes: [Node]) -> Int {
  range_list(0, running.size)
    .sum(at => if is_outermost(running, nodes, at) { running[at].weight } else { 0 })
}

// Given a weight for each activity, some other that has this one inside it has a weight.
pub spec fn is_nested(weights: [Int], nodes: [Node], activity: Int) -> Bool {
  any outer, weight in weights {
    outer != activity and is_within(nodes, activity, outer) and weight != 0
  }
}

// What those weights come to, not counting nested weight.
pub spec fn outermost_sum(weights: [Int], nodes: [Node]) -> Int {
  range_list(0, weights.size).sum(at => if is_nested(weights, nodes, at) { 0 } else { weights[at] })
}

pub spec fn weight_inside(running: [Running], nodes: [Node], outer: Int) -> Int {
  range_list(0, running.size).sum(inner => if is_directly_in(running, nodes, inner, outer) {
    running[inner].weight
  } else {
    0
  })
}

// The part of the one at `outer`, with the parts of all those that are nested in it.
pub spec fn with_nested(parts: [Int], running: [Running], nodes: [Node], outer: Int) -> Int {
  range_list(0, parts.size)
    .sum(inner => if runs_within(running, nodes, inner, outer) { parts[inner] } else { 0 })
}

// The outermost activities divide the amount by weight. What each gets is then divided by weight
// among those directly in it, and it keeps the part for any weight of its own that they leave.
pub spec fn is_divided(amount: Int, parts: [Int], running: [Running], nodes: [Node]) -> Bool {
  parts.size == running.size
    and every at in 0..running.size { has_its_due(amount, parts, running, nodes, at) }
}

pub spec fn has_its_due(
  amount: Int,
  parts: [Int],
  running: [Running],
  nodes: [Node],
  at: Int,
) -> Bool {
  require 0 <= at < running.size and parts.size == running.size

  gross = with_nested(parts, running, nodes, at)
  inside = weight_inside(running, nodes, at)
  whole = max(running[at].weight, inside)
  (if is_outermost(running, nodes, at) {
    is_due(gross, amount, running[at].weight, outermost_weight(running, nodes))
  })
    and (every inner in 0..running.size {
      if is_directly_in(running, nodes, inner, at) {
        is_due(with_nested(parts, running, nodes, inner), gross, running[inner].weight, whole)
      }
    })
    and is_due(parts[at], gross, whole - inside, whole)
}
