part of outermost

// This stands for the parent of those that have none.
const top = -1

spec fn parent_at(nodes: [Node], at: Int) -> Int { nodes.get(at)?.parent else top }

spec fn shown(own: [i128], inner: [i128], at: Int) -> Int {
  if (own.get(at) else 0) == 0 { inner.get(at) else 0 } else { own.get(at) else 0 }
}

spec fn shown_under(own: [i128], inner: [i128], nodes: [Node], parent: Int) -> Int {
  range_list(0, nodes.size)
    .sum(at => if parent_at(nodes, at) == parent { shown(own, inner, at) } else { 0 })
}

spec fn are_summed(own: [i128], inner: [i128], nodes: [Node]) -> Bool {
  own.size == nodes.size
    and inner.size == nodes.size
    and every at, weight in inner { weight == shown_under(own, inner, nodes, at) }
}

// What one activity shows only adds to its own parent's sum.
proof fn one_differs(
  own: [i128],
  inner: [i128],
  new_own: [i128],
  new_inner: [i128],
  nodes: [Node],
  changed: Int,
) {
  require 0 <= changed < nodes.size
  require every at in 0..nodes.size {
    at == changed or shown(own, inner, at) == shown(new_own, new_inner, at)
  }

  claim every parent in top..nodes.size {
    shown_under(new_own, new_inner, nodes, parent)
      == shown_under(own, inner, nodes, parent)
        + if parent == parent_at(nodes, changed) {
          shown(new_own, new_inner, changed) - shown(own, inner, changed)
        } else {
          0
        }
  } by {
    sum_differs_at(
      range_list(0, nodes.size),
      changed,
      at => if parent_at(nodes, at) == parent { shown(own, inner, at) } else { 0 },
      at => if parent_at(nodes, at) == parent { shown(new_own, new_inner, at) } else { 0 },
    )
  }
}

proof fn are_own_weights_after(
  own: [i128],
  changes: [Change],
  done: Int,
  nodes: [Node],
  moment: Moment,
) {
  require is_reduced(changes), 0 < done <= changes.size, own.size == nodes.size
  require changes[done - 1].at <= moment, done == changes.size or moment < changes[done].at
  require every activity, weight in own {
    weight == own_weight_after_all(changes[..done], activity)
  }

  claim every activity, weight in own { weight == own_weight_after(changes, activity, moment) }
}

// Among the activities from `first` on, this one's parent is missing.
spec fn is_exposed(nodes: [Node], first: Int, at: Int) -> Bool {
  parent_at(nodes, at) < first <= at
}

spec fn unsigned_exposed(own: [i128], inner: [i128], nodes: [Node], first: Int) -> Int {
  range_list(0, nodes.size)
    .sum(at => if is_exposed(nodes, first, at) { magnitude(shown(own, inner, at)) } else { 0 })
}

spec fn unsigned_under(own: [i128], inner: [i128], nodes: [Node], parent: Int) -> Int {
  range_list(0, nodes.size)
    .sum(at => if parent_at(nodes, at) == parent { magnitude(shown(own, inner, at)) } else { 0 })
}

// No sum has any activity's weight twice.
proof fn are_bounded(own: [i128], inner: [i128], nodes: [Node], parent: Int) {
  require is_well_formed(nodes), are_summed(own, inner, nodes), top <= parent < nodes.size
  decreases nodes.size - parent
  claim unsigned_exposed(own, inner, nodes, parent + 1) <= unsigned_sum(own[parent + 1..])
  claim magnitude(shown_under(own, inner, nodes, parent)) <= unsigned_sum(own)

  spec first = parent + 1
  if first < nodes.size {
    are_bounded(own, inner, nodes, first)
    prove magnitude(inner[first]) <= unsigned_under(own, inner, nodes, first)
    prove range_list(0, nodes.size)
        .sum(at => if at == first { magnitude(shown(own, inner, at)) } else { 0 })
      == magnitude(shown(own, inner, first))
    prove unsigned_exposed(own, inner, nodes, first) + unsigned_under(own, inner, nodes, first)
      == unsigned_exposed(own, inner, nodes, first + 1) + magnitude(shown(own, inner, first))
  }

  prove unsigned_exposed(own, inner, nodes, first) <= unsigned_sum(own[first..])
  prove magnitude(shown_under(own, inner, nodes, parent))
    <= unsigned_exposed(own, inner, nodes, first)
}

spec fn outermost_exposed(
  own: [i128],
  inner: [i128],
  nodes: [Node],
  weights: [Int],
  first: Int,
) -> Int {
  range_list(0, nodes.size).sum(at => {
    if is_exposed(nodes, first, at) and not is_nested(weights, nodes, at) {
      shown(own, inner, at)
    } else {
      0
    }
  })
}

spec fn outermost_from(weights: [Int], nodes: [Node], first: Int) -> Int {
  range_list(0, weights.size)
    .sum(at => if at < first or is_nested(weights, nodes, at) { 0 } else { weights[at] })
}

proof fn top_is_outermost(own: [i128], inner: [i128], nodes: [Node], weights: [Int]) {
  require is_well_formed(nodes), are_summed(own, inner, nodes)
  require weights.size == nodes.size, every at, weight in weights { weight == own[at] }
  claim shown_under(own, inner, nodes, top) == outermost_sum(weights, nodes)

  exposed_are_outermost(own, inner, nodes, weights, 0)
  prove every at in 0..nodes.size {
    if parent_at(nodes, at) == top { not is_nested(weights, nodes, at) }
  } by {
    nested_by_parent(weights, nodes, at)
  }
}

// Taking away an activity with no weight exposes its children, who show just what it did.
proof fn exposed_are_outermost(
  own: [i128],
  inner: [i128],
  nodes: [Node],
  weights: [Int],
  first: Int,
) {
  require is_well_formed(nodes), are_summed(own, inner, nodes), 0 <= first <= nodes.size
  require weights.size == nodes.size, every at, weight in weights { weight == own[at] }
  decreases nodes.size - first
  claim outermost_exposed(own, inner, nodes, weights, first)
    == outermost_from(weights, nodes, first)

  if first < nodes.size {
    exposed_are_outermost(own, inner, nodes, weights, first + 1)
    spec is_hidden = is_nested(weights, nodes, first)
    prove every at in 0..nodes.size {
      if parent_at(nodes, at) == first {
        is_nested(weights, nodes, at) == (is_hidden or weights[first] != 0)
      }
    } by {
      nested_by_parent(weights, nodes, at)
    }

    sum_differs_at(
      range_list(0, nodes.size),
      first,
      at => if at == first { shown(own, inner, at) } else { 0 },
      _ => 0,
    )
    prove range_list(0, nodes.size).sum(at => if at == first { shown(own, inner, at) } else { 0 })
      == shown(own, inner, first)
    prove outermost_from(weights, nodes, first)
      == outermost_from(weights, nodes, first + 1) + if is_hidden { 0 } else { weights[first] }
    spec here = outermost_exposed(own, inner, nodes, weights, first)
    spec later = outermost_exposed(own, inner, nodes, weights, first + 1)
    if not is_hidden and weights[first] == 0 {
      prove here + shown_under(own, inner, nodes, first) == later + shown(own, inner, first)
    }
  }
}

proof fn nested_by_parent(weights: [Int], nodes: [Node], at: Int) {
  require is_well_formed(nodes), weights.size == nodes.size, 0 <= at < nodes.size
  claim is_nested(weights, nodes, at)
    == (nodes[at].parent is some(parent)
      and (weights[parent] != 0 or is_nested(weights, nodes, parent)))
}
