part of tree

// Sorting puts all that's nested in an activity just after it.
pub proof fn nested_come_next(nodes: [Node], inner: Int, outer: Int) {
  require is_sorted_by_path(nodes), is_within(nodes, inner, outer)
  claim outer <= inner and every between in outer..inner { is_within(nodes, between, outer) }
}

// An activity is inside just those that its parent is inside, and itself.
pub proof fn within_by_parent(nodes: [Node], inner: Int, outer: Int) {
  require is_well_formed(nodes), 0 <= inner < nodes.size, 0 <= outer < nodes.size
  claim is_within(nodes, inner, outer)
    == (inner == outer or (nodes[inner].parent is some(parent) and is_within(nodes, parent, outer)))
}
