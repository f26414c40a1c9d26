// Sums over a tree that's given as a list of parents. It's only for proofs. A node's parent comes
// before it, and a node with any other number there has none.

pub spec fn has_parent(parents: [Int], node: Int) -> Bool {
  0 <= node < parents.size and 0 <= parents[node] < node
}

// The node is `top`, or is below it.
pub spec fn is_under(parents: [Int], node: Int, top: Int) -> Bool {
  decreases max(node, 0)
  claim if result { top <= node }

  node == top or (has_parent(parents, node) and is_under(parents, parents[node], top))
}

// The amounts of `top` and of all that's below it.
pub spec fn subtree_sum(amounts: [Int], parents: [Int], top: Int) -> Int {
  range_list(0, amounts.size)
    .sum(node => if is_under(parents, node, top) { amounts[node] } else { 0 })
}

pub spec fn children_sum(amounts: [Int], parents: [Int], node: Int) -> Int {
  range_list(0, amounts.size).sum(child => {
    if has_parent(parents, child) and parents[child] == node { amounts[child] } else { 0 }
  })
}

// Each total is the node's own amount and its children's totals.
pub spec fn are_totals(totals: [Int], amounts: [Int], parents: [Int]) -> Bool {
  totals.size == parents.size and amounts.size == parents.size and every node in 0..totals.size {
    totals[node] == amounts[node] + children_sum(totals, parents, node)
  }
}

// So each total counts everything under it once.
pub proof fn total_is_subtree_sum(totals: [Int], amounts: [Int], parents: [Int], top: Int) {
  require are_totals(totals, amounts, parents), 0 <= top < totals.size
  claim totals[top] == subtree_sum(amounts, parents, top)

  passed_down(totals, amounts, parents, top, totals.size)
  sum_differs_at(
    range_list(0, totals.size),
    top,
    node => if is_under(parents, node, top) { totals[node] } else { 0 },
    child => if is_child_under(parents, child, top, totals.size) { totals[child] } else { 0 },
  )
}

// Its parent is under `top`, and is one of the first `count` nodes.
spec fn is_child_under(parents: [Int], child: Int, top: Int, count: Int) -> Bool {
  has_parent(parents, child) and parents[child] < count and is_under(parents, parents[child], top)
}

// What the first `count` nodes under `top` don't keep is what their children get.
proof fn passed_down(totals: [Int], amounts: [Int], parents: [Int], top: Int, count: Int) {
  require are_totals(totals, amounts, parents), 0 <= count <= totals.size
  decreases count
  claim range_list(0, count)
      .sum(node => if is_under(parents, node, top) { totals[node] } else { 0 })
    == subtree_sum(amounts[..count], parents, top) + range_list(0, totals.size).sum(child => {
      if is_child_under(parents, child, top, count) { totals[child] } else { 0 }
    })

  if count > 0 {
    passed_down(totals, amounts, parents, top, count - 1)
    prove totals[count - 1] == amounts[count - 1] + children_sum(totals, parents, count - 1)
    prove subtree_sum(amounts[..count], parents, top)
      == subtree_sum(amounts[..count - 1], parents, top)
        + if is_under(parents, count - 1, top) { amounts[count - 1] } else { 0 }
  }
}

// One more node only adds to its own parent's children.
pub proof fn one_more_child(amounts: [Int], amount: Int, parents: [Int], node: Int) {
  claim children_sum(amounts + [amount], parents, node)
    == children_sum(amounts, parents, node)
      + if has_parent(parents, amounts.size) and parents[amounts.size] == node { amount } else { 0 }
}
