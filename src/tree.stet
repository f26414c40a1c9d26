// Numbers the activities. Sorting their paths puts each one just before all that's nested in it,
// and doesn't depend on the order of the spans.

import ./bill { Span }

pub data Node { path: List<Text>, parent: Size? }

pub spec fn has_parents_first(nodes: [Node]) -> Bool {
  every at, node in nodes {
    if node.parent is some(parent) { parent < at }
  }
}

// Returns each owner once, in order.
pub fn owners_of(spans: [Span]) -> List<List<Text>> {
  var owners = spans.map(span => span.owner)
  owners.sort()
  owners.dedup()
  owners
}

// Returns a node for each owner and for each of its parents, even one that has no span.
pub fn tree_of(owners: [List<Text>]) -> List<Node> {
  claim has_parents_first(result)

  var paths = List<List<Text>>()
  for owner in owners {
    for depth in 1..=owner.size { paths.push(copy owner[..depth]) }
  }

  paths.sort()
  paths.dedup()
  var nodes = List<Node>()
  for path in paths {
    parent: Size? = if path.size > 1 { number_of(nodes, path[..path.size - 1]) } else { none }
    nodes.push(Node { path, parent })
  }

  nodes
}

// Returns the position of a path that's known to be in the tree.
pub fn number_of(nodes: [Node], path: [Text]) -> Size {
  claim result < nodes.size and nodes[result].path == path

  at = nodes.partition_point(node => node.path[..] < path)
  if at == nodes.size or nodes[at].path != path { panic("the tree has every owner and parent") }
  at
}
