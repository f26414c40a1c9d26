// Numbers the activities. Sorting their paths puts each one just before all that's nested in it,
// and doesn't depend on the order of the spans.

import ./bill { Span }

pub data Node { path: List<Text>, parent: Size? }

pub spec fn has_parents_first(nodes: [Node]) -> Bool {
  every at, node in nodes {
    if node.parent is some(parent) { parent < at }
  }
}

pub spec fn has_distinct_paths(nodes: [Node]) -> Bool {
  every j in 0..nodes.size {
    every i in 0..j { nodes[i].path != nodes[j].path }
  }
}

// Returns each owner once, in order.
pub fn owners_of(spans: [Span]) -> List<List<Text>> {
  claim result.strictly_sorted((a, b) => a < b)
  claim every owner in result { spans.any(span => span.owner == owner) }
  claim every span in spans { result.has(span.owner) }

  once_each(spans.map(span => span.owner))
}

fn once_each(take paths: List<List<Text>>) -> List<List<Text>> {
  claim result.strictly_sorted((a, b) => a < b)
  claim every path in result { (old paths).has(path) }
  claim every path in old paths { result.has(path) }

  paths.sort()
  prove every j in 0..paths.size {
    every i in 0..j { not paths[j] < paths[i] }
  }

  paths.dedup()
  prove every j in 0..paths.size {
    every i in 0..j { not paths[j] < paths[i] }
  }

  prove every j in 0..paths.size {
    every i in 0..j { paths[i] < paths[j] }
  } by {
    prove paths[j - 1] < paths[j] and not paths[j - 1] < paths[i]
  }

  paths
}

// Returns a node for each owner and for each of its parents, even one that has no span.
pub fn tree_of(owners: [List<Text>]) -> List<Node> {
  claim has_parents_first(result) and has_distinct_paths(result)

  var paths = List<List<Text>>()
  for at, owner in owners {
    // Skipping the parents that the last owner added keeps deep nesting from filling the memory.
    known = if at == 0 { 0 } else { owner.common_prefix(owners[at - 1]).size }
    for depth in known + 1..=owner.size { paths.push(copy owner[..depth]) }
  }

  paths = once_each(paths)
  var nodes = List<Node>()

  for at, path in paths {
    invariant nodes.size == at and every i, node in nodes { node.path == paths[i] }

    parent: Size? = if path.size > 1 { number_of(nodes, path[..path.size - 1]) } else { none }
    nodes.push(Node { path, parent })
  }

  nodes
}

// Returns the position of a path that's known to be in the tree.
pub fn number_of(nodes: [Node], path: [Text]) -> Size {
  claim result < nodes.size and nodes[result].path == path

  at = nodes.partition_point(node => node.path[..] < path)
  if at == nodes.size or nodes[at].path != path { panic("the tree has every owner and parent") }
  at
}
