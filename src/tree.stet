// Numbers the activities. Sorting their paths puts each one just before all that's nested in it,
// and doesn't depend on the order of the spans.

part lemmas/tree

import ./bill { Span }

pub data Node { path: List<Text>, parent: Size? }

pub spec fn is_sorted_by_path(nodes: [Node]) -> Bool {
  every j in 0..nodes.size {
    every i in 0..j { nodes[i].path < nodes[j].path }
  }
}

// Each node's parent is an earlier one, with the same path but for its last name. Only a path of
// one name has none.
pub spec fn has_right_parents(nodes: [Node]) -> Bool {
  every at, node in nodes {
    node.path.size > 0
      and if node.parent is some(parent) {
        parent < at and nodes[parent].path == node.path[..node.path.size - 1]
      } else {
        node.path.size == 1
      }
  }
}

pub spec fn is_well_formed(nodes: [Node]) -> Bool {
  is_sorted_by_path(nodes) and has_right_parents(nodes)
}

// The activity `inner` is `outer`, or is nested in it at any depth.
pub spec fn is_within(nodes: [Node], inner: Int, outer: Int) -> Bool {
  0 <= inner < nodes.size
    and 0 <= outer < nodes.size
    and nodes[outer].path.is_prefix_of(nodes[inner].path)
}

pub spec fn has_owners(nodes: [Node], spans: [Span]) -> Bool {
  every span in spans { nodes.any(node => node.path == span.owner) }
}

// Every owner has a node, and every node is an owner or has one nested in it.
pub spec fn is_tree_for(nodes: [Node], spans: [Span]) -> Bool {
  has_owners(nodes, spans)
    and every node in nodes { spans.any(span => node.path.is_prefix_of(span.owner)) }
}

// Returns each owner once, in order.
pub fn owners_of(spans: [Span]) -> List<List<Text>> {
  claim never panics
  claim result.strictly_sorted((a, b) => a < b)
  claim every owner in result { spans.any(span => span.owner == owner) }
  claim every span in spans { result.has(span.owner) }

  once_each(spans.map(span => span.owner))
}

fn once_each(take paths: List<List<Text>>) -> List<List<Text>> {
  claim result.strictly_sorted((a, b) => a < b)
  claim every path in result { (old paths).has(path) }
  claim every path in old paths { result.has(path) }

  paths.sort()
  prove every j in 0..paths.size {
    every i in 0..j { not paths[j] < paths[i] }
  }

  paths.dedup()
  prove every j in 0..paths.size {
    every i in 0..j { not paths[j] < paths[i] }
  }

  prove every j in 0..paths.size {
    every i in 0..j { paths[i] < paths[j] }
  } by {
    prove paths[j - 1] < paths[j] and not paths[j - 1] < paths[i]
  }

  paths
}

// Returns a node for each owner and for each of its parents, even one that has no span.
pub fn tree_of(owners: [List<Text>]) -> List<Node> {
  claim never panics
  claim is_well_formed(result)
  claim every owner in owners { owner.is_empty() or result.any(node => node.path == owner) }
  claim every node in result { owners.any(owner => node.path.is_prefix_of(owner)) }

  paths = once_each(prefixes_of(owners))
  var nodes = List<Node>()
  for at, path in paths {
    invariant nodes.size == at and every i, node in nodes { node.path == paths[i] }

    prove if path.size > 1 { nodes.any(node => node.path == path[..path.size - 1]) } by {
      prove paths.has(path[..path.size - 1])
      prove path[..path.size - 1] < path
    }

    parent: Size? = if path.size > 1 { number_of(nodes, path[..path.size - 1]) } else { none }
    nodes.push(Node { path, parent })
  }

  nodes
}

// Returns each owner and all of its parents, at least once.
fn prefixes_of(owners: [List<Text>]) -> List<List<Text>> {
  claim every owner in owners { owner.is_empty() or result.has(owner) }
  claim every path in result {
    path.size > 0 and owners.any(owner => path.is_prefix_of(owner))
  }

  claim every path in result { path.size == 1 or result.has(path[..path.size - 1]) }

  var paths = List<List<Text>>()
  for at, owner in owners {
    invariant if at > 0 {
      every depth in 1..=owners[at - 1].size { paths.has(owners[at - 1][..depth]) }
    }

    // Skipping the parents that the last owner added keeps deep nesting from filling the memory.
    known = if at == 0 { 0 } else { owner.common_prefix(owners[at - 1]).size }

    for last in known..owner.size {
      invariant every depth in 1..=last { paths.has(owner[..depth]) }

      paths.push(copy owner[..last + 1])
    }
  }

  paths
}

// The `require` shows even a quick check, such as an importer's, that a climb up the tree ends.
pub fn parent_of(node: Node, position: Size) -> Size? {
  require (node.parent else -1) < position

  node.parent
}

// Returns the position of a path that's known to be in the tree.
pub fn number_of(nodes: [Node], path: [Text]) -> Size {
  proved require is_sorted_by_path(nodes) and nodes.any(node => node.path == path)
  claim result < nodes.size and nodes[result].path == path

  nodes.partition_point(node => node.path[..] < path)
}
