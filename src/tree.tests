import ./helpers { nodes_for, path, span }

fn tree(owners: [Str]) -> List<Node> { nodes_for(owners.map(owner => span(owner, 0, 1))) }

test "an activity comes just before those nested in it" {
  nodes = tree(["b", "a-z", "a/y/k", "a/x", "b", "b/x"])
  expect nodes.map(node => node.path.join("/")) == ["a", "a/x", "a/y", "a/y/k", "a-z", "b", "b/x"]
  expect nodes.map(node => node.parent) == [none, 0, 0, 2, none, none, 5]
  expect number_of(nodes, path("a/y")) == 2
}

test "a name may have any characters in it" {
  nodes = tree_of([["a/b"], ["a", "b"], [""]])
  expect nodes.map(node => node.path) == [[""], ["a"], ["a", "b"], ["a/b"]]
}

test "every owner is found, under the right parent" (spans: List<Span>) {
  named = spans.filter(each => not each.owner.is_empty())
  nodes = nodes_for(named)
  for each in named {
    node = nodes[number_of(nodes, each.owner)]
    above = if node.parent is some(parent) { nodes[parent].path } else { List<Text>() }
    expect above == each.owner[..each.owner.size - 1]
  }
}
