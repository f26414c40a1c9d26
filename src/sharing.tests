import ./helpers { path }
import ./tree { number_of, tree_of }

fn members(weights: [(Str, Int)]) -> List<Member> {
  nodes = tree_of(weights.map(((name, _)) => path(name)))
  running =
    weights.map(((name, weight)) => Running { activity: number_of(nodes, path(name)), weight })
  nest(running, nodes)
}

fn shares_of_120(weights: [(Str, Int)]) -> List<i128> { divide(120, members(weights)) }

test "activities share by weight" {
  expect shares_of_120([("a", 1), ("b", 2), ("c", 3)]) == [20, 40, 60]
}

test "a nested activity takes its weight out of its parent's" {
  expect shares_of_120([("a", 4), ("a/x", 1), ("b", 4)]) == [45, 15, 60]
  expect shares_of_120([("a", 1), ("a/x", 1), ("b", 1)]) == [0, 60, 60]
  expect shares_of_120([("a", 4), ("a/x", 2), ("a/x/k", 1), ("a/y", 1)]) == [30, 30, 30, 30]
}

test "children that outweigh their parent divide its share, and no more" {
  expect shares_of_120([("a", 1), ("a/x", 10), ("a/y", 20), ("b", 1)]) == [0, 20, 40, 60]
}

test "a parent that isn't running is passed over" {
  expect shares_of_120([("a/x", 1), ("a/y", 1), ("b", 1)]) == [40, 40, 40]
  expect shares_of_120([("a", 2), ("a/x/k", 1), ("b", 2)]) == [30, 30, 60]
}

test "a name that starts like another isn't nested in it" {
  expect shares_of_120([("a", 1), ("ab", 1)]) == [60, 60]
}

test "the load leaves out nested weight" {
  expect load(members([("a", 4), ("a/x", 9), ("b/y", 2)])) == 6
}
