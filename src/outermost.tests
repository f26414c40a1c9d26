import ./bill { Span }
import ./helpers { span }
import ./timeline { changes_of }
import ./tree { owners_of, tree_of }

// Returns each second at which somebody's weight changes, and how far the total rises then.
fn rises(spans: [Span]) -> List<(Int, i128)> {
  nodes = tree_of(owners_of(spans))
  total_of(changes_of(spans, nodes), nodes).map(step => (step.at.seconds(), step.rise))
}

test "a hand-over is one step, whoever sorts first" {
  expect rises([span("b", 0, 5, 2), span(each("a", "c"), 5, 9, 3)]) == [(0, 2), (5, 1), (9, -3)]
}

test "a parent's weight takes the place of all that's inside it, at any depth" {
  spans = [span("a/x/k", 0, 9, 4), span("a/y", 1, 5, 3), span("a", 3, 7, 2)]
  expect rises(spans) == [(0, 4), (1, 3), (3, -5), (5, 0), (7, 2), (9, -4)]
}

expect rises([]).is_empty()
