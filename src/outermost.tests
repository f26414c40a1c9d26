import ./bill { Span }
import ./helpers { changes_for, nodes_for, rises, span }

fn total(spans: [Span]) -> List<Step> { total_of(changes_for(spans), nodes_for(spans)) }

test "a hand-over is one step, whoever sorts first" {
  expect rises(total([span("b", 0, 5, 2), span(each("a", "c"), 5, 9, 3)]))
    == [(0, 2), (5, 1), (9, -3)]
}

test "a parent's weight takes the place of all that's inside it, at any depth" {
  spans = [span("a/x/k", 0, 9, 4), span("a/y", 1, 5, 3), span("a", 3, 7, 2)]
  expect rises(total(spans)) == [(0, 4), (1, 3), (3, -5), (5, 0), (7, 2), (9, -4)]
}

expect total([]).is_empty()
