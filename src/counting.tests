import ./helpers { changes_for, nodes_for, rises, span }

fn counted_rises(spans: [Span]) -> List<(Int, i128)> {
  rises(counted_steps(changes_for(spans), nodes_for(spans), 60s))
}

test "a weight that's sustained for the shortest span counts, and a shorter or empty one doesn't" {
  expect counted_rises([span("a", 0, 60)]) == [(0, 1), (60, -1)]
  minute = span("a", 0, 60)
  expect counted_rises([Span { ..minute, end: minute.end - 1us }, span("b", 5, 5)]).is_empty()
}

test "an owner's spans that adjoin count together, in any order and whatever they weigh" {
  spans = [span("a", 40, 60, 3), span("a", 0, 20, 3), span("a", 20, 40, each(3, 4))]
  expect counted_rises(spans) == [(0, 3), (60, -3)]
}

test "short spans don't count together across a gap, or with another owner's" {
  after_gap = Span { ..span("a", 40, 80), start: span("a", 0, 40).end + 1us }
  next = each(after_gap, span("b", 40, 80), span("a/x", 40, 80))
  expect counted_rises([span("a", 0, 40), next]).is_empty()
}

test "a short span adds nothing to its owner's longer span" {
  start = each(0, 100, 290)
  expect counted_rises([span("a", 0, 300), span("a", start, start + 10, each(1, 2))])
    == [(0, 1), (300, -1)]
}

test "equal spans each count" {
  expect counted_rises(List.filled(2, span("a", 0, 60))) == [(0, 2), (60, -2)]
}

test "a brief overlap doesn't count, whether or not it has one owner" {
  expect counted_rises([span("a", 0, 310), span(each("a", "b"), 300, 540)]) == [(0, 1), (540, -1)]
  expect counted_rises([span("a", 0, 540), span("a", 300, 310)]) == [(0, 1), (540, -1)]
}

test "a parent is passed over while nothing of its own counts" {
  job = span("team/job", 0, 300, 8)
  expect counted_rises([job, span("team", 100, 159)]) == [(0, 8), (300, -8)]
  expect counted_rises([job, span("team", 100, 160)]) == [(0, 8), (100, -7), (160, 7), (300, -8)]
}

expect counted_rises([]).is_empty()
