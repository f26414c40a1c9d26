import ./helpers { second, span }

fn lasting(spans: [Span]) -> List<Span> { without_bursts(spans, 60s) }

test "a span that's shorter than the shortest is a burst, and one of just that length isn't" {
  minute = span("a", 0, 60)
  expect lasting([minute]) == [minute]
  expect lasting([Span { ..minute, end: minute.end - 1us }, span("b", 5, 5)]).is_empty()
}

test "spans that adjoin are measured together, in any order" {
  expect lasting([span("a", 40, 60, 3), span("a", 0, 20, 3), span("a", 20, 40, 3)])
    == [span("a", 0, 60, 3)]
}

test "spans aren't joined across a gap, or to another weight or owner" {
  after_gap = Span { ..span("a", 40, 80), start: second(40) + 1us }
  next = each(after_gap, span("a", 40, 80, 2), span("b", 40, 80), span("a/x", 40, 80))
  expect lasting([span("a", 0, 40), next]).is_empty()
}

test "a burst inside its owner's longer span is still a burst" {
  start = each(0, 100, 290)
  expect lasting([span("a", 0, 300), span("a", start, start + 10, each(1, 2))])
    == [span("a", 0, 300)]
}

test "equal spans each count" {
  twice = List.filled(2, span("a", 0, 60))
  expect lasting(twice) == twice
}

// Cutting either pair at 300 gives the same three spans, so they can't have different answers.
test "spans of one kind that overlap are read as one inside the other" {
  expect lasting([span("a", 0, 310), span("a", 300, 540)]) == [span("a", 0, 540)]
  expect lasting([span("a", 0, 540), span("a", 300, 310)]) == [span("a", 0, 540)]
}

expect lasting([]).is_empty()

test "spans that don't touch one of their kind are bursts just by their own length" (
  drawn: List<(Bool, Bool, u8, u8)>,
) {
  var spans = List<Span>()
  for (is_nested, is_heavy, start, length) in drawn {
    next = span(
      if is_nested { "a/x" } else { "a" },
      start,
      Int(start) + length % 100,
      if is_heavy { 2 } else { 1 },
    )
    touches = spans.any(other => {
      kind_of(other) == kind_of(next) and other.start <= next.end and next.start <= other.end
    })

    if not touches { spans.push(next) }
  }

  long = spans.filter(span => span.end - span.start >= 60s)
  expect lasting(spans).size == long.size and long.all(span => lasting(spans).has(span))
}
