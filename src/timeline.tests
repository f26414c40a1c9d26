import ./helpers { changes_for, second, span }

fn steps(spans: [Span]) -> List<(Int, Size, i128)> {
  changes_for(spans).map(change => (change.at.seconds(), change.activity, change.rise))
}

test "a span raises its owner's weight, and then lowers it" {
  expect steps([span("b", 0, 9, 2), span("a", 4, 9)])
    == [(0, 1, 2), (4, 0, 1), (9, 0, -1), (9, 1, -2)]
}

test "adjoining spans only leave a change if their weights differ" {
  expect steps([span("a", 4, 9, 2), span("a", 0, 4, 2)]) == [(0, 0, 2), (9, 0, -2)]
  expect steps([span("a", 4, 9, 3), span("a", 0, 4, 2)]) == [(0, 0, 2), (4, 0, 1), (9, 0, -3)]
}

test "an empty or weightless span leaves no change" {
  expect steps([span("a", 4, 4), span("b", 0, 9, 0)]).is_empty()
}

test "a sweep knows who is running, and adds up one owner's spans" {
  all = changes_for([span("b", 0, 9, 2), span("a", 4, 6), span("b", 5, 7, 3)])
  var sweep = Sweep.new(all)
  expect sweep.advance_to(second(-1)).is_empty() and sweep.next_change() == second(0)
  expect sweep.advance_to(second(5))
    == [Running { activity: 0, weight: 1 }, Running { activity: 1, weight: 5 }]
  expect sweep.next_change() == second(6)
  expect sweep.advance_to(second(9)).is_empty() and sweep.next_change() is none
}
