import ./helpers { reading, span }

test "readings may come in any order, and leave gaps" {
  ordered = in_time_order([reading(30, 40, 1), reading(0, 10, 2), reading(10, 20, 3)])
  expect ordered.map(each => (each.position, each.reading.cost)) == [(1, 2), (2, 3), (0, 1)]
}

test "a reading has to take some time" {
  expect in_time_order([reading(0, 1, 1), reading(5, each(4, 5), 1)]) fails :reading_without_time(1)
}

test "readings can't overlap" {
  other = each(reading(0, 10, 1), reading(2, 3, 1), reading(9, 11, 1))
  expect in_time_order([reading(20, 30, 1), reading(0, 10, 1), other]) fails :readings_overlap(1, 2)
}

test "a span may be empty or weightless, but not nonsense" {
  good = span("a", 0, 1)
  expect check_spans([good, span("a", 3, 3), span("a", 0, 1, 0)]) succeeds
  expect check_spans([good, Span { ..good, owner: [] }]) fails :span_without_owner(1)
  expect check_spans([good, span("a", 3, 2)]) fails :span_runs_backward(1)
  expect check_spans([good, span("a", 0, 1, -1)]) fails :negative_weight(1)
}

test "a charge needs a reading" {
  expect check_charges(Bill { readings: [] }) succeeds
  expect check_charges(Bill { readings: [], standing_charge: 1 }) fails :charge_without_readings
  expect check_charges(Bill { readings: [], peak_charge: -1 }) fails :charge_without_readings
}

test "costs have to fit in an Int, whatever their signs" {
  full = Bill { readings: [reading(0, 1, Int.max_value() - 1), reading(1, 2, -1)] }
  expect check_charges(full) succeeds
  expect check_charges(Bill { ..full, standing_charge: each(1, -1) }) fails :costs_too_large
  expect check_charges(Bill { ..full, peak_charge: each(1, -1) }) fails :costs_too_large
  expect check_charges(Bill { readings: [reading(0, 1, Int.min_value())] }) fails :costs_too_large
}

fn message(problem: Problem) -> Text { "{problem}" }

test message {
  :reading_without_time(2) => "reading 2 doesn't end after it starts"
  :readings_overlap(1, 4)  => "readings 1 and 4 overlap"
  :charge_without_readings => "there's a standing or peak charge, but no reading to put it on"
  :costs_too_large         => "the costs, ignoring their signs, add up to more than an Int holds"
  :span_without_owner(0)   => "span 0 has no owner"
  :span_runs_backward(3)   => "span 3 ends before it starts"
  :negative_weight(5)      => "span 5 has a negative weight"
}
