// Bills with a shortest span, worked out by hand.

import usageshare {
  Bill, Costs, Machine, MachineProblem, NegativeShortestSpan, Problem, Report, Span, attribute,
  attribute_on, attribute_with,
}
import ../src/helpers {
  box, by_the_minute, minute, own, peaks, quarter_hour, reading, second, span,
}

fn marks(report: Report) -> List<Bool> { report.slices.map(slice => slice.is_peak) }

fn train() -> Span { span("train", 0, 14 * minute, 32) }

fn probe() -> Span { span("probe", 14 * minute, 14 * minute + 1, 33) }

test "a probe doesn't take the peak from the job before it" {
  report = by_the_minute([train(), probe()])
  expect own(report, "train") == Costs { usage: 840, peak: 9000 }
  expect own(report, "probe") == Costs { usage: 1 } and report.idle == Costs { usage: 59 }
  expect marks(report) == [true, false, false]
}

test "with a shortest span of zero, or none, the probe bears the peak" {
  report = attribute_with(none, 0s, quarter_hour(), [train(), probe()])
  expect own(report, "train") == Costs { usage: 840 }
  expect own(report, "probe") == Costs { usage: 1, peak: 9000 }
  expect report.idle == Costs { usage: 59 }
  expect report == attribute(quarter_hour(), [train(), probe()])
}

fn with_probe_until(end: Moment) -> Report {
  short = Span { owner: ["probe"], start: second(5 * minute), end, weight: 10 }
  by_the_minute([span("train", 0, 15 * minute, 30), short])
}

test "a short span during the peak bears its part" {
  report = with_probe_until(second(5 * minute + 40))
  expect marks(report) == [true, true, true] and peaks(report) == [100, 8900]
}

test "a span that's just long enough counts" {
  report = with_probe_until(second(6 * minute))
  expect marks(report) == [false, true, false] and peaks(report) == [2250, 6750]
  expect peaks(with_probe_until(second(6 * minute) - 1us)) == [150, 8850]
}

test "a span's unmetered time counts toward its length" {
  report = by_the_minute([train(), span("late", 14 * minute + 50, 20 * minute, 33)])
  expect own(report, "late").peak == 9000 and own(report, "train").peak == 0
}

test "if only short spans ran, they share the peak by their length" {
  report = by_the_minute([span("a", 0, 10, 8), span("b", minute, minute + 20)])
  expect peaks(report) == [3000, 6000] and report.idle.peak == 0
  expect by_the_minute([]).idle.peak == 9000
}

test "the meter comes first, even if only a short span ran" {
  readings = quarter_hour().readings + [reading(15 * minute, 30 * minute, 1000)]
  spans = [span("train", 0, 15 * minute, 30), span("probe", 20 * minute, 20 * minute + 1)]
  report = attribute_with(none, 1m, Bill { ..quarter_hour(), readings }, spans)
  expect own(report, "probe").peak == 9000 and own(report, "train").peak == 0
}

test "what's nested in a short span counts as it would alone, and the short span fills the machine" {
  machine = Machine { capacity: 16, resting_draw: 0, full_draw: 7200 }
  spans = [
    span("team", 0, 30, 16),
    span("team/job", 0, 10 * minute, 8),
    span("other", 10 * minute, 15 * minute, 4),
  ]

  report = attribute_with(machine, 1m, quarter_hour(), spans)
  plain = attribute_on(machine, quarter_hour(), spans)
  expect marks(report) == [true, true, false] and peaks(report) == [0, 225, 8775]
  expect peaks(plain) == [0, 4500, 4500]
  for either in [report, plain] {
    expect either.activities.map(activity => activity.own.usage) == [150, 30, 600]
    expect either.idle.usage == 120 and either.unexplained == 120
  }
}

test "a negative shortest span is refused after the machine's faults, and before the spans'" {
  bill = each(quarter_hour(), Bill { readings: [] })
  spans = [each(train(), Span { ..train(), owner: [] })]
  expect attribute_with(none, -1us, bill, spans) fails NegativeShortestSpan(_)
  expect attribute_with(box, -1us, bill, spans) fails NegativeShortestSpan(_)
  expect attribute_with(Machine { ..box, capacity: 0 }, -1us, bill, spans) fails MachineProblem(
    :capacity_out_of_range
  )
  expect attribute_with(box, -1us, Bill { readings: [], peak_charge: 1 }, spans) fails Problem(
    :charge_without_readings
  )
}

expect "{NegativeShortestSpan {}}" == "the shortest span is negative"

test "a job that's recorded in short spans still bears the peak" {
  halves = List.filled_by(28, at => span("train", at * 30, at * 30 + 30, 32))
  others = [probe(), span("small", 14 * minute, 15 * minute)]
  report = by_the_minute(halves + others)
  expect own(report, "train").peak == 9000 and report == by_the_minute([train()] + others)
}

test "a job's own short span with more weight counts for as much as it sustained before" {
  report = by_the_minute([train(), Span { ..probe(), owner: ["train"] }])
  expect marks(report) == [true, true, false]
}

test "the shortest span may be all the time that there is" {
  start = Moment.checked_from_micros(-(1 << 59)) else panic("that's the first moment")
  end = Moment.checked_from_micros(1 << 59) else panic("that's the last moment")
  all_time = Span { owner: ["a", "x"], start, end, weight: Int.max_value() }
  spans = [all_time, all_time, Span { ..all_time, owner: ["b"], end: second(1) }]
  expect marks(attribute_with(none, end - start, quarter_hour(), spans)) == [true, true]
  expect marks(attribute_with(none, 1m, quarter_hour(), spans)) == [true, false]
}

// It runs unbroken until 12:00, recorded every 15 seconds with weights of 30, 31, 32, 30 and so on.
fn sampled_train() -> List<Span> {
  List.filled_by(48, at => span("train", at * 15, at * 15 + 15, 30 + at % 3))
}

test "a sampled job bears the peak" {
  report = by_the_minute(sampled_train() + [span("monitor", 13 * minute, 15 * minute)])
  expect marks(report) == List.filled(48, true) + [false, false]
  expect own(report, "train") == Costs { usage: 720, peak: 9000 }
  expect own(report, "monitor") == Costs { usage: 120 } and report.idle == Costs { usage: 60 }
}

fn with_steady(weight: Int) -> Report {
  by_the_minute(sampled_train() + [span("steady", 12 * minute, 15 * minute, weight)])
}

test "only as much of a sampled job's weight counts as it sustained throughout" {
  expect peaks(with_steady(31)) == [9000, 0]
  expect marks(with_steady(30)) == List.filled(49, true) and peaks(with_steady(30)) == [1800, 7200]
}

test "a weight counts however its spans are written, but not across a gap" {
  others = [span("x", 0, 40, 1), span("x", 0, 40, 2), span("y", 5 * minute, 6 * minute, 2)]
  last = span("x", 40, 80, 3)
  report = by_the_minute(others + [last])
  expect peaks(report) == [9000, 0] and report == by_the_minute([span("x", 0, 80, 3), others[2]])
  expect peaks(by_the_minute(others + [Span { ..last, start: last.start + 1us }])) == [0, 9000]
}

test "a microsecond's hand-over doesn't take the peak" {
  a = Span { ..span("a", 13 * minute, 14 * minute, 17), end: second(14 * minute) + 1us }
  spans = [span("train", 0, 13 * minute, 32), a, span("b", 14 * minute, 15 * minute, 17)]
  report = by_the_minute(spans)
  expect marks(report) == [true, false, false, false] and peaks(report) == [0, 0, 9000]
  expect peaks(attribute(quarter_hour(), spans)) == [4500, 4500, 0]
}

fn with_overlap(first: Str, next: Str, overlap: Duration) -> Report {
  by_the_minute([
    Span { ..span(first, 0, 5 * minute, 20), end: second(5 * minute) + overlap },
    span(next, 5 * minute, 9 * minute, 20),
    span("train", 9 * minute, 15 * minute, 32),
  ])
}

test "an overlap counts if it's just long enough, whether or not it has one owner" {
  expect peaks(with_overlap("ci/1", "ci/2", 1m)) == [0, 4500, 4500, 0]
  expect peaks(with_overlap("ci/1", "ci/2", 1m - 1us)) == [0, 0, 0, 9000]
  expect peaks(with_overlap("ci", "ci", 1m)) == [9000, 0]
  expect peaks(with_overlap("ci", "ci", 1m - 1us)) == [0, 9000]
}

test "samples with gaps between them count for nothing" {
  samples = sampled_train().map(sample => Span { ..sample, end: sample.end - 1us })
  expect peaks(by_the_minute(samples + [span("monitor", 13 * minute, 15 * minute)])) == [9000, 0]
}

test "a long job counts however little of it is metered" {
  late = Span { ..span("late", 15 * minute, 75 * minute, 33), start: second(15 * minute) - 1us }
  expect peaks(by_the_minute([train(), late])) == [9000, 0]
}

test "a brief overlap ties with the time around it" {
  spans = [span("a", 0, 5 * minute + 30, 20), span("b", 5 * minute, 15 * minute, 20)]
  report = by_the_minute(spans)
  expect marks(report) == [true, true, true] and peaks(report) == [3150, 5850]
}
