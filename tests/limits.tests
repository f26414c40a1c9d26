// The limits in README.md that can move a whole charge, worked out by hand.

import usageshare { Bill, Costs, Machine, Reading, Span, attribute_with }
import ../src/helpers { by_the_minute, minute, own, peaks, quarter_hour, reading, span }

fn team_job(weight: Int, end: Int) -> Span { span("team/job", 0, end, weight) }

test "a parent's default weight takes the peak off its children" {
  spans = [team_job(32, 10 * minute), span("other", 10 * minute, 15 * minute, 2)]
  expect own(by_the_minute(spans), "team/job").peak == 9000
  expect own(by_the_minute(spans + [span("team", 0, 10 * minute)]), "other").peak == 9000
}

test "a parent's default weight hides its children's work from a machine" {
  machine = Machine { capacity: 8, resting_draw: 0, full_draw: 3600 }
  job = team_job(8, 15 * minute)
  expect own(attribute_with(machine, 1m, quarter_hour(), [job]), "team/job").usage == 900

  capped = attribute_with(machine, 1m, quarter_hour(), [job, span("team", 0, 15 * minute)])
  expect own(capped, "team/job").usage == 112
  expect capped.idle.usage == 788 and capped.unexplained == 788
}

test "short jobs count for nothing toward the peak, unless a parent's span covers them" {
  jobs = List.filled_by(20, at => span("ci/{at + 1}", at * 30, at * 30 + 30, 32))
  spans = jobs + [span("monitor", 10 * minute, 15 * minute)]
  apart = by_the_minute(spans)
  covered = by_the_minute(spans + [span("ci", 0, 10 * minute, 32)])
  expect own(apart, "monitor") == Costs { usage: 300, peak: 9000 }
  expect own(covered, "monitor") == Costs { usage: 300 } and own(covered, "ci") == Costs {}
  for number in 1..=20 {
    expect own(apart, "ci/{number}") == Costs { usage: 30 }
    expect own(covered, "ci/{number}") == Costs { usage: 30, peak: 450 }
  }
}

test "a span that's given twice counts twice" {
  (train, b) = (span("train", 0, 10 * minute, 32), span("b", 10 * minute, 15 * minute, 20))
  (once, twice) = (by_the_minute([train, b]), by_the_minute([train, b, b]))
  expect peaks(once) == [0, 9000] and peaks(twice) == [9000, 0]
  for either in [once, twice] {
    expect own(either, "train").usage == 600 and own(either, "b").usage == 300
  }
}

test "a millisecond in a reading's time can choose the peak" {
  quarter = 15 * minute
  spans = [
    span("train", 0, quarter, 32),
    span("small", quarter, 2 * quarter),
    span("train", 2 * quarter, 3 * quarter, 32),
  ]

  var readings = List.filled_by(3, at => reading(at * quarter, (at + 1) * quarter, 900))
  on_time = attribute_with(none, 1m, Bill { readings, peak_charge: 9000 }, spans)
  readings[1].end -= 1ms
  readings[2].start -= 1ms
  early = attribute_with(none, 1m, Bill { readings, peak_charge: 9000 }, spans)
  expect peaks(on_time) == [0, 9000] and peaks(early) == [9000, 0]
  for either in [on_time, early] {
    expect own(either, "train").usage == 1800 and own(either, "small").usage == 900
  }
}

test "a very short reading can choose the peak" {
  readings = quarter_hour().readings + [reading(15 * minute, 15 * minute + 1, 2)]
  spans = [span("train", 0, 15 * minute, 32), span("probe", 15 * minute, 15 * minute + 1)]
  expect peaks(attribute_with(none, 1m, Bill { ..quarter_hour(), readings }, spans)) == [9000, 0]
}

test "work in a gap between readings bears nothing" {
  hour = 60 * minute
  readings = [reading(0, hour, 100), reading(23 * hour, 24 * hour, 100)]
  bill = Bill { readings, standing_charge: 2400, peak_charge: 9000 }
  spans = [span("big", hour, 23 * hour, 32), span("monitor", 0, 24 * hour)]
  report = attribute_with(none, 1m, bill, spans)
  expect own(report, "big") == Costs {}
  expect own(report, "monitor") == Costs { usage: 200, standing: 2400, peak: 9000 }
}
