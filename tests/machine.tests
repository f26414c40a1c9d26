// Bills with a machine, worked out by hand.

import usageshare {
  Bill, Costs, Line, Machine, MachineProblem, Problem, Reading, Report, Span, attribute,
  attribute_on,
}
import ../src/helpers { box, own, second, span }

const hour = 3600

fn hours(start: Int, end: Int, used: Int, cost: Int) -> Reading {
  Reading { start: second(start * hour), end: second(end * hour), used, cost }
}

fn one_hour(used: Int, cost: Int) -> Bill { Bill { readings: [hours(0, 1, used, cost)] } }

fn all_hour(owner: Str, weight: Int) -> Span { span(owner, 0, hour, weight) }

fn usage_of(lines: [Line]) -> List<Text> { lines.map(line => "{line.own.usage}") }

fn slice_usage(report: Report) -> List<Text> { report.slices.map(slice => "{slice.costs.usage}") }

test "a monitor that never stops doesn't bear the quiet night" {
  readings = [hours(0, 8, 8000, 8000), hours(8, 24, 4480, 4480)]
  bill = Bill { readings, standing_charge: 2400 }
  spans = [span("train", 0, 8 * hour, 9), span("monitor", 0, 24 * hour)]
  report = attribute_on(box, bill, spans)
  expect own(report, "train") == Costs { usage: 7200, standing: 720 }
  expect own(report, "monitor") == Costs { usage: 2400, standing: 240 }
  expect report.idle == Costs { usage: 2880, standing: 1440 } and report.unexplained == 0
  expect report.idle_statement().map(line => (line.start, line.end))
    == [(second(8 * hour), second(24 * hour))]

  plain = attribute(bill, spans)
  expect own(plain, "train") == Costs { usage: 7200, standing: 720 }
  expect own(plain, "monitor") == Costs { usage: 5280, standing: 1680 }
  expect plain.idle == Costs {} and plain.unexplained == 0
}

test "a big job bears more than a small one that ran as long" {
  spans = [span("big", 0, hour / 2, 9), span("small", hour / 2, hour)]
  report = attribute_on(box, one_hour(500, 1000), spans)
  expect own(report, "big") == Costs { usage: 720 } and own(report, "small") == Costs { usage: 80 }
  expect report.idle == Costs { usage: 200 } and report.unexplained == 0
  expect slice_usage(report) == ["740", "260"]
  expect usage_of(report.idle_statement()) == ["20", "180"]
  expect report.slices.map(slice => "{slice.idle().usage}") == ["20", "180"]
}

test "what ran unrecorded is unexplained, and idle" {
  report = attribute_on(box, one_hour(900, 900), [span("job", 0, 6 * 60, 5)])
  expect own(report, "job") == Costs { usage: 50 }
  expect report.idle == Costs { usage: 850 } and report.unexplained == 660
  expect slice_usage(report) == ["126", "774"]
  expect usage_of(report.idle_statement()) == ["76", "774"]
}

test "below the resting draw, all of a cost or a credit is resting" {
  readings = [hours(0, 1, 100, 100), hours(1, 2, 0, 40), hours(2, 3, -50, -20)]
  report = attribute_on(box, Bill { readings }, [span("job", 0, 3 * hour, 5)])
  expect usage_of(report.statement(["job"]) else []) == ["50", "20", "-10"]
  expect own(report, "job") == Costs { usage: 60 }
  expect report.idle == Costs { usage: 60 } and report.unexplained == 0
}

test "an overfull machine is only full" {
  bill = Bill { ..one_hour(1200, 1200), standing_charge: 120, peak_charge: 600 }
  report = attribute_on(box, bill, [all_hour("a", 15), all_hour("a/step", 5), all_hour("b", 5)])
  expect own(report, "a") == Costs { usage: 500, standing: 60, peak: 300 }
  expect own(report, each("a/step", "b")) == Costs { usage: 250, standing: 30, peak: 150 }
  expect report.idle == Costs { usage: 200 } and report.unexplained == 200
}

test "nested weight doesn't fill the machine" {
  spans = [all_hour("build", 2), all_hour("build/x", 4), all_hour("build/y", 4)]
  report = attribute_on(box, one_hour(360, 360), spans)
  expect own(report, each("build/x", "build/y")) == Costs { usage: 100 }
  expect own(report, "build") == Costs {}
  expect report.idle == Costs { usage: 160 } and report.unexplained == 0
}

test "a tie goes to the idle share, and the peak to those present, in a bill or its refund" {
  sign = each(1, -1)
  bill = Bill { ..one_hour(200, 101 * sign), peak_charge: 70 * sign }
  report = attribute_on(box, bill, [all_hour("job", 5)])
  expect own(report, "job") == Costs { usage: 50 * sign, peak: 70 * sign }
  expect report.idle == Costs { usage: 51 * sign }
}

// Resting and working cost are 22 2/3 and 45 1/3 here, and the jobs bear just 51 of those.
test "a tie between jobs goes to the first path, even if the cost is split in thirds" {
  machine = Machine { capacity: 8, resting_draw: 100, full_draw: 900 }
  report = attribute_on(machine, one_hour(300, 68), [all_hour("b", 1), all_hour("a", 1)])
  expect own(report, "a").usage == 26 and own(report, "b").usage == 25 and report.idle.usage == 17
}

test "weight beyond the capacity still decides where the peak is" {
  spans = [span("a", 0, hour / 2, 10), span("b", hour / 2, hour, 11)]
  report = attribute_on(box, Bill { ..one_hour(1000, 0), peak_charge: 70 }, spans)
  expect own(report, "a").peak == 0 and own(report, "b").peak == 70
}

test "the idle statement has a line where nobody ran, or any charge is partly idle" {
  spans = [span("a", 0, 1200, 10), span("b", 1200, 2400, 5)]
  free = attribute_on(box, one_hour(300, 0), spans)
  expect free.idle_statement().map(line => line.slice) == [2]
  offset = attribute_on(box, Bill { ..one_hour(0, 60), standing_charge: -60 }, spans)
  expect offset.idle_statement().map(line => line.slice) == [1, 2]
}

test "the unexplained cost is rounded once, to the nearest unit" {
  sign = each(1, -1)
  thirds = List.filled_by(300, at => hours(at, at + 1, 300, sign))
  expect attribute_on(box, Bill { readings: thirds }, []).unexplained == 100 * sign
  expect attribute_on(box, one_hour(400, sign), []).unexplained == sign
}

test "no more is unexplained than is idle, in a bill or its refund" {
  sign = each(1, -1)
  report = attribute_on(box, one_hour(1400, 100 * sign), [all_hour("a", 5), all_hour("b", 5)])
  expect own(report, each("a", "b")) == Costs { usage: 36 * sign }
  expect report.idle == Costs { usage: 28 * sign } and report.unexplained == 28 * sign
}

test "where a credit cancels a cost, more can be unexplained than is idle" {
  report =
    attribute_on(box, Bill { readings: [hours(0, 1, 1000, 100), hours(1, 2, 200, -100)] }, [])
  expect report.idle == Costs {} and report.unexplained == 80
}

fn with_next_hour_at(cost: Int) -> Report {
  bill = Bill { readings: [hours(0, 1, 1400, 100), hours(1, 2, 200, cost)] }
  attribute_on(box, bill, [all_hour("a", 5), all_hour("b", 5)])
}

test "a free reading is neither a cost nor a credit" {
  (free, credited) = (with_next_hour_at(0), with_next_hour_at(-1))
  expect free.idle.usage == 28 and free.unexplained == 28
  expect credited.idle.usage == 27 and credited.unexplained == 29
  for either in [free, credited] { expect own(either, each("a", "b")) == Costs { usage: 36 } }
}

test "what's borne of a reading is rounded toward zero, but a slice's part may be rounded up" {
  thirds = [span("a", 0, 1200, 10), span("b", 1200, 2400, 10), span("c", 2400, hour, 10)]
  expect slice_usage(attribute_on(box, one_hour(1000, 1), thirds))
    == ["0.333333333", "0.333333333", "0.333333334"]

  report = attribute_on(Machine { ..box, capacity: 3 }, one_hour(200, 1), [all_hour("a", 2)])
  expect usage_of(report.statement(["a"]) else []) == ["0.666666666"]
}

// An hour that uses and costs 1,000, read every so many minutes by a meter that counts in steps.
fn metered_in(step: Int, minutes: Int) -> Bill {
  shown = List.filled_by(61, minute => minute * 1000 / 60 / step * step)
  var readings = List<Reading>()
  for start in 0..60 by minutes {
    end = min(start + minutes, 60)
    used = shown[end] - shown[start]
    readings.push(Reading { start: second(start * 60), end: second(end * 60), used, cost: used })
  }

  Bill { readings }
}

fn unexplained_when_full(bill: Bill) -> Int {
  attribute_on(box, bill, [all_hour("job", 10)]).unexplained
}

test "a coarse or late meter leaves real work unexplained, until its readings are merged" {
  expect [1, 15, 60].map(minutes => unexplained_when_full(metered_in(10, minutes))) == [133, 0, 0]
  expect [1, 15, 60].map(minutes => unexplained_when_full(metered_in(100, minutes)))
    == [833, 100, 0]

  job = [span("job", 0, 2 * hour, 10)]
  late = Bill { readings: [hours(0, 1, 0, 0), hours(1, 2, 2000, 2000)] }
  expect attribute_on(box, late, job).unexplained == 1000
  expect attribute_on(box, Bill { readings: [hours(0, 2, 2000, 2000)] }, job).unexplained == 0
}

test "a meter's steps leave at most one step unexplained in each reading" (size: u8, length: u8) {
  step = 1 + Int(size)
  bill = metered_in(step, 1 + length % 60)
  expect unexplained_when_full(bill) <= step * bill.readings.size
}

test "a machine's faults come after the bill's, and before the spans'" {
  bill = one_hour(5, 7)
  spans = [each(all_hour("job", 1), Span { ..all_hour("job", 1), owner: [] })]
  bad = Machine { ..box, capacity: each(0, 1_000_000_001), resting_draw: each(200, -1) }
  expect attribute_on(bad, bill, spans) fails MachineProblem(:capacity_out_of_range)
  expect attribute_on(Machine { ..box, resting_draw: -1 }, bill, spans) fails MachineProblem(
    :negative_resting_draw
  )
  expect attribute_on(Machine { ..box, full_draw: 199 }, bill, spans) fails MachineProblem(
    :full_draw_below_resting
  )
  expect attribute_on(bad, Bill { readings: [] }, []) fails MachineProblem(:capacity_out_of_range)

  overlapping = Bill { readings: bill.readings + bill.readings }
  too_dear = Bill { ..bill, peak_charge: Int.max_value() }
  expect attribute_on(bad, overlapping, spans) fails Problem(:readings_overlap(0, 1))
  expect attribute_on(bad, too_dear, spans) fails Problem(:costs_too_large)
  expect attribute_on(box, bill, [span("job", 2, 1)]) fails Problem(:span_runs_backward(0))
}

test "a machine that draws nothing explains nothing, whoever ran" {
  machine = Machine { capacity: 1_000_000_000, resting_draw: 0, full_draw: 0 }
  spans = [all_hour("job", each(0, 1, 1_000_000_000, Int.max_value()))]
  report = attribute_on(machine, one_hour(5, 7), spans)
  expect report.idle == Costs { usage: 7 } and report.unexplained == 7
}
