import ./src/helpers { own, path, reading, span }

fn total(report: Report, name: Str) -> Costs {
  report.activity(path(name))?.total else panic("no {name}")
}

fn sample() -> Report {
  bill = Bill {
    readings: [reading(0, 60, 120), reading(60, 120, 480)],
    standing_charge: 120,
    peak_charge: 200,
  }

  attribute(bill, [span("build", 30, 120, 3), span("build/link", 90, 120), span("backup", 60, 90)])
}

test "a bill is divided among activities, parents and idle time" {
  report = sample()
  expect report.metered == Costs { usage: 600, standing: 120, peak: 200 }
  expect report.idle == Costs { usage: 60, standing: 30, peak: 0 }
  expect own(report, "backup") == Costs { usage: 60, standing: 8, peak: 50 }
  expect own(report, "build") == Costs { usage: 400, standing: 72, peak: 150 }
  expect own(report, "build/link") == Costs { usage: 80, standing: 10, peak: 0 }
  expect total(report, "build") == Costs { usage: 480, standing: 82, peak: 150 }
  expect report.activity([each("a", "bu", "link", "z")]) is none
}

fn usage_lines(lines: [Line]) -> List<Text> {
  lines.map(line => {
    "#{line.slice} {line.start.seconds()}..{line.end.seconds()} {line.own.usage} of {line.total.usage}"
  })
}

test "a statement lists the slices behind a figure" {
  report = sample()
  expect usage_lines(report.statement(["build"]) else [])
    == ["#1 30..60 60 of 60", "#2 60..90 180 of 180", "#3 90..120 160 of 240"]
  expect usage_lines(report.statement(["build", "link"]) else []) == ["#3 90..120 80 of 80"]
  expect usage_lines(report.statement(["backup"]) else []) == ["#2 60..90 60 of 60"]
  expect usage_lines(report.idle_statement()) == ["#0 0..30 60 of 60"]
  expect report.statement(["link"]) is none
}

test "a parent's statement has one line for each slice that anything in it ran in" {
  spans = [span("team/a/x", 0, 4), span("team/b", 2, 6), span("c", 0, 10)]
  report = attribute(Bill { readings: [reading(0, 10, 30)] }, spans)
  expect usage_lines(report.statement(["team"]) else [])
    == ["#0 0..2 0 of 3", "#1 2..4 0 of 4", "#2 4..6 0 of 3"]
}

test "a parent with no spans only adds up its children" {
  spans = [span("team/a", 0, 10), span("team/b", 0, 10), span("c", 0, 10)]
  report = attribute(Bill { readings: [reading(0, 10, 90)] }, spans)
  expect own(report, "team") == Costs {} and total(report, "team") == Costs { usage: 60 }
}

test "an activity that ran outside the metered time is listed, and bears nothing" {
  bill = Bill { readings: [reading(0, 10, 7)], standing_charge: 3, peak_charge: 5 }
  report = attribute(bill, [span("early", -5, 0), span("late", 10, 20)])
  expect total(report, "early") == Costs {} and total(report, "late") == Costs {}
  expect report.idle == Costs { usage: 7, standing: 3, peak: 5 }
}

test "an empty bill gives an empty report" {
  report = attribute(Bill { readings: [] }, [])
  expect report.metered == Costs {} and report.activities.is_empty() and report.slices.is_empty()
}

test "the odd cent of many small readings doesn't always fall on one job" {
  readings = List.filled_by(300, at => reading(at, at + 1, 1))
  report = attribute(Bill { readings }, [span("a", 0, 300), span("b", 0, 300), span("c", 0, 300)])
  expect report.activities.map(activity => activity.own.usage) == [100, 100, 100]
}

test "a credit goes to those who were running when it was earned" {
  bill = Bill { readings: [reading(0, 10, 50), reading(10, 20, -30)] }
  report = attribute(bill, [span("a", 0, 15), span("b", 10, 20)])
  expect own(report, "a").usage == 43 and own(report, "b").usage == -23
}

test "the largest costs, times and weights don't overflow" {
  most = Int.max_value()
  start = Moment.checked_from_micros(-(1 << 59)) else panic("that's the first moment")
  end = Moment.checked_from_micros(1 << 59) else panic("that's the last moment")
  cost = each(most, -most)
  readings = [Reading { start, end, used: each(most, Int.min_value()), cost }]
  heavy = Span { owner: ["a"], start, end, weight: most }
  spans = [heavy, heavy, heavy, Span { ..heavy, owner: ["b"], start: Moment.epoch() }]
  report = attribute(Bill { readings }, spans)
  expect report.metered.sum() == cost
  expect own(report, "b").usage == cost.sign() * (1 << 60)
}

test "bad input is refused" {
  good = Bill { readings: [reading(0, 10, 1)] }
  expect attribute(Bill { readings: good.readings + good.readings }, []) fails :readings_overlap(
    0,
    1,
  )
  expect attribute(Bill { ..good, peak_charge: Int.max_value() }, []) fails :costs_too_large
  expect attribute(good, [span("a", 2, 1)]) fails :span_runs_backward(0)
}

test "of several faults, the readings' is reported, then the charges', then the spans'" {
  bad_spans = [each(span("a", 2, 1), span("a", 0, 1, -1), Span { ..span("a", 0, 1), owner: [] })]
  too_dear = Bill { readings: [reading(0, 10, 1)], peak_charge: Int.max_value() }
  timeless = Bill { ..too_dear, readings: too_dear.readings + [reading(20, 20, 1)] }
  overlapping = Bill { ..too_dear, readings: too_dear.readings + [reading(5, 15, 1)] }
  unmetered = Bill { readings: [], standing_charge: 1 }
  expect attribute(timeless, bad_spans) fails :reading_without_time(1)
  expect attribute(overlapping, bad_spans) fails :readings_overlap(0, 1)
  expect attribute(too_dear, bad_spans) fails :costs_too_large
  expect attribute(unmetered, bad_spans) fails :charge_without_readings
}

test "where the meter only ran backward, the peak is where it did so slowest" {
  bill = Bill { readings: [reading(0, 10, -20), reading(10, 40, -30)], peak_charge: 9 }
  report = attribute(bill, [span("a", 0, 10), span("b", 10, 40)])
  expect own(report, "a").peak == 0 and own(report, "b").peak == 9
}

test "names are compared and sorted byte for byte" {
  names: List<Text> = ["", "Z", "a", "a ", "e\u{301}", "z", "\u{e9}", "\u{ff5e}", "\u{1f600}"]
  spans = names.reversed().map(name => span(name, 0, 1))
  report = attribute(Bill { readings: [reading(0, 1, 9)] }, spans)
  expect report.activities.map(activity => activity.path[0]) == names
  expect names.all(name => own(report, name).usage == 1)
}

test "an odd unit that ties goes to the idle share, then a parent, then the first path" {
  bill = Bill { readings: [reading(0, 2, 1)] }
  expect attribute(bill, [span("a", 0, 1)]).idle.usage == 1
  expect own(attribute(bill, [span("a", 0, 2), span("a/x", 0, 1)]), "a").usage == 1
  expect own(attribute(bill, [span("b", 0, 2), span("a", 0, 2)]), "a").usage == 1
}

test "thirds don't tie, since the last of them has the odd billionth" {
  spans = [span("a", 0, 1), span("b", 0, 1), span("c", 0, 1)]
  report = attribute(Bill { readings: [reading(0, 1, 100)] }, spans)
  expect report.activities.map(activity => activity.own.usage) == [33, 33, 34]
}

test "a credit's odd unit goes to the one who would have paid it" {
  refund = Bill { readings: [reading(0, 2, -101)] }
  report = attribute(refund, [span("b", 0, 2), span("a", 0, 2)])
  expect own(report, "a").usage == -51 and own(report, "b").usage == -50
  expect attribute(refund, [span("a", 0, 1)]).idle.usage == -51
  expect own(attribute(refund, [span("a", 0, 2), span("a/x", 0, 1)]), "a").usage == -51
}
