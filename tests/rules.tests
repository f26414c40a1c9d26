// The rules in NOTES.md, and other changes to the input that should do nobody any harm.

import random
import usageshare {
  Bill, Charge, Costs, Machine, PreciseCosts, Reading, Report, Span, attribute, attribute_on,
  attribute_with,
}
import ../src/helpers { second }
import ./fractions { fraction }
import ./wide_worlds { wide_machine, wide_shortest_span, wide_world }
import ./worlds { World }

// A test that calls this runs once each way.
fn with_or_without(machine: Machine) -> Machine? {
  if each(false, true) { machine } else { none }
}

data Options { machine: Machine?, shortest: Duration }

// A test that calls this runs four times: with both of these, with each alone, and with neither.
fn each_way(machine: Machine, shortest: Duration) -> Options {
  Options { machine: with_or_without(machine), shortest: each(0s, shortest) }
}

fn Options.attribute(self, bill: Bill, spans: [Span]) -> Report {
  attribute_with(@machine, @shortest, bill, spans)
}

test "attributed and idle amounts add up to the bill" (world: World) {
  options = each_way(world.machine(), world.shortest_span())
  bill = world.bill()
  report = options.attribute(bill, world.spans())
  usage = bill.readings.sum(reading => reading.cost)
  expect report.metered == Costs { usage, standing: bill.standing_charge, peak: bill.peak_charge }
  outermost = report.activities.filter(activity => activity.parent is none)
  for charge in Charge.all {
    attributed = report.metered.of(charge) - report.idle.of(charge)
    expect report.activities.sum(activity => activity.own.of(charge)) == attributed
    expect outermost.sum(activity => activity.total.of(charge)) == attributed
    for at, parent in report.activities {
      children = report.activities.filter(activity => activity.parent == at)
      below = children.sum(child => child.total.of(charge))
      expect parent.total.of(charge) == parent.own.of(charge) + below
    }
  }
}

test "without a machine, a slice is idle only if nobody ran, and then wholly" (world: World) {
  for slice in attribute(world.bill(), world.spans()).slices {
    expect slice.idle() == if slice.shares.is_empty() { slice.costs } else { PreciseCosts {} }
  }
}

test "an activity bears no usage from readings that it didn't run in" (world: World) {
  options = each_way(world.machine(), world.shortest_span())
  spans = world.spans()
  for span in spans {
    mine = spans.filter(other => other.owner == span.owner)
    var bill = world.bill()
    for edit reading in bill.readings {
      if mine.any(each => each.start < reading.end and reading.start < each.end) {
        reading.cost = 0
      }
    }

    expect options.attribute(bill, spans).activity(span.owner)?.own.usage == 0
  }
}

test "cutting a span anywhere changes nothing" (world: World, part: u8) {
  options = each_way(world.machine(), world.shortest_span())
  spans = each(world.spans(), world.alike_spans())
  whole = options.attribute(world.bill(), spans)
  for at, span in spans {
    middle = span.start + (span.end - span.start) * part / 255
    var cut = copy spans
    cut[at].end = middle
    cut.push(Span { ..span, start: middle })
    expect options.attribute(world.bill(), cut) == whole
  }
}

// No World has a span that ends later.
const last_second = 26

fn weight_in(at: Int, spans: [Span]) -> Int {
  spans.sum(span => if span.start <= second(at) < span.end { span.weight } else { 0 })
}

// Writes each owner's weight again, a second at a time, in parts of random sizes.
fn rewritten(spans: [Span], seed: u64) -> List<Span> {
  var rng = random.new(seed), parts = List<Span>()
  for owner in Set.of(spans.map(span => span.owner)) {
    mine = spans.filter(span => span.owner == owner)
    for at in 0..last_second {
      (start, end) = (second(at), second(at + 1))
      weight = weight_in(at, mine)
      part = rng.below(weight + 1)
      parts.extend([part, weight - part].map(each => Span { owner, start, end, weight: each }))
    }
  }

  parts
}

test "only each owner's weight at each moment matters" (world: World, seed: u64) {
  options = each_way(world.machine(), world.shortest_span())
  spans = each(world.spans(), world.alike_spans())
  expect options.attribute(world.bill(), rewritten(spans, seed))
    == options.attribute(world.bill(), spans)
}

// Returns the least weight that the spans have in any second of this stretch.
fn sustained_from(start: Int, shortest: Duration, spans: [Span]) -> Int {
  weights = List.filled_by(shortest.seconds(), at => weight_in(start + at, spans))
  weights.min() else panic("a stretch takes some time")
}

// Nobody is nested here, and there's one reading, so that the weights alone decide.
test "the peak is never a time when less was sustained than one job sustained" (world: World) {
  shortest = world.shortest_span()
  spans = world.spans().map(span => Span { ..span, owner: [span.owner.join("/")] })
  bill = Bill { readings: [helpers.reading(0, last_second, 1)] }
  report = attribute_with(none, shortest, bill, spans)
  for slice in report.slices.filter(each => each.is_peak) {
    now = slice.start.seconds()
    around = List.filled_by(shortest.seconds(), back => sustained_from(now - back, shortest, spans))
    for job in report.activities {
      its_own = spans.filter(span => span.owner == job.path)
      for start in 0..last_second {
        expect sustained_from(start, shortest, its_own) <= (around.max() else 0)
      }
    }
  }
}

test "the order of the input changes no figure" (world: World) {
  options = each_way(world.machine(), world.shortest_span())
  bill = world.bill()
  report = options.attribute(bill, world.spans())
  backward = Bill { ..bill, readings: bill.readings.reversed() }
  reversed = options.attribute(backward, world.spans().reversed())
  expect reversed.activities == report.activities and reversed.idle == report.idle
}

test "describing a step of a span changes no outermost total" (world: World, weight: u8) {
  options = each_way(world.machine(), world.shortest_span())
  spans = world.spans()
  plain = options.attribute(world.bill(), spans)
  for span in spans.filter(each => each.weight > 0) {
    step = Span { ..span, owner: span.owner + ["step"], weight }
    detailed = options.attribute(world.bill(), spans + [step])
    for activity in plain.activities.filter(each => each.parent is none) {
      total = detailed.activity(activity.path)?.total else panic("it still has its spans")

      // The step may add a boundary, which can tip the rounding.
      expect Charge.all.all(charge => (total.of(charge) - activity.total.of(charge)).abs() <= 1)
    }
  }
}

fn figures(report: Report, charges: [Charge] = Charge.all) -> List<Int> {
  costs = [report.idle] + report.activities.flat_map(activity => [activity.own, activity.total])
  costs.flat_map(each => charges.map(charge => each.of(charge))) + [report.unexplained]
}

fn expect_refund_cancels(options: Options, bill: Bill, spans: [Span]) {
  refund = Bill {
    readings: bill.readings.map(reading => Reading { ..reading, cost: -reading.cost }),
    standing_charge: -bill.standing_charge,
    peak_charge: -bill.peak_charge,
  }

  expect figures(options.attribute(refund, spans))
    == figures(options.attribute(bill, spans)).map(paid => -paid)
}

test "refunding a bill gives everyone back just what they paid" (world: World) {
  options = each_way(world.machine(), world.shortest_span())
  expect_refund_cancels(options, world.bill(), world.spans())
}

test "a refund cancels a bill with odd times, amounts and names" (seed: u64) {
  (bill, spans) = wide_world(seed)
  options = each_way(wide_machine(seed, bill), wide_shortest_span(seed, spans))
  expect_refund_cancels(options, bill, spans)
}

// Each reading is billed alone, so that an activity's figure is for just that reading.
fn expect_full_draw_is_limit(machine: Machine, bill: Bill, spans: [Span]) {
  for reading in bill.readings.filter(each => each.used > 0) {
    price = fraction(reading.cost.abs(), reading.used)
    for activity in attribute_on(machine, Bill { readings: [reading] }, spans).activities {
      var limit = fraction(1)  // This allows for rounding.
      for span in spans.filter(each => each.owner == activity.path) {
        micros = min(span.end, reading.end).micros() - max(span.start, reading.start).micros()
        hourly = fraction(span.weight, machine.capacity).times(fraction(machine.full_draw))
        limit = limit.plus(hourly.times(fraction(max(micros, 0), 3_600_000_000)).times(price))
      }

      expect fraction(activity.own.usage.abs()).is_below(limit)
    }
  }
}

test "nobody bears more than their weight's part of the full draw" (world: World) {
  expect_full_draw_is_limit(world.machine(), world.bill(), world.spans())
}

test "the full draw is the limit for odd times, amounts and names" (seed: u64) {
  (bill, spans) = wide_world(seed)
  expect_full_draw_is_limit(wide_machine(seed, bill), bill, spans)
}

// The cost is small and the machine is full, so that rounding matters and little is idle.
test "what's unexplained is part of the idle usage" (world: World, used: u8, cost: i8) {
  bill = Bill { readings: [Reading { start: second(0), end: second(1), used, cost }] }
  spans = world.spans().map(span => Span { ..span, start: second(0), end: second(1) })
  report = attribute_on(Machine { ..world.machine(), capacity: 1 }, bill, spans)
  expect min(report.idle.usage, 0) <= report.unexplained <= max(report.idle.usage, 0)
}

test "a machine doesn't move the peak charge" (world: World) {
  shortest = each(0s, world.shortest_span())
  plain = attribute_with(none, shortest, world.bill(), world.spans())
  report = attribute_with(world.machine(), shortest, world.bill(), world.spans())
  expect report.activities.map(each => each.own.peak) == plain.activities.map(each => each.own.peak)
  expect report.idle.peak == plain.idle.peak
}

fn expect_only_peak_moves(machine: Machine?, shortest: Duration, bill: Bill, spans: [Span]) {
  plain = attribute_on(machine, bill, spans)
  report = attribute_with(machine, shortest, bill, spans)
  expect figures(report, [:usage, :standing]) == figures(plain, [:usage, :standing])
  expect report.slices.map(
    slice => (slice.start, slice.end, slice.costs.usage, slice.costs.standing)
  ) == plain.slices.map(slice => (slice.start, slice.end, slice.costs.usage, slice.costs.standing))
}

test "a shortest span changes no usage, standing charge or unexplained cost" (world: World) {
  machine = with_or_without(world.machine())
  expect_only_peak_moves(machine, world.shortest_span(), world.bill(), world.spans())
}

test "a shortest span only moves the peak for odd times, amounts and names" (seed: u64) {
  (bill, spans) = wide_world(seed)
  machine = with_or_without(wide_machine(seed, bill))
  expect_only_peak_moves(machine, wide_shortest_span(seed, spans), bill, spans)
}

test "if anyone ran in a fastest reading, none of the peak charge is idle" (world: World) {
  bill = world.bill()
  fastest = bill.readings.filter(reading => {
    bill.readings.all(other => other.used * reading.micros() <= reading.used * other.micros())
  })

  anyone_ran = world.spans().any(span => {
    span.weight > 0 and fastest.any(each => max(span.start, each.start) < min(span.end, each.end))
  })

  shortest = each(0s, world.shortest_span(), 1h)
  report = attribute_with(with_or_without(world.machine()), shortest, bill, world.spans())
  expect report.idle.peak == if anyone_ran { 0 } else { bill.peak_charge }
}

test "a shortest span that every weight lasts for changes nothing" (world: World) {
  spans = each(world.spans(), world.alike_spans())
  expect attribute_with(none, 1s, world.bill(), spans) == attribute(world.bill(), spans)
}

test "any input at all is attributed or refused" (
  bill: Bill,
  spans: List<Span>,
  machine: Machine,
  shortest: Duration,
) {
  report = each_way(machine, shortest).attribute(bill, spans) catch _ { return }
  expect report.activities.sum(activity => i128(activity.own.sum())) + report.idle.sum()
    == report.metered.sum()
}
