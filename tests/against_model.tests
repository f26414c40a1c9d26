// Compares the package with the slow model, on generated bills.

import usageshare { Bill, Charge, Line, Machine, Report, Span, attribute_on, attribute_with }
import ./fractions { Fraction, fraction }
import ./model { model_own, model_total, parts_of, peak_ticks, ticks_of }
import ./wide_worlds { wide_machine, wide_shortest_span, wide_world }
import ./worlds { World }

// A figure is the exact amount rounded up or down, and its lines match that to a millionth.
fn expect_matches(figure: Int, lines: i128, exact: Fraction) {
  expect fraction(figure).distance_to(exact).is_below(fraction(999_999_999, 1_000_000_000))
  expect fraction(lines, 1_000_000_000).distance_to(exact).is_below(fraction(1, 1_000_000))
}

fn own_sum(lines: [Line], charge: Charge) -> i128 {
  lines.sum(line => line.own.of(charge).billionths)
}

fn expect_figures_match(machine: Machine?, bill: Bill, spans: [Span], shortest: Duration = 0s) {
  report = attribute_with(machine, shortest, bill, spans)
  ticks = ticks_of(bill, spans, shortest)
  expect spans.all(span => report.activity(span.owner) is not none)
  for charge in Charge.all {
    amounts = model_own(machine, bill, ticks, charge)
    idle = amounts.get(List<Text>()) else fraction(0)
    expect_matches(report.idle.of(charge), own_sum(report.idle_statement(), charge), idle)
    for activity in report.activities {
      lines = report.statement(activity.path) else panic("every activity has a statement")
      own = amounts.get(activity.path) else fraction(0)
      expect_matches(activity.own.of(charge), own_sum(lines, charge), own)
      in_lines = lines.sum(line => line.total.of(charge).billionths)
      expect_matches(activity.total.of(charge), in_lines, model_total(amounts, activity.path))
    }
  }
}

fn expect_slices_match(machine: Machine?, bill: Bill, spans: [Span], shortest: Duration = 0s) {
  report = attribute_with(machine, shortest, bill, spans)
  ticks = ticks_of(bill, spans, shortest)
  peak = peak_ticks(ticks).map(tick => tick.start)
  expect report.slices.sum(slice => slice.end.micros() - slice.start.micros())
    == ticks.sum(tick => tick.micros())

  for tick in ticks {
    [slice] = report.slices.filter(each => each.start < tick.end and tick.start < each.end) else {
      panic("it's in no slice, or in several")
    }

    expect slice.start <= tick.start and tick.end <= slice.end
    expect bill.readings[slice.reading] == tick.reading
    expect slice.is_peak == peak.has(tick.start)
    expect slice.shares.map(share => (report.activities[share.activity].path, share.weight))
      == tick.scene.weights()
  }

  // Time is only cut where the reading or somebody's weight changes.
  states = report.slices.map(slice => {
    (slice.reading, slice.shares.map(share => (share.activity, share.weight)))
  })

  for at in 1..states.size { expect states[at - 1] != states[at] }
}

// Each slice's usage and idle part match to a few billionths, and the idle statement has just the
// slices that it should.
fn expect_idle_parts_match(machine: Machine, bill: Bill, spans: [Span]) {
  report = attribute_on(machine, bill, spans)
  ticks = ticks_of(bill, spans)
  lines = report.idle_statement()
  for at, slice in report.slices {
    inside = ticks.filter(tick => slice.start <= tick.start < slice.end)
    var cost = fraction(0), idle = fraction(0)
    for tick in inside {
      due = tick.usage_on(machine, ticks)
      (cost, idle) = (cost.plus(due.cost), idle.plus(due.cost.minus(due.borne)))
    }

    expect_close(slice.costs.usage.billionths, cost)
    expect_close(slice.idle().usage.billionths, idle)
    if inside[0].fill(machine) == fraction(1) { expect slice.idle().standing.billionths == 0 }
    has_line = slice.is_idle() or Charge.all.any(charge => slice.idle().of(charge).billionths != 0)
    expect lines.filter(line => line.slice == at).map(line => (line.own, line.total))
      == List.filled(if has_line { 1 } else { 0 }, (slice.idle(), slice.idle()))
  }

  var unexplained = fraction(0)
  for reading in bill.readings {
    unexplained = unexplained.plus(parts_of(reading, ticks, machine).unexplained)
  }

  expect_unexplained_matches(report, bill, unexplained)
}

// It's the nearest unit, or the idle usage if that's smaller and the readings have just one sign.
fn expect_unexplained_matches(report: Report, bill: Bill, exact: Fraction) {
  is_nearest = fraction(report.unexplained).distance_to(exact).is_below(fraction(501, 1000))
  if bill.readings.any(each => each.cost > 0) and bill.readings.any(each => each.cost < 0) {
    expect is_nearest
    return
  }

  idle = report.idle.usage
  rounds_larger =
    fraction(idle.abs()).plus(fraction(499, 1000)).is_below(exact.distance_to(fraction(0)))
  expect min(idle, 0) <= report.unexplained <= max(idle, 0)
  expect is_nearest or (rounds_larger and report.unexplained == idle)
}

// An amount that should be 0 is exactly that.
fn expect_close(billionths: i128, exact: Fraction) {
  if exact == fraction(0) { expect billionths == 0 }
  expect fraction(billionths)
    .distance_to(exact.times(fraction(1_000_000_000)))
    .is_below(fraction(5))
}

test "every figure, and the lines behind it, match the model" (world: World) {
  expect_figures_match(none, world.bill(), world.spans())
}

test "each metered moment is in one slice, which has those who were running" (world: World) {
  expect_slices_match(none, world.bill(), world.spans())
}

test "the figures match the model for odd times, amounts and names" (seed: u64) {
  (bill, spans) = wide_world(seed)
  expect_figures_match(none, bill, spans)
}

test "the slices match the model for odd times, amounts and names" (seed: u64) {
  (bill, spans) = wide_world(seed)
  expect_slices_match(none, bill, spans)
}

test "with a machine, the figures, slices and idle parts match the model" (world: World) {
  expect_figures_match(world.machine(), world.bill(), world.spans())
  expect_slices_match(world.machine(), world.bill(), world.spans())
  expect_idle_parts_match(world.machine(), world.bill(), world.spans())
}

test "with a machine, the figures match the model for odd times, amounts and names" (seed: u64) {
  (bill, spans) = wide_world(seed)
  expect_figures_match(wide_machine(seed, bill), bill, spans)
}

test "with a machine, the slices match the model for odd times, amounts and names" (seed: u64) {
  (bill, spans) = wide_world(seed)
  machine = wide_machine(seed, bill)
  expect_slices_match(machine, bill, spans)
  expect_idle_parts_match(machine, bill, spans)
}

test "with a shortest span, the figures and slices match the model" (world: World) {
  machine: Machine? = if each(false, true) { world.machine() } else { none }
  expect_figures_match(machine, world.bill(), world.spans(), world.shortest_span())
  expect_slices_match(machine, world.bill(), world.spans(), world.shortest_span())
}

test "with a shortest span, they match for spans that are often alike" (world: World) {
  expect_figures_match(none, world.bill(), world.alike_spans(), world.shortest_span())
  expect_slices_match(none, world.bill(), world.alike_spans(), world.shortest_span())
}

test "with a shortest span, they match for odd times, amounts and names" (seed: u64) {
  (bill, spans) = wide_world(seed)
  shortest = wide_shortest_span(seed, spans)
  expect_figures_match(none, bill, spans, shortest)
  expect_slices_match(none, bill, spans, shortest)
}
