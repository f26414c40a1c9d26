// Compares the package with a slow model, which cuts time at every moment that the input names,
// works in exact fractions, and calls none of the package's code.

import usageshare {
  Bill, Charge, Line, Machine, Reading, Report, Span, attribute_on, attribute_with,
}
import ./fractions { Fraction, fraction }
import ./wide_worlds { wide_machine, wide_shortest_span, wide_world }
import ./worlds { World }

// The spans at one moment. The empty path stands for the resource itself.
data Scene { spans: List<Span>, running: List<List<Text>> }

fn scene_at(spans: [Span], now: Moment) -> Scene {
  present = spans.filter(span => span.start <= now < span.end and span.weight > 0)
  Scene { spans: present, running: Set.of(present.map(span => span.owner)).keys() }
}

fn Scene.weight(self, who: [Text]) -> i128 {
  @spans.filter(span => span.owner == who).sum(span => i128(span.weight))
}

// Returns the nearest parent that's running.
fn Scene.outer(self, who: [Text]) -> List<Text> {
  var above = copy who[..who.size - 1]
  while not above.is_empty() and @weight(above) == 0 { _ = above.pop() }
  above
}

fn Scene.inner_weight(self, who: [Text]) -> i128 {
  @running.filter(other => @outer(other) == who).sum(other => @weight(other))
}

// The fraction of this moment that a running activity bears, along with those inside it.
fn Scene.gross(self, who: [Text]) -> Fraction {
  if who.is_empty() { return fraction(1) }
  outer = @outer(who)
  @gross(outer).times(fraction(@weight(who), max(@weight(outer), @inner_weight(outer))))
}

fn Scene.net(self, who: [Text]) -> Fraction {
  var left = @gross(who)
  for other in @running {
    if @outer(other) == who { left = left.minus(@gross(other)) }
  }

  left
}

// Each weight lasts from one of the moments to the next. Returns how much of each counts, by trying
// every stretch that's long enough.
fn counted(weights: [i128], moments: [Moment], shortest: Duration) -> List<i128> {
  var counts = List.filled(weights.size, i128(0))
  for first in 0..weights.size {
    for end in first + 1..=weights.size {
      if moments[end] - moments[first] < shortest { continue }
      sustained = weights[first..end].min() else panic("it has the first")
      for edit count in counts[first..end] { count = max(count, sustained) }
    }
  }

  counts
}

// Returns how much weight counts in all, from each of the moments to the next.
fn counted_loads(spans: [Span], moments: [Moment], shortest: Duration) -> List<i128> {
  scenes = moments.first_items(max(moments.size - 1, 0)).map(now => scene_at(spans, now))
  owners = Set.of(spans.map(span => span.owner)).keys()
  own = owners.map(who => counted(scenes.map(scene => scene.weight(who)), moments, shortest))
  totals = List.filled_by(scenes.size, now => {
    var counting = List<List<Text>>(), total = i128(0)
    for at, who in owners {
      if own[at][now] > 0 { counting.push(who) }
    }

    for at, who in owners {
      if not counting.any(outer => outer != who and who.starts_with(outer)) {
        total += own[at][now]
      }
    }

    total
  })

  counted(totals, moments, shortest)
}

fn Scene.weights(self) -> List<(List<Text>, i128)> {
  @running.sorted().map(who => (who, @weight(who)))
}

// The metered time between two moments that the input names, with none in between.
data Tick { start: Moment, end: Moment, reading: Reading, scene: Scene, counted_load: i128 }

fn Tick.micros(self) -> Int { @end.micros() - @start.micros() }

fn Tick.per_micro(self, amount: Int) -> Fraction {
  fraction(amount, @reading.end.micros() - @reading.start.micros())
}

fn ticks_of(bill: Bill, spans: [Span], shortest: Duration = 0s) -> List<Tick> {
  var moments = Set<Moment>(), ticks = List<Tick>()
  for reading in bill.readings { moments.extend([reading.start, reading.end]) }
  for span in spans { moments.extend([span.start, span.end]) }
  in_order = moments.keys().sorted()
  loads = counted_loads(spans, in_order, shortest)
  for at, start in in_order {
    reading = bill.readings.first_where(each => each.start <= start < each.end) else continue
    scene = scene_at(spans, start)
    ticks.push(Tick { start, end: in_order[at + 1], reading, scene, counted_load: loads[at] })
  }

  ticks
}

fn peak_ticks(ticks: [Tick]) -> List<Tick> {
  rates = ticks.map(tick => tick.per_micro(tick.reading.used))
  highest = ticks.filter(tick => {
    mine = tick.per_micro(tick.reading.used)
    not rates.any(rate => mine.is_below(rate))
  })

  heaviest = highest.filter(tick => {
    highest.all(other => other.counted_load <= tick.counted_load)
  })

  occupied = heaviest.filter(tick => not tick.scene.running.is_empty())
  if occupied.is_empty() { heaviest } else { occupied }
}

fn Tick.hours(self) -> Fraction { fraction(@micros(), 3_600_000_000) }

fn Tick.fill(self, machine: Machine) -> Fraction {
  fraction(@scene.inner_weight([]), machine.capacity).at_most(fraction(1))
}

// A reading's length and busy time, in hours, and the three parts of its cost.
data Parts {
  length: Fraction,
  busy: Fraction,
  resting: Fraction,
  working: Fraction,
  unexplained: Fraction,
}

fn parts_of(reading: Reading, ticks: [Tick], machine: Machine) -> Parts {
  var length = fraction(0), busy = fraction(0)
  for tick in ticks.filter(each => each.reading == reading) {
    length = length.plus(tick.hours())
    busy = busy.plus(tick.hours().times(tick.fill(machine)))
  }

  (used, cost) = (fraction(reading.used), fraction(reading.cost))
  if reading.used <= 0 {
    return Parts { length, busy, resting: cost, working: fraction(0), unexplained: fraction(0) }
  }

  resting = used.at_most(fraction(machine.resting_draw).times(length))
  working =
    used.minus(resting).at_most(fraction(machine.full_draw - machine.resting_draw).times(busy))
  price = cost.per(used)
  Parts {
    length,
    busy,
    resting: resting.times(price),
    working: working.times(price),
    unexplained: used.minus(resting).minus(working).times(price),
  }
}

// A tick's part of a charge, and how much of that falls on whoever is running.
data Due { cost: Fraction, borne: Fraction }

fn Tick.usage_on(self, machine: Machine, ticks: [Tick]) -> Due {
  parts = parts_of(@reading, ticks, machine)
  fill = @fill(machine)
  evenly = @hours().per(parts.length)
  by_fill = if fill == fraction(0) { fill } else { @hours().times(fill).per(parts.busy) }
  (resting, working) = (parts.resting.times(evenly), parts.working.times(by_fill))
  Due {
    cost: resting.plus(working).plus(parts.unexplained.times(evenly)),
    borne: resting.times(fill).plus(working),
  }
}

fn Tick.due(self, even: Fraction, charge: Charge, machine: Machine?, ticks: [Tick]) -> Due {
  given = machine else return Due { cost: even, borne: even }
  match charge {
    :usage => @usage_on(given, ticks)
    :standing => Due { cost: even, borne: even.times(@fill(given)) }
    :peak => Due { cost: even, borne: even }
  }
}

// Returns what each path bears itself of one charge. The empty path has the idle share.
fn model_own(
  machine: Machine?,
  bill: Bill,
  ticks: [Tick],
  charge: Charge,
) -> Map<List<Text>, Fraction> {
  charged = if charge is :peak { peak_ticks(ticks) } else { copy ticks }
  charged_time = charged.sum(tick => tick.micros())
  var amounts = Map<List<Text>, Fraction>()
  for tick in charged {
    even = fraction(tick.micros()).times(match charge {
      :usage => tick.per_micro(tick.reading.cost)
      :standing => fraction(bill.standing_charge, charged_time)
      :peak => fraction(bill.peak_charge, charged_time)
    })

    Due { cost, borne } = tick.due(even, charge, machine, ticks)
    for who in tick.scene.running + [List<Text>()] {
      edit amount = amounts.get_or_insert(who, fraction(0))
      amount = amount.plus(borne.times(tick.scene.net(who)))
      if who.is_empty() { amount = amount.plus(cost.minus(borne)) }
    }
  }

  amounts
}

fn model_total(own: Map<List<Text>, Fraction>, who: [Text]) -> Fraction {
  var total = fraction(0)
  for owner, amount in own {
    if owner.starts_with(who) { total = total.plus(amount) }
  }

  total
}

// A figure is the exact amount rounded up or down, and its lines match that to a millionth.
fn expect_matches(figure: Int, lines: i128, exact: Fraction) {
  expect fraction(figure).distance_to(exact).is_below(fraction(999_999_999, 1_000_000_000))
  expect fraction(lines, 1_000_000_000).distance_to(exact).is_below(fraction(1, 1_000_000))
}

fn own_sum(lines: [Line], charge: Charge) -> i128 {
  lines.sum(line => line.own.of(charge).billionths)
}

fn expect_figures_match(machine: Machine?, bill: Bill, spans: [Span], shortest: Duration = 0s) {
  report = attribute_with(machine, shortest, bill, spans)
  ticks = ticks_of(bill, spans, shortest)
  expect spans.all(span => report.activity(span.owner) is not none)
  for charge in Charge.all {
    amounts = model_own(machine, bill, ticks, charge)
    idle = amounts.get(List<Text>()) else fraction(0)
    expect_matches(report.idle.of(charge), own_sum(report.idle_statement(), charge), idle)
    for activity in report.activities {
      lines = report.statement(activity.path) else panic("every activity has a statement")
      own = amounts.get(activity.path) else fraction(0)
      expect_matches(activity.own.of(charge), own_sum(lines, charge), own)
      in_lines = lines.sum(line => line.total.of(charge).billionths)
      expect_matches(activity.total.of(charge), in_lines, model_total(amounts, activity.path))
    }
  }
}

fn expect_slices_match(machine: Machine?, bill: Bill, spans: [Span], shortest: Duration = 0s) {
  report = attribute_with(machine, shortest, bill, spans)
  ticks = ticks_of(bill, spans, shortest)
  peak = peak_ticks(ticks).map(tick => tick.start)
  expect report.slices.sum(slice => slice.end.micros() - slice.start.micros())
    == ticks.sum(tick => tick.micros())

  for tick in ticks {
    [slice] = report.slices.filter(each => each.start < tick.end and tick.start < each.end) else {
      panic("it's in no slice, or in several")
    }

    expect slice.start <= tick.start and tick.end <= slice.end
    expect bill.readings[slice.reading] == tick.reading
    expect slice.is_peak == peak.has(tick.start)
    expect slice.shares.map(share => (report.activities[share.activity].path, share.weight))
      == tick.scene.weights()
  }

  // Time is only cut where the reading or somebody's weight changes.
  states = report.slices.map(slice => {
    (slice.reading, slice.shares.map(share => (share.activity, share.weight)))
  })

  for at in 1..states.size { expect states[at - 1] != states[at] }
}

// Each slice's usage and idle part match to a few billionths, and the idle statement has just the
// slices that it should.
fn expect_idle_parts_match(machine: Machine, bill: Bill, spans: [Span]) {
  report = attribute_on(machine, bill, spans)
  ticks = ticks_of(bill, spans)
  lines = report.idle_statement()
  for at, slice in report.slices {
    inside = ticks.filter(tick => slice.start <= tick.start < slice.end)
    var cost = fraction(0), idle = fraction(0)
    for tick in inside {
      due = tick.usage_on(machine, ticks)
      (cost, idle) = (cost.plus(due.cost), idle.plus(due.cost.minus(due.borne)))
    }

    expect_close(slice.costs.usage.billionths, cost)
    expect_close(slice.idle().usage.billionths, idle)
    if inside[0].fill(machine) == fraction(1) { expect slice.idle().standing.billionths == 0 }
    has_line = slice.is_idle() or Charge.all.any(charge => slice.idle().of(charge).billionths != 0)
    expect lines.filter(line => line.slice == at).map(line => (line.own, line.total))
      == List.filled(if has_line { 1 } else { 0 }, (slice.idle(), slice.idle()))
  }

  var unexplained = fraction(0)
  for reading in bill.readings {
    unexplained = unexplained.plus(parts_of(reading, ticks, machine).unexplained)
  }

  expect_unexplained_matches(report, bill, unexplained)
}

// It's the nearest unit, or the idle usage if that's smaller and the readings have just one sign.
fn expect_unexplained_matches(report: Report, bill: Bill, exact: Fraction) {
  is_nearest = fraction(report.unexplained).distance_to(exact).is_below(fraction(501, 1000))
  if bill.readings.any(each => each.cost > 0) and bill.readings.any(each => each.cost < 0) {
    expect is_nearest
    return
  }

  idle = report.idle.usage
  rounds_larger =
    fraction(idle.abs()).plus(fraction(499, 1000)).is_below(exact.distance_to(fraction(0)))
  expect min(idle, 0) <= report.unexplained <= max(idle, 0)
  expect is_nearest or (rounds_larger and report.unexplained == idle)
}

// An amount that should be 0 is exactly that.
fn expect_close(billionths: i128, exact: Fraction) {
  if exact == fraction(0) { expect billionths == 0 }
  expect fraction(billionths)
    .distance_to(exact.times(fraction(1_000_000_000)))
    .is_below(fraction(5))
}

test "every figure, and the lines behind it, match the model" (world: World) {
  expect_figures_match(none, world.bill(), world.spans())
}

test "each metered moment is in one slice, which has those who were running" (world: World) {
  expect_slices_match(none, world.bill(), world.spans())
}

test "the figures match the model for odd times, amounts and names" (seed: u64) {
  (bill, spans) = wide_world(seed)
  expect_figures_match(none, bill, spans)
}

test "the slices match the model for odd times, amounts and names" (seed: u64) {
  (bill, spans) = wide_world(seed)
  expect_slices_match(none, bill, spans)
}

test "with a machine, the figures, slices and idle parts match the model" (world: World) {
  expect_figures_match(world.machine(), world.bill(), world.spans())
  expect_slices_match(world.machine(), world.bill(), world.spans())
  expect_idle_parts_match(world.machine(), world.bill(), world.spans())
}

test "with a machine, the figures match the model for odd times, amounts and names" (seed: u64) {
  (bill, spans) = wide_world(seed)
  expect_figures_match(wide_machine(seed, bill), bill, spans)
}

test "with a machine, the slices match the model for odd times, amounts and names" (seed: u64) {
  (bill, spans) = wide_world(seed)
  machine = wide_machine(seed, bill)
  expect_slices_match(machine, bill, spans)
  expect_idle_parts_match(machine, bill, spans)
}

test "with a shortest span, the figures and slices match the model" (world: World) {
  machine: Machine? = if each(false, true) { world.machine() } else { none }
  expect_figures_match(machine, world.bill(), world.spans(), world.shortest_span())
  expect_slices_match(machine, world.bill(), world.spans(), world.shortest_span())
}

test "with a shortest span, they match for spans that are often alike" (world: World) {
  expect_figures_match(none, world.bill(), world.alike_spans(), world.shortest_span())
  expect_slices_match(none, world.bill(), world.alike_spans(), world.shortest_span())
}

test "with a shortest span, they match for odd times, amounts and names" (seed: u64) {
  (bill, spans) = wide_world(seed)
  shortest = wide_shortest_span(seed, spans)
  expect_figures_match(none, bill, spans, shortest)
  expect_slices_match(none, bill, spans, shortest)
}
