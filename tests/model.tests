// Compares the package with a slow model, which cuts time at every moment that the input names,
// works in exact fractions, and calls none of the package's code.

import usageshare { Bill, Charge, Line, Reading, Span, attribute }
import ./fractions { Fraction, fraction }
import ./wide_worlds { wide_world }
import ./worlds { World }

// The spans at one moment. The empty path stands for the resource itself.
data Scene { spans: List<Span>, running: List<List<Text>> }

fn scene_at(spans: [Span], now: Moment) -> Scene {
  present = spans.filter(span => span.start <= now < span.end and span.weight > 0)
  Scene { spans: present, running: Set.of(present.map(span => span.owner)).keys() }
}

fn Scene.weight(self, who: [Text]) -> i128 {
  @spans.filter(span => span.owner == who).sum(span => i128(span.weight))
}

// Returns the nearest parent that's running.
fn Scene.outer(self, who: [Text]) -> List<Text> {
  var above = copy who[..who.size - 1]
  while not above.is_empty() and @weight(above) == 0 { _ = above.pop() }
  above
}

fn Scene.inner_weight(self, who: [Text]) -> i128 {
  @running.filter(other => @outer(other) == who).sum(other => @weight(other))
}

// The fraction of this moment that a running activity bears, along with those inside it.
fn Scene.gross(self, who: [Text]) -> Fraction {
  if who.is_empty() { return fraction(1) }
  outer = @outer(who)
  @gross(outer).times(fraction(@weight(who), max(@weight(outer), @inner_weight(outer))))
}

fn Scene.net(self, who: [Text]) -> Fraction {
  var left = @gross(who)
  for other in @running {
    if @outer(other) == who { left = left.minus(@gross(other)) }
  }

  left
}

// The metered time between two moments that the input names, with none in between.
data Tick { start: Moment, end: Moment, reading: Reading, scene: Scene }

fn Tick.micros(self) -> Int { @end.micros() - @start.micros() }

fn Tick.per_micro(self, amount: Int) -> Fraction {
  fraction(amount, @reading.end.micros() - @reading.start.micros())
}

fn ticks_of(bill: Bill, spans: [Span]) -> List<Tick> {
  var moments = Set<Moment>(), ticks = List<Tick>()
  for reading in bill.readings { moments.extend([reading.start, reading.end]) }
  for span in spans { moments.extend([span.start, span.end]) }
  in_order = moments.keys().sorted()
  for at, start in in_order {
    reading = bill.readings.first_where(each => each.start <= start < each.end) else continue
    ticks.push(Tick { start, end: in_order[at + 1], reading, scene: scene_at(spans, start) })
  }

  ticks
}

fn peak_ticks(ticks: [Tick]) -> List<Tick> {
  rates = ticks.map(tick => tick.per_micro(tick.reading.used))
  highest = ticks.filter(tick => {
    mine = tick.per_micro(tick.reading.used)
    not rates.any(rate => mine.is_below(rate))
  })

  loads = highest.map(tick => tick.scene.inner_weight([]))
  highest.filter(tick => loads.all(load => load <= tick.scene.inner_weight([])))
}

// Returns what each path bears itself of one charge. The empty path has the idle share.
fn model_own(bill: Bill, ticks: [Tick], charge: Charge) -> Map<List<Text>, Fraction> {
  charged = if charge is :peak { peak_ticks(ticks) } else { copy ticks }
  charged_time = charged.sum(tick => tick.micros())
  var amounts = Map<List<Text>, Fraction>()
  for tick in charged {
    cost = fraction(tick.micros()).times(match charge {
      :usage => tick.per_micro(tick.reading.cost)
      :standing => fraction(bill.standing_charge, charged_time)
      :peak => fraction(bill.peak_charge, charged_time)
    })

    for who in tick.scene.running + [List<Text>()] {
      edit amount = amounts.get_or_insert(who, fraction(0))
      amount = amount.plus(cost.times(tick.scene.net(who)))
    }
  }

  amounts
}

fn model_total(own: Map<List<Text>, Fraction>, who: [Text]) -> Fraction {
  var total = fraction(0)
  for owner, amount in own {
    if owner.starts_with(who) { total = total.plus(amount) }
  }

  total
}

// A figure is the exact amount rounded up or down, and its lines match that to a millionth.
fn expect_matches(figure: Int, lines: i128, exact: Fraction) {
  expect fraction(figure).distance_to(exact).is_below(fraction(999_999_999, 1_000_000_000))
  expect fraction(lines, 1_000_000_000).distance_to(exact).is_below(fraction(1, 1_000_000))
}

fn own_sum(lines: [Line], charge: Charge) -> i128 {
  lines.sum(line => line.own.of(charge).billionths)
}

fn expect_figures_match(bill: Bill, spans: [Span]) {
  report = attribute(bill, spans)
  ticks = ticks_of(bill, spans)
  expect spans.all(span => report.activity(span.owner) is not none)
  for charge in Charge.all {
    amounts = model_own(bill, ticks, charge)
    idle = amounts.get(List<Text>()) else fraction(0)
    expect_matches(report.idle.of(charge), own_sum(report.idle_statement(), charge), idle)
    for activity in report.activities {
      lines = report.statement(activity.path) else panic("every activity has a statement")
      own = amounts.get(activity.path) else fraction(0)
      expect_matches(activity.own.of(charge), own_sum(lines, charge), own)
      in_lines = lines.sum(line => line.total.of(charge).billionths)
      expect_matches(activity.total.of(charge), in_lines, model_total(amounts, activity.path))
    }
  }
}

fn expect_slices_match(bill: Bill, spans: [Span]) {
  report = attribute(bill, spans)
  ticks = ticks_of(bill, spans)
  peak = peak_ticks(ticks).map(tick => tick.start)
  expect report.slices.sum(slice => slice.end.micros() - slice.start.micros())
    == ticks.sum(tick => tick.micros())

  for tick in ticks {
    [slice] = report.slices.filter(each => each.start < tick.end and tick.start < each.end) else {
      panic("it's in no slice, or in several")
    }

    expect slice.start <= tick.start and tick.end <= slice.end
    expect bill.readings[slice.reading] == tick.reading
    expect slice.is_peak == peak.has(tick.start)
    expect slice.shares.map(share => (report.activities[share.activity].path, share.weight))
      == tick.scene.running.sorted().map(who => (who, tick.scene.weight(who)))
  }

  // Time is only cut where the reading or somebody's weight changes.
  states = report.slices.map(slice => {
    (slice.reading, slice.shares.map(share => (share.activity, share.weight)))
  })

  for at in 1..states.size { expect states[at - 1] != states[at] }
}

test "every figure, and the lines behind it, match the model" (world: World) {
  expect_figures_match(world.bill(), world.spans())
}

test "each metered moment is in one slice, which has those who were running" (world: World) {
  expect_slices_match(world.bill(), world.spans())
}

test "the figures match the model for odd times, amounts and names" (seed: u64) {
  (bill, spans) = wide_world(seed)
  expect_figures_match(bill, spans)
}

test "the slices match the model for odd times, amounts and names" (seed: u64) {
  (bill, spans) = wide_world(seed)
  expect_slices_match(bill, spans)
}
