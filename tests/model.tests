// Compares the package with a slow model, which works out one second at a time in floats, and
// calls none of the package's code.

import usageshare { Bill, Charge, Line, Reading, Span, attribute }
import ../src/helpers { path, second }
import ./worlds { World, last_second, owners }

// The spans at one second. The empty path stands for the resource itself.
data Scene { spans: List<Span>, running: List<List<Text>> }

fn scene_at(spans: [Span], now: Moment) -> Scene {
  present = spans.filter(span => span.start <= now < span.end and span.weight > 0)
  Scene { spans: present, running: Set.of(present.map(span => span.owner)).keys() }
}

fn Scene.weight(self, who: [Text]) -> Int {
  @spans.filter(span => span.owner == who).sum(span => span.weight)
}

// Returns the nearest parent that's running.
fn Scene.outer(self, who: [Text]) -> List<Text> {
  var above = copy who[..who.size - 1]
  while not above.is_empty() and @weight(above) == 0 { _ = above.pop() }
  above
}

fn Scene.inner_weight(self, who: [Text]) -> Int {
  @running.filter(other => @outer(other) == who).sum(other => @weight(other))
}

// The fraction of this second that a running activity bears, along with those inside it.
fn Scene.gross(self, who: [Text]) -> F64 {
  if who.is_empty() { return 1.0 }
  outer = @outer(who)
  @gross(outer) * F64(@weight(who)) / F64(max(@weight(outer), @inner_weight(outer)))
}

fn Scene.net(self, who: [Text]) -> F64 {
  if not who.is_empty() and @weight(who) == 0 { return 0.0 }
  var fraction = @gross(who)
  for other in @running {
    if @outer(other) == who { fraction -= @gross(other) }
  }

  fraction
}

data Tick { now: Moment, reading: Reading, scene: Scene }

fn Tick.per_second(self, amount: Int) -> F64 {
  F64(amount) / F64((@reading.end - @reading.start).seconds())
}

fn ticks_of(bill: Bill, spans: [Span]) -> List<Tick> {
  var ticks = List<Tick>()
  for n in 0..last_second {
    now = second(n)
    reading = bill.readings.first_where(each => each.start <= now < each.end) else continue
    ticks.push(Tick { now, reading, scene: scene_at(spans, now) })
  }

  ticks
}

fn peak_ticks(ticks: [Tick]) -> List<Tick> {
  rates = ticks.map(tick => tick.per_second(tick.reading.used))
  highest = ticks.filter(tick => rates.all(rate => rate <= tick.per_second(tick.reading.used)))
  loads = highest.map(tick => tick.scene.inner_weight([]))
  highest.filter(tick => loads.all(load => load <= tick.scene.inner_weight([])))
}

fn model_own(bill: Bill, ticks: [Tick], charge: Charge, who: [Text]) -> F64 {
  charged = if charge is :peak { peak_ticks(ticks) } else { copy ticks }
  var amount = 0.0
  for tick in charged {
    amount += tick.scene.net(who) * match charge {
      :usage => tick.per_second(tick.reading.cost)
      :standing => F64(bill.standing_charge) / F64(charged.size)
      :peak => F64(bill.peak_charge) / F64(charged.size)
    }
  }

  amount
}

fn model_total(bill: Bill, ticks: [Tick], charge: Charge, who: [Text]) -> F64 {
  var amount = 0.0
  for owner in owners.map(name => path(name)) {
    if owner.starts_with(who) { amount += model_own(bill, ticks, charge, owner) }
  }

  amount
}

// A figure is the exact amount rounded up or down, and its lines match that to a millionth.
fn expect_matches(figure: Int, lines: i128, exact: F64) {
  expect (F64(figure) - exact).abs() < 1.0 - 1e-9
  expect (F64(Int(lines)) / 1e9 - exact).abs() < 1e-6
}

fn own_sum(lines: [Line], charge: Charge) -> i128 {
  lines.sum(line => line.own.of(charge).billionths)
}

test "every figure, and the lines behind it, match the model" (world: World) {
  bill = world.bill()
  report = attribute(bill, world.spans())
  ticks = ticks_of(bill, world.spans())
  expect world.spans().all(span => report.activity(span.owner) is not none)
  for charge in Charge.all {
    idle = model_own(bill, ticks, charge, [])
    expect_matches(report.idle.of(charge), own_sum(report.idle_statement(), charge), idle)
    for activity in report.activities {
      lines = report.statement(activity.path) else panic("every activity has a statement")
      own = model_own(bill, ticks, charge, activity.path)
      expect_matches(activity.own.of(charge), own_sum(lines, charge), own)
      total = model_total(bill, ticks, charge, activity.path)
      in_lines = lines.sum(line => line.total.of(charge).billionths)
      expect_matches(activity.total.of(charge), in_lines, total)
    }
  }
}

test "each metered second is in one slice, which has those who were running" (world: World) {
  bill = world.bill()
  report = attribute(bill, world.spans())
  ticks = ticks_of(bill, world.spans())
  peak = peak_ticks(ticks).map(tick => tick.now)
  expect report.slices.sum(slice => (slice.end - slice.start).seconds()) == ticks.size
  for tick in ticks {
    [slice] = report.slices.filter(each => each.start <= tick.now < each.end) else panic("not one")
    expect bill.readings[slice.reading] == tick.reading
    expect slice.is_peak == peak.has(tick.now)
    expect slice.shares.map(share => (report.activities[share.activity].path, Int(share.weight)))
      == tick.scene.running.sorted().map(who => (who, tick.scene.weight(who)))
  }
}
