// A slow model of the package. It cuts time at every moment that the input names, works in exact
// fractions, and calls none of the package's code.

import usageshare { Bill, Charge, Machine, Reading, Span }
import ./fractions { Fraction, fraction }

// The spans at one moment. The empty path stands for the resource itself.
pub data Scene { spans: List<Span>, running: List<List<Text>> }

fn scene_at(spans: [Span], now: Moment) -> Scene {
  present = spans.filter(span => span.start <= now < span.end and span.weight > 0)
  Scene { spans: present, running: Set.of(present.map(span => span.owner)).keys() }
}

fn Scene.weight(self, who: [Text]) -> i128 {
  @spans.filter(span => span.owner == who).sum(span => i128(span.weight))
}

// Returns the nearest parent that's running.
fn Scene.outer(self, who: [Text]) -> List<Text> {
  var above = copy who[..who.size - 1]
  while not above.is_empty() and @weight(above) == 0 { _ = above.pop() }
  above
}

fn Scene.inner_weight(self, who: [Text]) -> i128 {
  @running.filter(other => @outer(other) == who).sum(other => @weight(other))
}

// The fraction of this moment that a running activity bears, along with those inside it.
fn Scene.gross(self, who: [Text]) -> Fraction {
  if who.is_empty() { return fraction(1) }
  outer = @outer(who)
  @gross(outer).times(fraction(@weight(who), max(@weight(outer), @inner_weight(outer))))
}

fn Scene.net(self, who: [Text]) -> Fraction {
  var left = @gross(who)
  for other in @running {
    if @outer(other) == who { left = left.minus(@gross(other)) }
  }

  left
}

// Each weight lasts from one of the moments to the next. Returns how much of each counts, by trying
// every stretch that's long enough.
fn counted(weights: [i128], moments: [Moment], shortest: Duration) -> List<i128> {
  var counts = List.filled(weights.size, i128(0))
  for first in 0..weights.size {
    for end in first + 1..=weights.size {
      if moments[end] - moments[first] < shortest { continue }
      sustained = weights[first..end].min() else panic("it has the first")
      for edit count in counts[first..end] { count = max(count, sustained) }
    }
  }

  counts
}

// Returns how much weight counts in all, from each of the moments to the next.
fn counted_loads(spans: [Span], moments: [Moment], shortest: Duration) -> List<i128> {
  scenes = moments.first_items(max(moments.size - 1, 0)).map(now => scene_at(spans, now))
  owners = Set.of(spans.map(span => span.owner)).keys()
  own = owners.map(who => counted(scenes.map(scene => scene.weight(who)), moments, shortest))
  totals = List.filled_by(scenes.size, now => {
    var counting = List<List<Text>>(), total = i128(0)
    for at, who in owners {
      if own[at][now] > 0 { counting.push(who) }
    }

    for at, who in owners {
      if not counting.any(outer => outer != who and who.starts_with(outer)) {
        total += own[at][now]
      }
    }

    total
  })

  counted(totals, moments, shortest)
}

pub fn Scene.weights(self) -> List<(List<Text>, i128)> {
  @running.sorted().map(who => (who, @weight(who)))
}

// The metered time between two moments that the input names, with none in between.
pub data Tick { start: Moment, end: Moment, reading: Reading, scene: Scene, counted_load: i128 }

pub fn Tick.micros(self) -> Int { @end.micros() - @start.micros() }

fn Tick.per_micro(self, amount: Int) -> Fraction {
  fraction(amount, @reading.end.micros() - @reading.start.micros())
}

pub fn ticks_of(bill: Bill, spans: [Span], shortest: Duration = 0s) -> List<Tick> {
  var moments = Set<Moment>(), ticks = List<Tick>()
  for reading in bill.readings { moments.extend([reading.start, reading.end]) }
  for span in spans { moments.extend([span.start, span.end]) }
  in_order = moments.keys().sorted()
  loads = counted_loads(spans, in_order, shortest)
  for at, start in in_order {
    reading = bill.readings.first_where(each => each.start <= start < each.end) else continue
    scene = scene_at(spans, start)
    ticks.push(Tick { start, end: in_order[at + 1], reading, scene, counted_load: loads[at] })
  }

  ticks
}

pub fn peak_ticks(ticks: [Tick]) -> List<Tick> {
  rates = ticks.map(tick => tick.per_micro(tick.reading.used))
  highest = ticks.filter(tick => {
    mine = tick.per_micro(tick.reading.used)
    not rates.any(rate => mine.is_below(rate))
  })

  heaviest = highest.filter(tick => {
    highest.all(other => other.counted_load <= tick.counted_load)
  })

  occupied = heaviest.filter(tick => not tick.scene.running.is_empty())
  if occupied.is_empty() { heaviest } else { occupied }
}

fn Tick.hours(self) -> Fraction { fraction(@micros(), 3_600_000_000) }

pub fn Tick.fill(self, machine: Machine) -> Fraction {
  fraction(@scene.inner_weight([]), machine.capacity).at_most(fraction(1))
}

// A reading's length and busy time, in hours, and the three parts of its cost.
pub data Parts {
  length: Fraction,
  busy: Fraction,
  resting: Fraction,
  working: Fraction,
  unexplained: Fraction,
}

pub fn parts_of(reading: Reading, ticks: [Tick], machine: Machine) -> Parts {
  var length = fraction(0), busy = fraction(0)
  for tick in ticks.filter(each => each.reading == reading) {
    length = length.plus(tick.hours())
    busy = busy.plus(tick.hours().times(tick.fill(machine)))
  }

  (used, cost) = (fraction(reading.used), fraction(reading.cost))
  if reading.used <= 0 {
    return Parts { length, busy, resting: cost, working: fraction(0), unexplained: fraction(0) }
  }

  resting = used.at_most(fraction(machine.resting_draw).times(length))
  working =
    used.minus(resting).at_most(fraction(machine.full_draw - machine.resting_draw).times(busy))
  price = cost.per(used)
  Parts {
    length,
    busy,
    resting: resting.times(price),
    working: working.times(price),
    unexplained: used.minus(resting).minus(working).times(price),
  }
}

// A tick's part of a charge, and how much of that falls on whoever is running.
pub data Due { cost: Fraction, borne: Fraction }

pub fn Tick.usage_on(self, machine: Machine, ticks: [Tick]) -> Due {
  parts = parts_of(@reading, ticks, machine)
  fill = @fill(machine)
  evenly = @hours().per(parts.length)
  by_fill = if fill == fraction(0) { fill } else { @hours().times(fill).per(parts.busy) }
  (resting, working) = (parts.resting.times(evenly), parts.working.times(by_fill))
  Due {
    cost: resting.plus(working).plus(parts.unexplained.times(evenly)),
    borne: resting.times(fill).plus(working),
  }
}

fn Tick.due(self, even: Fraction, charge: Charge, machine: Machine?, ticks: [Tick]) -> Due {
  given = machine else return Due { cost: even, borne: even }
  match charge {
    :usage => @usage_on(given, ticks)
    :standing => Due { cost: even, borne: even.times(@fill(given)) }
    :peak => Due { cost: even, borne: even }
  }
}

// Returns what each path bears itself of one charge. The empty path has the idle share.
pub fn model_own(
  machine: Machine?,
  bill: Bill,
  ticks: [Tick],
  charge: Charge,
) -> Map<List<Text>, Fraction> {
  charged = if charge is :peak { peak_ticks(ticks) } else { copy ticks }
  charged_time = charged.sum(tick => tick.micros())
  var amounts = Map<List<Text>, Fraction>()
  for tick in charged {
    even = fraction(tick.micros()).times(match charge {
      :usage => tick.per_micro(tick.reading.cost)
      :standing => fraction(bill.standing_charge, charged_time)
      :peak => fraction(bill.peak_charge, charged_time)
    })

    Due { cost, borne } = tick.due(even, charge, machine, ticks)
    for who in tick.scene.running + [List<Text>()] {
      edit amount = amounts.get_or_insert(who, fraction(0))
      amount = amount.plus(borne.times(tick.scene.net(who)))
      if who.is_empty() { amount = amount.plus(cost.minus(borne)) }
    }
  }

  amounts
}

pub fn model_total(own: Map<List<Text>, Fraction>, who: [Text]) -> Fraction {
  var total = fraction(0)
  for owner, amount in own {
    if owner.starts_with(who) { total = total.plus(amount) }
  }

  total
}
