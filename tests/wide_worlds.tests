// Generated bills and spans with all that a World leaves out: times down to a microsecond and far
// from 1970, many readings in any order, negative use, huge numbers, and odd names. They still
// share a few moments, so that they overlap, nest and tie.

import random
import usageshare { Bill, Machine, Reading, Span }

// These differ in case, in how an accent is written, and in where a slash is. The last two sort one
// way by their bytes, and the other way in UTF-16.
const owners: List<List<Text>> = [
  ["a"],
  ["a", "a"],
  ["a", "a", ""],
  ["a", "a", "", "日本"],
  ["a", "Z"],
  ["a/a"],
  ["a "],
  ["A"],
  [""],
  ["", ""],
  ["\u{e9}"],
  ["\u{e9}", "\u{0}"],
  ["e\u{301}"],
  ["e\u{301}", "a", "a"],
  ["\u{ff5e}"],
  ["\u{1f600}"],
]

const origins: List<Int> = [-(1 << 59), -3, 1_800_000_000_000_001, 1 << 58]
const step_lengths: List<Int> = [1, 2, 7, 999_983, 1_000_000, 3_600_000_000, 1 << 50]

// Readings and spans start and end at these many steps from the origin, or fewer.
const step_count = 40

// Mostly draws a small number, so that some tie, and now and then any up to `most`.
fn amount(edit rng: random.Rng, small: Int, most: Int) -> Int {
  match rng.below(8) {
    0 => most
    1 => rng.below(most)
    else => rng.below(small)
  }
}

fn signed(edit rng: random.Rng, magnitude: Int) -> Int {
  if rng.below(3) == 0 { -magnitude } else { magnitude }
}

fn draw_moments(edit rng: random.Rng) -> List<Moment> {
  var micros = origins[rng.below(origins.size)]
  kinds = 1 + rng.below(step_lengths.size)
  List.filled_by(step_count + 1, _ => {
    micros += step_lengths[rng.below(kinds)]
    Moment.checked_from_micros(micros) else panic("no origin is that near the end of time")
  })
}

fn draw_bill(edit rng: random.Rng, moments: [Moment]) -> Bill {
  // There's at most a reading for each step, and two charges.
  most_cost = Int.max_value() / (step_count + 2)
  most_use = Int.max_value() - (1 << 53)  // This leaves room to subtract any reading's length.
  is_all_exported = rng.below(4) == 0
  has_even_rates = rng.below(2) == 0
  var readings = List<Reading>(), step = rng.below(4)
  while step < step_count {
    next = min(step + 1 + rng.below(4), step_count)
    (start, end) = (moments[step], moments[next])
    micros = end.micros() - start.micros()
    use = if has_even_rates { rng.below(3) * micros } else { amount(edit rng, 5, most_use) }
    used = if is_all_exported { -use - micros } else { signed(edit rng, use) }
    cost = amount(edit rng, 1000, most_cost)
    readings.push(Reading { start, end, used, cost: signed(edit rng, cost) })
    step = next + rng.below(2)
  }

  rng.shuffle(edit readings)
  standing = amount(edit rng, 1000, most_cost)
  peak = amount(edit rng, 1000, most_cost)
  Bill {
    readings,
    standing_charge: signed(edit rng, standing),
    peak_charge: signed(edit rng, peak),
  }
}

fn draw_spans(edit rng: random.Rng, moments: [Moment]) -> List<Span> {
  owner_count = 1 + rng.below(owners.size)
  most_weight = if rng.below(2) == 0 { 4 } else { Int.max_value() }
  List.filled_by(rng.below(20), _ => {
    (a, b) = (moments[rng.below(moments.size)], moments[rng.below(moments.size)])
    Span {
      owner: owners[rng.below(owner_count)],
      start: min(a, b),
      end: max(a, b),
      weight: amount(edit rng, 4, most_weight),
    }
  })
}

pub fn wide_world(seed: u64) -> (Bill, List<Span>) {
  var rng = random.new(seed)
  moments = draw_moments(edit rng)
  bill = draw_bill(edit rng, moments)
  (bill, draw_spans(edit rng, moments))
}

// Half of the time this is near some reading's own rate, since few others would split its use.
fn draw_hourly(edit rng: random.Rng, bill: Bill) -> Int {
  if rng.below(2) == 0 { return amount(edit rng, 5, Int.max_value()) }
  reading = bill.readings[rng.below(bill.readings.size)]
  rate = i128(reading.used).abs() * 3_600_000_000 / reading.micros()
  Int(min(rate * rng.below(9) / 4, Int.max_value()))
}

pub fn wide_machine(seed: u64, bill: Bill) -> Machine {
  var rng = random.new(~seed)
  (a, b) = (draw_hourly(edit rng, bill), draw_hourly(edit rng, bill))
  capacity = 1 + amount(edit rng, 12, 999_999_999)
  Machine { capacity, resting_draw: min(a, b), full_draw: max(a, b) }
}

// This is within a microsecond of some span's own length, if there are any.
pub fn wide_shortest_span(seed: u64, spans: [Span]) -> Duration {
  var rng = random.new(seed ^ 1)
  span = rng.choice(spans) else return 1us
  (span.end - span.start + (rng.below(3) - 1) * 1us).abs()
}
