// Attributes large inputs, and checks that the figures still add up.

import random
import usageshare { Bill, Machine, Reading, Span, attribute_with }

const minutes = 30 * 24 * 60
const job_count = 50_000

fn main() {
  busy_month(none)
  deep_stack(none)
  busy_month(Machine { capacity: 32, resting_draw: 12_000, full_draw: 54_000 })
  deep_stack(Machine { capacity: 1, resting_draw: 2, full_draw: 6 })
  busy_month(none, 1m)
  deep_stack(none, 1m)
  sampled_in_a_crowd()
}

// One job is sampled every 10 ms for 15 minutes. Many others start one by one and overlap before
// the meter starts, in time that makes no slices but still has to be followed.
fn sampled_in_a_crowd() {
  (start, end) = (Moment.epoch(), Moment.epoch() + 15m)
  samples = List.filled_by(90_000, at => {
    Span {
      owner: ["train"],
      start: start + at * 10ms,
      end: start + (at + 1) * 10ms,
      weight: 30 + at % 3,
    }
  })

  early = List.filled_by(200_000, at => {
    Span { owner: ["early", "job {at}"], start: start - 2m - at * 1us, end: start }
  })

  bill = Bill { readings: [Reading { start, end, used: 1, cost: 0 }], peak_charge: 9000 }
  report = attribute_with(none, 1m, bill, samples + early)
  if not report.slices.all(slice => slice.is_peak) { panic("30 counts all through the reading") }
}

// Each call is inside the last, and starts a second later and ends a second sooner.
fn deep_stack(machine: Machine?, shortest_span: Duration = 0s) {
  depth = 300
  start = Moment.epoch()
  end = start + 2 * depth * 1s
  var owner = List<Text>(), spans = List<Span>()
  for level in 0..depth {
    owner.push("call {level}")
    spans.push(Span { owner, start: start + level * 1s, end: end - level * 1s })
  }

  report = attribute_with(
    machine,
    shortest_span,
    Bill { readings: [Reading { start, end, used: 1, cost: 2 * depth }] },
    spans,
  )
  if report.activities.size != depth or report.activities.any(call => call.own.usage != 2) {
    panic("each call should bear just the two seconds when it was innermost")
  }
}

// A reading each minute, and 50,000 jobs of two steps each, in 20 teams.
fn busy_month(machine: Machine?, shortest_span: Duration = 0s) {
  var rng = random.new(1)
  readings = List.filled_by(minutes, minute => {
    start = Moment.epoch() + minute * 1m
    used = 100 + rng.below(900)
    Reading { start, end: start + 1m, used, cost: used / 100 }
  })

  var spans = List<Span>()
  for job in 0..job_count {
    owner: List<Text> = ["team {job % 20}", "job {job}"]
    start = Moment.epoch() + rng.below(minutes * 60_000) * 1ms
    length = (1 + rng.below(600)) * 1s
    spans.push(Span { owner, start, end: start + length, weight: 1 + rng.below(8) })
    spans.push(Span { owner: owner + ["fetch"], start, end: start + length / 4 })
    spans.push(Span { owner: owner + ["run"], start: start + length / 4, end: start + length })
  }

  began = Clock.monotonic()
  report = attribute_with(
    machine,
    shortest_span,
    Bill { readings, standing_charge: 3000, peak_charge: 12_000 },
    spans,
  )
  shares = report.slices.sum(slice => slice.shares.size)
  Console.print("{report.slices.size} slices and {shares} shares in {Clock.monotonic() - began}")

  billed = readings.sum(reading => reading.cost) + 15_000
  attributed = report.activities.sum(activity => activity.own.sum())
  if attributed + report.idle.sum() != billed { panic("the figures don't add up to the bill") }

  for activity in report.activities {
    lines = report.statement(activity.path) else panic("every activity has a statement")
    in_lines = lines.sum(line => line.total.usage.billionths)
    if (in_lines - i128(activity.total.usage) * 1_000_000_000).abs() >= 1_000_000_000 {
      panic("a total is a unit or more from its lines")
    }
  }

  in_idle_lines = report.idle_statement().sum(line => line.own.usage.billionths)
  if (in_idle_lines - i128(report.idle.usage) * 1_000_000_000).abs() >= 1_000_000_000 {
    panic("the idle share is a unit or more from its lines")
  }

  Console.print("{report.activities.size} statements by {Clock.monotonic() - began}")
}
