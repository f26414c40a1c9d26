# usageshare

This Stet package divides one meter's bill among the jobs that were running at each moment. Use it
when many jobs share something that's metered as a whole, such as a machine's electricity, and each
should bear its part. You give it the meter's readings and the spans of time when each job ran. It
gives you each job's cost, the idle cost that nobody bears, and the slices of time behind each figure.

## Dividing a bill

Add the package to your program with `stet add PATH/TO/THIS/FOLDER local/usageshare`. Put this in
src/main.stet, and run it with `stet run src/main.stet`:

```stet
import local/usageshare { Bill, Reading, Span, attribute }

fn at(minute: Int) -> Moment { Moment.epoch() + minute * 1m }

fn main() {
  // Here, use is in watt-hours and costs are in cents.
  readings = [
    Reading { start: at(0), end: at(60), used: 4000, cost: 120 },
    Reading { start: at(60), end: at(120), used: 16_000, cost: 480 },
  ]

  spans = [
    Span { owner: ["build"], start: at(30), end: at(120), weight: 3 },
    Span { owner: ["build", "link"], start: at(90), end: at(120) },
    Span { owner: ["backup"], start: at(60), end: at(90) },
  ]

  report = attribute(Bill { readings, standing_charge: 120, peak_charge: 200 }, spans)
  for activity in report.activities {
    Console.print("{activity.path.join("/")}: {activity.own.sum()} of {activity.total.sum()}")
  }

  Console.print("idle: {report.idle.sum()}, metered: {report.metered.sum()}")
}
```
```text
backup: 118 of 118
build: 622 of 712
build/link: 90 of 90
idle: 90, metered: 920
```

A job is called an activity, and its path nests it in its parents. The bill is divided like this:
- **Time** is cut into slices wherever a reading starts or ends, or an activity's weight changes.
- **Usage** is a reading's cost, and is spread evenly over it. A negative cost is a credit.
- **The standing charge** is spread evenly over all the metered time.
- **The peak charge** falls in the reading with the most `used` per second, on the slice where the
  most weight is running, not counting nested weight. Slices that tie share it by their length.
- **Each slice** is divided by weight, which is 1 unless you give one. If nobody ran, it's idle.
- **A nested activity takes its weight out of its parent's,** so `link` takes a third of what `build`
  would bear. A parent needs no span of its own.
- **Costs** are whole numbers of a unit that you choose. Slices are kept in billionths of it, and the
  totals are rounded once.

Bad input, such as readings that overlap, fails with a `Problem` that says what's wrong. NOTES.md has
the finer rules. The report gives you these:

| Name | What it is |
|-|-|
| `metered`, `idle` | The whole bill, and what nobody bears. Each is a `Costs`, with `usage`, `standing`, `peak` and `sum()` |
| `activities`, `activity(path)` | Every owner and parent, or one of them. Each has its `own` costs, and a `total` with all that's nested in it. To bill everyone once, use `own` |
| `statement(path)`, `idle_statement()` | The lines behind a figure, one for each slice |
| `slices` | All the metered time in order. Each has its `costs`, `is_peak`, `shares` and an `idle()` part |
| `unexplained` | The part of the idle usage that a machine's draws don't explain |

demo/main.stet prints a fuller table. Run it here with `stet run demo/main.stet`.

## With a machine

Above, whoever is running bears the whole meter, so a small monitor that never stops would bear every
quiet night. Call `attribute_on` with a `Machine`, and each activity bears usage and standing charge
only for the part of it that it filled. Those present still bear the whole peak charge.

```stet
import local/usageshare { Bill, Machine, Reading, Span, attribute_on }

fn at(hour: Int) -> Moment { Moment.epoch() + hour * 1h }

fn main() {
  // It has 10 cores, and uses 200 watt-hours in an hour when empty, and 1,000 when full.
  machine = Machine { capacity: 10, resting_draw: 200, full_draw: 1000 }
  readings = [
    Reading { start: at(0), end: at(8), used: 8000, cost: 800 },
    Reading { start: at(8), end: at(24), used: 4980, cost: 498 },
  ]

  spans = [
    Span { owner: ["train"], start: at(0), end: at(8), weight: 9 },
    Span { owner: ["monitor"], start: at(0), end: at(24), weight: 1 },
  ]

  report = attribute_on(machine, Bill { readings, standing_charge: 240 }, spans)
  for activity in report.activities {
    Console.print("{activity.path.join("/")}: {activity.own.sum()}")
  }

  Console.print("idle: {report.idle.sum()}, of which unexplained: {report.unexplained}")
}
```
```text
monitor: 264
train: 792
idle: 482, of which unexplained: 50
```

**To choose its numbers:**
- `capacity` is the weight that fills it, in the same unit as your spans' weights, such as cores. For
  fractions of a core, count both in thousandths.
- `resting_draw` is what the meter records in an hour with none of your activities running, in the
  same unit as `used`. If that's watt-hours, it's the machine's watts. Take it from a quiet hour. If
  it's too low, quiet hours show unexplained cost. If it's too high, the idle share bears some work.
- `full_draw` is the same for an hour at full capacity. Measure it under your heaviest real work,
  since it limits what anyone bears. If it's too low, busy hours show unexplained cost. If it's too
  high, as a power supply's rating usually is, those running pay for things that ran unrecorded.

`unexplained` is the cost of any use beyond what those numbers allow for the spans, and each reading
is judged alone. So it may be something that ran with no span, but **a coarse or late meter makes it
too,** even with exact numbers. What one reading has too much is taken off your jobs, and another that
has too little doesn't make up for it. Say that one job fills the machine above for an hour that uses
and costs 1,000. This much is unexplained:

| The meter counts in | Read each minute | Every 15 minutes | Once |
|-|-:|-:|-:|
| Tens | 133 | 0 | 0 |
| Hundreds | 833 | 100 | 0 |

**To choose your readings,** since the package can't tell from them that a meter is coarse or late:
- Each can be off by up to one step of the meter, so make it long enough to use many steps. With 100
  steps in a reading, they leave at most about 1% of its cost unexplained.
- If the meter reports late, make each much longer than the delay. Merge one that it missed with the
  one in which it caught up.
- To merge readings that adjoin, give one from the first's start to the last's end, with the sums of
  their `used` and `cost`. Don't merge across a gap, or a change of price if you can help it.
- Merge no more than you need. The peak is found among the readings that you give, so merging can move
  it, and a longer reading can hide use that really had no span.

## With a shortest span

The peak charge falls on the busiest slice, however short, so a probe that runs for a second can be
handed all of it. To give it to sustained work, call `attribute_with(machine, 1m, bill, spans)`, whose
machine may be `none`. A weight then **counts** toward the peak only as far as that much was kept up,
without a break, for that shortest span. You can record a job by sampling, with a new weight each
time, and as much counts as it kept up. Nothing but the peak charge moves.

**To choose its length,** take one that's longer than your probes and health checks, and no longer
than the shortest job that could really move a reading. A minute is a good start for readings of 15
minutes. If it's too short, a probe can still choose the peak. If it's too long, real work no longer
counts, and a small job that ran for longer can bear the peak in place of a heavy one. `0s` is the
same as giving none.

## Limits that can move a whole charge

The package gives no warning of any of these.
- **A parent's span with the default weight caps its children,** also on a machine and for the peak.
  A job of weight 32 fills only 1 while its team has a span of weight 1. Give the parent enough weight
  for its children, or no span.
- **Short jobs with different owners count for nothing toward the peak,** if there's a shortest span,
  even when they run back to back under one parent. A parent's span that covers them does count, and
  they then bear the peak out of its share.
- **A span that's given twice counts twice,** since an owner's overlapping spans add their weights.
- **A very short reading, or a millisecond in a reading's time, can choose the peak.** Rates are
  compared exactly, whatever the shortest span. Of three readings that use the same, one that's a
  millisecond shorter has the whole peak.
- **Work in a gap between readings bears nothing.** The standing and peak charges fall wholly in the
  metered time.
- **Any gap between samples is a break,** even a microsecond. End each at the very moment that the
  next starts, or samples shorter than the shortest span count for nothing.
- **A long job counts however little of it lies in the fastest reading.** One that starts in that
  reading's last microsecond, and then runs for an hour, can bear the whole peak.

## Sizes

The report keeps about 100 bytes for each running activity in each slice. A month of readings by the
minute with 150,000 spans, about 12 running at a time, takes about a second and 400 MB. That grows
with the square of how many overlap: 8,000 jobs that start together and end one by one take 3.4 GB.
Time grows with the cube of the nesting: a stack of 1,000 calls takes a second, and 2,000 take 14.
With a machine, such a stack takes about half as long again. Listing every statement can take several
times as long as the report.

## What's proved

These hold for every input, with a machine and a shortest span or without, taking std's own claims on
trust. The exact claims are in usageshare.stet, src/terms/promises.stet and proved.stet.

- **Nothing is lost or counted twice.** The activities' own costs and the idle share add up exactly to
  the bill, for each charge. A parent's total is its own cost plus its children's totals.
- **Each figure has its slices behind it.** Each metered moment is in exactly one slice. A statement
  lists the right slices, and its figure is less than one unit from their sum, in each charge.
- **Only those running are charged.** An activity has a share of a slice just when it ran all through
  it. One that never ran in the metered time has no cost of its own, and one that was in no peak slice
  has no peak charge of its own.
- **It doesn't matter how spans are written.** Cutting one in two changes nothing in the report. All
  that matters is which owners are named, and each one's weight at each moment.
- **The charges are spread over the slices, and shared by weight, as described.** The parts add up
  exactly, and none is as much as a billionth short. One may be over by what the others are short.
  With a machine, a slice's borne and idle usage are each within 4 billionths of its rule in NOTES.md.
- **The peak falls on just the busiest slices.** If anyone ran in a fastest reading, none of it is idle.
  A shortest span changes nobody's usage or standing charge, nor `unexplained`.
- **A machine limits what you bear.** In a reading with positive use, no share has more usage than its
  weight's part of the full draw would cost, apart from 2 billionths and one for each share. Unless
  the readings mix costs and credits, `unexplained` is no larger in size than the idle usage.
- **Only bad input is refused,** and the failure names a fault that's really there.

### Panics

It's proved that every loop in the package ends, and that none of its indexes, sums or conversions
can fail. That leaves out running out of memory, and the code of the `SortedMap` that it uses, which
panics at 2^48 entries. The other three calls of `panic` that `stet add` mentions are in `sum()`,
`plus()` and `idle()`, for costs that you build yourself whose answer doesn't fit. It's proved that
`sum()` doesn't panic for any `Costs` in a report, nor `idle()` for any of its slices.

A program that begins with `must only panic explicitly` can call those three as they are. One that
begins with `must not panic` has to show that the answer fits, by a range on the amounts, or for
`PreciseCosts.sum()` by first adding them in order with `checked_add`.

## What's only tested

- Which figure gets an odd unit or billionth is only tested, and so it's only tested that a refund
  gives everyone back just what they paid.
- So are the amount and sign of `unexplained`, and what a coarse or late meter does to it.
- So is how close a figure is to its exact share of the whole bill. Small generated bills are compared
  with a model in exact fractions. In a large one the billionths can pile up: with 43 million shares,
  one figure was 1.04 units too high.
- Tests also check that time is cut only at a change, how amounts and failures are printed, that older
  programs still compile, and that large input works, with no limit on its time or memory.
- slow/import.sh, which the gate doesn't run, adds the package to a new program, and releases both
  examples above and a program with each of those `must` lines. `stet add` can take two minutes.
