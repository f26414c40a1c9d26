# usageshare

Divides one meter's bill among the activities that were running at each moment. It gives totals by
activity and parent, an idle share, and the slices of time behind each figure. Usage, the standing
charge and the peak charge are kept apart.

Add it to your program with `stet add PATH/TO/THIS/FOLDER local/usageshare`, and then:

```stet
import local/usageshare { Bill, Reading, Span, attribute }

fn at(minute: Int) -> Moment { Moment.epoch() + minute * 1m }

fn main() {
  // Here, use is in watt-hours and costs are in cents.
  readings = [
    Reading { start: at(0), end: at(60), used: 4000, cost: 120 },
    Reading { start: at(60), end: at(120), used: 16_000, cost: 480 },
  ]

  spans = [
    Span { owner: ["build"], start: at(30), end: at(120), weight: 3 },
    Span { owner: ["build", "link"], start: at(90), end: at(120) },
    Span { owner: ["backup"], start: at(60), end: at(90) },
  ]

  report = attribute(Bill { readings, standing_charge: 120, peak_charge: 200 }, spans)
  for activity in report.activities {
    Console.print("{activity.path.join("/")}: {activity.own.sum()} of {activity.total.sum()}")
  }

  Console.print("idle: {report.idle.sum()}, metered: {report.metered.sum()}")
}
```
```text
backup: 118 of 118
build: 622 of 712
build/link: 90 of 90
idle: 90, metered: 920
```

demo/main.stet prints a fuller table, and one activity's slices. Build it with
`stet build demo/main.stet -o tmp/demo`, and run `tmp/demo`.

## With a machine

Above, whoever is running bears the whole meter, so a small monitor that never stops would bear every
quiet night. Give the bill a `Machine`, by calling `attribute_on`, and each activity bears only the
part of it that it held:

```stet
import local/usageshare { Bill, Machine, Reading, Span, attribute_on }

fn at(hour: Int) -> Moment { Moment.epoch() + hour * 1h }

fn main() {
  // It has 10 cores, and uses 200 watt-hours in an hour when empty, and 1,000 when full.
  machine = Machine { capacity: 10, resting_draw: 200, full_draw: 1000 }
  readings = [
    Reading { start: at(0), end: at(8), used: 8000, cost: 800 },
    Reading { start: at(8), end: at(24), used: 4980, cost: 498 },
  ]

  spans = [
    Span { owner: ["train"], start: at(0), end: at(8), weight: 9 },
    Span { owner: ["monitor"], start: at(0), end: at(24), weight: 1 },
  ]

  report = attribute_on(machine, Bill { readings, standing_charge: 240 }, spans)
  for activity in report.activities {
    Console.print("{activity.path.join("/")}: {activity.own.sum()}")
  }

  Console.print("idle: {report.idle.sum()}, of which unexplained: {report.unexplained}")
}
```
```text
monitor: 264
train: 792
idle: 482, of which unexplained: 50
```

**To choose its numbers:**
- `capacity` is the weight that fills it, in the same unit as your spans' weights, such as cores. For
  fractions of a core, count both in thousandths.
- `resting_draw` is what the meter records in an hour with none of your activities running, in the
  same unit as `used`. If that's watt-hours, it's the machine's watts. Take it from a quiet hour. If
  it's too low, quiet hours show unexplained cost. If it's too high, the idle share bears some work.
- `full_draw` is the same for an hour at full capacity. Measure it under your heaviest real work,
  since it limits what anyone bears. If it's too low, busy hours show unexplained cost. If it's too
  high, as a power supply's rating usually is, those running pay for things that ran unrecorded.

`unexplained` is the cost of any use beyond what those numbers allow for the spans, and each reading
is judged alone. So it may be something that ran with no span, but **a coarse or late meter makes it
too,** even with exact numbers. What one reading has too much is taken off your jobs, and another that
has too little doesn't make up for it. Say that one job fills the machine above for an hour that uses
and costs 1,000. This much is unexplained:

| The meter counts in | Read each minute | Every 15 minutes | Once |
|-|-:|-:|-:|
| Tens | 133 | 0 | 0 |
| Hundreds | 833 | 100 | 0 |

**To choose your readings,** since the package can't tell from them that a meter is coarse or late:
- Each can be off by up to one step of the meter, so make it long enough to use many steps. With 100
  steps in a reading, they leave at most about 1% of its cost unexplained.
- If the meter reports late, make each much longer than the delay. Merge one that it missed with the
  one in which it caught up.
- To merge readings that adjoin, give one from the first's start to the last's end, with the sums of
  their `used` and `cost`. Don't merge across a gap, or a change of price if you can help it.
- Merge no more than you need. The peak is found among the readings that you give, so merging can move
  it, and a longer reading can hide use that really had no span.

## With a shortest span

The peak charge falls on the busiest slice, however short, so a probe that runs for a second can be
handed all of it. To give it to sustained work, give a shortest span, by calling `attribute_with`. A
weight then **counts** toward the busiest slice only as far as that much was held, without a break,
for at least that long:

```stet
import local/usageshare { Bill, Reading, Span, attribute_with }

fn at(minute: Int) -> Moment { Moment.epoch() + minute * 1m }

fn main() {
  readings = [Reading { start: at(0), end: at(15), used: 900, cost: 900 }]
  spans = [
    Span { owner: ["train"], start: at(0), end: at(14), weight: 32 },
    Span { owner: ["probe"], start: at(14), end: at(14) + 1s, weight: 33 },
  ]

  // There's no machine here, and the shortest span is a minute.
  report = attribute_with(none, 1m, Bill { readings, peak_charge: 9000 }, spans)
  for activity in report.activities {
    Console.print("{activity.path.join("/")}: {activity.own.peak} of the peak")
  }
}
```
```text
probe: 0 of the peak
train: 9000 of the peak
```

**To choose its length,** take one that's longer than your probes and health checks, and no longer
than the shortest job that could really move a reading. A minute is a good start for readings of 15
minutes. If it's too short, a probe can still choose the peak. If it's too long, real work no longer
counts, and a small job that ran for longer can bear the peak in place of a heavy one. `0s` is the
same as giving none.

You can record a job by sampling, with a new weight each time, and as much counts as it kept up. There
are two limits:
- **Any gap between samples is a break,** even a microsecond, so they must adjoin. End each at the
  very moment that the next starts. Otherwise samples shorter than the shortest span count for nothing.
- **A long job counts however little of it lies in the fastest reading.** One that starts in that
  reading's last microsecond, and then runs for an hour, can bear the whole peak.

## The report

| Name | What it is |
|-|-|
| `metered`, `idle` | The whole bill, and what nobody bears. Each is a `Costs`, with `usage`, `standing`, `peak` and `sum()` |
| `unexplained` | How much of the idle usage a machine's draws don't explain, to within one unit. Without a machine, it's 0. It's no larger in size than the idle usage, unless the readings mix costs and credits. Credits can then cancel costs in either figure, so it may be the larger, or be 0 though some use is unexplained |
| `activities` | Every owner and parent, sorted by `path`. Each has its `own` costs, and a `total` that includes all that's nested in it. To bill everyone once, use `own`, or the `total` of those with no `parent` |
| `activity(path)` | One of those, or none |
| `statement(path)`, `idle_statement()` | The lines behind a figure: one for each slice, with its times and amounts. The idle statement has each slice where nobody ran, or whose idle part isn't zero |
| `slices` | All the metered time in order. Each has its `costs`, `is_peak`, a share for each activity that was running, and an `idle()` part, which with the shares adds up to its costs. `is_idle()` says that nobody ran |

You can call `sum()`, `plus()` and `idle()` as they are in a program that says
`must only panic explicitly`, since they leave no guard in your code. test/careful.stet is one.

## How the bill is divided

- **Time** is cut wherever a reading starts or ends, or an activity's weight changes. An interval
  includes its start but not its end. Input may be in any order, and time that no reading covers
  costs nothing.
- **Usage** is spread evenly over its reading. A negative cost is a credit, and is shared the same way.
- **The standing charge** is spread evenly over all the metered time.
- **The peak charge** falls in the reading with the most `used` per second, on the slice where the
  most weight is running, not counting nested weight. Slices that tie share it by their length.
- **Each slice** is divided by weight, which is 1 unless you give one. An owner's overlapping spans
  add their weights, and a span of weight 0 isn't running. If nobody is running, the slice is idle.
- **A nested activity takes its weight out of its parent's.** Above, `link` takes a third of what
  `build` would bear. Children that outweigh their parent divide all of its share, and no more. A
  parent that isn't running is passed over, so `["team", "job"]` needs no span for `["team"]`.
- **Rounding.** Costs are whole numbers of a unit that you choose. Slices are kept in billionths of
  it, and the totals are rounded once, from the outermost inward. At each level, the odd units go to
  the largest fractions. So a total may differ from the sum of its lines, by less than one unit in
  each of the three charges.

**A machine** changes how usage is spread, and how much of a slice those running bear:
- A slice's **fill** is the weight running in it, not counting nested weight, over the capacity, and
  at most 1. A reading's **busy time** is the sum of its slices' lengths, each times its fill.
- A reading's use is **resting** up to the resting draw over its length, then **working** up to the
  full draw less the resting draw over its busy time, and then **unexplained**. Its cost or credit is
  split in the same proportions, and all three count as usage. If its use isn't positive, it's all
  resting.
- Resting cost and the standing charge are spread evenly. Those running bear the fill's fraction of
  them, and the rest is idle.
- Working cost is spread by length times fill, and those running bear all of it.
- Unexplained cost is spread evenly, and is all idle.
- The peak charge still falls wholly on those present, however empty or overfull the machine is.

**A shortest span** only changes where the peak charge falls:
- A weight counts at a moment only as far as at least that much was held, without a break, through
  some stretch that includes that moment and lasts at least the shortest span. Time outside the
  readings counts toward a stretch.
- That's applied first to each owner's own weight, which is the sum of their spans. What counts is
  added up, leaving out nested weight, and a parent with nothing that counts is passed over. Then it's
  applied again to that total, so a brief overlap of two long jobs adds nothing.
- The meter still comes first. Within the fastest readings, the peak is where the most counts.
- A slice in which anybody ran beats one in which nobody did, even if none of their weight counts.
- Time is cut as before, and everyone's real weight still fills a machine and divides a peak slice.

`attribute` fails with a `Problem` if readings overlap or take no time, if a span has no owner, ends
before it starts or has a negative weight, if there's a charge but no reading, or if the costs,
ignoring their signs, add up to more than an Int holds. `attribute_on` also fails with a
`MachineProblem` if the capacity isn't from 1 to 1,000,000,000, the resting draw is negative, or the
full draw is below the resting draw. Its machine may be `none`, and then it's the same as `attribute`.
`attribute_with` also fails with `NegativeShortestSpan` if the shortest span is negative.

The report keeps about 100 bytes for each running activity in each slice. A month of readings by the
minute with 150,000 spans, about 12 running at a time, takes about a second and 400 MB. That grows
with the square of how many overlap: 8,000 jobs that start together and end one by one take 3.4 GB.
Time grows with the cube of the nesting: a stack of 1,000 calls takes a second, and 2,000 take 14.
With a machine, such a stack takes about half as long again, and the other sizes are much the same.
With a shortest span, the month takes much the same time and memory.

## What's proved

The claims are in usageshare.stet and proved.stet. They take std's own claims on trust, and hold
with a machine and a shortest span or without, unless they say which.

**The figures**
- The activities' own costs and the idle share add up exactly to the bill, for each charge. So do the
  slices.
- The activities are just the owners and their parents, sorted by path. Each one's `parent` has the
  same path without the last name, and its `total` is its own cost plus its children's totals.
- The idle share, and each activity's `own` and `total`, are less than one unit from the slices
  behind them, in each charge.
- An activity that never ran in the metered time has no cost of its own. One that had no share of
  a peak slice has no peak charge of its own.
- Cutting a span in two changes nothing in the report. All that matters is which owners are named,
  and each one's total weight at each moment. So the spans' order doesn't, and two spans of weight 1
  are as good as one of weight 2.

**The slices**
- They're in order, each is inside its reading, and each metered moment is in exactly one.
- Without a machine, a slice's usage is its own time's part of its reading, to a billionth.
- The standing charge is divided among the slices by their length.
- Without a shortest span, a slice is marked `is_peak` just when no other has a faster reading, or
  one as fast with more weight running, not counting nested weight.
- The peak charge is divided among the marked slices by their length. If anyone ran in a reading with
  the most use per second, none of it is idle.
- An activity has a share of a slice only if it had a span at every moment of it. Everyone who was
  running has one, with the weight of their spans.
- The shares and the idle part add up to the slice, and none has the opposite sign.
- If anyone ran in a slice, those running bear all of its peak charge. Without a machine, they bear
  the whole slice, and `unexplained` is 0.
- What they bear is divided by weight among the outermost of them. Each one's part is divided again,
  by weight, among the nearest running activities inside it. If those weigh less than it does, it
  keeps the rest.

"Divided" means that the parts add up exactly, each has the amount's sign, and none is as much as a
billionth short of its exact proportion. A part may be over, by what the others are short.

**With a machine**
- The usage that those running in a slice bear together is within 2 billionths of what the rules above
  give, and its idle usage is within 4. A full slice has no idle usage unless some use is unexplained.
- They bear the fill's fraction of its standing charge, to a billionth.
- Unless the readings mix costs and credits, `unexplained` is no larger in size than the idle usage.
- In a reading with positive use, nobody's share of a slice has more usage than their weight's part
  of the full draw would cost for that time, at that reading's price. A credit is limited in the same
  way. Rounding may add 2 billionths, and one for each activity that's running.

**With a shortest span**
- Everyone's usage and standing charge, the idle share's too, and `unexplained` are just what they'd
  be without it. With `0s`, so is the whole report.
- A slice is marked `is_peak` just when no metered moment is busier than its own. Moments are ranked
  by their reading's use per second, then by whether anyone ran, and then by how much weight counts,
  which is worked out from your spans by the rule above.

**Lookups and refusals**
- `activity` and `statement` return none just when no activity has that path.
- A statement has one line, in order, for each slice in which the activity or anything inside it
  ran, with that slice's times and amounts. The idle statement has one, with the idle part, for each
  slice where nobody ran or that part isn't zero. The figures are less than one unit from the sums of
  their lines, in each charge.
- Input is refused for the reasons above, and for no other. The failure names a fault that's
  really there: the readings' first, then the charges', the machine's in the order above, a negative
  shortest span, and the spans'.

**Panics**
- Every loop ends, and no index, sum or conversion in the package can fail.
- Cutting time into slices uses a `SortedMap`, whose own code isn't proved free of panics. It has
  one panic, at 2^48 entries. Running out of memory isn't ruled out either.
- `sum()`, `plus()` and `idle()` panic if their answer doesn't fit, as it may not for costs that you
  build yourself. Those are the other three calls of `panic` that `stet add` mentions. It's proved
  that `sum()` doesn't panic for any `Costs` in a report, nor `idle()` for any of its slices.

`stet add` proves the guards again, which can take two minutes the first time. slow/import.sh tries
that, and releases the first example above with that line on top. It isn't part of the gate.

## What's only tested

- Which figure gets an odd unit or an odd billionth, and so that refunding a bill gives everyone back
  just what they paid.
- That `unexplained` is the right amount, with the right sign, and what a coarse or late meter does to it.
- That a program which gives no machine, or no shortest span, still compiles.
  test/without_machine.stet and test/without_shortest_span.stet are two.
- That time is cut only where a reading or a weight changes.
- How a `Precise` and each failure are printed.
- That a figure is close to its exact share of the whole bill. It's proved to be within a unit of its
  slices, but each share of a slice can put those off by a billionth. In a bill with 43 million
  shares, one figure was 1.04 units too high. Small generated bills are compared with a model in
  exact fractions, and each figure's lines have to match it to a millionth. Those bills have times
  down to a microsecond, negative use, huge costs and weights, and names in any script.
- That large input works. test/large.stet attributes a busy month and a deep stack, with a machine,
  with a shortest span and with neither, and a job of 90,000 samples. It sets no limit on time or
  memory.
