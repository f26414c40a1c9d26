# usageshare

Divides one meter's bill among the activities that were running at each moment. It gives totals by
activity and parent, an idle share, and the slices of time behind each figure. Usage, the standing
charge and the peak charge are kept apart.

Add it to your program with `stet add PATH/TO/THIS/FOLDER local/usageshare`, and then:

```stet
import local/usageshare { Bill, Reading, Span, attribute }

fn at(minute: Int) -> Moment { Moment.epoch() + minute * 1m }

fn main() {
  // Here, use is in watt-hours and costs are in cents.
  readings = [
    Reading { start: at(0), end: at(60), used: 4000, cost: 120 },
    Reading { start: at(60), end: at(120), used: 16_000, cost: 480 },
  ]

  spans = [
    Span { owner: ["build"], start: at(30), end: at(120), weight: 3 },
    Span { owner: ["build", "link"], start: at(90), end: at(120) },
    Span { owner: ["backup"], start: at(60), end: at(90) },
  ]

  report = attribute(Bill { readings, standing_charge: 120, peak_charge: 200 }, spans)
  for activity in report.activities {
    Console.print("{activity.path.join("/")}: {activity.own.sum()} of {activity.total.sum()}")
  }

  Console.print("idle: {report.idle.sum()}, metered: {report.metered.sum()}")
}
```
```text
backup: 118 of 118
build: 622 of 712
build/link: 90 of 90
idle: 90, metered: 920
```

demo/main.stet prints a fuller table, and one activity's slices. Build it with
`stet build demo/main.stet -o tmp/demo`, and run `tmp/demo`.

## The report

| Name | What it is |
|-|-|
| `metered`, `idle` | The whole bill, and what fell when nothing was running. Each is a `Costs`, with `usage`, `standing`, `peak` and `sum()` |
| `activities` | Every owner and parent, sorted by `path`. Each has its `own` costs, and a `total` that includes all that's nested in it. To bill everyone once, use `own`, or the `total` of those with no `parent` |
| `activity(path)` | One of those, or none |
| `statement(path)`, `idle_statement()` | The lines behind a figure: one for each slice, with its times and amounts |
| `slices` | All the metered time in order. Each has its `costs`, `is_peak`, and a share for each activity that was running |

## How the bill is divided

- **Time** is cut wherever a reading starts or ends, or an activity's weight changes. An interval
  includes its start but not its end. Input may be in any order, and time that no reading covers
  costs nothing.
- **Usage** is spread evenly over its reading. A negative cost is a credit, and is shared the same way.
- **The standing charge** is spread evenly over all the metered time.
- **The peak charge** falls in the reading with the most `used` per second, on the slice where the
  most weight is running, not counting nested weight. Slices that tie share it by their length.
- **Each slice** is divided by weight, which is 1 unless you give one. An owner's overlapping spans
  add their weights, and a span of weight 0 isn't running. If nobody is running, the slice is idle.
- **A nested activity takes its weight out of its parent's.** Above, `link` takes a third of what
  `build` would bear. Children that outweigh their parent divide all of its share, and no more. A
  parent that isn't running is passed over, so `["team", "job"]` needs no span for `["team"]`.
- **Rounding.** Costs are whole numbers of a unit that you choose. Slices are kept in billionths of
  it, and the totals are rounded once, with the odd units going to the largest fractions. So a
  total may differ from the sum of its lines, by less than one unit in each of the three charges.

`attribute` fails with a `Problem` if readings overlap or take no time, if a span has no owner, ends
before it starts or has a negative weight, if there's a charge but no reading, or if the costs,
ignoring their signs, add up to more than an Int holds.

The report keeps about 100 bytes for each running activity in each slice. A month of readings by the
minute with 150,000 spans, about 12 running at a time, takes about a second and 400 MB.

## What's proved

These hold for every call that returns. The claims are on `attribute`, and in proved.stet.

- The activities' own costs and the idle share add up exactly to the bill, for each charge.
- A parent's total is its own cost plus the totals of the activities that name it as `parent`.
- An activity has a share of a slice only if it had a span at every moment of it, and a slice's usage
  is its own time's part of its reading, to a billionth. An activity that never ran in the metered
  time has no cost of its own.
- Everyone who was running has a share, and a slice's shares add up to it unless it's idle.
- The idle share and each activity's own cost are less than one unit from their slices, in each charge.
- Cutting a span in two changes nothing in the report. Nor does any other way of writing the spans
  that names the same owners and gives each the same weight at every moment.
- Only the slices marked `is_peak` have a peak charge, and the meter ran no faster in any other slice.
- Input is refused for the reasons above, and for no other.

## What's only tested

Tests compare generated bills with a model that works out one second at a time. They cover that
shares follow the weights and the nesting, that `parent` matches the path, that the slices cover each
metered moment once, how the standing and peak charges are spread over time, which slice of the
fastest reading is the peak, that a parent's total is within a unit of its lines, and the lookups
and statements.

Indexes and overflow are checked at run time. Tests try the largest costs, times and weights.
