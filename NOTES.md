# Notes

## Open questions about the spec
- **What is "the busiest moment"?** A meter only gives an average for each interval. We take the
  reading with the highest rate of use, and within it the slice with the most weight running. A
  job that ran in that reading, but not in that slice, bears none of the peak charge. So two jobs of
  weight 5 that overlap for a microsecond bear it all, and one of weight 8 that ran for half of the
  reading bears none. The alternative is to share it over the whole reading.
- **Does a nested span add to its parent's weight, or take from it?** We take from it, so a job
  doesn't pay more for describing its steps, apart from rounding (below). But then a parent's weight
  caps its children's. Beside a job of weight 1, one of weight 8 bears 800 of 900, and only 450 once
  its team has a span with the default weight. The alternative is to let the children's weight count
  where it's the larger.
- **Who bears the standing charge for idle time?** We leave it in the idle share, as a figure of
  its own, and don't pass it on to the activities.
- **Is a boundary where nothing changes a boundary?** We don't cut time where one span ends and
  the next carries on with the same owner and weight, since rounding could then change a total.
- **Are billionths exact enough?** We take them to be, since exact fractions can grow without limit.
  It shows in two ways:
  - A new boundary can tip a tie. Two equal jobs that share 101 bear 51 and 50, but 50 and 51 if the
    second describes its middle third as a step.
  - The billionths that others are short go to the last path, and pile up over millions of shares.
    Over a month by the minute at a cost of 1 each, beside 1,000 jobs of weight 1, a job of weight
    41,683,035 bears 43,200 where its exact share is 43,198.96.
- **How many activities may run at once, and how deeply may they nest?** We set no limit, and keep
  every share of every slice, so a large enough input runs out of memory. README.md has the sizes.
  The alternative is to work out a slice's shares only when they're asked for.

## Rules that must always hold
1. Nothing is lost or made up: what the activities bear and the idle share add up exactly to the
   metered total, for usage, the standing charge and the peak charge alike.
2. I bear no usage cost for time outside my spans.
3. Cutting one of my spans in two, with the same owner and weight, changes nobody's total.
4. Only those present at the busiest moment bear the peak charge.
5. Rounding doesn't pile up on me: for each charge, my total is less than one unit from the slices
   behind it.
6. A parent's total is its own cost plus its children's totals, so nothing is counted twice.
7. A refund, which is the same bill with every cost's sign reversed, gives me back just what I paid.

## Other rules
- When fractions tie for an odd unit, the idle share or a parent's own cost gets it first, and then
  the activity whose path sorts first, whether it's a unit of cost or of credit. They're compared in
  billionths, and an odd billionth goes last, so three equal jobs that share 100 bear 33, 33 and 34.
- A reading's `used` may be negative, as when power is exported, and is then a lower rate than 0.
- Names are compared byte for byte, and may hold any characters. The same name under two parents is
  two activities.
- An owner whose spans are all empty, weightless or outside the readings is still listed, with no
  cost of its own.
- If nothing was running in the reading with the highest rate, the peak charge is idle.
- If the input has several faults, one is reported: the readings' first, then the charges', then the
  spans'.
