# Notes

## Rules that must always hold
These hold with a machine and a shortest span or without, unless they say which.

1. Nothing is lost or made up: what the activities bear and the idle share add up exactly to the
   metered total, for usage, the standing charge and the peak charge alike.
2. I bear no usage cost for time outside my spans.
3. Cutting one of my spans in two, with the same owner and weight, changes nothing. All that matters
   is which owners are named and each one's weight at each moment, however I write that as spans.
4. Only those present at the busiest moment bear the peak charge, and none of it is idle if anyone ran
   in a reading with the most use per second.
5. Rounding doesn't pile up on me: for each charge, my total is less than one unit from the slices
   behind it.
6. A parent's total is its own cost plus its children's totals, so nothing is counted twice.
7. A refund, which is the same bill with every cost's sign reversed, gives me back just what I paid.
8. With a machine, in a reading with positive use, I never bear more usage than my weight's part of
   the full draw would cost while I ran, at that reading's price, apart from rounding. That holds
   whoever else runs or doesn't. Where the price is negative, it limits my credit in the same way.
9. A shortest span changes nobody's usage or standing charge, and nothing of the unexplained cost.
10. Unless the readings mix costs and credits, the unexplained cost is no larger in size than the idle
    usage.

## Other rules

### Time and weight
- An interval includes its start but not its end. Readings and spans may be in any order.
- A span of weight 0 isn't running. An owner whose spans are all empty, weightless or outside the
  readings is still listed, with no cost of its own.
- A parent that isn't running is passed over. Children that outweigh one that is running divide all
  of its share by weight.
- Names are compared byte for byte, and may hold any characters. The same name under two parents is
  two activities. Activities are listed in the order of their paths.
- A reading's `used` may be negative, as when power is exported, and is then a lower rate than 0.
- A statement has a line for each slice in which the activity or anything inside it ran. The idle
  statement has one for each slice in which nobody ran, or whose idle part isn't zero.
- Nothing limits how many activities run at once, or how deeply they nest.

### A machine
- A slice's fill is the weight running in it, not counting nested weight, over the capacity, and at
  most 1. A reading's busy time is the sum of its slices' lengths, each times its fill.
- A reading's use is resting up to the resting draw over its length, then working up to the full draw
  less the resting draw over its busy time, and then unexplained. Its cost or credit is split in the
  same proportions, and all three count as usage. If its use isn't positive, it's all resting.
- Resting cost and the standing charge are spread evenly. Those running bear the fill's fraction of
  them, and the rest is idle.
- Working cost is spread by length times fill, and those running bear all of it.
- Unexplained cost is spread evenly, and is all idle. Without a machine, there's none.
- Weight beyond the capacity still counts toward which slice is the busiest.

### A shortest span
- A weight counts at a moment only as far as at least that much was kept up, without a break, through
  some stretch that includes that moment and lasts at least the shortest span. Time outside the
  readings counts toward a stretch.
- That's applied first to each owner's own weight. What counts is added up, leaving out nested weight,
  and a parent with nothing that counts is passed over. Then it's applied again to that total, so a
  brief overlap of two long jobs adds nothing.
- Within the fastest readings, the peak is where the most counts. A slice in which anybody ran beats
  one in which nobody did, even if none of their weight counts.
- Everyone's real weight still cuts time, fills a machine and divides a peak slice.

### Rounding
- Totals are rounded from the outermost inward. At each level, the odd units go to the largest
  fractions.
- When fractions tie for an odd unit, the idle share or a parent's own cost gets it first, and then
  the activity whose path sorts first, whether it's a unit of cost or of credit. They're compared in
  billionths, and an odd billionth goes last, so three equal jobs that share 100 bear 33, 33 and 34.
- So a new boundary can tip a tie. Two equal jobs that share 101 bear 51 and 50, but 50 and 51 if the
  second describes its middle third as a step.
- With a machine, what those running bear together of a reading's usage is rounded toward zero, to a
  billionth, and so is what they bear of a slice's standing charge. The idle part has the rest. A
  slice's usage may be rounded either way, so it can have 0.333333334 for a third.
- A full slice has no idle part at all, unless some use is unexplained.
- The unexplained cost is rounded to the nearest unit, with a half going away from zero, before it's
  limited to the idle usage. If the readings mix costs and credits, those can cancel in either figure,
  so it may be the larger, or 0. A reading that costs 0 is neither a cost nor a credit.

### Refusals
If the input has several faults, the first of these is reported. A machine and a shortest span are
checked even if there are no readings.
- A `Problem`, if readings take no time or overlap.
- A `Problem`, if there's a charge but no reading, or if the costs, ignoring their signs, add up to
  more than an Int holds.
- A `MachineProblem`, if the capacity isn't from 1 to 1,000,000,000, the resting draw is negative, or
  the full draw is below the resting draw, in that order.
- `NegativeShortestSpan`, if the shortest span is negative.
- A `Problem`, if a span has no owner, ends before it starts or has a negative weight.
