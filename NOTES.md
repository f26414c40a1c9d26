# Notes

## Rules that must always hold
These hold with a machine and a shortest span or without, unless they say which.

1. Nothing is lost or made up: what the activities bear and the idle share add up exactly to the
   metered total, for usage, the standing charge and the peak charge alike.
2. I bear no usage cost for time outside my spans.
3. Cutting one of my spans in two, with the same owner and weight, changes nothing. All that matters
   is which owners are named and each one's weight at each moment, however I write that as spans.
4. Only those present at the busiest moment bear the peak charge, and none of it is idle if anyone ran
   in a reading with the most use per second.
5. Rounding doesn't pile up on me: for each charge, my total is less than one unit from the slices
   behind it.
6. A parent's total is its own cost plus its children's totals, so nothing is counted twice.
7. A refund, which is the same bill with every cost's sign reversed, gives me back just what I paid.
8. With a machine, in a reading with positive use, I never bear more usage than my weight's part of
   the full draw would cost while I ran, at that reading's price, apart from rounding. That holds
   whoever else runs or doesn't. Where the price is negative, it limits my credit in the same way.
9. A shortest span changes nobody's usage or standing charge, and nothing of the unexplained cost.
10. Unless the readings mix costs and credits, the unexplained cost is no larger in size than the idle
    usage.

## Other rules
- The peak charge falls on the busiest slice, however short, and not on its whole reading. Without a
  shortest span, two jobs of weight 5 that overlap for a microsecond bear it all, and one of weight 8
  that ran for half of the reading bears none. Weight beyond a machine's capacity counts toward which
  slice that is.
- Short jobs with different owners add nothing to what counts toward the peak, even if they follow
  each other with no gap, or have the same parent. Each owner's weight has to last by itself first.
- A parent's weight caps its children's. Beside a job of weight 1, one of weight 8 bears 800 of 900,
  and only 450 once its team has a span with the default weight.
- Idle time's standing charge stays in the idle share, and isn't passed on to the activities.
- Time is cut only at a change, so not where one span ends and the next carries on with the same
  owner and weight.
- With a machine, what those running bear together of a reading's usage is rounded toward zero, to a
  billionth, and so is what they bear of a slice's standing charge. The idle part has the rest. A
  slice's usage may be rounded either way, so it can have 0.333333334 for a third.
- The unexplained cost is rounded to the nearest unit, with a half going away from zero, before it's
  compared with the idle usage. A reading that costs 0 is neither a cost nor a credit.
- When fractions tie for an odd unit, the idle share or a parent's own cost gets it first, and then
  the activity whose path sorts first, whether it's a unit of cost or of credit. They're compared in
  billionths, and an odd billionth goes last, so three equal jobs that share 100 bear 33, 33 and 34.
- A reading's `used` may be negative, as when power is exported, and is then a lower rate than 0.
- Names are compared byte for byte, and may hold any characters. The same name under two parents is
  two activities.
- An owner whose spans are all empty, weightless or outside the readings is still listed, with no
  cost of its own.
- If nothing was running in the reading with the highest rate, the peak charge is idle.
- If the input has several faults, one is reported: the readings' first, then the charges', then the
  machine's, then a negative shortest span, then the spans'. A machine and a shortest span are checked
  even if there are no readings.

### Limits
- Amounts are kept in billionths, and not as exact fractions. It shows in two ways:
  - A new boundary can tip a tie. Two equal jobs that share 101 bear 51 and 50, but 50 and 51 if the
    second describes its middle third as a step.
  - The billionths that others are short go to the last path, and pile up over millions of shares.
    Over a month by the minute at a cost of 1 each, beside 1,000 jobs of weight 1, a job of weight
    41,683,035 bears 43,200 where its exact share is 43,198.96.
- Nothing limits how many activities run at once, or how deeply they nest. Every share of every
  slice is kept, so a large enough input runs out of memory. README.md has the sizes.
