# Reviews

## 2027-01-07, at 8465259

**No bug was found.**

### What was tried
All of it went through a program that added the package with `stet add`.
- 20,000 random bills were compared with a new model in exact fractions, with a machine and a
  shortest span and without. They had gaps, ties, credits, negative use, the largest weights and
  draws, times 18,000 years from 1970, and names that are empty or hold a NUL or an emoji. The
  slices, peak marks, shares, totals, statements and `unexplained` all agreed. Each bill was also
  refunded, with its spans reversed, and everyone got back what they paid.
- By hand: a reading given twice, no readings, the largest costs, the longest shortest span, and
  bursts that adjoin, overlap or are a microsecond apart. README.md's three examples print what it says.
- Nine shapes of 500,000 spans or readings, such as all equal, all tied, all overlapping with one
  owner, and all unmetered. Each took under 2 seconds, with a shortest span and without.

### For the owner to decide
Each of these follows README.md or NOTES.md, but could hurt someone. Unless it says otherwise, there's
one reading from 0:00 to 15:00, a peak charge of 9,000 and a shortest span of a minute.

1. **Short probes can still take the whole peak, if they touch.** `train` has weight 32 until 13:00.
   `probe` has weight 33 from 13:00 to 13:40, and again from 13:30 to 14:10. `probe` bears 9,000,
   and so it does if the two spans adjoin. By the ticket's words both are bursts, and `train` would
   bear it. This is the other side of the open question in NOTES.md, which doesn't mention it.
2. **Long jobs can escape the peak by sharing a name.** `ci` has weight 20 from 0:00 to 5:10, and
   again from 5:00 to 9:00, and `train` has 32 from 9:00 on. `train` bears 9,000, though no span is
   short. If the two are named `ci/1` and `ci/2`, they bear it all. It's the same open question, and
   an exception to the rule in NOTES.md that "two long jobs that overlap briefly still bear it".
3. **A microsecond can still choose the peak.** `train` has weight 32 until 13:00. Then `a` and `b`
   each have 17 for a minute. If `a` ends a microsecond after `b` starts, as when two clocks differ,
   they bear 4,500 each and `train` none. Likewise, a long job of weight 33 that starts in the
   reading's last microsecond bears 9,000, with no usage at all.
4. **So can a short reading.** `train` has weight 32 for the whole reading, which uses 900. A last
   reading of one second uses 2, and only a burst of weight 1 runs in it. The burst bears 9,000. A
   meter that counts in whole units can give such a reading at the end of a period.
5. **A sampled job is all bursts.** `train` is recorded every 30 seconds until 14:00, with weights of
   32 and 33 in turn. `monitor` has weight 1 for the last minute, and bears 9,000.
6. **A parent's span with the default weight hides its children's work from a machine.** The capacity
   is 8, the draws are 0 and 3,600, and the reading uses and costs 900. `team/job` has weight 8
   throughout, which fills the machine. With a span of weight 1 for `team`, the job bears 112, and
   788 is idle and unexplained.
7. **`unexplained` can be 0 though something ran unrecorded.** With a resting draw of 200 and no
   spans, two hours each use 1,000, and cost 100 and -100. The two cancel. It can also be a unit more
   than the idle usage that it's a part of: with capacity 10 and draws of 200 and 1,000, two jobs of
   weight 5 in an hour that uses 1,400 and costs 2 leave an idle usage of 0, with 1 unexplained.
8. **A figure can be more than a unit from its exact share.** The case under Limits in NOTES.md is
   as it says: 43,200 for an exact 43,198.96.
9. **Statements can take several times as long as the report,** which README.md's sizes leave out.
   For a stack of 2,000 calls, the report took about 30 seconds (README.md has 14) and all the
   statements 55 more. For 1,001 jobs that run through a month by the minute, it was 10 and 40.
