# Reviews

## 2027-01-07, at 8465259

**No bug was found.**

### What was tried
All of it went through a program that added the package with `stet add`.
- 20,000 random bills were compared with a new model in exact fractions, with a machine and a
  shortest span and without. They had gaps, ties, credits, negative use, the largest weights and
  draws, times 18,000 years from 1970, and names that are empty or hold a NUL or an emoji. The
  slices, peak marks, shares, totals, statements and `unexplained` all agreed. Each bill was also
  refunded, with its spans reversed, and everyone got back what they paid.
- By hand: a reading given twice, no readings, the largest costs, the longest shortest span, and
  bursts that adjoin, overlap or are a microsecond apart. README.md's three examples print what it says.
- Nine shapes of 500,000 spans or readings, such as all equal, all tied, all overlapping with one
  owner, and all unmetered. Each took under 2 seconds, with a shortest span and without.

### For the owner to decide
Each of these follows README.md or NOTES.md, but could hurt someone. Unless it says otherwise, there's
one reading from 0:00 to 15:00, a peak charge of 9,000 and a shortest span of a minute.

1. **Short probes can still take the whole peak, if they touch.** `train` has weight 32 until 13:00.
   `probe` has weight 33 from 13:00 to 13:40, and again from 13:30 to 14:10. `probe` bears 9,000,
   and so it does if the two spans adjoin. By the ticket's words both are bursts, and `train` would
   bear it. This is the other side of the open question in NOTES.md, which doesn't mention it.
2. **Long jobs can escape the peak by sharing a name.** `ci` has weight 20 from 0:00 to 5:10, and
   again from 5:00 to 9:00, and `train` has 32 from 9:00 on. `train` bears 9,000, though no span is
   short. If the two are named `ci/1` and `ci/2`, they bear it all. It's the same open question, and
   an exception to the rule in NOTES.md that "two long jobs that overlap briefly still bear it".
3. **A microsecond can still choose the peak.** `train` has weight 32 until 13:00. Then `a` and `b`
   each have 17 for a minute. If `a` ends a microsecond after `b` starts, as when two clocks differ,
   they bear 4,500 each and `train` none. Likewise, a long job of weight 33 that starts in the
   reading's last microsecond bears 9,000, with no usage at all.
4. **So can a short reading.** `train` has weight 32 for the whole reading, which uses 900. A last
   reading of one second uses 2, and only a burst of weight 1 runs in it. The burst bears 9,000. A
   meter that counts in whole units can give such a reading at the end of a period.
5. **A sampled job is all bursts.** `train` is recorded every 30 seconds until 14:00, with weights of
   32 and 33 in turn. `monitor` has weight 1 for the last minute, and bears 9,000.
6. **A parent's span with the default weight hides its children's work from a machine.** The capacity
   is 8, the draws are 0 and 3,600, and the reading uses and costs 900. `team/job` has weight 8
   throughout, which fills the machine. With a span of weight 1 for `team`, the job bears 112, and
   788 is idle and unexplained.
7. **`unexplained` can be 0 though something ran unrecorded.** With a resting draw of 200 and no
   spans, two hours each use 1,000, and cost 100 and -100. The two cancel. It can also be a unit more
   than the idle usage that it's a part of: with capacity 10 and draws of 200 and 1,000, two jobs of
   weight 5 in an hour that uses 1,400 and costs 2 leave an idle usage of 0, with 1 unexplained.
8. **A figure can be more than a unit from its exact share.** The case under Limits in NOTES.md is
   as it says: 43,200 for an exact 43,198.96.
9. **Statements can take several times as long as the report,** which README.md's sizes leave out.
   For a stack of 2,000 calls, the report took about 30 seconds (README.md has 14) and all the
   statements 55 more. For 1,001 jobs that run through a month by the minute, it was 10 and 40.

## 2027-01-07, a second review, at 8048f76

**No bug was found.**

### What was tried
It looked where the first review didn't, through a program that added the package with `stet add`.
- **Earlier versions.** 10,000 random bills gave the same figures, slices and statements as the code
  from before machines (26a4cb8), and 10,000 more as that from before bursts (d62d0e6).
- **Known answers.** 5,000 bills had a meter that read just what the draws say, plus some unrecorded
  use. Every job's usage and `unexplained` came back exactly. In 7,000 more, whose spans touched none
  of their own kind, the peak fell where it does once the bursts are deleted by hand.
- **Changing one thing,** in 10,000 bills with a shortest span. No figure moved when time was shifted
  or stretched, weights or use were scaled, the readings were reversed, or empty and weightless spans
  were added. None moved by more than a unit when time ran backward, the owners were renamed, or all
  were put inside one parent.
- **An importer's view.** Every failure was caught and printed, as were the largest and smallest
  `Precise`. A large bill in the importer's own test, `stet prove deps`, a release of README.md's
  first example and the demo all worked.
- **Other large shapes,** with a shortest span and without, such as a path 5,000 deep, 100,000 names
  of 2,000 bytes, and one owner with 300,000 different weights. Only case 9 below took over 4 s.

### For the owner to decide
The figures here follow the tickets' rules, but could hurt someone. The defaults are as above.

1. **With a machine, a coarse or late meter moves a job's cost to idle.** The capacity is 10 and the
   draws are 200 and 1,000. One job fills it for an hour that uses and costs 1,000. Read once, the
   job bears 1,000. Read each minute, it bears 987 if the meter counts in ones, 867 in tens and 167 in
   hundreds, and the rest is unexplained. Likewise, if one hour reads 0 and the next catches up with
   2,000, the job bears half. README.md says that with good numbers `unexplained` stays near 0
   unless something ran that has no span. Here the numbers are exact, and nothing did.
2. **A millisecond in a reading's time can move the whole peak.** Three readings of 15 minutes each
   use 900. `train` has weight 32 in the first and third, and `small` 1 in the second. `train` bears
   9,000. If the second ends, and the third starts, a millisecond early, `small` bears 9,000.
3. **README.md's advice on sampling leaves no margin.** It allows a shortest span as long as the time
   between samples. `train` is sampled each minute until 14:00, and `monitor` has weight 1 for the
   last minute. If each sample ends a millisecond before the next starts, `monitor` bears 9,000,
   even if every sample has weight 32. If they adjoin, `train` does.
4. **A parent's span with the default weight takes the peak off its team.** `team/job` has weight 32
   until 10:00, and then `other` has 2. The job bears 9,000. Add a span of weight 1 for `team` until
   10:00, and `other` bears 9,000. NOTES.md gives the cap, but not that it can choose the peak.
5. **A small job can hand a probe a third of the peak.** `train` has weight 32 until 14:00, and `probe`
   33 from 5:00 to 5:40, for which it bears 218. Add `cron`, with weight 1 from 5:00 to 6:00, and only
   that minute is the peak. `probe` then bears 3,000.
6. **A span that's given twice counts twice, with no warning,** though a reading is refused. `train`
   has weight 32 until 10:00, and then `b` has 20. If `b`'s record is repeated, it bears 9,000, not 0.
7. **A gap in the readings gives no warning either.** Only the first and last hours of a day are
   read. `big` has weight 32 for the 22 between, and `monitor` 1 all day. `monitor` bears the whole
   standing charge and peak, and `big` nothing. No figure says how much work went unmetered.
8. **An importer under `must only panic explicitly` can't release a call of `sum()` or `idle()`.**
   With that line on top, README.md's first example is refused for four unproved guards, though it's
   proved here that they fit. A `prove` of the same fact in the importer passes and doesn't help, so
   this may be the toolchain's limit.
9. **A shortest span can cost far more than "a third as long again".** 10,000 jobs run through 30
   daily readings. Beside them, one owner swaps a span of weight 2 for two bursts of weight 1, every
   two minutes. That takes 0.1 seconds without a shortest span, and 6 with one. With 100,000 spans
   whose paths are 62 deep, it's 1.3 and 3.3.
10. **A burst can lengthen its owner's part of a tied peak,** as NOTES.md implies. `x` and `y` each
    have weight 3 for a minute, at different times. If `x` carries on for 30 seconds with bursts of
    weights 1 and 2, it bears 5,400. If they start a microsecond later, it bears 4,500.

NOTES.md says that with a machine, what those running bear is rounded toward zero. That's so of a
reading, but a slice can be rounded up, as to 0.333333334 for a third. It's only a billionth.
