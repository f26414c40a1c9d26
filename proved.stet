// Laws about whole calls, with a machine and a shortest span or without. The package's users can't
// import this file.

part src/lemmas/proved

import ./src/amounts { Costs, PreciseCosts, billion, can_sum, magnitude }
import ./src/bill { in_time_order, is_faster, weight_at }
import ./src/costing { pieces_of }
import ./src/machine { is_valid_machine }
import ./src/peak { loads_of }
import ./src/rounding { is_rounded }
import ./src/sharing { scales_down }
import ./src/slices { running_of, unsigned_shares }
import ./src/slicing { slices_agree }
import ./src/statements { lines_add_up }
import ./src/terms/busiest { has_peak_in_place, prefers_those_running }
import ./src/terms/draws { Usage, busy_time, follows_draws, is_near, length_of, usage_in, uses_of }
import ./src/terms/figures { are_alike_in, borne, left_idle, share_of }
import ./src/terms/nesting { outermost_weight }
import ./src/terms/shares {
  has_no_offsets, has_only_those_running, has_peak_shared_out, is_at_most, keep_to_weights,
}
import ./src/timeline { changes_of, reduced_changes_are_unique }
import ./src/totals { Totals, nodes_of, totals_agree }
import ./src/tree { Node, owners_of, tree_of }
import ./usageshare {
  Activity, Bill, Charge, Machine, Reading, Report, Span, TimeSlice, attribute_on, attribute_with,
}

// `attribute_with` claims this of each figure in a report, so none of their sums panics.
pub fn a_figure_can_be_summed(costs: Costs) -> Int {
  proved require can_sum(costs)
  claim never panics

  costs.sum()
}

// Nor does the idle part of any of its slices.
pub fn a_slice_has_an_idle_part(report: Report, at: Size) -> PreciseCosts {
  require at < report.slices.size
  claim never panics

  report.slices[at].idle()
}

// `cut` is `spans`, with the one at `at` replaced by two that adjoin at `middle`.
pub spec fn is_cut(spans: [Span], at: Int, middle: Moment, cut: [Span]) -> Bool {
  0 <= at < spans.size
    and spans[at].start <= middle <= spans[at].end
    and cut
      == spans[..at]
        + [Span { ..spans[at], end: middle }, Span { ..spans[at], start: middle }]
        + spans[at + 1..]
}

// Cutting a span in two changes nothing in the report, and never gets good input refused.
pub proof fn cutting_changes_nothing(
  machine: Machine?,
  shortest: Duration,
  bill: Bill,
  spans: [Span],
  at: Size,
  middle: Moment,
  cut: [Span],
) {
  require is_cut(spans, at, middle, cut)
  claim if attribute_with(machine, shortest, bill, spans) succeeds {
    not (attribute_with(machine, shortest, bill, cut) fails)
  }

  claim if attribute_with(machine, shortest, bill, spans) returns whole
      and attribute_with(machine, shortest, bill, cut) returns halved {
    whole == halved
  }

  // At any moment that the span covered, exactly one of its halves does.
  prove is_same_history(spans, cut)

  only_history_matters(machine, shortest, bill, spans, cut)
}

// The two lists name the same owners, and give each the same weight at every moment.
pub spec fn is_same_history(a: [Span], b: [Span]) -> Bool {
  (every span in a { b.any(other => other.owner == span.owner) })
    and (every span in b { a.any(other => other.owner == span.owner) })
    and every owner: List<Text> {
      every moment: Moment { weight_at(a, owner, moment) == weight_at(b, owner, moment) }
    }
}

// Nor does it matter how else the weights are written as spans.
pub proof fn only_history_matters(
  machine: Machine?,
  shortest: Duration,
  bill: Bill,
  a: [Span],
  b: [Span],
) {
  require is_same_history(a, b)
  claim if attribute_with(machine, shortest, bill, a) returns first
      and attribute_with(machine, shortest, bill, b) returns second {
    first == second
  }

  if attribute_with(machine, shortest, bill, a) returns _
      and attribute_with(machine, shortest, bill, b) returns _ {
    same_members_sorted(owners_of(a), owners_of(b), (x, y) => x < y)
    spec nodes = tree_of(owners_of(a))
    reduced_changes_are_unique(changes_of(a, nodes), changes_of(b, nodes))
  }
}

// The span has some weight, for some of the reading's time.
pub spec fn runs_in(span: Span, reading: Reading) -> Bool {
  span.weight > 0 and max(span.start, reading.start) < min(span.end, reading.end)
}

// An activity that never ran in the metered time isn't charged at all, even by rounding.
pub proof fn the_absent_pay_nothing(
  machine: Machine?,
  shortest: Duration,
  bill: Bill,
  spans: [Span],
  owner: List<Text>,
  charge: Charge,
) {
  require every span in spans {
    every reading in bill.readings { span.owner != owner or not runs_in(span, reading) }
  }

  claim if attribute_with(machine, shortest, bill, spans) returns report {
    every activity in report.activities { activity.path != owner or activity.own.of(charge) == 0 }
  }

  if attribute_with(machine, shortest, bill, spans) returns report {
    prove every at, activity in report.activities {
      if activity.path == owner { activity.own.of(charge) == 0 }
    } by {
      prove every slice in report.slices { share_of(slice.shares, at, charge) == 0 } by {
        has_no_share(slice, bill.readings[slice.reading], report.activities, at, spans)
      }

      prove is_rounded(activity.own.of(charge), borne(report.slices, at, charge))
    }
  }
}

proof fn has_no_share(
  slice: TimeSlice,
  reading: Reading,
  activities: [Activity],
  at: Int,
  spans: [Span],
) {
  require 0 <= at < activities.size, reading.start <= slice.start < slice.end <= reading.end
  require has_only_those_running(slice, activities, spans)
  require every share in slice.shares { share.weight > 0 }
  require every span in spans {
    span.owner != activities[at].path or not runs_in(span, reading)
  }

  claim every share in slice.shares { share.activity != at }
}

// An activity that wasn't running at the busiest moment pays none of the peak charge, even by
// rounding.
pub proof fn only_those_present_pay_the_peak(
  machine: Machine?,
  shortest: Duration,
  bill: Bill,
  spans: [Span],
  at: Size,
) {
  claim if attribute_with(machine, shortest, bill, spans) returns report
      and report.activities.get(at) is some(activity) {
    activity.own.peak == 0 or report.slices.any(slice => {
      slice.is_peak and slice.shares.any(share => share.activity == at)
    })
  }

  if attribute_with(machine, shortest, bill, spans) returns report
      and report.activities.get(at) is some(activity) {
    bears_only_peak_slices(report.slices, bill.readings, at)
  }
}

proof fn bears_only_peak_slices(slices: [TimeSlice], readings: [Reading], at: Int) {
  require has_peak_in_place(slices, readings)
  claim borne(slices, at, :peak) == 0 or slices.any(slice => {
    slice.is_peak and slice.shares.any(share => share.activity == at)
  })
}

// If anyone ran in a reading with the most use per second, however briefly, none of the peak charge
// is idle.
pub proof fn the_peak_is_not_idle_if_anyone_ran(
  machine: Machine?,
  shortest: Duration,
  bill: Bill,
  spans: [Span],
  span: Span,
  reading: Reading,
) {
  require spans.has(span), bill.readings.has(reading), runs_in(span, reading)
  require every other in bill.readings { not is_faster(other, reading) }
  claim if attribute_with(machine, shortest, bill, spans) returns report { report.idle.peak == 0 }

  if attribute_with(machine, shortest, bill, spans) returns report {
    spec moment = max(span.start, reading.start)
    prove report.slices.any(slice => slice.start <= moment < slice.end)
    leaves_no_peak_idle(report.slices, bill.readings, reading)
  }
}

proof fn leaves_no_peak_idle(slices: [TimeSlice], readings: [Reading], fastest: Reading) {
  require has_peak_in_place(slices, readings), prefers_those_running(slices, readings)
  require every slice in slices { has_peak_shared_out(slice) }
  require every other in readings { not is_faster(other, fastest) }
  require slices.any(
    slice => not slice.shares.is_empty() and readings.get(slice.reading) == fastest
  )
  claim left_idle(slices, :peak) == 0
}

// A shortest span changes nobody's usage or standing charge, and nothing of the unexplained cost.
pub proof fn only_the_peak_moves(
  machine: Machine?,
  shortest: Duration,
  bill: Bill,
  spans: [Span],
  charge: Charge,
) {
  require charge is not :peak
  claim if attribute_with(machine, shortest, bill, spans) returns report
      and attribute_with(machine, 0s, bill, spans) returns plain {
    report.unexplained == plain.unexplained
      and report.idle.of(charge) == plain.idle.of(charge)
      and report.activities.size == plain.activities.size
      and every at, activity in report.activities {
        activity.path == plain.activities[at].path
          and activity.own.of(charge) == plain.activities[at].own.of(charge)
          and activity.total.of(charge) == plain.activities[at].total.of(charge)
      }
  }

  if attribute_with(machine, shortest, bill, spans) returns report
      and attribute_with(machine, 0s, bill, spans) returns plain {
    only_the_loads_differ(machine, shortest, bill, spans, charge)
    totals_agree(totals_in(report), report.slices, totals_in(plain), plain.slices, charge)

    // The unexplained cost is limited by the idle usage, so that has to agree too.
    only_the_loads_differ(machine, shortest, bill, spans, :usage)
    totals_agree(totals_in(report), report.slices, totals_in(plain), plain.slices, :usage)
  }
}

// Ignoring signs, these billionths are no more than `weight`'s part of the full draw would cost for
// this many microseconds, at the reading's price.
pub spec fn is_within_full_draw(
  billionths: Int,
  weight: Int,
  micros: Int,
  reading: Reading,
  machine: Machine,
) -> Bool {
  billionths * reading.used * machine.capacity * 3_600_000_000
    <= magnitude(reading.cost) * billion * weight * machine.full_draw * micros
}

// Whoever else is running, nobody's share of a slice has more usage than that, or more credit.
// Rounding may add two billionths, and one for each share.
pub spec fn keeps_to_full_draw(slice: TimeSlice, reading: Reading, machine: Machine) -> Bool {
  every share in slice.shares {
    usage = magnitude(share.costs.usage.billionths) - 2 - slice.shares.size
    is_within_full_draw(
      usage,
      share.weight,
      slice.end.micros() - slice.start.micros(),
      reading,
      machine,
    )
  }
}

// That holds all through each reading with positive use.
pub proof fn nobody_bears_more_than_they_could_draw(
  machine: Machine,
  shortest: Duration,
  bill: Bill,
  spans: [Span],
  at: Size,
) {
  claim if attribute_with(machine, shortest, bill, spans) returns report
      and report.slices.get(at) is some(slice) {
    bill.readings.get(slice.reading) is some(reading)
      and (reading.used <= 0 or keeps_to_full_draw(slice, reading, machine))
  }

  if attribute_with(machine, shortest, bill, spans) returns report
      and report.slices.get(at) is some(slice) {
    spec reading = bill.readings[slice.reading]
    spec nodes = nodes_of(report.activities)
    if reading.used > 0 {
      shares_keep_to_full_draw(
        slice,
        reading,
        busy_time(report.slices, reading, nodes, machine),
        nodes,
        machine,
      )
    }
  }
}

// Every activity has a statement, and its figures are less than a unit from the sums of the lines.
pub proof fn statements_explain_figures(
  machine: Machine?,
  shortest: Duration,
  bill: Bill,
  spans: [Span],
  at: Size,
  charge: Charge,
) {
  claim if attribute_with(machine, shortest, bill, spans) returns report
      and report.activities.get(at) is some(activity) {
    if report.statement(activity.path) returns found {
      found is some(lines)
        and is_rounded(activity.own.of(charge), lines.sum(line => line.own.of(charge).billionths))
        and is_rounded(
          activity.total.of(charge),
          lines.sum(line => line.total.of(charge).billionths),
        )
    }
  }

  claim if attribute_with(machine, shortest, bill, spans) returns report
      and report.idle_statement() returns lines {
    is_rounded(report.idle.of(charge), lines.sum(line => line.own.of(charge).billionths))
  }

  if attribute_with(machine, shortest, bill, spans) returns report
      and report.activities.get(at) is some(activity) {
    if report.statement(activity.path) returns some(lines) {
      lines_add_up(lines, report.slices, nodes_of(report.activities), at, charge)
    }
  }
}
