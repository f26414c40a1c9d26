// All that `attribute_with` claims of a report, by subject. The other files here define the terms.

import ../../usageshare { Report }
import ../amounts { Charge, billion, can_sum, magnitude }
import ../bill { Bill, Span, mixes_signs }
import ../machine { Machine }
import ../rounding { is_rounded }
import ../totals { are_totals_of, nodes_of, rolls_up }
import ../tree { is_tree_for, is_well_formed, owners_of, tree_of }
import ./busiest {
  are_busiest_marked, are_marked_by_count, has_peak_in_place, prefers_those_running,
}
import ./coverage { are_inside_readings, are_spread_evenly, cover_once, is_part_of }
import ./draws { has_standing_by_fill, has_usage_by_draws }
import ./figures { borne, borne_within, left_idle, sliced }
import ./shares {
  follows_weights, has_all_those_running, has_no_offsets, has_only_those_running,
  has_peak_shared_out, is_shared_out, keep_to_weights,
}

pub spec fn has_right_figures(report: Report, bill: Bill, spans: [Span]) -> Bool {
  nodes = nodes_of(report.activities)

  // The activities are the owners and their parents, in order, and each `parent` matches its path.
  is_tree_for(nodes, spans)
    and is_well_formed(nodes)
    and identical(nodes, tree_of(owners_of(spans)))
    // What's metered is the bill.
    and report.metered.usage == bill.readings.sum(reading => reading.cost)
    and report.metered.standing == bill.standing_charge
    and report.metered.peak == bill.peak_charge
    // The attributed and idle amounts add up to it exactly, for each charge.
    and (every charge: Charge {
      report.activities.sum(activity => activity.own.of(charge)) + report.idle.of(charge)
        == report.metered.of(charge)
    })
    // A parent's total counts each thing once.
    and (every charge: Charge { rolls_up(report.activities, charge) })
    // The figures are worked out from the slices alone, and are close to them.
    and are_totals_of(report.idle, report.activities, report.slices)
    and has_figures_near_slices(report)
    // Any figure's three charges can be added together without overflow.
    and can_sum(report.metered)
    and can_sum(report.idle)
    and (every activity in report.activities { can_sum(activity.own) and can_sum(activity.total) })
    // What's unexplained is no larger than the idle usage that it's part of, unless credits can
    // cancel costs in them.
    and (mixes_signs(bill.readings)
      or magnitude(report.unexplained) <= magnitude(report.idle.usage))
}

// The idle share and each activity's own cost are less than a unit from the slices behind them. So
// is its total, from its own slices and those of all that's nested in it.
spec fn has_figures_near_slices(report: Report) -> Bool {
  nodes = nodes_of(report.activities)
  every charge: Charge {
    is_rounded(report.idle.of(charge), left_idle(report.slices, charge))
      and every at, activity in report.activities {
        is_rounded(activity.own.of(charge), borne(report.slices, at, charge))
          and is_rounded(activity.total.of(charge), borne_within(report.slices, nodes, at, charge))
      }
  }
}

pub spec fn has_right_slices(report: Report, bill: Bill) -> Bool {
  // Each metered moment is in exactly one slice. They're in order, and each is inside its reading.
  cover_once(report.slices, bill.readings)
    and are_inside_readings(report.slices, bill.readings)
    // They add up to the bill, to the billionth.
    and (every charge: Charge {
      sliced(report.slices, charge) == report.metered.of(charge) * billion
    })
    // The standing charge is spread evenly over the metered time, and the peak charge over the
    // peak's.
    and are_spread_evenly(report.slices, bill)
}

pub spec fn has_right_shares(report: Report, spans: [Span]) -> Bool {
  nodes = nodes_of(report.activities)
  every slice in report.slices {
    // The shares go to exactly those who were running.
    has_only_those_running(slice, report.activities, spans)
      and has_all_those_running(slice, report.activities, spans)
      // They bear no more than the slice, and all of its peak charge.
      and has_no_offsets(slice)
      and has_peak_shared_out(slice)
      // The shares follow the weights, and a nested activity takes its weight out of its parent's.
      and follows_weights(slice.shares, nodes)
      // So nobody's usage is more than their weight's part, apart from rounding.
      and keep_to_weights(slice.shares, nodes)
  }
}

pub spec fn has_right_peak(report: Report, bill: Bill, spans: [Span], shortest: Duration) -> Bool {
  nodes = nodes_of(report.activities)

  // The peak charge only falls where the meter ran fastest, and there anybody beats nobody.
  has_peak_in_place(report.slices, bill.readings)
    and prefers_those_running(report.slices, bill.readings)
    // It's wherever the most weight was running, or with a shortest span, where the most counts.
    and if shortest == 0s {
      are_busiest_marked(report.slices, bill.readings, nodes)
    } else {
      are_marked_by_count(report.slices, bill.readings, nodes, spans, shortest)
    }
}

pub spec fn follows_machine(report: Report, bill: Bill, machine: Machine) -> Bool {
  nodes = nodes_of(report.activities)

  // A slice's usage and the idle part of that follow from the draws and from how full it is.
  (every reading in bill.readings { has_usage_by_draws(report.slices, reading, nodes, machine) })
    // Those running bear the fill's fraction of its standing charge.
    and every slice in report.slices { has_standing_by_fill(slice, nodes, machine) }
}

// Without a machine, nothing is unexplained. A slice only has the usage for its own time, and is
// shared out in full.
pub spec fn follows_time_alone(report: Report, bill: Bill) -> Bool {
  report.unexplained == 0 and every slice in report.slices {
    is_shared_out(slice.costs, slice.shares)
      and bill.readings.get(slice.reading) is some(reading)
      and is_part_of(reading, slice.start, slice.end, slice.costs.usage.billionths)
  }
}
