// The slices of time that a report gives, and the shares and idle part of each.

import ./amounts { Charge, PreciseCosts, checked_minus, magnitude, most_cost }
import ./bill { Reading, Span, is_faster }
import ./counting { counted_load }
import ./peak { is_busier, rank }
import ./terms/nesting { outermost_weight }
import ./timeline { Running }
import ./tree { Node }

// What one activity bears of a slice, not counting those nested in it.
pub data Share {
  // A position in the report's activities.
  activity: Size,
  // The weight of all its spans that cover the slice.
  weight: i128,
  costs: PreciseCosts,
}

// A part of one reading, during which nobody's weight changes.
pub data TimeSlice {
  start: Moment,
  end: Moment,
  // A position in the bill's readings.
  reading: Size,
  is_peak: Bool,
  costs: PreciseCosts,
  // One for each activity that was running, in the order of the report's activities.
  shares: List<Share>,
}

// Says whether nobody was running.
pub fn TimeSlice.is_idle(self) -> Bool { @shares.is_empty() }

// Returns the part that nobody bears, which with the shares adds up to the costs. It panics unless
// that fits in an i128, as a report's always does.
pub fn TimeSlice.idle(self) -> PreciseCosts {
  claim every charge: Charge { result.of(charge).billionths == idle_of(self, charge) }

  idle_part(self) else panic("the idle part doesn't fit in an i128")
}

// Returns what the shares leave, or none if that overflows.
pub fn idle_part(slice: TimeSlice) -> PreciseCosts? {
  claim if result is some(idle) {
    every charge: Charge { idle.of(charge).billionths == idle_of(slice, charge) }
  }

  claim if every charge: Charge { is_in_bounds(slice, charge) } { result is not none }

  var left = slice.costs
  for at, share in slice.shares {
    invariant every charge: Charge {
      left.of(charge).billionths
        == slice.costs.of(charge).billionths - shared(slice.shares[..at], charge)
    }

    invariant every charge: Charge {
      magnitude(shared(slice.shares[..at], charge)) <= unsigned_shares(slice.shares[..at], charge)
    }

    left = try checked_minus(left, share.costs)
  }

  left
}

// What those running bear together, and what they leave, in billionths.
pub spec fn shared(shares: [Share], charge: Charge) -> Int {
  shares.sum(share => share.costs.of(charge).billionths)
}

pub spec fn idle_of(slice: TimeSlice, charge: Charge) -> Int {
  slice.costs.of(charge).billionths - shared(slice.shares, charge)
}

pub spec fn unsigned_shares(shares: [Share], charge: Charge) -> Int {
  shares.sum(share => magnitude(share.costs.of(charge).billionths))
}

pub spec fn is_in_bounds(slice: TimeSlice, charge: Charge) -> Bool {
  magnitude(slice.costs.of(charge).billionths) <= most_cost
    and unsigned_shares(slice.shares, charge) <= most_cost
}

pub spec fn can_add_shares(slices: [TimeSlice]) -> Bool {
  every slice in slices {
    every charge: Charge { is_in_bounds(slice, charge) }
  }
}

// Who has these shares, and with what weight.
pub spec fn running_of(shares: [Share]) -> [Running] {
  shares.map(share => Running { activity: share.activity, weight: share.weight })
}

pub spec fn parts_of(shares: [Share], charge: Charge) -> [Int] {
  shares.map(share => Int(share.costs.of(charge).billionths))
}

// Only shares of a slice that's marked as the peak have a peak charge, and the meter was running no
// faster in any other slice. There is such a slice, unless there are none at all.
pub spec fn has_peak_in_place(slices: [TimeSlice], readings: [Reading]) -> Bool {
  (slices.is_empty() or slices.any(slice => slice.is_peak))
    and (every slice in slices { slice.reading < readings.size })
    and every slice in slices {
      if slice.is_peak {
        every other in slices {
          not is_faster(readings[other.reading], readings[slice.reading])
        }
      } else {
        slice.costs.peak.billionths == 0
          and every share in slice.shares { share.costs.peak.billionths == 0 }
      }
    }
}

// A slice is marked as the peak just when no other is busier.
pub spec fn are_busiest_marked(slices: [TimeSlice], readings: [Reading], nodes: [Node]) -> Bool {
  (every slice in slices { slice.reading < readings.size }) and every slice in slices {
    slice.is_peak == not slices.any(
      other => is_busier(
        readings[other.reading],
        outermost_weight(running_of(other.shares), nodes),
        readings[slice.reading],
        outermost_weight(running_of(slice.shares), nodes),
      )
    )
  }
}

// No metered moment is busier than this one of the slice, going by the weight that counts.
pub spec fn is_busiest_moment(
  moment: Moment,
  slice: TimeSlice,
  slices: [TimeSlice],
  readings: [Reading],
  nodes: [Node],
  spans: [Span],
  shortest: Duration,
) -> Bool {
  slice.reading < readings.size and every other in slices {
    other.reading < readings.size and every then: Moment {
      if other.start <= then < other.end {
        not is_busier(
          readings[other.reading],
          rank(running_of(other.shares), counted_load(spans, nodes, shortest, then)),
          readings[slice.reading],
          rank(running_of(slice.shares), counted_load(spans, nodes, shortest, moment)),
        )
      }
    }
  }
}

// A slice is marked as the peak just when its moments are such, and either all are or none is.
pub spec fn are_marked_by_count(
  slices: [TimeSlice],
  readings: [Reading],
  nodes: [Node],
  spans: [Span],
  shortest: Duration,
) -> Bool {
  opaque

  every slice in slices {
    every moment: Moment {
      if slice.start <= moment < slice.end {
        slice.is_peak == is_busiest_moment(moment, slice, slices, readings, nodes, spans, shortest)
      }
    }
  }
}

// If nobody ran in a peak slice, the meter was slower wherever anyone did.
pub spec fn prefers_those_running(slices: [TimeSlice], readings: [Reading]) -> Bool {
  opaque

  (every slice in slices { slice.reading < readings.size }) and every slice in slices {
    if slice.is_peak and slice.shares.is_empty() {
      every other in slices {
        other.shares.is_empty() or is_faster(readings[slice.reading], readings[other.reading])
      }
    }
  }
}

pub spec fn marks_of(slices: [TimeSlice]) -> [Bool] { slices.map(slice => slice.is_peak) }
