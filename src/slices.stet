// The slices of time that a report gives, and the shares and idle part of each.

import ./amounts { Charge, PreciseCosts, billion, checked_minus, magnitude, most_cost }
import ./bill { Bill, Reading, Span, is_faster }
import ./counting { counted_load }
import ./nesting { is_divided, outermost_weight }
import ./peak { is_busier, rank }
import ./pot { is_due }
import ./sharing { is_at_most }
import ./timeline { Running }
import ./tree { Node, is_within }

// What one activity bears of a slice, not counting those nested in it.
pub data Share {
  // A position in the report's activities.
  activity: Size,
  // The weight of all its spans that cover the slice.
  weight: i128,
  costs: PreciseCosts,
}

// A part of one reading, during which nobody's weight changes.
pub data TimeSlice {
  start: Moment,
  end: Moment,
  // A position in the bill's readings.
  reading: Size,
  is_peak: Bool,
  costs: PreciseCosts,
  // One for each activity that was running, in the order of the report's activities.
  shares: List<Share>,
}

// Says whether nobody was running.
pub fn TimeSlice.is_idle(self) -> Bool { @shares.is_empty() }

// Returns the part that nobody bears, which with the shares adds up to the costs. It panics unless
// that fits in an i128, as a report's always does.
pub fn TimeSlice.idle(self) -> PreciseCosts {
  claim every charge: Charge { result.of(charge).billionths == idle_of(self, charge) }

  idle_part(self) else panic("the idle part doesn't fit in an i128")
}

// Returns what the shares leave, or none if that overflows.
pub fn idle_part(slice: TimeSlice) -> PreciseCosts? {
  claim if result is some(idle) {
    every charge: Charge { idle.of(charge).billionths == idle_of(slice, charge) }
  }

  claim if every charge: Charge { is_in_bounds(slice, charge) } { result is not none }

  var left = slice.costs
  for at, share in slice.shares {
    invariant every charge: Charge {
      left.of(charge).billionths
        == slice.costs.of(charge).billionths - shared(slice.shares[..at], charge)
    }

    invariant every charge: Charge {
      magnitude(shared(slice.shares[..at], charge)) <= unsigned_shares(slice.shares[..at], charge)
    }

    left = try checked_minus(left, share.costs)
  }

  left
}

// What those running bear together, and what they leave, in billionths.
pub spec fn shared(shares: [Share], charge: Charge) -> Int {
  shares.sum(share => share.costs.of(charge).billionths)
}

pub spec fn idle_of(slice: TimeSlice, charge: Charge) -> Int {
  slice.costs.of(charge).billionths - shared(slice.shares, charge)
}

// The shares add up to the costs, unless nobody was running.
pub spec fn is_shared_out(costs: PreciseCosts, shares: [Share]) -> Bool {
  shares.is_empty() or every charge: Charge {
    shares.sum(share => share.costs.of(charge).billionths) == costs.of(charge).billionths
  }
}

pub spec fn has_peak_shared_out(slice: TimeSlice) -> Bool {
  slice.shares.is_empty() or idle_of(slice, :peak) == 0
}

pub spec fn sliced(slices: [TimeSlice], charge: Charge) -> Int {
  slices.sum(slice => slice.costs.of(charge).billionths)
}

// The same, ignoring signs.
pub spec fn unsigned_sliced(slices: [TimeSlice], charge: Charge) -> Int {
  slices.sum(slice => magnitude(slice.costs.of(charge).billionths))
}

pub spec fn unsigned_shares(shares: [Share], charge: Charge) -> Int {
  shares.sum(share => magnitude(share.costs.of(charge).billionths))
}

// No share is swollen by another of the opposite sign, or by an idle part of the opposite sign.
pub spec fn has_no_offsets(slice: TimeSlice) -> Bool {
  every charge: Charge {
    unsigned_shares(slice.shares, charge) + magnitude(idle_of(slice, charge))
      <= magnitude(slice.costs.of(charge).billionths)
  }
}

// Each slice is shared among these activities and the idle share, and isn't swollen by it.
pub spec fn are_shared_among(slices: [TimeSlice], activity_count: Int) -> Bool {
  every slice in slices {
    has_no_offsets(slice) and every share in slice.shares { share.activity < activity_count }
  }
}

pub spec fn is_in_bounds(slice: TimeSlice, charge: Charge) -> Bool {
  magnitude(slice.costs.of(charge).billionths) <= most_cost
    and unsigned_shares(slice.shares, charge) <= most_cost
}

pub spec fn can_add_shares(slices: [TimeSlice]) -> Bool {
  every slice in slices {
    every charge: Charge { is_in_bounds(slice, charge) }
  }
}

// What an activity bears of one charge in these shares, in billionths.
pub spec fn share_of(shares: [Share], activity: Int, charge: Charge) -> Int {
  shares.sum(share => if share.activity == activity {
    share.costs.of(charge).billionths
  } else {
    0
  })
}

pub spec fn borne(slices: [TimeSlice], activity: Int, charge: Charge) -> Int {
  slices.sum(slice => share_of(slice.shares, activity, charge))
}

// The same two, with all that's nested in the activity.
pub spec fn share_within(shares: [Share], nodes: [Node], activity: Int, charge: Charge) -> Int {
  shares.sum(share => if is_within(nodes, share.activity, activity) {
    share.costs.of(charge).billionths
  } else {
    0
  })
}

pub spec fn borne_within(slices: [TimeSlice], nodes: [Node], activity: Int, charge: Charge) -> Int {
  slices.sum(slice => share_within(slice.shares, nodes, activity, charge))
}

pub spec fn left_idle(slices: [TimeSlice], charge: Charge) -> Int {
  slices.sum(slice => idle_of(slice, charge))
}

// Who has these shares, and with what weight.
pub spec fn running_of(shares: [Share]) -> [Running] {
  shares.map(share => Running { activity: share.activity, weight: share.weight })
}

pub spec fn parts_of(shares: [Share], charge: Charge) -> [Int] {
  shares.map(share => Int(share.costs.of(charge).billionths))
}

// The two lists have the same amounts of this charge, slice by slice and share by share.
pub spec fn are_alike_in(a: [TimeSlice], b: [TimeSlice], charge: Charge) -> Bool {
  a.size == b.size and every at, slice in a {
    slice.costs.of(charge) == b[at].costs.of(charge)
      and identical(running_of(slice.shares), running_of(b[at].shares))
      and parts_of(slice.shares, charge) == parts_of(b[at].shares, charge)
  }
}

// What those running bear of each charge is divided by their weights and their nesting.
pub spec fn follows_weights(shares: [Share], nodes: [Node]) -> Bool {
  opaque

  every charge: Charge {
    is_divided(shared(shares, charge), parts_of(shares, charge), running_of(shares), nodes)
  }
}

// However it's nested, no share has more usage than its weight's part of what they all bear, apart
// from a billionth for each of them.
pub spec fn keep_to_weights(shares: [Share], nodes: [Node]) -> Bool {
  opaque

  whole = outermost_weight(running_of(shares), nodes)
  every share in shares {
    is_at_most(
      share.costs.usage.billionths,
      shared(shares, :usage),
      share.weight,
      whole,
      shares.size,
    )
  }
}

// Only shares of a slice that's marked as the peak have a peak charge, and the meter was running no
// faster in any other slice. There is such a slice, unless there are none at all.
pub spec fn has_peak_in_place(slices: [TimeSlice], readings: [Reading]) -> Bool {
  (slices.is_empty() or slices.any(slice => slice.is_peak))
    and (every slice in slices { slice.reading < readings.size })
    and every slice in slices {
      if slice.is_peak {
        every other in slices {
          not is_faster(readings[other.reading], readings[slice.reading])
        }
      } else {
        slice.costs.peak.billionths == 0
          and every share in slice.shares { share.costs.peak.billionths == 0 }
      }
    }
}

// A slice is marked as the peak just when no other is busier.
pub spec fn are_busiest_marked(slices: [TimeSlice], readings: [Reading], nodes: [Node]) -> Bool {
  (every slice in slices { slice.reading < readings.size }) and every slice in slices {
    slice.is_peak == not slices.any(
      other => is_busier(
        readings[other.reading],
        outermost_weight(running_of(other.shares), nodes),
        readings[slice.reading],
        outermost_weight(running_of(slice.shares), nodes),
      )
    )
  }
}

// No metered moment is busier than this one of the slice, going by the weight that counts.
pub spec fn is_busiest_moment(
  moment: Moment,
  slice: TimeSlice,
  slices: [TimeSlice],
  readings: [Reading],
  nodes: [Node],
  spans: [Span],
  shortest: Duration,
) -> Bool {
  slice.reading < readings.size and every other in slices {
    other.reading < readings.size and every then: Moment {
      if other.start <= then < other.end {
        not is_busier(
          readings[other.reading],
          rank(running_of(other.shares), counted_load(spans, nodes, shortest, then)),
          readings[slice.reading],
          rank(running_of(slice.shares), counted_load(spans, nodes, shortest, moment)),
        )
      }
    }
  }
}

// A slice is marked as the peak just when its moments are such, and either all are or none is.
pub spec fn are_marked_by_count(
  slices: [TimeSlice],
  readings: [Reading],
  nodes: [Node],
  spans: [Span],
  shortest: Duration,
) -> Bool {
  opaque

  every slice in slices {
    every moment: Moment {
      if slice.start <= moment < slice.end {
        slice.is_peak == is_busiest_moment(moment, slice, slices, readings, nodes, spans, shortest)
      }
    }
  }
}

// If nobody ran in a peak slice, the meter was slower wherever anyone did.
pub spec fn prefers_those_running(slices: [TimeSlice], readings: [Reading]) -> Bool {
  opaque

  (every slice in slices { slice.reading < readings.size }) and every slice in slices {
    if slice.is_peak and slice.shares.is_empty() {
      every other in slices {
        other.shares.is_empty() or is_faster(readings[slice.reading], readings[other.reading])
      }
    }
  }
}

pub spec fn marks_of(slices: [TimeSlice]) -> [Bool] { slices.map(slice => slice.is_peak) }

pub spec fn micros_of(slice: TimeSlice) -> Int { slice.end.micros() - slice.start.micros() }

pub spec fn peak_micros_of(slice: TimeSlice) -> Int {
  if slice.is_peak { micros_of(slice) } else { 0 }
}

// Each slice has the standing charge that's due to its length, and each one of the peak has the
// peak charge that's due to its length.
pub spec fn are_spread_evenly(slices: [TimeSlice], bill: Bill) -> Bool {
  metered_time = slices.sum(slice => micros_of(slice))
  peak_time = slices.sum(slice => peak_micros_of(slice))
  standing = bill.standing_charge * billion
  peak = bill.peak_charge * billion
  every slice in slices {
    is_due(slice.costs.standing.billionths, standing, micros_of(slice), metered_time)
      and is_due(slice.costs.peak.billionths, peak, peak_micros_of(slice), peak_time)
  }
}
