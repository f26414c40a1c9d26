// The slices of time that a report gives, and the shares and idle part of each.

import ./amounts { Charge, PreciseCosts, checked_minus, magnitude, most_cost }
import ./timeline { Running }

// What one activity bears of a slice, not counting those nested in it.
pub data Share {
  // A position in the report's activities.
  activity: Size,
  // The weight of all its spans that cover the slice.
  weight: i128,
  costs: PreciseCosts,
}

// A part of one reading, during which nobody's weight changes.
pub data TimeSlice {
  start: Moment,
  end: Moment,
  // A position in the bill's readings.
  reading: Size,
  is_peak: Bool,
  costs: PreciseCosts,
  // One for each activity that was running, in the order of the report's activities.
  shares: List<Share>,
}

// Says whether nobody was running.
pub fn TimeSlice.is_idle(self) -> Bool { @shares.is_empty() }

// Returns the part that nobody bears, which with the shares adds up to the costs. It panics unless
// that fits in an i128, as a report's always does.
pub fn TimeSlice.idle(self) -> PreciseCosts {
  claim every charge: Charge { result.of(charge).billionths == idle_of(self, charge) }

  idle_part(self) else panic("the idle part doesn't fit in an i128")
}

// Returns what the shares leave, or none if that overflows.
pub fn idle_part(slice: TimeSlice) -> PreciseCosts? {
  claim if result is some(idle) {
    every charge: Charge { idle.of(charge).billionths == idle_of(slice, charge) }
  }

  claim if every charge: Charge { is_in_bounds(slice, charge) } { result is not none }

  var left = slice.costs
  for at, share in slice.shares {
    invariant every charge: Charge {
      left.of(charge).billionths
        == slice.costs.of(charge).billionths - shared(slice.shares[..at], charge)
    }

    invariant every charge: Charge {
      magnitude(shared(slice.shares[..at], charge)) <= unsigned_shares(slice.shares[..at], charge)
    }

    left = try checked_minus(left, share.costs)
  }

  left
}

// What those running bear together, and what they leave, in billionths.
pub spec fn shared(shares: [Share], charge: Charge) -> Int {
  shares.sum(share => share.costs.of(charge).billionths)
}

pub spec fn idle_of(slice: TimeSlice, charge: Charge) -> Int {
  slice.costs.of(charge).billionths - shared(slice.shares, charge)
}

pub spec fn unsigned_shares(shares: [Share], charge: Charge) -> Int {
  shares.sum(share => magnitude(share.costs.of(charge).billionths))
}

pub spec fn is_in_bounds(slice: TimeSlice, charge: Charge) -> Bool {
  magnitude(slice.costs.of(charge).billionths) <= most_cost
    and unsigned_shares(slice.shares, charge) <= most_cost
}

pub spec fn can_add_shares(slices: [TimeSlice]) -> Bool {
  every slice in slices {
    every charge: Charge { is_in_bounds(slice, charge) }
  }
}

// Who has these shares, and with what weight.
pub spec fn running_of(shares: [Share]) -> [Running] {
  shares.map(share => Running { activity: share.activity, weight: share.weight })
}

pub spec fn parts_of(shares: [Share], charge: Charge) -> [Int] {
  shares.map(share => Int(share.costs.of(charge).billionths))
}
