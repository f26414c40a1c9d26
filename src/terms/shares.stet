// Says who may be charged for a slice, and how much of it each bears.

import ../amounts { Charge, PreciseCosts, magnitude }
import ../bill { Span, weight_at }
import ../slices { Share, TimeSlice, idle_of, parts_of, running_of, shared, unsigned_shares }
import ../totals { Activity }
import ../tree { Node }
import ./nesting { is_divided, outermost_weight }

// Whoever has a share had a span at every moment of the slice, and is given its spans' weight.
pub spec fn has_only_those_running(
  slice: TimeSlice,
  activities: [Activity],
  spans: [Span],
) -> Bool {
  every share in slice.shares {
    share.activity < activities.size and every moment: Moment {
      if slice.start <= moment < slice.end {
        share.weight == weight_at(spans, activities[share.activity].path, moment)
          and any span in spans {
            span.owner == activities[share.activity].path and span.start <= moment < span.end
          }
      }
    }
  }
}

// Whoever had some weight at any moment of the slice has a share, so it isn't called idle.
pub spec fn has_all_those_running(slice: TimeSlice, activities: [Activity], spans: [Span]) -> Bool {
  every span in spans {
    if span.weight > 0 and max(span.start, slice.start) < min(span.end, slice.end) {
      any share in slice.shares {
        share.activity < activities.size and activities[share.activity].path == span.owner
      }
    }
  }
}

// The shares add up to the costs, unless nobody was running.
pub spec fn is_shared_out(costs: PreciseCosts, shares: [Share]) -> Bool {
  shares.is_empty() or every charge: Charge {
    shares.sum(share => share.costs.of(charge).billionths) == costs.of(charge).billionths
  }
}

pub spec fn has_peak_shared_out(slice: TimeSlice) -> Bool {
  slice.shares.is_empty() or idle_of(slice, :peak) == 0
}

// No share is swollen by another of the opposite sign, or by an idle part of the opposite sign.
pub spec fn has_no_offsets(slice: TimeSlice) -> Bool {
  every charge: Charge {
    unsigned_shares(slice.shares, charge) + magnitude(idle_of(slice, charge))
      <= magnitude(slice.costs.of(charge).billionths)
  }
}

// Each slice is shared among these activities and the idle share, and isn't swollen by it.
pub spec fn are_shared_among(slices: [TimeSlice], activity_count: Int) -> Bool {
  every slice in slices {
    has_no_offsets(slice) and every share in slice.shares { share.activity < activity_count }
  }
}

// What those running bear of each charge is divided by their weights and their nesting.
pub spec fn follows_weights(shares: [Share], nodes: [Node]) -> Bool {
  opaque

  every charge: Charge {
    is_divided(shared(shares, charge), parts_of(shares, charge), running_of(shares), nodes)
  }
}

// However it's nested, no share has more usage than its weight's part of what they all bear, apart
// from a billionth for each of them.
pub spec fn keep_to_weights(shares: [Share], nodes: [Node]) -> Bool {
  opaque

  whole = outermost_weight(running_of(shares), nodes)
  every share in shares {
    is_at_most(
      share.costs.usage.billionths,
      shared(shares, :usage),
      share.weight,
      whole,
      shares.size,
    )
  }
}

// The part is at most `slack` more than `weight / whole` of the amount, ignoring signs.
pub spec fn is_at_most(part: Int, amount: Int, weight: Int, whole: Int, slack: Int) -> Bool {
  (magnitude(part) - slack) * whole <= magnitude(amount) * weight
}
