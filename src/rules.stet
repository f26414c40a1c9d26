// The terms in which `attribute` states who may be charged for a slice.

import ./bill { Reading, Span, weight_at }
import ./draws { Usage, follows_draws }
import ./machine { Machine }
import ./nesting { outermost_weight }
import ./slices { TimeSlice, idle_of, running_of, shared }
import ./totals { Activity }
import ./tree { Node }

// The slices are in order and don't overlap, and no metered moment is left out.
pub spec fn cover_once(slices: [TimeSlice], readings: [Reading]) -> Bool {
  (every j in 0..slices.size {
    every i in 0..j { slices[i].end <= slices[j].start }
  })
    and every reading in readings {
      every moment: Moment {
        if reading.start <= moment < reading.end {
          slices.any(slice => slice.start <= moment < slice.end)
        }
      }
    }
}

// Whoever has a share had a span at every moment of the slice, and is given its spans' weight.
pub spec fn has_only_those_running(
  slice: TimeSlice,
  activities: [Activity],
  spans: [Span],
) -> Bool {
  every share in slice.shares {
    share.activity < activities.size and every moment: Moment {
      if slice.start <= moment < slice.end {
        share.weight == weight_at(spans, activities[share.activity].path, moment)
          and any span in spans {
            span.owner == activities[share.activity].path and span.start <= moment < span.end
          }
      }
    }
  }
}

// Whoever had some weight at any moment of the slice has a share, so it isn't called idle.
pub spec fn has_all_those_running(slice: TimeSlice, activities: [Activity], spans: [Span]) -> Bool {
  every span in spans {
    if span.weight > 0 and max(span.start, slice.start) < min(span.end, slice.end) {
      any share in slice.shares {
        share.activity < activities.size and activities[share.activity].path == span.owner
      }
    }
  }
}

// The slice's fill, times the capacity.
pub spec fn held_in(slice: TimeSlice, nodes: [Node], machine: Machine) -> Int {
  min(outermost_weight(running_of(slice.shares), nodes), machine.capacity)
}

pub spec fn usage_in(slice: TimeSlice, nodes: [Node], machine: Machine) -> Usage {
  Usage {
    micros: slice.end.micros() - slice.start.micros(),
    held: held_in(slice, nodes, machine),
    borne: shared(slice.shares, :usage),
    idle: idle_of(slice, :usage),
  }
}

// The reading's busy time, times the capacity.
pub spec fn busy_time(
  slices: [TimeSlice],
  reading: Reading,
  nodes: [Node],
  machine: Machine,
) -> Int {
  slices.sum(slice => if reading.start <= slice.start < reading.end {
    (slice.end.micros() - slice.start.micros()) * held_in(slice, nodes, machine)
  } else {
    0
  })
}

// Each of the reading's slices has the usage that the machine's draws give it.
pub spec fn has_usage_by_draws(
  slices: [TimeSlice],
  reading: Reading,
  nodes: [Node],
  machine: Machine,
) -> Bool {
  busy = busy_time(slices, reading, nodes, machine)
  every slice in slices {
    if reading.start <= slice.start < reading.end {
      follows_draws(usage_in(slice, nodes, machine), reading, busy, machine)
    }
  }
}

// Those running bear the fill's fraction of the standing charge, rounded toward zero.
pub spec fn has_standing_by_fill(slice: TimeSlice, nodes: [Node], machine: Machine) -> Bool {
  machine.capacity > 0
    and shared(slice.shares, :standing)
      == slice.costs.standing.billionths * held_in(slice, nodes, machine) / machine.capacity
}
