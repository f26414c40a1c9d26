// The terms in which `attribute` states who may be charged for a slice.

import ./bill { Reading, Span, are_valid_spans, weight_at }
import ./cutting {
  Piece, are_costed_by_draws, are_in_order, busy_time_in_pieces, can_always_share, covers,
}
import ./draws { Usage, follows_draws }
import ./machine { Machine }
import ./nesting { outermost_weight }
import ./slices { TimeSlice, idle_of, running_of, shared }
import ./slicing { bears_its_fill, is_made_from }
import ./timeline { Change, follows, weight_after }
import ./totals { Activity }
import ./tree { Node, is_sorted_by_path, is_tree_for }

// The slices are in order and don't overlap, and no metered moment is left out.
pub spec fn cover_once(slices: [TimeSlice], readings: [Reading]) -> Bool {
  (every j in 0..slices.size {
    every i in 0..j { slices[i].end <= slices[j].start }
  })
    and every reading in readings {
      every moment: Moment {
        if reading.start <= moment < reading.end {
          slices.any(slice => slice.start <= moment < slice.end)
        }
      }
    }
}

pub proof fn slices_cover_once(slices: [TimeSlice], pieces: [Piece], readings: [Reading]) {
  require slices.size == pieces.size, every at, slice in slices { is_made_from(slice, pieces[at]) }
  require are_in_order(pieces)
  require every reading in readings { covers(pieces, reading.start, reading.end) }
  claim cover_once(slices, readings)
}

// Whoever has a share had a span at every moment of the slice, and is given its spans' weight.
pub spec fn has_only_those_running(
  slice: TimeSlice,
  activities: [Activity],
  spans: [Span],
) -> Bool {
  every share in slice.shares {
    share.activity < activities.size and every moment: Moment {
      if slice.start <= moment < slice.end {
        share.weight == weight_at(spans, activities[share.activity].path, moment)
          and any span in spans {
            span.owner == activities[share.activity].path and span.start <= moment < span.end
          }
      }
    }
  }
}

// Whoever had some weight at any moment of the slice has a share, so it isn't called idle.
pub spec fn has_all_those_running(slice: TimeSlice, activities: [Activity], spans: [Span]) -> Bool {
  every span in spans {
    if span.weight > 0 and max(span.start, slice.start) < min(span.end, slice.end) {
      any share in slice.shares {
        share.activity < activities.size and activities[share.activity].path == span.owner
      }
    }
  }
}

// Spans with no negative weights leave a positive one to each activity that's running.
pub proof fn weights_are_positive(changes: [Change], nodes: [Node], spans: [Span]) {
  require follows(changes, spans, nodes), is_sorted_by_path(nodes)
  require every span in spans { span.weight >= 0 }
  claim can_always_share(changes, nodes)
}

// A slice has the right shares if its piece was cut by the spans' changes.
proof fn shares_follow_spans(
  slice: TimeSlice,
  piece: Piece,
  changes: [Change],
  nodes: [Node],
  activities: [Activity],
  spans: [Span],
) {
  require is_made_from(slice, piece), piece.is_steady(changes), follows(changes, spans, nodes)
  require every span in spans {
    span.weight >= 0 and nodes.any(node => node.path == span.owner)
  }

  require activities.size == nodes.size,
    every at, activity in activities { activity.path == nodes[at].path }
  claim has_only_those_running(slice, activities, spans)
  claim has_all_those_running(slice, activities, spans)

  // No change falls inside the slice, so the weights at its start hold all the way through.
  prove every activity: Size {
    every moment: Moment {
      if slice.start <= moment < slice.end {
        weight_after(changes, activity, moment) == weight_after(changes, activity, slice.start)
      }
    }
  }

  prove every span in spans {
    if span.weight > 0 and max(span.start, slice.start) < min(span.end, slice.end) {
      any share in slice.shares {
        share.activity < activities.size and activities[share.activity].path == span.owner
      }
    }
  }
}

pub proof fn all_follow_spans(
  slices: [TimeSlice],
  pieces: [Piece],
  changes: [Change],
  nodes: [Node],
  activities: [Activity],
  spans: [Span],
) {
  require slices.size == pieces.size, every at, slice in slices { is_made_from(slice, pieces[at]) }
  require every piece in pieces { piece.is_steady(changes) }
  require are_valid_spans(spans), is_tree_for(nodes, spans), follows(changes, spans, nodes)
  require activities.size == nodes.size,
    every at, activity in activities { activity.path == nodes[at].path }
  claim every slice in slices {
    has_only_those_running(slice, activities, spans)
      and has_all_those_running(slice, activities, spans)
  }

  prove every at, slice in slices {
    has_only_those_running(slice, activities, spans)
      and has_all_those_running(slice, activities, spans)
  } by {
    shares_follow_spans(slice, pieces[at], changes, nodes, activities, spans)
  }
}

// The slice's fill, times the capacity.
pub spec fn held_in(slice: TimeSlice, nodes: [Node], machine: Machine) -> Int {
  min(outermost_weight(running_of(slice.shares), nodes), machine.capacity)
}

pub spec fn usage_in(slice: TimeSlice, nodes: [Node], machine: Machine) -> Usage {
  Usage {
    micros: slice.end.micros() - slice.start.micros(),
    held: held_in(slice, nodes, machine),
    borne: shared(slice.shares, :usage),
    idle: idle_of(slice, :usage),
  }
}

// The reading's busy time, times the capacity.
pub spec fn busy_time(
  slices: [TimeSlice],
  reading: Reading,
  nodes: [Node],
  machine: Machine,
) -> Int {
  slices.sum(slice => if reading.start <= slice.start < reading.end {
    (slice.end.micros() - slice.start.micros()) * held_in(slice, nodes, machine)
  } else {
    0
  })
}

// Each of the reading's slices has the usage that the machine's draws give it.
pub spec fn has_usage_by_draws(
  slices: [TimeSlice],
  reading: Reading,
  nodes: [Node],
  machine: Machine,
) -> Bool {
  busy = busy_time(slices, reading, nodes, machine)
  every slice in slices {
    if reading.start <= slice.start < reading.end {
      follows_draws(usage_in(slice, nodes, machine), reading, busy, machine)
    }
  }
}

// Those running bear the fill's fraction of the standing charge, rounded toward zero.
pub spec fn has_standing_by_fill(slice: TimeSlice, nodes: [Node], machine: Machine) -> Bool {
  machine.capacity > 0
    and shared(slice.shares, :standing)
      == slice.costs.standing.billionths * held_in(slice, nodes, machine) / machine.capacity
}

pub proof fn slices_follow_machine(
  slices: [TimeSlice],
  pieces: [Piece],
  readings: [Reading],
  nodes: [Node],
  machine: Machine,
) {
  require slices.size == pieces.size, every piece in pieces { piece.fills(machine, nodes) }
  require every at, slice in slices {
    is_made_from(slice, pieces[at]) and bears_its_fill(slice, pieces[at], machine)
  }

  require every reading in readings { are_costed_by_draws(pieces, reading, machine) }
  claim every reading in readings { has_usage_by_draws(slices, reading, nodes, machine) }
  claim every slice in slices { has_standing_by_fill(slice, nodes, machine) }

  prove every reading in readings {
    busy_time(slices, reading, nodes, machine) == busy_time_in_pieces(pieces, reading)
  }
}
