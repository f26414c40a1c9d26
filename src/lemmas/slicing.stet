part of slicing

// No slice is larger than all of them together.
pub proof fn shares_can_be_added(slices: [TimeSlice]) {
  require every slice in slices { has_no_offsets(slice) }
  require every charge: Charge { unsigned_sliced(slices, charge) <= most_cost }
  claim can_add_shares(slices)
}

// A slice is as busy as the piece that it was made from.
pub proof fn marks_are_kept(
  slices: [TimeSlice],
  pieces: [Piece],
  loads: [i128],
  readings: [Reading],
  nodes: [Node],
  spans: [Span],
  shortest: Duration,
) {
  require slices.size == pieces.size, marks_busiest(marks_of(slices), pieces, readings, loads)
  require are_loads(loads, pieces, nodes, spans, shortest),
    every piece in pieces { piece.start < piece.end and can_share(piece.running, nodes) }
  require every at, slice in slices { is_made_from(slice, pieces[at]) }

  claim if shortest == 0s { are_busiest_marked(slices, readings, nodes) }
  claim if shortest > 0s {
    are_marked_by_count(slices, readings, nodes, spans, shortest)
  }

  claim prefers_those_running(slices, readings)

  prove every piece in pieces {
    piece.running.is_empty() == (outermost_weight(piece.running, nodes) == 0)
  } by {
    first_is_outermost(piece.running, nodes)
  }
}

proof fn first_is_outermost(running: [Running], nodes: [Node]) {
  require can_share(running, nodes)
  claim running.is_empty() == (outermost_weight(running, nodes) == 0)

  prove running.is_empty() or is_outermost(running, nodes, 0)
}

// The loads only decide where the peak charge falls.
pub proof fn slices_agree(
  pieces: [Piece],
  a: List<i128>,
  b: List<i128>,
  bill: Bill,
  nodes: [Node],
  machine: Machine?,
  charge: Charge,
) {
  require charge is not :peak
  require can_slice(pieces, a, bill, nodes, machine), can_slice(pieces, b, bill, nodes, machine)
  claim if slices_of(pieces, a, bill, nodes, machine) returns first
      and slices_of(pieces, b, bill, nodes, machine) returns second {
    are_alike_in(first, second, charge)
  }

  if slices_of(pieces, a, bill, nodes, machine) returns first
      and slices_of(pieces, b, bill, nodes, machine) returns second {
    prove first.map(slice => slice.costs.standing.billionths)
      == second.map(slice => slice.costs.standing.billionths)
    prove every at, slice in first {
      parts_of(slice.shares, charge) == parts_of(second[at].shares, charge)
    } by {
      shares_agree(
        borne_in(pieces[at], slice.costs, machine),
        borne_in(pieces[at], second[at].costs, machine),
        pieces[at].running,
        nodes,
        charge,
      )
    }
  }
}

proof fn shares_agree(
  a: PreciseCosts,
  b: PreciseCosts,
  running: [Running],
  nodes: [Node],
  charge: Charge,
) {
  require can_share(running, nodes), a.of(charge) == b.of(charge)
  require every other: Charge {
    min(a.of(other).billionths, b.of(other).billionths) > i128.min_value()
  }

  claim parts_of(shares_of(a, running, nodes), charge)
    == parts_of(shares_of(b, running, nodes), charge)
}

pub proof fn slices_cover_once(slices: [TimeSlice], pieces: [Piece], readings: [Reading]) {
  require slices.size == pieces.size, every at, slice in slices { is_made_from(slice, pieces[at]) }
  require are_in_order(pieces)
  require every reading in readings { covers(pieces, reading.start, reading.end) }
  require every piece in pieces {
    readings.get(piece.reading) is some(reading)
      and reading.start <= piece.start < piece.end <= reading.end
  }

  claim cover_once(slices, readings) and are_inside_readings(slices, readings)
}

// A slice has the right shares if its piece was cut by the spans' changes.
proof fn shares_follow_spans(
  slice: TimeSlice,
  piece: Piece,
  changes: [Change],
  nodes: [Node],
  activities: [Activity],
  spans: [Span],
) {
  require is_made_from(slice, piece), piece.is_steady(changes), follows(changes, spans, nodes)
  require every span in spans {
    span.weight >= 0 and nodes.any(node => node.path == span.owner)
  }

  require activities.size == nodes.size,
    every at, activity in activities { activity.path == nodes[at].path }
  claim has_only_those_running(slice, activities, spans)
  claim has_all_those_running(slice, activities, spans)

  // No change falls inside the slice, so the weights at its start hold all the way through.
  prove every activity: Size {
    every moment: Moment {
      if slice.start <= moment < slice.end {
        own_weight_after(changes, activity, moment)
          == own_weight_after(changes, activity, slice.start)
      }
    }
  }

  prove every span in spans {
    if span.weight > 0 and max(span.start, slice.start) < min(span.end, slice.end) {
      any share in slice.shares {
        share.activity < activities.size and activities[share.activity].path == span.owner
      }
    }
  }
}

pub proof fn all_follow_spans(
  slices: [TimeSlice],
  pieces: [Piece],
  changes: [Change],
  nodes: [Node],
  activities: [Activity],
  spans: [Span],
) {
  require slices.size == pieces.size, every at, slice in slices { is_made_from(slice, pieces[at]) }
  require every piece in pieces { piece.is_steady(changes) }
  require are_valid_spans(spans), is_tree_for(nodes, spans), follows(changes, spans, nodes)
  require activities.size == nodes.size,
    every at, activity in activities { activity.path == nodes[at].path }
  claim every slice in slices {
    has_only_those_running(slice, activities, spans)
      and has_all_those_running(slice, activities, spans)
  }

  prove every at, slice in slices {
    has_only_those_running(slice, activities, spans)
      and has_all_those_running(slice, activities, spans)
  } by {
    shares_follow_spans(slice, pieces[at], changes, nodes, activities, spans)
  }
}

pub proof fn slices_follow_machine(
  slices: [TimeSlice],
  pieces: [Piece],
  readings: [Reading],
  nodes: [Node],
  machine: Machine,
) {
  require slices.size == pieces.size, every piece in pieces { piece.fills(machine, nodes) }
  require every at, slice in slices {
    is_made_from(slice, pieces[at]) and bears_its_fill(slice, pieces[at], machine)
  }

  require every reading in readings { are_costed_by_draws(pieces, reading, machine) }
  claim every reading in readings { has_usage_by_draws(slices, reading, nodes, machine) }
  claim every slice in slices { has_standing_by_fill(slice, nodes, machine) }

  prove every reading in readings {
    busy_time(slices, reading, nodes, machine) == busy_time_in_pieces(pieces, reading)
  }
}
