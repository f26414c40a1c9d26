part of slicing

// No slice is larger than all of them together.
pub proof fn shares_can_be_added(slices: [TimeSlice]) {
  require every slice in slices { has_no_offsets(slice) }
  require every charge: Charge { unsigned_sliced(slices, charge) <= most_cost }
  claim can_add_shares(slices)
}

// A slice is as busy as the piece that it was made from.
pub proof fn marks_are_kept(
  slices: [TimeSlice],
  pieces: [Piece],
  loads: [i128],
  readings: [Reading],
  nodes: [Node],
  counted: List<Step>?,
  spans: [Span],
  shortest: Duration,
) {
  require slices.size == pieces.size, marks_busiest(marks_of(slices), pieces, readings, loads)
  require are_loads(loads, pieces, nodes, counted),
    every piece in pieces { piece.start < piece.end and can_share(piece.running, nodes) }
  require every at, slice in slices { is_made_from(slice, pieces[at]) }

  require if counted is some(steps) {
    every moment: Moment {
      level(steps, moment) == counted_load(spans, nodes, shortest, moment)
    }
  }

  claim if counted is none { are_busiest_marked(slices, readings, nodes) }
  claim if counted is not none {
    are_marked_by_count(slices, readings, nodes, spans, shortest)
  }

  claim prefers_those_running(slices, readings)

  prove every piece in pieces {
    piece.running.is_empty() == (outermost_weight(piece.running, nodes) == 0)
  } by {
    first_is_outermost(piece.running, nodes)
  }
}

proof fn first_is_outermost(running: [Running], nodes: [Node]) {
  require can_share(running, nodes)
  claim running.is_empty() == (outermost_weight(running, nodes) == 0)

  prove running.is_empty() or is_outermost(running, nodes, 0)
}

// The loads only decide where the peak charge falls.
pub proof fn slices_agree(
  pieces: [Piece],
  a: List<i128>,
  b: List<i128>,
  bill: Bill,
  nodes: [Node],
  machine: Machine?,
  charge: Charge,
) {
  require charge is not :peak
  require can_slice(pieces, a, bill, nodes, machine), can_slice(pieces, b, bill, nodes, machine)
  claim if slices_of(pieces, a, bill, nodes, machine) returns first
      and slices_of(pieces, b, bill, nodes, machine) returns second {
    are_alike_in(first, second, charge)
  }

  if slices_of(pieces, a, bill, nodes, machine) returns first
      and slices_of(pieces, b, bill, nodes, machine) returns second {
    prove first.map(slice => slice.costs.standing.billionths)
      == second.map(slice => slice.costs.standing.billionths)
    prove every at, slice in first { slice.costs.of(charge) == second[at].costs.of(charge) }
    prove every at, slice in first {
      parts_of(slice.shares, charge) == parts_of(second[at].shares, charge)
    } by {
      shares_agree(
        borne_in(pieces[at], slice.costs, machine),
        borne_in(pieces[at], second[at].costs, machine),
        pieces[at].running,
        nodes,
        charge,
      )
    }
  }
}

proof fn shares_agree(
  a: PreciseCosts,
  b: PreciseCosts,
  running: [Running],
  nodes: [Node],
  charge: Charge,
) {
  require can_share(running, nodes), a.of(charge) == b.of(charge)
  require every other: Charge {
    min(a.of(other).billionths, b.of(other).billionths) > i128.min_value()
  }

  claim parts_of(shares_of(a, running, nodes), charge)
    == parts_of(shares_of(b, running, nodes), charge)
}
