part of slices

// No slice is larger than all of them together.
pub proof fn shares_can_be_added(slices: [TimeSlice]) {
  require every slice in slices { has_no_offsets(slice) }
  require every charge: Charge { unsigned(slices, charge) <= most_cost }
  claim can_add_shares(slices)
}

// A slice is as busy as the piece that it was made from.
pub proof fn marks_are_kept(
  slices: [TimeSlice],
  pieces: [Piece],
  loads: [i128],
  readings: [Reading],
  nodes: [Node],
  lasting: List<Span>?,
) {
  require slices.size == pieces.size, marks_busiest(marks_of(slices), pieces, readings, loads)
  require are_loads(loads, pieces, nodes, lasting),
    every piece in pieces { can_share(piece.running, nodes) }
  require every at, slice in slices { is_made_from(slice, pieces[at]) }

  claim if lasting is none { are_busiest_marked(slices, readings, nodes) }
  claim if lasting is some(spans) { are_marked_by_lasting(slices, readings, nodes, spans) }
  claim prefers_those_running(slices, readings)

  prove every piece in pieces {
    piece.running.is_empty() == (outermost_weight(piece.running, nodes) == 0)
  } by {
    first_is_outermost(piece.running, nodes)
  }
}

proof fn first_is_outermost(running: [Running], nodes: [Node]) {
  require can_share(running, nodes)
  claim running.is_empty() == (outermost_weight(running, nodes) == 0)

  prove running.is_empty() or is_outermost(running, nodes, 0)
}
