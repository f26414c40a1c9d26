part of slices

// No slice is larger than all of them together.
pub proof fn shares_can_be_added(slices: [TimeSlice]) {
  require every slice in slices { has_no_offsets(slice) }
  require every charge: Charge { unsigned(slices, charge) <= most_cost }
  claim can_add_shares(slices)
}

// A slice is as busy as the piece that it was made from.
proof fn marks_are_kept(
  slices: [TimeSlice],
  pieces: [Piece],
  is_peak: [Bool],
  readings: [Reading],
  nodes: [Node],
) {
  require slices.size == pieces.size, marks_busiest(is_peak, pieces, readings, nodes)
  require every at, slice in slices {
    is_made_from(slice, pieces[at]) and slice.is_peak == is_peak[at]
  }

  claim are_busiest_marked(slices, readings, nodes)
}
