part of costing

// A later reading's pieces add nothing to an earlier one's busy time, nor the other way round.
proof fn stay_costed_by_draws(
  pieces: [Piece],
  more: [Piece],
  earlier: [Numbered],
  next: Numbered,
  machine: Machine,
) {
  require every piece in pieces { piece.start < next.reading.start }
  require every piece in more { piece.is_in(next.reading) }
  require are_costed_by_draws(more, next.reading, machine)
  require every done in earlier {
    done.reading.end <= next.reading.start and are_costed_by_draws(pieces, done.reading, machine)
  }

  claim are_costed_by_draws(pieces + more, next.reading, machine)
  claim every done in earlier { are_costed_by_draws(pieces + more, done.reading, machine) }

  prove busy_time_in_pieces(pieces + more, next.reading) == busy_time_in_pieces(more, next.reading)
}

proof fn running_can_share(piece: Piece, changes: [Change], nodes: [Node]) {
  require piece.is_steady(changes), can_always_share(changes, nodes)
  claim can_share(piece.running, nodes)
}

proof fn accrues_its_part(reading: Reading, start: Moment, end: Moment) {
  require reading.start <= start < end <= reading.end

  spec usage = exactly_accrued(reading, end) - exactly_accrued(reading, start)
  claim is_part_of(reading, start, end, usage)
  claim min(reading.cost * billion, 0) <= usage <= max(reading.cost * billion, 0)
}
