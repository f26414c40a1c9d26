part of cutting

// A later reading's pieces add nothing to an earlier one's busy time, nor the other way round.
proof fn stay_costed_by_draws(
  pieces: [Piece],
  more: [Piece],
  earlier: [Numbered],
  next: Numbered,
  machine: Machine,
) {
  require every piece in pieces { piece.start < next.reading.start }
  require every piece in more { piece.is_in(next.reading) }
  require are_costed_by_draws(more, next.reading, machine)
  require every done in earlier {
    done.reading.end <= next.reading.start and are_costed_by_draws(pieces, done.reading, machine)
  }

  claim are_costed_by_draws(pieces + more, next.reading, machine)
  claim every done in earlier { are_costed_by_draws(pieces + more, done.reading, machine) }

  prove busy_time_in_pieces(pieces + more, next.reading) == busy_time_in_pieces(more, next.reading)
}

// What's true of the stretches is true of the pieces that were made from them.
proof fn are_apportioned(
  pieces: [Piece],
  stretches: [Stretch],
  splits: [Split],
  reading: Reading,
  machine: Machine,
) {
  require stretches.size == pieces.size, splits.size == pieces.size
  require every at, piece in pieces {
    piece.is_in(reading) and piece.divided() == usage_of(stretches[at], splits[at])
  }

  require every at, split in splits {
    follows_draws(usage_of(stretches[at], split), reading, total_busy_time(stretches), machine)
  }

  claim are_costed_by_draws(pieces, reading, machine)

  prove pieces.map(piece => if piece.is_in(reading) {
    (piece.end.micros() - piece.start.micros()) * piece.held
  } else {
    0
  }) == stretches.map(each => each.micros * each.held)
}

// Spans with no negative weights leave a positive one to each activity that's running.
pub proof fn weights_are_positive(changes: [Change], nodes: [Node], spans: [Span]) {
  require follows(changes, spans, nodes), is_sorted_by_path(nodes)
  require every span in spans { span.weight >= 0 }
  claim can_always_share(changes, nodes)
}

pub proof fn running_can_share(piece: Piece, changes: [Change], nodes: [Node]) {
  require piece.is_steady(changes), can_always_share(changes, nodes)
  claim can_share(piece.running, nodes)
}
