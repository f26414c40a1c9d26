// Cuts a reading's time wherever a weight changes.

import ./bill { Numbered }
import ./pieces { Piece, are_in_order, covers }
import ./timeline { Sweep }

// Each piece starts where the one before it ends, all the way from `start` to `end`.
pub spec fn run_through(pieces: [Piece], start: Moment, end: Moment) -> Bool {
  (every at, piece in pieces {
    piece.start == if at == 0 { start } else { pieces[at - 1].end }
  }) and end == if pieces.last() is some(last) { last.end } else { start }
}

// Returns the reading's pieces in order, with no usage yet.
pub fn cut_reading(numbered: Numbered, edit sweep: Sweep) -> List<Piece> {
  proved require numbered.reading.start < numbered.reading.end
  proved require sweep.is_not_past(numbered.reading.start)
  claim sweep.changes == old sweep.changes and sweep.is_not_past(numbered.reading.end)
  claim result.size > 0 and run_through(result, numbered.reading.start, numbered.reading.end)
  claim every piece in result { piece.is_cut_from(numbered, sweep.changes) }
  claim every piece in result { piece.idle == 0 and piece.unexplained == 0 }
  claim result.sum(piece => piece.micros()) == numbered.reading.micros()
  claim are_in_order(result) and covers(result, numbered.reading.start, numbered.reading.end)

  reading = numbered.reading
  var pieces = List<Piece>(), start = reading.start
  while start < reading.end {
    // The pieces so far make up the reading until `start`.
    invariant reading.start <= start <= reading.end and run_through(pieces, reading.start, start)
    invariant pieces.sum(piece => piece.micros()) == start.micros() - reading.start.micros()
    decreases reading.end.micros() - start.micros()

    running = sweep.advance_to(start)
    end = if sweep.next_change() is some(next) { min(next, reading.end) } else { reading.end }
    pieces.push(Piece { start, end, reading: numbered.position, running })
    start = end
  }

  pieces
}
