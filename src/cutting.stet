// Cuts the metered time wherever a reading ends or a weight changes.

import ./amounts { billion, to_billionths }
import ./bill { Numbered }
import ./pot { Pot }
import ./timeline { Change, Running, Sweep }

// A part of one reading, during which nobody's weight changes. `usage` is in billionths.
pub data Piece { start: Moment, end: Moment, reading: Size, usage: i128, running: List<Running> }

pub fn Piece.micros(self) -> Int { @end.micros() - @start.micros() }

// Returns the pieces in order. A reading's cost is taken to be spread evenly over its time.
pub fn cut(readings: [Numbered], changes: [Change]) -> List<Piece> {
  proved require every each in readings { each.reading.start < each.reading.end }
  claim result.sum(piece => piece.usage) == readings.sum(each => each.reading.cost) * billion
  claim result.size >= readings.size
  claim every piece in result { piece.start < piece.end }

  var pieces = List<Piece>(), sweep = Sweep.new(changes)
  for at, each in readings {
    invariant pieces.sum(piece => piece.usage)
      == readings[..at].sum(done => done.reading.cost) * billion
    invariant pieces.size >= at and every piece in pieces { piece.start < piece.end }

    cut_reading(each, edit sweep, edit pieces)
  }

  pieces
}

fn cut_reading(numbered: Numbered, edit sweep: Sweep, edit pieces: List<Piece>) {
  proved require numbered.reading.start < numbered.reading.end
  claim pieces.size > old pieces.size and (old pieces).is_prefix_of(pieces)
  claim pieces.sum(piece => piece.usage)
    == (old pieces).sum(piece => piece.usage) + numbered.reading.cost * billion
  claim every piece in pieces[old pieces.size..] { piece.start < piece.end }

  reading = numbered.reading
  var start = reading.start
  var pot = Pot { left: to_billionths(reading.cost), weight: reading.end.micros() - start.micros() }
  while start < reading.end {
    invariant start <= reading.end and pot.weight == reading.end.micros() - start.micros()
    invariant if start == reading.end { pot.left == 0 and pieces.size > old pieces.size }
    invariant pieces.sum(piece => piece.usage) + pot.left
      == (old pieces).sum(piece => piece.usage) + reading.cost * billion
    invariant (old pieces).is_prefix_of(pieces)
      and every piece in pieces[old pieces.size..] { piece.start < piece.end }
    decreases pot.weight

    sweep.advance_to(start)
    end = if sweep.next_change() is some(next) { min(next, reading.end) } else { reading.end }
    usage = pot.draw(end.micros() - start.micros())
    pieces.push(Piece { start, end, reading: numbered.position, usage, running: sweep.running() })
    start = end
  }
}
