// Cuts the metered time wherever a reading ends or a weight changes.

import ./amounts { to_billionths }
import ./bill { Numbered }
import ./pot { Pot }
import ./timeline { Change, Running, Sweep }

// A part of one reading, during which nobody's weight changes. `usage` is in billionths.
pub data Piece { start: Moment, end: Moment, reading: Size, usage: i128, running: List<Running> }

pub fn Piece.micros(self) -> Int { @end.micros() - @start.micros() }

// Returns the pieces in order. A reading's cost is taken to be spread evenly over its time.
pub fn cut(readings: [Numbered], changes: [Change]) -> List<Piece> {
  var pieces = List<Piece>(), sweep = Sweep.new(changes)
  for each in readings { cut_reading(each, edit sweep, edit pieces) }
  pieces
}

fn cut_reading(numbered: Numbered, edit sweep: Sweep, edit pieces: List<Piece>) {
  reading = numbered.reading
  var start = reading.start
  var pot = Pot { left: to_billionths(reading.cost), weight: reading.end.micros() - start.micros() }
  while start < reading.end {
    sweep.advance_to(start)
    end = if sweep.next_change() is some(next) { min(next, reading.end) } else { reading.end }
    usage = pot.draw(end.micros() - start.micros())
    pieces.push(Piece { start, end, reading: numbered.position, usage, running: sweep.running() })
    start = end
  }
}
