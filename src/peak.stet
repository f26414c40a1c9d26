// Finds the busiest moment.

import ./bill { Reading, Span, is_faster }
import ./cutting { Piece }
import ./nesting { can_share, outermost_weight }
import ./sharing { load, load_is_outermost, nest }
import ./timeline { Running, Sweep, changes_of }
import ./tree { Node }

// How busy a piece is. The meter only knows a reading's average, which is `used` over `micros`, so
// the weight that's running tells one of its pieces from another.
data Pressure { used: Int, micros: Int, is_occupied: Bool, load: i128 }

fn Pressure.exceeds(self, other: Pressure) -> Bool {
  // Multiplying across compares the rates exactly.
  mine = i128(@used) * other.micros
  theirs = i128(other.used) * @micros
  if mine != theirs { return mine > theirs }

  // Bursts add nothing to the load, but they still beat nobody.
  if @is_occupied != other.is_occupied { @is_occupied } else { @load > other.load }
}

// The meter ran faster in `a` than in `b`, or as fast with more weight running.
pub spec fn is_busier(a: Reading, load_in_a: Int, b: Reading, load_in_b: Int) -> Bool {
  is_faster(a, b) or (not is_faster(b, a) and load_in_a > load_in_b)
}

pub spec fn marks_busiest(
  marks: [Bool],
  pieces: [Piece],
  readings: [Reading],
  nodes: [Node],
) -> Bool {
  marks.size == pieces.size
    and (every piece in pieces { piece.reading < readings.size })
    and every at, piece in pieces {
      marks[at] == not pieces.any(
        other => is_busier(
          readings[other.reading],
          outermost_weight(other.running, nodes),
          readings[piece.reading],
          outermost_weight(piece.running, nodes),
        )
      )
    }
}

// Says of each piece whether it's the busiest. All that tie are. If there's a shortest span, only
// the weight of the `lasting` spans counts.
pub fn find_peak(
  pieces: [Piece],
  readings: [Reading],
  nodes: [Node],
  lasting: List<Span>?,
) -> List<Bool> {
  proved require every piece in pieces {
    readings.get(piece.reading) is some(reading) and reading.start < reading.end
  }

  proved require every piece in pieces { can_share(piece.running, nodes) }
  claim marks_busiest(result, pieces, readings, nodes) and (pieces.is_empty() or result.has(true))

  loads = if lasting is some(spans) {
    highest_loads(pieces, spans, nodes)
  } else {
    pieces.map(piece => load_of(piece.running, nodes))
  }

  busiest(List.filled_by(pieces.size, at => {
    piece = pieces[at]
    reading = readings[piece.reading]
    is_occupied = not piece.running.is_empty()
    Pressure { used: reading.used, micros: reading.micros(), is_occupied, load: loads[at] }
  }))
}

// Returns the most weight that these spans have running at any moment of each piece. That can
// change inside a piece, since time isn't cut where bursts take over a longer span's weight.
fn highest_loads(pieces: [Piece], spans: [Span], nodes: [Node]) -> List<i128> {
  changes = changes_of(spans, nodes)
  var loads = List<i128>(), sweep = Sweep.new(changes)
  for piece in pieces { loads.push(highest_load(piece, edit sweep, nodes)) }
  loads
}

fn highest_load(piece: Piece, edit sweep: Sweep, nodes: [Node]) -> i128 {
  var highest = load_of(sweep.advance_to(piece.start), nodes)
  while sweep.next_change() is some(next) and next < piece.end {
    highest = max(highest, load_of(sweep.advance_to(next), nodes))
  }

  highest
}

fn load_of(running: [Running], nodes: [Node]) -> i128 {
  proved require can_share(running, nodes)
  claim result == outermost_weight(running, nodes)

  members = nest(running, nodes)
  proof load_is_outermost(members, running, nodes)
  load(members)
}

fn busiest(pressures: [Pressure]) -> List<Bool> {
  proved require every pressure in pressures { pressure.micros > 0 }
  claim result.size == pressures.size and (pressures.is_empty() or result.has(true))
  claim every at, pressure in pressures {
    result[at] == not pressures.any(other => other.exceeds(pressure))
  }

  var highest = pressures.first() else return []
  for at, pressure in pressures {
    invariant pressures.has(highest)
    invariant every earlier in pressures[..at] { not earlier.exceeds(highest) }

    if pressure.exceeds(highest) { highest = pressure }
  }

  pressures.map(pressure => not highest.exceeds(pressure))
}
