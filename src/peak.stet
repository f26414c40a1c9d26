// Finds the busiest moment.

import ./bill { Reading, is_faster }
import ./cutting { Piece }
import ./nesting { can_share, outermost_weight }
import ./sharing { load, load_is_outermost, nest }
import ./timeline { Running }
import ./tree { Node }

// How busy a piece is. The meter only knows a reading's average, which is `used` over `micros`, so
// the weight that's running tells one of its pieces from another.
data Pressure { used: Int, micros: Int, load: i128 }

fn Pressure.exceeds(self, other: Pressure) -> Bool {
  // Multiplying across compares the rates exactly.
  mine = i128(@used) * other.micros
  theirs = i128(other.used) * @micros
  mine > theirs or (mine == theirs and @load > other.load)
}

// The meter ran faster in `a` than in `b`, or as fast with more weight running.
pub spec fn is_busier(a: Reading, load_in_a: Int, b: Reading, load_in_b: Int) -> Bool {
  is_faster(a, b) or (not is_faster(b, a) and load_in_a > load_in_b)
}

pub spec fn marks_busiest(
  marks: [Bool],
  pieces: [Piece],
  readings: [Reading],
  nodes: [Node],
) -> Bool {
  marks.size == pieces.size
    and (every piece in pieces { piece.reading < readings.size })
    and every at, piece in pieces {
      marks[at] == not pieces.any(
        other => is_busier(
          readings[other.reading],
          outermost_weight(other.running, nodes),
          readings[piece.reading],
          outermost_weight(piece.running, nodes),
        )
      )
    }
}

// Says of each piece whether it's the busiest. All that tie are.
pub fn find_peak(pieces: [Piece], readings: [Reading], nodes: [Node]) -> List<Bool> {
  proved require every piece in pieces {
    readings.get(piece.reading) is some(reading) and reading.start < reading.end
  }

  proved require every piece in pieces { can_share(piece.running, nodes) }
  claim marks_busiest(result, pieces, readings, nodes) and (pieces.is_empty() or result.has(true))

  busiest(pieces.map(piece => pressure_of(readings[piece.reading], piece.running, nodes)))
}

fn pressure_of(reading: Reading, running: [Running], nodes: [Node]) -> Pressure {
  proved require can_share(running, nodes)
  claim result.used == reading.used and result.micros == reading.micros()
  claim result.load == outermost_weight(running, nodes)

  members = nest(running, nodes)
  proof load_is_outermost(members, running, nodes)
  Pressure { used: reading.used, micros: reading.micros(), load: load(members) }
}

fn busiest(pressures: [Pressure]) -> List<Bool> {
  proved require every pressure in pressures { pressure.micros > 0 }
  claim result.size == pressures.size and (pressures.is_empty() or result.has(true))
  claim every at, pressure in pressures {
    result[at] == not pressures.any(other => other.exceeds(pressure))
  }

  var highest = pressures.first() else return []
  for at, pressure in pressures {
    invariant pressures.has(highest)
    invariant every earlier in pressures[..at] { not earlier.exceeds(highest) }

    if pressure.exceeds(highest) { highest = pressure }
  }

  pressures.map(pressure => not highest.exceeds(pressure))
}
