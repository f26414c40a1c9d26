// Finds the busiest moment.

import ./bill { Reading }
import ./cutting { Piece }
import ./sharing { load, nest }
import ./tree { Node }

// How busy a piece is. The meter only knows a reading's average, which is `used` over `micros`, so
// the weight that's running tells one of its pieces from another.
data Pressure { used: Int, micros: Int, load: i128 }

fn Pressure.exceeds(self, other: Pressure) -> Bool {
  // Multiplying across compares the rates exactly.
  mine = i128(@used) * other.micros
  theirs = i128(other.used) * @micros
  mine > theirs or (mine == theirs and @load > other.load)
}

// Says of each piece whether it's the busiest. All that tie are.
pub fn find_peak(pieces: [Piece], readings: [Reading], nodes: [Node]) -> List<Bool> {
  claim result.size == pieces.size and (pieces.is_empty() or result.has(true))

  busiest(pieces.map(piece => {
    reading = readings[piece.reading]
    Pressure {
      used: reading.used,
      micros: reading.micros(),
      load: load(nest(piece.running, nodes)),
    }
  }))
}

fn busiest(pressures: [Pressure]) -> List<Bool> {
  claim result.size == pressures.size and (pressures.is_empty() or result.has(true))

  var highest = pressures.first() else return []
  for pressure in pressures {
    invariant pressures.has(highest)

    if pressure.exceeds(highest) { highest = pressure }
  }

  pressures.map(pressure => not highest.exceeds(pressure))
}
