// Finds the busiest moment.

import ./bill { Reading, Span }
import ./counting { are_histories, counted_steps }
import ./lasting { weight_after_step }
import ./pieces { Piece, are_in_order }
import ./sharing { load_of }
import ./terms/busiest { are_loads, marks_busiest }
import ./terms/nesting { can_share }
import ./timeline { follows, is_reduced, most_weight }
import ./tree { Node, is_well_formed }
import ./weights { Change, Step, combined_travel, is_history, weight_after }

// How busy a piece is. The meter only knows a reading's average, which is `used` over `micros`, so
// the weight that's running tells one of its pieces from another.
data Pressure { used: Int, micros: Int, is_occupied: Bool, load: i128 }

fn Pressure.exceeds(self, other: Pressure) -> Bool {
  // Multiplying across compares the rates exactly.
  mine = i128(@used) * other.micros
  theirs = i128(other.used) * @micros
  if mine != theirs { return mine > theirs }

  // Anybody beats nobody, even if none of their weight counts.
  @is_occupied and (not other.is_occupied or @load > other.load)
}

// Says of each piece whether it's the busiest. All that tie are. It takes the loads so that they're
// freed before the slices are made.
pub fn find_peak(pieces: [Piece], readings: [Reading], take loads: List<i128>) -> List<Bool> {
  proved require every piece in pieces {
    readings.get(piece.reading) is some(reading) and reading.start < reading.end
  }

  proved require loads.size == pieces.size and every load in loads { load >= 0 }
  claim marks_busiest(result, pieces, readings, old loads)
    and (pieces.is_empty() or result.has(true))

  busiest(List.filled_by(pieces.size, at => {
    piece = pieces[at]
    reading = readings[piece.reading]
    is_occupied = not piece.running.is_empty()
    Pressure { used: reading.used, micros: reading.micros(), is_occupied, load: loads[at] }
  }))
}

// Returns the weight that counts toward the peak in each piece.
pub fn loads_of(
  pieces: [Piece],
  changes: [Change],
  nodes: [Node],
  shortest: Duration,
) -> List<i128> {
  proved require are_in_order(pieces) and shortest >= 0s
  proved require every piece in pieces {
    piece.start < piece.end and piece.is_steady(changes) and can_share(piece.running, nodes)
  }

  proved require is_well_formed(nodes) and are_histories(changes, nodes.size)
  proved require is_reduced(changes) and combined_travel(changes) <= most_weight
  claim result.size == pieces.size and every load in result { load >= 0 }

  // It's the same for any spans that give these changes.
  claim every spans: List<Span> {
    if follows(changes, spans, nodes) { are_loads(result, pieces, nodes, spans, shortest) }
  }

  // With no shortest span all of it counts, so there's no need to follow it through all of time.
  if shortest == 0s { return pieces.map(piece => load_of(piece.running, nodes)) }
  counted_loads_in(pieces, counted_steps(changes, nodes, shortest))
}

// The steps give this load all through the piece.
spec fn is_weight_throughout(load: Int, piece: Piece, steps: [Step]) -> Bool {
  every moment: Moment {
    if piece.start <= moment < piece.end { weight_after(steps, moment) == load }
  }
}

// The load is in range, and never changes inside a piece.
spec fn can_look_up(pieces: [Piece], steps: [Step]) -> Bool {
  is_history(steps)
    and (every moment: Moment { weight_after(steps, moment) <= most_weight })
    and every piece in pieces {
      every step in steps { step.at <= piece.start or piece.end <= step.at }
    }
}

fn counted_loads_in(pieces: [Piece], steps: [Step]) -> List<i128> {
  proved require are_in_order(pieces) and every piece in pieces { piece.start < piece.end }
  proved require can_look_up(pieces, steps)
  claim result.size == pieces.size
  claim every at, load in result { load >= 0 and is_weight_throughout(load, pieces[at], steps) }

  var loads = List<i128>(), load = i128(0), done = 0
  for at, piece in pieces {
    invariant 0 <= done <= steps.size and load == steps[..done].sum(step => step.rise)
    invariant at == pieces.size or every step in steps[..done] { step.at <= pieces[at].start }
    invariant loads.size == at
    invariant every i, each in loads { each >= 0 and is_weight_throughout(each, pieces[i], steps) }

    while done < steps.size and steps[done].at <= piece.start {
      invariant 0 <= done <= steps.size and load == steps[..done].sum(step => step.rise)
      invariant every step in steps[..done] { step.at <= piece.start }

      proof weight_after_step(steps, done)
      load += steps[done].rise
      done += 1
    }

    prove is_weight_throughout(load, piece, steps) by {
      prove weight_after(steps[done..], piece.start) == 0
      prove weight_after(steps[..done], piece.start) == load
      prove every moment: Moment {
        if piece.start <= moment < piece.end {
          weight_after(steps, moment) == weight_after(steps, piece.start)
        }
      }
    }

    prove weight_after(steps, piece.start) == load
    loads.push(load)
  }

  loads
}

fn busiest(pressures: [Pressure]) -> List<Bool> {
  proved require every pressure in pressures { pressure.micros > 0 }
  claim result.size == pressures.size and (pressures.is_empty() or result.has(true))
  claim every at, pressure in pressures {
    result[at] == not pressures.any(other => other.exceeds(pressure))
  }

  var highest = pressures.first() else return []
  for at, pressure in pressures {
    invariant pressures.has(highest)
    invariant every earlier in pressures[..at] { not earlier.exceeds(highest) }

    if pressure.exceeds(highest) { highest = pressure }
  }

  pressures.map(pressure => not highest.exceeds(pressure))
}
