// Finds the busiest moment.

part lemmas/peak

import ./bill { Reading, Span, are_valid_spans, is_faster, weight_at }
import ./cutting { Piece, are_in_order }
import ./nesting { can_share, is_nested_at, is_outermost, load_at, outermost_weight }
import ./sharing { load, load_is_outermost, nest }
import ./timeline {
  Change, Running, Sweep, changes_of, follows, is_ascending, is_running_at, weight_after,
}
import ./tree { Node, has_owners, is_sorted_by_path }

// How busy a piece is. The meter only knows a reading's average, which is `used` over `micros`, so
// the weight that's running tells one of its pieces from another.
data Pressure { used: Int, micros: Int, is_occupied: Bool, load: i128 }

fn Pressure.exceeds(self, other: Pressure) -> Bool {
  // Multiplying across compares the rates exactly.
  mine = i128(@used) * other.micros
  theirs = i128(other.used) * @micros
  if mine != theirs { return mine > theirs }

  // Bursts add nothing to the load, but they still beat nobody.
  @is_occupied and (not other.is_occupied or @load > other.load)
}

// The meter ran faster in `a` than in `b`, or as fast with more weight running.
pub spec fn is_busier(a: Reading, load_in_a: Int, b: Reading, load_in_b: Int) -> Bool {
  is_faster(a, b) or (not is_faster(b, a) and load_in_a > load_in_b)
}

// A time when nobody ran ranks below any other, even one with only bursts and so no load.
pub spec fn rank(running: [Running], load: Int) -> Int {
  if running.is_empty() { -1 } else { load }
}

pub spec fn marks_busiest(
  marks: [Bool],
  pieces: [Piece],
  readings: [Reading],
  loads: [i128],
) -> Bool {
  marks.size == pieces.size
    and loads.size == pieces.size
    and (every piece in pieces { piece.reading < readings.size })
    and every at, piece in pieces {
      marks[at] == every i, other in pieces {
        not is_busier(
          readings[other.reading],
          rank(other.running, loads[i]),
          readings[piece.reading],
          rank(piece.running, loads[at]),
        )
      }
    }
}

// Says of each piece whether it's the busiest. All that tie are. It takes the loads so that they're
// freed before the slices are made.
pub fn find_peak(pieces: [Piece], readings: [Reading], take loads: List<i128>) -> List<Bool> {
  proved require every piece in pieces {
    readings.get(piece.reading) is some(reading) and reading.start < reading.end
  }

  proved require loads.size == pieces.size and every load in loads { load >= 0 }
  claim marks_busiest(result, pieces, readings, old loads)
    and (pieces.is_empty() or result.has(true))

  busiest(List.filled_by(pieces.size, at => {
    piece = pieces[at]
    reading = readings[piece.reading]
    is_occupied = not piece.running.is_empty()
    Pressure { used: reading.used, micros: reading.micros(), is_occupied, load: loads[at] }
  }))
}

// The spans have this much weight running at some moment of the piece, and never more.
pub spec fn is_highest_load(load: Int, piece: Piece, spans: [Span], nodes: [Node]) -> Bool {
  (any moment: Moment {
    piece.start <= moment < piece.end and load_at(spans, nodes, moment) == load
  })
    and every moment: Moment {
      if piece.start <= moment < piece.end { load_at(spans, nodes, moment) <= load }
    }
}

pub spec fn are_loads(loads: [i128], pieces: [Piece], nodes: [Node], lasting: List<Span>?) -> Bool {
  loads.size == pieces.size and every at, load in loads {
    load >= 0
      and if lasting is some(spans) {
        is_highest_load(load, pieces[at], spans, nodes)
      } else {
        load == outermost_weight(pieces[at].running, nodes)
      }
  }
}

// Returns the weight that's running in each piece. If there's a shortest span, only that of the
// `lasting` spans counts.
pub fn loads_of(pieces: [Piece], nodes: [Node], lasting: List<Span>?) -> List<i128> {
  proved require are_in_order(pieces) and is_sorted_by_path(nodes)
  proved require every piece in pieces {
    piece.start < piece.end and can_share(piece.running, nodes)
  }

  proved require if lasting is some(spans) { are_valid_spans(spans) and has_owners(nodes, spans) }
  claim are_loads(result, pieces, nodes, lasting)

  spans = lasting else return pieces.map(piece => load_of(piece.running, nodes))
  changes = changes_of(spans, nodes)
  var loads = List<i128>(), sweep = Sweep.new(changes)
  for at, piece in pieces {
    invariant sweep.changes == changes
      and (at == pieces.size or sweep.is_not_past(pieces[at].start))
    invariant are_loads(loads, pieces[..at], nodes, lasting)

    loads.push(highest_load(piece, edit sweep, nodes, proof_only(spans)))
  }

  loads
}

// The load can change inside a piece, since time isn't cut where bursts take over a longer span's
// weight. The piece is then as busy as its busiest moment.
fn highest_load(
  piece: Piece,
  edit sweep: Sweep,
  nodes: [Node],
  spans: ProofOnly<List<Span>>,
) -> i128 {
  proved require piece.start < piece.end and sweep.is_not_past(piece.start)
  proved require follows(sweep.changes, spans, nodes)
    and is_sorted_by_path(nodes)
    and are_valid_spans(spans)
  claim sweep.changes == old sweep.changes and sweep.is_not_past(piece.end)
  claim result >= 0 and is_highest_load(result, piece, spans, nodes)

  var highest = i128(0), start = piece.start
  while start < piece.end {
    invariant if start == piece.start {
      highest == 0
    } else {
      is_highest_load(highest, Piece { ..piece, end: start }, spans, nodes)
    }

    decreases piece.end.micros() - start.micros()

    running = sweep.advance_to(start)
    end = if sweep.next_change() is some(next) { min(next, piece.end) } else { piece.end }
    proof load_is_steady(running, start, end, sweep.changes, spans, nodes)
    highest = max(highest, load_of(running, nodes))
    start = end
  }

  highest
}

fn load_of(running: [Running], nodes: [Node]) -> i128 {
  proved require can_share(running, nodes)
  claim 0 <= result == outermost_weight(running, nodes)

  members = nest(running, nodes)
  proof load_is_outermost(members, running, nodes)
  load(members)
}

fn busiest(pressures: [Pressure]) -> List<Bool> {
  proved require every pressure in pressures { pressure.micros > 0 }
  claim result.size == pressures.size and (pressures.is_empty() or result.has(true))
  claim every at, pressure in pressures {
    result[at] == not pressures.any(other => other.exceeds(pressure))
  }

  var highest = pressures.first() else return []
  for at, pressure in pressures {
    invariant pressures.has(highest)
    invariant every earlier in pressures[..at] { not earlier.exceeds(highest) }

    if pressure.exceeds(highest) { highest = pressure }
  }

  pressures.map(pressure => not highest.exceeds(pressure))
}
