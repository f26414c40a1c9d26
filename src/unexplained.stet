// Works out the report's figure for the cost that a machine's draws don't explain.

import ./amounts { billion, magnitude, most_cost }
import ./bill { Reading, mixes_signs }
import ./pieces { Piece }

// This isn't part of `finish_unexplained`, which has to wait for the totals. Keeping the pieces
// until then would take a tenth more memory.
pub fn unexplained_billionths(pieces: [Piece]) -> i128 {
  proved require every piece in pieces { piece.has_parts() }
  proved require pieces.sum(piece => magnitude(piece.usage)) <= most_cost
  claim never panics
  claim magnitude(result) <= most_cost
  claim if pieces.all(piece => piece.unexplained == 0) { result == 0 }

  var billionths = i128(0)
  for at, piece in pieces {
    invariant magnitude(billionths) <= pieces[..at].sum(done => magnitude(done.usage))

    billionths += piece.unexplained
  }

  billionths
}

// Returns the nearest unit. The idle usage is rounded along with the activities', so it can go down
// where the unexplained part of it went up. That part then equals it, unless credits may have
// canceled costs in them.
pub fn finish_unexplained(billionths: i128, idle_usage: Int, readings: [Reading]) -> Int {
  proved require magnitude(billionths) <= most_cost
  claim never panics
  claim if billionths == 0 { result == 0 }
  claim billionths.div_round(billion, :half_up) is some(rounded)
    and (result == rounded or result == idle_usage)
    and magnitude(result)
      == if mixes_signs(readings) {
        magnitude(rounded)
      } else {
        min(magnitude(rounded), magnitude(idle_usage))
      }

  nearest = Int(billionths.div_round(billion, :half_up) else never)
  is_mixed = readings.any(each => each.cost > 0) and readings.any(each => each.cost < 0)
  is_larger = i128(nearest).abs() > i128(idle_usage).abs()
  if is_larger and not is_mixed { idle_usage } else { nearest }
}
