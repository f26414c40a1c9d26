// Puts all three charges on the pieces of time, and divides each among those who were running.

import ./amounts { PreciseCosts, from_billionths, to_billionths }
import ./bill { Bill }
import ./cutting { Piece }
import ./peak { find_peak }
import ./pot { spread }
import ./sharing { divide, nest }
import ./timeline { Running }
import ./tree { Node }

// What one activity bears of a slice, not counting those nested in it.
pub data Share {
  // A position in the report's activities.
  activity: Size,
  // The weight of all its spans that cover the slice.
  weight: i128,
  costs: PreciseCosts,
}

// A part of one reading, during which nobody's weight changes.
pub data TimeSlice {
  start: Moment,
  end: Moment,
  // A position in the bill's readings.
  reading: Size,
  is_peak: Bool,
  costs: PreciseCosts,
  // One for each activity that was running, in the order of the report's activities.
  shares: List<Share>,
}

pub fn TimeSlice.is_idle(self) -> Bool { @shares.is_empty() }

// The standing charge accrues evenly over the metered time, and the peak charge over the peak's.
pub fn slices_of(pieces: [Piece], bill: Bill, nodes: [Node]) -> List<TimeSlice> {
  lengths = pieces.map(piece => i128(piece.micros()))
  is_peak = find_peak(pieces, bill.readings, nodes)
  peak_lengths = List.filled_by(pieces.size, at => if is_peak[at] { lengths[at] } else { 0 })
  standing = spread(to_billionths(bill.standing_charge), lengths)
  peak = spread(to_billionths(bill.peak_charge), peak_lengths)

  List.filled_by(pieces.size, at => {
    piece = pieces[at]
    costs = from_billionths(piece.usage, standing[at], peak[at])
    TimeSlice {
      start: piece.start,
      end: piece.end,
      reading: piece.reading,
      is_peak: is_peak[at],
      costs,
      shares: shares_of(costs, piece.running, nodes),
    }
  })
}

fn shares_of(costs: PreciseCosts, running: [Running], nodes: [Node]) -> List<Share> {
  members = nest(running, nodes)
  usage = divide(costs.usage.billionths, members)
  standing = divide(costs.standing.billionths, members)
  peak = divide(costs.peak.billionths, members)
  List.filled_by(running.size, at => Share {
    activity: running[at].activity,
    weight: running[at].weight,
    costs: from_billionths(usage[at], standing[at], peak[at]),
  })
}
