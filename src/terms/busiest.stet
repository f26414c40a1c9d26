// Says where the peak falls: which moment is the busiest, and how much weight counts toward that if
// there's a shortest span. It shares no code with what works that out.

import ../bill { Reading, Span, is_faster, weight_at }
import ../pieces { Piece }
import ../slices { TimeSlice, running_of }
import ../timeline { Running }
import ../tree { Node }
import ./nesting { outermost_sum, outermost_weight }

// The meter ran faster in `a` than in `b`, or as fast with more weight running.
pub spec fn is_busier(a: Reading, load_in_a: Int, b: Reading, load_in_b: Int) -> Bool {
  is_faster(a, b) or (not is_faster(b, a) and load_in_a > load_in_b)
}

// A time when nobody ran ranks below any other, even one in which no weight counts.
pub spec fn rank(running: [Running], load: Int) -> Int {
  if running.is_empty() { -1 } else { load }
}

// Only shares of a slice that's marked as the peak have a peak charge, and the meter was running no
// faster in any other slice. There is such a slice, unless there are none at all.
pub spec fn has_peak_in_place(slices: [TimeSlice], readings: [Reading]) -> Bool {
  (slices.is_empty() or slices.any(slice => slice.is_peak))
    and (every slice in slices { slice.reading < readings.size })
    and every slice in slices {
      if slice.is_peak {
        every other in slices {
          not is_faster(readings[other.reading], readings[slice.reading])
        }
      } else {
        slice.costs.peak.billionths == 0
          and every share in slice.shares { share.costs.peak.billionths == 0 }
      }
    }
}

// If nobody ran in a peak slice, the meter was slower wherever anyone did.
pub spec fn prefers_those_running(slices: [TimeSlice], readings: [Reading]) -> Bool {
  opaque

  (every slice in slices { slice.reading < readings.size }) and every slice in slices {
    if slice.is_peak and slice.shares.is_empty() {
      every other in slices {
        other.shares.is_empty() or is_faster(readings[slice.reading], readings[other.reading])
      }
    }
  }
}

// A slice is marked as the peak just when no other is busier.
pub spec fn are_busiest_marked(slices: [TimeSlice], readings: [Reading], nodes: [Node]) -> Bool {
  (every slice in slices { slice.reading < readings.size }) and every slice in slices {
    slice.is_peak == not slices.any(
      other => is_busier(
        readings[other.reading],
        outermost_weight(running_of(other.shares), nodes),
        readings[slice.reading],
        outermost_weight(running_of(slice.shares), nodes),
      )
    )
  }
}

// At least this much was kept up, without a break, through some stretch that includes the moment
// and lasts at least the shortest span.
pub spec fn is_sustained(
  weight: Int,
  moment: Moment,
  shortest: Duration,
  weight_of: fn(Moment) -> Int,
) -> Bool {
  any start: Moment {
    any end: Moment {
      start <= moment < end and end - start >= shortest and every then: Moment {
        if start <= then < end { weight_of(then) >= weight }
      }
    }
  }
}

// How much of the weight counts at this moment. Its nth unit does if n were sustained.
pub spec fn counted(moment: Moment, shortest: Duration, weight_of: fn(Moment) -> Int) -> Int {
  opaque

  range_list(0, weight_of(moment))
    .count(below => is_sustained(below + 1, moment, shortest, weight_of))
}

// How much of each activity's own weight counts at this moment.
pub spec fn own_counts(spans: [Span], nodes: [Node], shortest: Duration, moment: Moment) -> [Int] {
  nodes.map(node => counted(moment, shortest, then => weight_at(spans, node.path, then)))
}

// How much of their total counts, leaving out what's nested in one that has some.
pub spec fn counted_load(spans: [Span], nodes: [Node], shortest: Duration, moment: Moment) -> Int {
  opaque

  counted(moment, shortest, then => outermost_sum(own_counts(spans, nodes, shortest, then), nodes))
}

// No metered moment is busier than this one of the slice, going by the weight that counts.
pub spec fn is_busiest_moment(
  moment: Moment,
  slice: TimeSlice,
  slices: [TimeSlice],
  readings: [Reading],
  nodes: [Node],
  spans: [Span],
  shortest: Duration,
) -> Bool {
  slice.reading < readings.size and every other in slices {
    other.reading < readings.size and every then: Moment {
      if other.start <= then < other.end {
        not is_busier(
          readings[other.reading],
          rank(running_of(other.shares), counted_load(spans, nodes, shortest, then)),
          readings[slice.reading],
          rank(running_of(slice.shares), counted_load(spans, nodes, shortest, moment)),
        )
      }
    }
  }
}

// A slice is marked as the peak just when its moments are such, and either all are or none is.
pub spec fn are_marked_by_count(
  slices: [TimeSlice],
  readings: [Reading],
  nodes: [Node],
  spans: [Span],
  shortest: Duration,
) -> Bool {
  opaque

  every slice in slices {
    every moment: Moment {
      if slice.start <= moment < slice.end {
        slice.is_peak == is_busiest_moment(moment, slice, slices, readings, nodes, spans, shortest)
      }
    }
  }
}

// The rest say the same of the pieces, before they become slices.

// Each load is the weight that's running in its piece. With a shortest span, it's the weight that
// counts, all through the piece.
pub spec fn are_loads(
  loads: [i128],
  pieces: [Piece],
  nodes: [Node],
  spans: [Span],
  shortest: Duration,
) -> Bool {
  loads.size == pieces.size and every at, load in loads {
    load >= 0
      and if shortest > 0s {
        every moment: Moment {
          if pieces[at].start <= moment < pieces[at].end {
            counted_load(spans, nodes, shortest, moment) == load
          }
        }
      } else {
        load == outermost_weight(pieces[at].running, nodes)
      }
  }
}

pub spec fn marks_busiest(
  marks: [Bool],
  pieces: [Piece],
  readings: [Reading],
  loads: [i128],
) -> Bool {
  marks.size == pieces.size
    and loads.size == pieces.size
    and (every piece in pieces { piece.reading < readings.size })
    and every at, piece in pieces {
      marks[at] == every i, other in pieces {
        not is_busier(
          readings[other.reading],
          rank(other.running, loads[i]),
          readings[piece.reading],
          rank(piece.running, loads[at]),
        )
      }
    }
}

pub spec fn marks_of(slices: [TimeSlice]) -> [Bool] { slices.map(slice => slice.is_peak) }
