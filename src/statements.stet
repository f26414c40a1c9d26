// Finds the slices behind a figure.

import ./amounts { PreciseCosts }
import ./slices { TimeSlice }
import ./tree { Node }

// What one slice adds to an activity's figures, or to the idle share.
pub data Line {
  // A position in the report's slices.
  slice: Size,
  start: Moment,
  end: Moment,
  own: PreciseCosts,
  // The same, with all that's nested in the activity.
  total: PreciseCosts,
}

// Returns, for each activity, the slices in which it or anything nested in it was running. Without
// this, listing every activity's lines would read all of the slices for each.
pub fn index_slices(slices: [TimeSlice], nodes: [Node]) -> List<List<Size>> {
  var index = List.filled(nodes.size, List<Size>())
  for at, slice in slices {
    for share in slice.shares {
      var next: Size? = share.activity
      while next is some(activity) and index[activity].last() != at {
        decreases if next is some(number) { number + 1 } else { 0 }

        index[activity].push(at)
        next = nodes[activity].parent
      }
    }
  }

  index
}

// Returns an activity's line for the slice at `at`. Those nested in it are numbered up to `end`.
pub fn activity_line(slices: [TimeSlice], at: Size, activity: Size, end: Size) -> Line {
  slice = slices[at]
  var own = PreciseCosts {}, total = PreciseCosts {}
  for share in slice.shares[slice.shares.partition_point(share => share.activity < activity)..] {
    if share.activity >= end { break }
    if share.activity == activity { own = share.costs }
    total = total.plus(share.costs)
  }

  Line { slice: at, start: slice.start, end: slice.end, own, total }
}

pub fn idle_lines(slices: [TimeSlice]) -> List<Line> {
  var lines = List<Line>()
  for at, slice in slices {
    if not slice.is_idle() { continue }
    lines.push(Line {
      slice: at,
      start: slice.start,
      end: slice.end,
      own: slice.costs,
      total: slice.costs,
    })
  }

  lines
}
