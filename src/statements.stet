// Finds the slices behind a figure.

part lemmas/statements

import ./amounts { Charge, PreciseCosts, magnitude, most_cost }
import ./slices {
  Share, TimeSlice, can_add_shares, idle_of, idle_part, running_of, unsigned_shares,
}
import ./terms/figures { borne, borne_within, left_idle, share_of, share_within }
import ./terms/nesting { can_share }
import ./tree { Node, is_well_formed, is_within, parent_of }

// What one slice adds to an activity's figures, or to the idle share.
pub data Line {
  // A position in the report's slices.
  slice: Size,
  start: Moment,
  end: Moment,
  own: PreciseCosts,
  // The same, with all that's nested in the activity.
  total: PreciseCosts,
}

// The activity, or something nested in it, has one of these shares.
pub spec fn ran_within(shares: [Share], nodes: [Node], activity: Int) -> Bool {
  shares.any(share => is_within(nodes, share.activity, activity))
}

// The positions of the slices in which that's so, in order.
pub spec fn slices_behind(slices: [TimeSlice], nodes: [Node], activity: Int) -> [Int] {
  range_list(0, slices.size).filter(at => ran_within(slices[at].shares, nodes, activity))
}

pub spec fn is_line_for(line: Line, slices: [TimeSlice], nodes: [Node], activity: Int) -> Bool {
  slices.get(line.slice) is some(slice)
    and line.start == slice.start
    and line.end == slice.end
    and every charge: Charge {
      line.own.of(charge).billionths == share_of(slice.shares, activity, charge)
        and line.total.of(charge).billionths == share_within(slice.shares, nodes, activity, charge)
    }
}

// There's one line for each slice behind the activity's figures, with its times and amounts.
pub spec fn is_statement(lines: [Line], slices: [TimeSlice], nodes: [Node], activity: Int) -> Bool {
  lines.map(line => Int(line.slice)) == slices_behind(slices, nodes, activity)
    and every line in lines { is_line_for(line, slices, nodes, activity) }
}

// Nobody ran in the slice, or its idle part isn't zero.
pub spec fn is_behind_idle(slice: TimeSlice) -> Bool {
  slice.shares.is_empty() or any charge: Charge { idle_of(slice, charge) != 0 }
}

// There's one line for each such slice, with its times and its idle part.
pub spec fn is_idle_statement(lines: [Line], slices: [TimeSlice]) -> Bool {
  lines.map(line => Int(line.slice))
      == range_list(0, slices.size).filter(at => is_behind_idle(slices[at]))
    and every line in lines {
      slices.get(line.slice) is some(slice)
        and line.start == slice.start
        and line.end == slice.end
        and line.total == line.own
        and every charge: Charge { line.own.of(charge).billionths == idle_of(slice, charge) }
    }
}

pub spec fn is_index(index: [List<Size>], slices: [TimeSlice], nodes: [Node]) -> Bool {
  index.size == nodes.size and every activity, positions in index {
    positions.map(at => Int(at)) == slices_behind(slices, nodes, activity)
  }
}

// Returns, for each activity, the slices in which it or anything nested in it was running. Without
// this, listing every activity's lines would read all of the slices for each.
pub fn index_slices(slices: [TimeSlice], nodes: [Node]) -> List<List<Size>> {
  proved require is_well_formed(nodes)
  proved require every slice in slices { can_share(running_of(slice.shares), nodes) }
  claim never panics
  claim is_index(result, slices, nodes)

  var index = List.filled(nodes.size, List<Size>())
  for at, slice in slices {
    invariant is_index(index, slices[..at], nodes)
    invariant every positions in index {
      positions.last() is none or positions[positions.size - 1] < at
    }

    spec before = index
    prove every i, share in slice.shares { share.activity == running_of(slice.shares)[i].activity }
    index_shares(edit index, at, slice.shares, nodes)
    prove every activity, positions in index {
      positions.map(each => Int(each)) == slices_behind(slices[..at + 1], nodes, activity)
    } by {
      one_more_slice(slices, at, nodes, activity)
      prove before[activity].map(each => Int(each)) == slices_behind(slices[..at], nodes, activity)
    }
  }

  index
}

// Lists the slice at `at` under each activity that has a share of it, and under all their parents.
fn index_shares(edit index: [List<Size>], at: Size, shares: [Share], nodes: [Node]) {
  proved require is_well_formed(nodes) and index.size == nodes.size
  proved require every share in shares { share.activity < nodes.size }
  proved require every positions in index { positions.last() != at }
  claim every activity, positions in index {
    is_extended(positions, (old index)[activity], at, ran_within(shares, nodes, activity))
  }

  for done, share in shares {
    var next: Size? = share.activity
    while next is some(activity) and index[activity].last() != at {
      invariant every outer, positions in index {
        is_extended(
          positions,
          (old index)[outer],
          at,
          ran_within(shares[..done], nodes, outer) or is_passed(nodes, share.activity, next, outer),
        )
      }

      decreases if next is some(number) { number + 1 } else { 0 }

      proof passes_one_more(nodes, share.activity, activity)
      index[activity].push(at)
      next = parent_of(nodes[activity], activity)
    }

    prove every outer in 0..nodes.size {
      ran_within(shares[..done + 1], nodes, outer)
        == (ran_within(shares[..done], nodes, outer)
          or is_passed(nodes, share.activity, next, outer))
    } by {
      // A climb can stop at an activity that an earlier share reached, since that went on to the
      // top.
      prove if next is some(above) { ran_within(shares[..done], nodes, above) }
    }
  }
}

// Returns an activity's line for the slice at `at`. Those nested in it are numbered up to `end`.
pub fn activity_line(
  slices: [TimeSlice],
  at: Size,
  activity: Size,
  end: Size,
  nodes: ProofOnly<List<Node>>,
) -> Line {
  proved require at < slices.size and can_share(running_of(slices[at].shares), nodes)
  proved require activity < end and every other in 0..nodes.size {
    is_within(nodes, other, activity) == (activity <= other < end)
  }

  proved require every charge: Charge { unsigned_shares(slices[at].shares, charge) <= most_cost }
  claim result.slice == at and is_line_for(result, slices, nodes, activity)

  slice = slices[at]
  shares = slice.shares
  prove every i, share in shares { share.activity == running_of(shares)[i].activity }
  first = shares.partition_point(share => share.activity < activity)
  prove every share in shares[..first] { share.activity < activity }
  var own = PreciseCosts {}, total = PreciseCosts {}, next = first
  while next < shares.size and shares[next].activity < end {
    invariant first <= next <= shares.size
    invariant every charge: Charge {
      own.of(charge).billionths == share_of(shares[..next], activity, charge)
        and total.of(charge).billionths == share_within(shares[..next], nodes, activity, charge)
    }

    invariant every charge: Charge {
      magnitude(total.of(charge).billionths) <= unsigned_shares(shares[..next], charge)
    }

    share = shares[next]
    prove every charge: Charge {
      magnitude(total.of(charge).billionths) + magnitude(share.costs.of(charge).billionths)
        <= most_cost
    }

    prove magnitude(total.of(:usage).billionths) + magnitude(share.costs.of(:usage).billionths)
      <= most_cost
    prove magnitude(total.of(:standing).billionths)
        + magnitude(share.costs.of(:standing).billionths)
      <= most_cost
    prove magnitude(total.of(:peak).billionths) + magnitude(share.costs.of(:peak).billionths)
      <= most_cost
    prove if share.activity == activity { next == first }
    if share.activity == activity { own = share.costs }
    total = total.plus(share.costs)
    next += 1
  }

  prove every share in shares[next..] { share.activity >= end }
  prove every charge: Charge {
    share_of(shares[next..], activity, charge) == 0
      and share_within(shares[next..], nodes, activity, charge) == 0
  }

  Line { slice: at, start: slice.start, end: slice.end, own, total }
}

pub fn idle_lines(slices: [TimeSlice]) -> List<Line> {
  proved require can_add_shares(slices)
  claim is_idle_statement(result, slices)
  claim every charge: Charge {
    result.sum(line => line.own.of(charge).billionths) == left_idle(slices, charge)
  }

  var lines = List<Line>()
  for at, slice in slices {
    idle = idle_part(slice) else never
    if not slice.is_idle() and idle == PreciseCosts {} { continue }
    lines.push(Line { slice: at, start: slice.start, end: slice.end, own: idle, total: idle })
  }

  lines
}
