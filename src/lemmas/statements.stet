part of statements

spec fn is_extended(positions: [Size], before: [Size], at: Size, is_listed: Bool) -> Bool {
  positions == if is_listed { before + [at] } else { before }
}

// A climb that began at `start`, and is about to visit `next`, has already visited `outer`.
spec fn is_passed(nodes: [Node], start: Int, next: Size?, outer: Int) -> Bool {
  is_within(nodes, start, outer) and not (next is some(above) and is_within(nodes, above, outer))
}

proof fn passes_one_more(nodes: [Node], start: Int, next: Size) {
  require is_well_formed(nodes), is_within(nodes, start, next)
  claim not is_passed(nodes, start, next, next)
  claim if nodes[next].parent is some(parent) { parent < next and is_within(nodes, start, parent) }
  claim every outer in 0..nodes.size {
    is_passed(nodes, start, nodes[next].parent, outer)
      == (outer == next or is_passed(nodes, start, next, outer))
  }
}

proof fn one_more_slice(slices: [TimeSlice], at: Int, nodes: [Node], activity: Int) {
  require 0 <= at < slices.size
  claim slices_behind(slices[..at + 1], nodes, activity)
    == slices_behind(slices[..at], nodes, activity)
      + if ran_within(slices[at].shares, nodes, activity) { [at] } else { [] }

  filter_same(
    range_list(0, at),
    i => ran_within(slices[..at][i].shares, nodes, activity),
    i => ran_within(slices[..at + 1][i].shares, nodes, activity),
  )
}

// The slices that a statement leaves out have nothing for its activity, so its lines have it all.
pub proof fn lines_add_up(
  lines: [Line],
  slices: [TimeSlice],
  nodes: [Node],
  activity: Int,
  charge: Charge,
) {
  require is_statement(lines, slices, nodes, activity), 0 <= activity < nodes.size
  claim lines.sum(line => line.own.of(charge).billionths) == borne(slices, activity, charge)
  claim lines.sum(line => line.total.of(charge).billionths)
    == borne_within(slices, nodes, activity, charge)

  sum_of_lines(
    lines,
    slices,
    nodes,
    activity,
    line => Int(line.own.of(charge).billionths),
    slice => share_of(slice.shares, activity, charge),
  )
  sum_of_lines(
    lines,
    slices,
    nodes,
    activity,
    line => Int(line.total.of(charge).billionths),
    slice => share_within(slice.shares, nodes, activity, charge),
  )
}

proof fn sum_of_lines(
  lines: [Line],
  slices: [TimeSlice],
  nodes: [Node],
  activity: Int,
  in_line: fn(Line) -> Int,
  in_slice: fn(TimeSlice) -> Int,
) {
  require lines.map(line => Int(line.slice)) == slices_behind(slices, nodes, activity)
  require every line in lines {
    line.slice < slices.size and in_line(line) == in_slice(slices[line.slice])
  }

  require every slice in slices {
    ran_within(slice.shares, nodes, activity) or in_slice(slice) == 0
  }

  claim lines.sum(in_line) == slices.sum(in_slice)

  spec amounts = slices.map(in_slice)
  filter_sum(
    range_list(0, slices.size),
    at => ran_within(slices[at].shares, nodes, activity),
    at => amounts.get(at) else 0,
  )
  prove lines.map(in_line)
    == slices_behind(slices, nodes, activity).map(at => amounts.get(at) else 0)
}
