import ./bill { Span, in_time_order }
import ./cutting { cut }
import ./helpers { reading, span }
import ./timeline { changes_of }
import ./tree { owners_of, tree_of }

fn peak_times(readings: [Reading], spans: [Span]) -> List<(Int, Int)> {
  nodes = tree_of(owners_of(spans))
  pieces = cut(in_time_order(readings), changes_of(spans, nodes), nodes, none)
  var times = List<(Int, Int)>()
  for at, is_peak in find_peak(pieces, readings, nodes) {
    if is_peak {
      times.push((pieces[at].start.seconds(), pieces[at].end.seconds()))
    }
  }

  times
}

test "the peak is the highest rate, and not the largest or dearest reading" {
  dear = Reading { ..reading(110, 120, 1), cost: 9000 }
  expect peak_times([reading(0, 100, 500), reading(100, 110, 60), dear], []) == [(100, 110)]
}

test "the meter counts for more than the weights" {
  expect peak_times([reading(0, 10, 5), reading(10, 20, 6)], [span("a", 0, 10, 99)]) == [(10, 20)]
}

test "within the highest reading, the peak is where the most weight is running" {
  spans = [span("a", 0, 6), span("b", 4, 10), span("a/x", 0, 2, 50)]
  expect peak_times([reading(0, 10, 5)], spans) == [(4, 6)]
}

test "all that tie are the peak" {
  readings = [reading(0, 10, 5), reading(10, 20, 1), reading(20, 40, 10)]
  expect peak_times(readings, [span("a", 5, 30)]) == [(5, 10), (20, 30)]
}

test "rates that a float would confuse are told apart" {
  most = Int.max_value()
  readings = [reading(0, 1, 0), reading(1, 2, 0)]
  expect peak_times(
    [Reading { ..readings[0], used: most - 1 }, Reading { ..readings[1], used: most }],
    [],
  ) == [(1, 2)]
}

expect peak_times([], [span("a", 0, 1)]).is_empty()
