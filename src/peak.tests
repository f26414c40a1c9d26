import ./helpers { changes_for, nodes_for, pieces_for, reading, span }

fn peak_times(readings: [Reading], spans: [Span], shortest: Duration = 0s) -> List<(Int, Int)> {
  pieces = pieces_for(readings, spans)
  loads = loads_of(pieces, changes_for(spans), nodes_for(spans), shortest)
  var times = List<(Int, Int)>()
  for at, is_peak in find_peak(pieces, readings, loads) {
    if is_peak {
      times.push((pieces[at].start.seconds(), pieces[at].end.seconds()))
    }
  }

  times
}

test "the peak is the highest rate, and not the largest or dearest reading" {
  dear = Reading { ..reading(110, 120, 1), cost: 9000 }
  expect peak_times([reading(0, 100, 500), reading(100, 110, 60), dear], []) == [(100, 110)]
}

test "the meter counts for more than the weights" {
  expect peak_times([reading(0, 10, 5), reading(10, 20, 6)], [span("a", 0, 10, 99)]) == [(10, 20)]
}

test "within the highest reading, the peak is where the most weight is running" {
  spans = [span("a", 0, 6), span("b", 4, 10), span("a/x", 0, 2, 50)]
  expect peak_times([reading(0, 10, 5)], spans) == [(4, 6)]
}

test "all that tie are the peak" {
  readings = [reading(0, 10, 5), reading(10, 20, 1), reading(20, 40, 10)]
  expect peak_times(readings, [span("a", 5, 30)]) == [(5, 10), (20, 30)]
}

test "rates that a float would confuse are told apart" {
  most = Int.max_value()
  readings = [reading(0, 1, 0), reading(1, 2, 0)]
  expect peak_times(
    [Reading { ..readings[0], used: most - 1 }, Reading { ..readings[1], used: most }],
    [],
  ) == [(1, 2)]
}

test "only the weight that lasts counts" {
  long = span("a", 0, 8, 2)
  short = [span("a", 3, 4, 9), span("b", 8, 9, 9)]
  expect peak_times([reading(0, 10, 5)], [long] + short, 3s) == [(0, 3), (3, 4), (4, 8)]
}

test "short spans beat nobody, and tie with each other whatever they weigh" {
  short = [span("a", 1, 2, 9), span("b", 4, 6)]
  expect peak_times([reading(0, 10, 5)], short, 3s) == [(1, 2), (4, 6)]
}

test "what's nested in a short span counts for its own weight" {
  lasting = [span("a/x", 0, 5, 3), span("b", 5, 10, 2)]
  expect peak_times([reading(0, 10, 5)], lasting + [span("a", 0, 1)], 3s) == [(0, 1), (1, 5)]
}

test "a weight counts all through a piece, even where its spans are short" {
  lasting = [span("a", 1, 5, 4), span("b", 6, 10, 3)]
  short = [span("a", 0, 1, 2), span("a", 0, 1, 2), span("a", 5, 6, 1), span("a", 5, 6, 3)]
  expect peak_times([reading(0, 10, 5)], lasting[..] + short, 3s) == [(0, 6)]
}

expect peak_times([], [span("a", 0, 1)]).is_empty()
