import ./helpers { changes_for, nodes_for, pieces_for, reading, span }
import ./peak { loads_of }

// Describes each slice's part of one charge, and then its shares.
fn divided(bill: Bill, spans: [Span], charge: Charge) -> List<Text> {
  nodes = nodes_for(spans)
  pieces = pieces_for(bill.readings, spans)
  loads = loads_of(pieces, changes_for(spans), nodes, 0s)
  slices_of(pieces, loads, bill, nodes, none).map(slice => {
    shares = slice.shares.map(share => "{share.costs.of(charge)}").join(" ")
    "{slice.costs.of(charge)} [{shares}]"
  })
}

test "each charge falls on its own time, and is then shared by weight" {
  bill = Bill {
    readings: [reading(0, 10, 10), reading(50, 60, 80)],
    standing_charge: 40,
    peak_charge: 100,
  }

  spans = [span("a", 5, 60, 3), span("b", 55, 60)]
  expect divided(bill, spans, :usage) == ["5 []", "5 [5]", "40 [40]", "40 [30 10]"]
  expect divided(bill, spans, :standing) == ["10 []", "10 [10]", "10 [10]", "10 [7.5 2.5]"]
  expect divided(bill, spans, :peak) == ["0 []", "0 [0]", "0 [0]", "100 [75 25]"]
}

test "slices that tie for the peak share it by their length" {
  bill = Bill { readings: [reading(0, 10, 10)], peak_charge: 100 }
  expect divided(bill, [span("a", 0, 1), span("b", 7, 10)], :peak) == ["25 [25]", "0 []", "75 [75]"]
}

test "a peak when nobody was running is idle" {
  bill = Bill { readings: [reading(0, 10, 1), reading(10, 20, 2)], peak_charge: 100 }
  expect divided(bill, [span("a", 0, 10)], :peak) == ["0 [0]", "100 []"]
}
