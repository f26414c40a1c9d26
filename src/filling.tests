import ./amounts { Precise }
import ./helpers { box, reading }

// Describes what's borne, spare and unexplained in each half of an hour.
fn halves(used: Int, cost: Int, filled: [Int], machine: Machine = box) -> List<Text> {
  occupancies = filled.map(weight => Occupancy { micros: micros_in_hour / 2, filled: weight })
  apportion(Reading { ..reading(0, 3600, cost), used }, occupancies, machine).map(split => {
    parts = [split.borne, split.spare, split.unexplained]
    parts.map(billionths => "{Precise { billionths }}").join(" ")
  })
}

test "resting use comes first, then working use, and the rest is unexplained" {
  expect halves(100, 100, [10, 0]) == ["50 0 0", "0 50 0"]
  expect halves(200, 200, [10, 0]) == ["100 0 0", "0 100 0"]
  expect halves(201, 201, [10, 0]) == ["101 0 0", "0 100 0"]
  expect halves(600, 600, [10, 0]) == ["500 0 0", "0 100 0"]
  expect halves(601, 601, [10, 0]) == ["500 0 0.5", "0 100 0.5"]
}

test "a cost or a credit is split as the use is" {
  expect halves(500, 1000, [9, 1]) == ["720 20 0", "80 180 0"]
  expect halves(500, -1000, [9, 1]) == ["-720 -20 0", "-80 -180 0"]
}

test "if nothing was used, the whole cost is resting" {
  expect halves(each(0, -50, Int.min_value()), 40, [5, 0]) == ["10 10 0", "0 20 0"]
}

test "a part that should be nothing gets no odd billionth" {
  expect halves(300, 100, [10, 10]) == ["50 0 0", "50 0 0"]
  expect halves(300, 100, [0, 0]) == ["0 33.333333333 16.666666667", "0 33.333333333 16.666666667"]
  expect halves(300, 100, [10, 0]) == ["66.666666666 0 0", "0 33.333333334 0"]
}

test "the largest use, draws and capacity don't overflow" {
  most = Int.max_value()
  machine = Machine { capacity: 1_000_000_000, resting_draw: each(0, most), full_draw: most }
  long = Reading { ..reading(0, 1 << 39, most), used: each(most, Int.min_value()) }
  expect apportion(long, [Occupancy { micros: long.micros(), filled: machine.capacity }], machine)
    == [Split { borne: to_billionths(most), spare: 0, unexplained: 0 }]
}
