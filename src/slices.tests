import ./amounts { from_billionths }
import ./helpers { second }

test "a slice's idle part is what its shares leave" {
  slice = TimeSlice {
    start: second(0),
    end: second(1),
    reading: 0,
    is_peak: true,
    costs: from_billionths(10, -20, 30),
    shares: List.filled(2, Share { activity: 0, weight: 1, costs: from_billionths(1, -4, 15) }),
  }

  expect slice.idle() == from_billionths(8, -12, 0)
  expect TimeSlice { ..slice, shares: [] }.idle() == slice.costs
}
