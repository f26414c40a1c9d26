fn check(capacity: Int, resting_draw: Int, full_draw: Int) {
  check_machine(Machine { capacity, resting_draw, full_draw })
}

test "a machine's first fault is its capacity, then its resting draw, then its full draw" {
  expect check(
    each(-1, 0, 1_000_000_001),
    each(-1, 200),
    each(-2, 1000),
  ) fails :capacity_out_of_range
  expect check(10, -1, each(-2, 1000)) fails :negative_resting_draw
  expect check(10, 200, 199) fails :full_draw_below_resting
}

test "the capacity may be at either limit, and the draws may be equal" {
  draw = each(0, 200, Int.max_value())
  expect check(each(1, 1_000_000_000), draw, draw) succeeds
}

fn message(problem: MachineProblem) -> Text { "{problem}" }

test message {
  :capacity_out_of_range   => "the machine's capacity isn't from 1 to 1,000,000,000"
  :negative_resting_draw   => "the machine's resting draw is negative"
  :full_draw_below_resting => "the machine's full draw is below its resting draw"
}
