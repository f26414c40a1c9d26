// A program from before there was a shortest span, which has to compile unchanged. It names every
// way that `attribute_on` can fail, so adding one would break it.

import usageshare { Bill, Machine, MachineProblem, Problem, Report, attribute_on }

fn field_at_fault(problem: MachineProblem) -> Str {
  match problem {
    :capacity_out_of_range => "capacity"
    :negative_resting_draw => "resting_draw"
    :full_draw_below_resting => "full_draw"
  }
}

fn with_no_capacity(machine: Machine) -> Report fails Problem | MachineProblem {
  Machine { capacity: _, resting_draw, full_draw } = machine
  attribute_on(Machine { capacity: 0, resting_draw, full_draw }, Bill { readings: [] }, [])
}

fn main() {
  _ = with_no_capacity(Machine { capacity: 1, resting_draw: 2, full_draw: 3 }) catch failure {
    match failure {
      MachineProblem(problem) if field_at_fault(problem) == "capacity" => return
      MachineProblem(_) | Problem(_) => panic("the capacity is the only fault")
    }
  }

  panic("a capacity of 0 is refused")
}
