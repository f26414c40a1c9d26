// The machine that a bill may be for, and the reasons that it may be refused.

const most_capacity = 1_000_000_000

pub data Machine {
  // The weight that fills it.
  capacity: Int,
  // What it uses in an hour when it's empty and when it's full, in the readings' unit of use.
  resting_draw: Int,
  full_draw: Int,
}

// These aren't cases of Problem, since that would break programs that match on all of those.
pub type MachineProblem = capacity_out_of_range | negative_resting_draw | full_draw_below_resting

pub MachineProblem is Shown {
  fn text(self) -> Text {
    match self {
      :capacity_out_of_range => "the machine's capacity isn't from 1 to 1,000,000,000"
      :negative_resting_draw => "the machine's resting draw is negative"
      :full_draw_below_resting => "the machine's full draw is below its resting draw"
    }
  }
}

pub spec fn is_valid_machine(machine: Machine) -> Bool {
  1 <= machine.capacity <= 1_000_000_000 and 0 <= machine.resting_draw <= machine.full_draw
}

// The problem is really there, and none of those that are listed before it is.
pub spec fn is_first_fault_of(problem: MachineProblem, machine: Machine) -> Bool {
  has_good_capacity = 1 <= machine.capacity <= 1_000_000_000
  match problem {
    :capacity_out_of_range => not has_good_capacity
    :negative_resting_draw => has_good_capacity and machine.resting_draw < 0
    :full_draw_below_resting =>
      has_good_capacity and machine.resting_draw >= 0 and machine.full_draw < machine.resting_draw
  }
}

pub fn check_machine(machine: Machine) fails MachineProblem {
  claim never panics
  claim succeeds == is_valid_machine(machine)
  claim if fails problem { is_first_fault_of(problem, machine) }

  if not (1 <= machine.capacity <= most_capacity) { fail :capacity_out_of_range }
  if machine.resting_draw < 0 { fail :negative_resting_draw }
  if machine.full_draw < machine.resting_draw { fail :full_draw_below_resting }
}
