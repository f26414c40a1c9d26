// Attributes a shared resource's metered cost to the activities that were running at each moment.
//
//     report = attribute(Bill { readings, standing_charge: 50, peak_charge: 200 }, spans)
//     for activity in report.activities { Console.print("{activity.path}: {activity.own.sum()}") }
//     Console.print("idle: {report.idle.sum()}")
//
// To charge only for the part of the machine that was filled, call `attribute_on` with a Machine.
// To give the peak to sustained work, call `attribute_with`, which also takes a shortest span.

pub module

// This isn't `must not panic` only because a SortedMap panics at 2^48 entries, and so does adding
// up costs that a caller built, if they're too large.
must only panic explicitly
must terminate

import ./src/amounts
import ./src/bill as input
import ./src/costing { pieces_of }
import ./src/counting
import ./src/machine as machines
import ./src/peak { loads_of }
import ./src/slices as time_slices
import ./src/slicing {
  all_follow_spans, marks_are_kept, shares_can_be_added, slices_cover_once, slices_follow_machine,
  slices_of,
}
import ./src/statements
import ./src/terms/nesting { can_share }
import ./src/terms/promises {
  follows_machine, follows_time_alone, has_right_figures, has_right_peak, has_right_shares,
  has_right_slices,
}
import ./src/timeline { changes_of }
import ./src/totals as summing { nodes_of }
import ./src/tree { Node, is_well_formed, is_within, nested_come_next, owners_of, tree_of }
import ./src/unexplained { finish_unexplained, unexplained_billionths }

pub type Bill = input.Bill
pub type Reading = input.Reading
pub type Span = input.Span
pub type Problem = input.Problem
pub type Machine = machines.Machine
pub type MachineProblem = machines.MachineProblem
pub type NegativeShortestSpan = counting.NegativeShortestSpan

pub type Charge = amounts.Charge
pub type Costs = amounts.Costs
pub type Precise = amounts.Precise
pub type PreciseCosts = amounts.PreciseCosts

pub type Activity = summing.Activity
pub type TimeSlice = time_slices.TimeSlice
pub type Share = time_slices.Share
pub type Line = statements.Line

pub type Report {
  // The whole bill.
  pub readonly metered: Costs,
  // What fell in the time when nothing was running, or on the part of a machine that nobody filled.
  pub readonly idle: Costs,
  // How much of the idle usage a machine's draws don't explain, to within a unit. Without one,
  // it's 0. It's no larger in size than the idle usage, unless the readings mix costs and credits.
  pub readonly unexplained: Int,
  // Every owner and parent, sorted by path, so that each comes just before those nested in it.
  pub readonly activities: List<Activity>,
  // All of the metered time, in order.
  pub readonly slices: List<TimeSlice>,
  slices_by_activity: List<List<Size>>,
}
  claim is_well_formed(nodes_of(@activities))
  claim every slice in @slices {
    can_share(time_slices.running_of(slice.shares), nodes_of(@activities))
  }
  claim time_slices.can_add_shares(@slices)
  claim statements.is_index(@slices_by_activity, @slices, nodes_of(@activities))

pub Report is Equal

// Divides the bill among the spans' owners. The readings and spans may be in any order.
pub fn attribute(bill: Bill, spans: [Span]) -> Report fails Problem {
  // Only bad input is refused.
  claim succeeds
    == (input.are_valid_readings(bill.readings)
      and input.has_valid_charges(bill)
      and input.are_valid_spans(spans))

  claim if fails problem { input.is_first_fault(problem, bill, spans) }

  // So all that `attribute_on` claims holds here too.
  claim if succeeds { result == attribute_on(none, bill, spans) }

  attribute_on(none, bill, spans) catch MachineProblem(_) { never }
}

// Divides a machine's bill. Those running bear the cost of the part of it that they filled, and the
// rest is idle. With no machine, they bear all of it, as in `attribute`.
pub fn attribute_on(machine: Machine?, bill: Bill, spans: [Span]) -> Report
    fails Problem | MachineProblem {
  // Only bad input is refused.
  spec has_good_bill = input.are_valid_readings(bill.readings) and input.has_valid_charges(bill)
  spec has_good_machine = if machine is some(given) { machines.is_valid_machine(given) }
  claim succeeds == (has_good_bill and has_good_machine and input.are_valid_spans(spans))

  // The machine's faults come after the bill's, and before the spans'.
  claim if fails Problem(problem) {
    input.is_first_fault(problem, bill, spans) and (has_good_machine or not has_good_bill)
  }

  claim if fails MachineProblem(problem) {
    has_good_bill and machine is some(given) and machines.is_first_fault_of(problem, given)
  }

  // So all that `attribute_with` claims holds here too.
  claim if succeeds { result == attribute_with(machine, 0s, bill, spans) }

  attribute_with(machine, 0s, bill, spans) catch NegativeShortestSpan(_) { never }
}

// Divides a bill as `attribute_on` does, but finds the busiest slice by the weight that counts. A
// weight counts only as far as that much was sustained, without a break, for `shortest_span`.
// That's asked of each owner's weight, and then of their total. With 0s, all of it counts.
pub fn attribute_with(
  machine: Machine?,
  shortest_span: Duration,
  bill: Bill,
  spans: [Span],
) -> Report fails Problem | MachineProblem | NegativeShortestSpan {
  // Only bad input is refused.
  spec has_good_bill = input.are_valid_readings(bill.readings) and input.has_valid_charges(bill)
  spec has_good_machine = if machine is some(given) { machines.is_valid_machine(given) }
  spec has_good_options = has_good_machine and shortest_span >= 0s
  claim succeeds == (has_good_bill and has_good_options and input.are_valid_spans(spans))

  // The bill's faults come first, then the machine's, the shortest span's and the spans'.
  claim if fails Problem(problem) {
    input.is_first_fault(problem, bill, spans) and (has_good_options or not has_good_bill)
  }

  claim if fails MachineProblem(problem) {
    has_good_bill and machine is some(given) and machines.is_first_fault_of(problem, given)
  }

  claim if fails NegativeShortestSpan(_) {
    has_good_bill and has_good_machine and shortest_span < 0s
  }

  // src/terms/promises.stet spells these out.
  claim if succeeds { has_right_figures(result, bill, spans) }
  claim if succeeds { has_right_slices(result, bill) }
  claim if succeeds { has_right_shares(result, spans) }
  claim if succeeds { has_right_peak(result, bill, spans, shortest_span) }
  claim if succeeds and machine is some(given) { follows_machine(result, bill, given) }
  claim if succeeds and machine is none { follows_time_alone(result, bill) }

  readings = input.in_time_order(bill.readings)
  input.check_charges(bill)
  if machine is some(given) { machines.check_machine(given) }
  if shortest_span < 0s { fail NegativeShortestSpan {} }
  input.check_spans(spans)

  nodes = tree_of(owners_of(spans))
  changes = changes_of(spans, nodes)
  pieces = pieces_of(readings, changes, nodes, machine)
  billionths = unexplained_billionths(pieces)
  loads = loads_of(pieces, changes, nodes, shortest_span)
  spec given_loads = loads
  slices = slices_of(pieces, loads, bill, nodes, machine)
  summing.Totals { metered, idle, activities } = summing.totals_of(slices, nodes)
  unexplained = finish_unexplained(billionths, idle.usage, bill.readings)
  slices_by_activity = statements.index_slices(slices, nodes)

  // What's true of the pieces is true of the slices that were made from them.
  proof slices_cover_once(slices, pieces, bill.readings)
  proof all_follow_spans(slices, pieces, changes, nodes, activities, spans)
  proof marks_are_kept(slices, pieces, given_loads, bill.readings, nodes, spans, shortest_span)
  proof if machine is some(given) {
    slices_follow_machine(slices, pieces, bill.readings, nodes, given)
  }

  // The limit on the bill keeps every sum in range.
  proof shares_can_be_added(slices)
  proof summing.figures_can_be_summed(metered, idle, activities, slices, bill)

  Report { metered, idle, unexplained, activities, slices, slices_by_activity }
}

// Returns the activity or parent with this path, or none if no span named it.
pub fn Report.activity(self, path: [Text]) -> read Activity? {
  claim never panics
  claim (result is none) == not @activities.any(activity => activity.path == path)
  claim if result is some(found) { found.path == path and @activities.has(found) }

  @activities[try @position_of(path)]
}

// Returns the slices behind an activity's figures, in order, or none if no span named it. Its `own`
// and `total` are the sums of the lines' ones, with each charge rounded up or down to a whole unit.
pub fn Report.statement(self, path: [Text]) -> List<Line>? {
  claim never panics
  claim (result is none) == not @activities.any(activity => activity.path == path)
  claim if result is some(lines) {
    every at, activity in @activities {
      if activity.path == path {
        statements.is_statement(lines, @slices, nodes_of(@activities), at)
      }
    }
  }

  activity = try @position_of(path)
  end = @end_of_nested(activity)
  nodes: ProofOnly<List<Node>> = proof_only(nodes_of(@activities))
  prove every i, at in @slices_by_activity[activity] {
    at == statements.slices_behind(@slices, nodes, activity)[i] and at < @slices.size
  }

  @slices_by_activity[activity].map(at => {
    statements.activity_line(@slices, at, activity, end, nodes)
  })
}

// Returns the slices behind the idle share, in order. They're those in which nobody ran, and any
// other whose idle part isn't zero.
pub fn Report.idle_statement(self) -> List<Line> {
  claim never panics
  claim statements.is_idle_statement(result, @slices)

  statements.idle_lines(@slices)
}

fn Report.position_of(self, path: [Text]) -> Size? {
  claim if result is some(at) { at < @activities.size }
  claim every at, activity in @activities { (activity.path == path) == (result == at) }

  prove every at, activity in @activities { activity.path == nodes_of(@activities)[at].path }
  at = @activities.partition_point(activity => activity.path[..] < path)
  if at < @activities.size and @activities[at].path == path { at } else { none }
}

// Returns the position after the last activity that's nested in this one.
fn Report.end_of_nested(self, outer: Size) -> Size {
  proved require outer < @activities.size
  claim outer < result and every at in 0..@activities.size {
    is_within(nodes_of(@activities), at, outer) == (outer <= at < result)
  }

  path = @activities[outer].path
  spec nodes = nodes_of(@activities)
  prove every at in 0..nodes.size {
    if is_within(nodes, at, outer) {
      outer <= at and every between in outer..at { is_within(nodes, between, outer) }
    }
  } by {
    nested_come_next(nodes, at, outer)
  }

  outer + @activities[outer..].partition_point(each => each.path.starts_with(path))
}
