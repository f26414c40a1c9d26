// A program from before there were machines, which has to compile unchanged. It names every case
// and every field, so adding one to any of these types would break it.

import usageshare { Bill, Problem, Reading, Report, Span, TimeSlice, attribute }

fn culprit(problem: Problem) -> Size? {
  match problem {
    :reading_without_time(at) | :readings_overlap(_, at) => at
    :span_without_owner(at) | :span_runs_backward(at) | :negative_weight(at) => at
    :charge_without_readings | :costs_too_large => none
  }
}

fn without_charges(bill: Bill, spans: [Span]) -> Report fails Problem {
  Bill { readings, standing_charge: _, peak_charge: _ } = bill
  attribute(Bill { readings }, spans)
}

fn main() {
  (from, to) = (Moment.epoch(), Moment.epoch() + 1h)
  bill = Bill { readings: [Reading { start: from, end: to, used: 1, cost: 7 }], peak_charge: 5 }
  report = without_charges(bill, [Span { owner: ["job"], start: from, end: to }]) catch problem {
    panic("item {culprit(problem) else 0} was refused")
  }

  for slice in report.slices {
    TimeSlice { start, end, reading, is_peak, costs, shares } = slice
    rebuilt = TimeSlice { start, end, reading, is_peak, costs, shares }
    if rebuilt != slice or "{rebuilt.shares[0].costs.sum()}" != "7" {
      panic("the job bears it all")
    }
  }
}
