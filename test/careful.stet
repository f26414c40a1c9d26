// A program that has to prove each of its guards, and adds up every kind of figure in a report. Its
// helpers take the figures as they come, so they can't lean on any claim about the whole report,
// which an importer's release may not find.

must only panic explicitly

import usageshare { Bill, Costs, PreciseCosts, Reading, Span, TimeSlice, attribute }

fn whole(costs: Costs) -> Text { "{costs.sum()}" }

fn precise(costs: PreciseCosts) -> Text { "{costs.sum()}" }

fn put_together(slice: TimeSlice) -> PreciseCosts {
  var costs = slice.idle()
  for share in slice.shares { costs = costs.plus(share.costs) }
  costs
}

fn main() {
  start = Moment.epoch()
  readings = [Reading { start, end: start + 2h, used: 1, cost: 8 }]
  spans = [Span { owner: ["job"], start, end: start + 1h }]
  report = attribute(Bill { readings, standing_charge: 2, peak_charge: 5 }, spans)
  job = report.activity(["job"]) else panic("it has a span")
  if [job.own, job.total, report.idle, report.metered].map(whole).join(" ") != "10 10 5 15" {
    panic("the job bears the peak, and half of the rest")
  }

  lines = (report.statement(["job"]) else panic("it has a span")) + report.idle_statement()
  if lines.map(line => precise(line.total)).join(" ") != "10 5" { panic("each has one line") }
  if report.slices.any(slice => put_together(slice) != slice.costs) {
    panic("a slice is its shares and its idle part")
  }
}
