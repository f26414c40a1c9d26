// Shares one morning's electricity bill, in cents, among the jobs on a build machine.

import usageshare { Bill, Costs, Reading, Span, attribute }

fn at(hour: Int, minute: Int = 0) -> Moment { Moment.epoch() + hour * 1h + minute * 1m }

fn clock(moment: Moment) -> Text {
  minutes = (moment - at(0)) / 1m
  "{(minutes / 60).zero_pad(2)}:{(minutes % 60).zero_pad(2)}"
}

fn print_row(name: Str, cells: [Text]) {
  Console.print(name.pad_end(16) + cells.map(cell => cell.pad_start(10)).join(""))
}

fn print_costs(name: Str, costs: Costs) {
  print_row(name, ["{costs.usage}", "{costs.standing}", "{costs.peak}", "{costs.sum()}"])
}

fn main() {
  readings = [
    Reading { start: at(8), end: at(9), used: 1200, cost: 36 },
    Reading { start: at(9), end: at(10), used: 9000, cost: 270 },
    Reading { start: at(10), end: at(11), used: 4000, cost: 160 },
  ]

  // The weights are cores.
  spans = [
    Span { owner: ["build"], start: at(8, 40), end: at(10, 15), weight: 8 },
    Span { owner: ["build", "compile"], start: at(8, 45), end: at(9, 45), weight: 6 },
    Span { owner: ["build", "test"], start: at(9, 45), end: at(10, 15), weight: 8 },
    Span { owner: ["backup"], start: at(9, 20), end: at(9, 40), weight: 2 },
    Span { owner: ["reports"], start: at(10), end: at(10, 45) },
  ]

  report = attribute(Bill { readings, standing_charge: 90, peak_charge: 200 }, spans)

  print_row("", ["usage", "standing", "peak", "total"])
  for activity in report.activities {
    depth = activity.path.size - 1
    print_costs("  ".repeat(depth) + activity.path[depth], activity.total)
  }

  print_costs("(idle)", report.idle)
  print_costs("(metered)", report.metered)

  Console.print("\nThe slices behind build's usage:")
  for line in report.statement(["build"]) else panic("build has a span") {
    mark = if report.slices[line.slice].is_peak { " (the peak)" } else { "" }
    Console.print("  {clock(line.start)} to {clock(line.end)}  {line.total.usage}{mark}")
  }
}
