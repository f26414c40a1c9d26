// What the tests share. Times are in seconds, and an owner is like "build/link".

import ../usageshare { Report, attribute_with }
import ./amounts { Costs }
import ./bill { Bill, Reading, Span, in_time_order }
import ./costing { pieces_of }
import ./machine { Machine }
import ./pieces { Piece }
import ./timeline { changes_of }
import ./tree { Node, owners_of, tree_of }
import ./weights { Change, Step }

pub const minute = 60
pub const box = Machine { capacity: 10, resting_draw: 200, full_draw: 1000 }

pub fn second(n: Int) -> Moment { Moment.epoch() + n * 1s }

pub fn path(names: Str) -> List<Text> { names.split('/').map(name => "{name}") }

pub fn span(owner: Str, start: Int, end: Int, weight: Int = 1) -> Span {
  Span { owner: path(owner), start: second(start), end: second(end), weight }
}

// A reading at a price of 1, so its use is the same as its cost.
pub fn reading(start: Int, end: Int, cost: Int) -> Reading {
  Reading { start: second(start), end: second(end), used: cost, cost }
}

// These three run the first steps of an attribution, for a test of a later one.
pub fn nodes_for(spans: [Span]) -> List<Node> { tree_of(owners_of(spans)) }

pub fn changes_for(spans: [Span]) -> List<Change> { changes_of(spans, nodes_for(spans)) }

pub fn pieces_for(readings: [Reading], spans: [Span]) -> List<Piece> {
  pieces_of(in_time_order(readings), changes_for(spans), nodes_for(spans), none)
}

// Returns each step's second, and how far the weight rises then.
pub fn rises(steps: [Step]) -> List<(Int, i128)> {
  steps.map(step => (step.at.seconds(), step.rise))
}

pub fn own(report: Report, name: Str) -> Costs {
  report.activity(path(name))?.own else panic("no {name}")
}

pub fn quarter_hour() -> Bill {
  Bill { readings: [reading(0, 15 * minute, 900)], peak_charge: 9000 }
}

// Divides that bill with a shortest span of a minute.
pub fn by_the_minute(spans: [Span]) -> Report { attribute_with(none, 1m, quarter_hour(), spans) }

// What each activity bears itself of the peak charge, in the order of their paths.
pub fn peaks(report: Report) -> List<Int> { report.activities.map(activity => activity.own.peak) }
