// Turns spans into the moments at which some activity's weight changes, and walks through those.

import sorted { SortedMap }

import ./bill { Span }
import ./tree { Node, number_of }

// At this moment, an activity's weight goes up by `step`, or down if that's negative.
pub data Change { at: Moment, activity: Size, step: i128 }

fn Change.is_before(self, other: Change) -> Bool {
  @at < other.at or (@at == other.at and @activity < other.activity)
}

// Returns the net changes in order. Where one span takes over from another with the same owner and
// weight, the two cancel out, so nothing after this can tell that there was a cut.
pub fn changes_of(spans: [Span], nodes: [Node]) -> List<Change> {
  var edges = edges_of(spans, nodes)
  edges.sort_with((a, b) => a.is_before(b))
  net_changes(edges)
}

fn edges_of(spans: [Span], nodes: [Node]) -> List<Change> {
  var edges = List<Change>()
  for span in spans {
    activity = number_of(nodes, span.owner)
    edges.push(Change { at: span.start, activity, step: span.weight })
    edges.push(Change { at: span.end, activity, step: -i128(span.weight) })
  }

  edges
}

// Adds up the sorted edges that have the same moment and activity, and drops what comes to nothing.
fn net_changes(edges: [Change]) -> List<Change> {
  var changes = List<Change>()
  for edge in edges {
    var change = edge
    if changes.last() is some(last) and not last.is_before(edge) {
      change.step += last.step
      _ = changes.pop()
    }

    if change.step != 0 { changes.push(change) }
  }

  changes
}

// An activity that's running, and the weight of all its spans at that moment.
pub data Running { activity: Size, weight: i128 }

// Moves forward through the changes, and keeps the weight of each activity that's running.
pub type Sweep { changes: [Change], done: Size, weights: SortedMap<Size, i128> }

pub fn Sweep.new(changes: [Change]) -> Sweep {
  Sweep { changes, done: 0, weights: SortedMap.new() }
}

// Applies the changes up to and including this moment.
pub fn Sweep.advance_to(edit self, moment: Moment) {
  claim if @next_change() is some(next) { next > moment }

  while @changes.get(@done) is some(change) and change.at <= moment {
    weight = (@weights.get(change.activity) else 0) + change.step
    _ = if weight == 0 {
      @weights.remove(change.activity)
    } else {
      @weights.put(change.activity, weight)
    }

    @done += 1
  }
}

pub fn Sweep.next_change(self) -> Moment? { @changes.get(@done)?.at }

// Returns who is running, in the tree's order.
pub fn Sweep.running(self) -> List<Running> {
  @weights.iter().map((activity, weight) => Running { activity, weight })
}
