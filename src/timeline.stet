// Turns spans into the moments at which some activity's weight changes, and walks through those.

part lemmas/timeline

import sorted { SortedMap }

import ./amounts { magnitude }
import ./bill { Span, are_valid_spans, weight_at }
import ./tree { Node, has_owners, is_sorted_by_path, number_of }
import ./weights { Change, combined_travel, own_weight_after, own_weight_after_all }

fn is_before(a: Change, b: Change) -> Bool {
  a.at < b.at or (a.at == b.at and a.activity < b.activity)
}

// No sum of weights is larger. A list has room for 2^48 spans, and each raises a weight by less
// than 2^63 and then lowers it again.
pub const most_weight: i128 = 1 << 112

// The changes give each activity the weight of its spans, at every moment.
pub spec fn follows(changes: [Change], spans: [Span], nodes: [Node]) -> Bool {
  (every change in changes { change.activity < nodes.size }) and every activity in 0..nodes.size {
    every moment: Moment {
      own_weight_after(changes, activity, moment) == weight_at(spans, nodes[activity].path, moment)
    }
  }
}

// Whoever these changes leave running, at any moment, can share a piece.
pub spec fn can_always_share(changes: [Change], nodes: [Node]) -> Bool {
  is_sorted_by_path(nodes)
    and (every change in changes { change.activity < nodes.size })
    and every activity: Size {
      every moment: Moment { own_weight_after(changes, activity, moment) >= 0 }
    }
}

// The changes are in order, none is 0, and an activity has at most one at a time.
pub spec fn is_reduced(changes: [Change]) -> Bool {
  (every change in changes { change.rise != 0 }) and every j in 0..changes.size {
    every i in 0..j { is_before(changes[i], changes[j]) }
  }
}

// Returns the net changes in order. Where one span takes over from another with the same owner and
// weight, the two cancel out, so nothing after this can tell that there was a cut.
pub fn changes_of(spans: [Span], nodes: [Node]) -> List<Change> {
  proved require are_valid_spans(spans) and is_sorted_by_path(nodes) and has_owners(nodes, spans)
  claim never panics
  claim is_reduced(result)
  claim follows(result, spans, nodes) and combined_travel(result) <= most_weight
  claim can_always_share(result, nodes)

  reduced(edges_of(spans, nodes))
}

// Returns the changes that these edges come to, in order.
pub fn reduced(take edges: List<Change>) -> List<Change> {
  proved require combined_travel(edges) <= most_weight
  claim is_reduced(result) and combined_travel(result) <= most_weight
  claim every change in result {
    (old edges).any(edge => edge.activity == change.activity and edge.at == change.at)
  }

  claim every activity: Size {
    every moment: Moment {
      own_weight_after(result, activity, moment) == own_weight_after(old edges, activity, moment)
    }
  }

  edges.sort_with((a, b) => is_before(a, b))
  net_changes(edges)
}

fn edges_of(spans: [Span], nodes: [Node]) -> List<Change> {
  proved require are_valid_spans(spans) and is_sorted_by_path(nodes) and has_owners(nodes, spans)
  claim follows(result, spans, nodes) and combined_travel(result) <= most_weight

  var edges = List<Change>()
  for at, span in spans {
    invariant follows(edges, spans[..at], nodes)
    invariant combined_travel(edges) <= at * (1 << 64)

    activity = number_of(nodes, span.owner)
    edges.push(Change { at: span.start, activity, rise: span.weight })
    edges.push(Change { at: span.end, activity, rise: -i128(span.weight) })
  }

  edges
}

// Adds up the sorted edges that have the same moment and activity, and drops what comes to nothing.
fn net_changes(edges: [Change]) -> List<Change> {
  proved require every j in 0..edges.size {
    every i in 0..j { not is_before(edges[j], edges[i]) }
  }

  proved require combined_travel(edges) <= most_weight
  claim is_reduced(result) and combined_travel(result) <= most_weight
  claim every change in result {
    edges.any(edge => edge.activity == change.activity and edge.at == change.at)
  }

  claim every activity: Size {
    every moment: Moment {
      own_weight_after(result, activity, moment) == own_weight_after(edges, activity, moment)
    }
  }

  var changes = List<Change>()
  for at, edge in edges {
    invariant every change in changes {
      edges[..at].any(done => done.activity == change.activity and done.at == change.at)
    }

    invariant combined_travel(changes) <= combined_travel(edges[..at])

    // Without this, the proof needs a long search, which an importer has to repeat.
    invariant every activity: Size {
      every moment: Moment {
        own_weight_after(changes, activity, moment)
          == own_weight_after(edges[..at], activity, moment)
      }
    }

    prove combined_travel(changes) + magnitude(edge.rise) <= most_weight
    var change = edge
    if changes.last() is some(last) and not is_before(last, edge) {
      prove magnitude(last.rise) <= combined_travel(changes)
      change.rise += last.rise
      _ = changes.pop()
    }

    if change.rise != 0 { changes.push(change) }
  }

  changes
}

// An activity that's running, and the weight of all its spans at that moment.
pub data Running { activity: Size, weight: i128 }

pub spec fn is_ascending(running: [Running]) -> Bool {
  every j in 0..running.size {
    every i in 0..j { running[i].activity < running[j].activity }
  }
}

pub spec fn is_in_range(running: [Running]) -> Bool {
  running.sum(each => magnitude(each.weight)) <= most_weight
}

// The list has each activity whose weight isn't 0 at this moment, with that weight, in order.
pub spec fn is_running_at(running: [Running], changes: [Change], moment: Moment) -> Bool {
  is_ascending(running)
    and is_in_range(running)
    and (every each in running {
      each.weight != 0 and each.weight == own_weight_after(changes, each.activity, moment)
    })
    and every activity: Size {
      own_weight_after(changes, activity, moment) == 0
        or running.any(each => each.activity == activity)
    }
}

// Moves forward through the changes, and keeps the weight of each activity that's running.
pub type Sweep { pub readonly changes: [Change], done: Size, weights: SortedMap<Size, i128> }
  claim is_reduced(@changes) and @done <= @changes.size and @weights.is_valid()
  claim every activity: Size { has_weight(@weights, activity, @changes[..@done]) }
  claim combined_travel(@changes) <= most_weight
  claim weight_kept(@weights) <= combined_travel(@changes[..@done])

spec fn weight_kept(weights: SortedMap<Size, i128>) -> Int {
  weights.entries().sum(entry => magnitude(entry.value))
}

spec fn has_weight(weights: SortedMap<Size, i128>, activity: Size, made: [Change]) -> Bool {
  weight = own_weight_after_all(made, activity)
  if weights.get(activity) is some(kept) { kept == weight and weight != 0 } else { weight == 0 }
}

// No change after this moment has been made yet.
pub spec fn Sweep.is_not_past(self, moment: Moment) -> Bool {
  every change in @changes[..@done] { change.at <= moment }
}

pub fn Sweep.new(changes: [Change]) -> Sweep {
  proved require is_reduced(changes) and combined_travel(changes) <= most_weight
  claim result.changes == changes and every moment: Moment { result.is_not_past(moment) }

  Sweep { changes, done: 0, weights: SortedMap.new() }
}

// Makes the changes up to and including this moment, and returns who is then running, in the
// tree's order.
pub fn Sweep.advance_to(edit self, moment: Moment) -> List<Running> {
  proved require @is_not_past(moment)
  claim @changes == old @changes and @is_not_past(moment)
  claim is_running_at(result, @changes, moment)
  claim if @next_change() is some(next) { next > moment }
  claim every change in @changes {
    change.at <= moment or (@next_change() is some(next) and next <= change.at)
  }

  while @changes.get(@done) is some(change) and change.at <= moment {
    invariant every activity: Size { has_weight(@weights, activity, @changes[..@done]) }
    invariant weight_kept(@weights) <= combined_travel(@changes[..@done])

    prove magnitude(@weights.get(change.activity) else 0) <= weight_kept(@weights)
    weight = (@weights.get(change.activity) else 0) + change.rise
    _ = if weight == 0 {
      @weights.remove(change.activity)
    } else {
      @weights.put(change.activity, weight)
    }

    @done += 1
  }

  prove every activity: Size {
    own_weight_after(@changes, activity, moment)
      == own_weight_after_all(@changes[..@done], activity)
  } by {
    prove own_weight_after(@changes[@done..], activity, moment) == 0
    prove own_weight_after(@changes[..@done], activity, moment)
      == own_weight_after_all(@changes[..@done], activity)
  }

  running_in(@weights)
}

fn running_in(weights: SortedMap<Size, i128>) -> List<Running> {
  proved require weights.is_valid() and weight_kept(weights) <= most_weight
  claim is_ascending(result) and is_in_range(result)
  claim every each in result { weights.get(each.activity) == each.weight }
  claim every activity: Size {
    weights.get(activity) is none or result.any(each => each.activity == activity)
  }

  // Every piece keeps one of these lists, so it's given no spare room.
  var running = List<Running>()
  running.reserve(weights.size)
  for next in weights.iter() {
    invariant _rest.entries() == weights.entries()[running.size..]
    invariant every i, each in running {
      each.activity == weights.entries()[i].key and each.weight == weights.entries()[i].value
    }

    running.push(Running { activity: next.key, weight: next.value })
  }

  prove running.size == weights.entries().size and every i, entry in weights.entries() {
    running[i].activity == entry.key and running[i].weight == entry.value
  }

  running
}

pub fn Sweep.next_change(self) -> Moment? { @changes.get(@done)?.at }
