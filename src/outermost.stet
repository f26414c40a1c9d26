// Follows the total weight, not counting nested weight, through all of time. A change only touches
// its own activity's parents, so it doesn't matter how many others are running.

part lemmas/outermost

import ./amounts { magnitude, unsigned_sum }
import ./terms/nesting { is_nested, outermost_sum }
import ./timeline { is_reduced, most_weight }
import ./tree { Node, is_well_formed, parent_of }
import ./weights {
  Change, Step, are_in_sequence, combined_travel, own_weight_after, own_weight_after_all,
  weight_after,
}

// Each activity's weight at this moment.
pub spec fn own_weights_after(changes: [Change], nodes: [Node], moment: Moment) -> [Int] {
  range_list(0, nodes.size).map(activity => own_weight_after(changes, activity, moment))
}

// Returns the steps of the total.
pub fn total_of(changes: [Change], nodes: [Node]) -> List<Step> {
  proved require is_well_formed(nodes) and every change in changes { change.activity < nodes.size }
  proved require is_reduced(changes) and combined_travel(changes) <= most_weight
  claim are_in_sequence(result)
  claim every step in result { changes.any(change => change.at == step.at) }
  claim every moment: Moment {
    weight_after(result, moment) == outermost_sum(own_weights_after(changes, nodes, moment), nodes)
      and weight_after(result, moment) <= most_weight
  }

  var own = List.filled(nodes.size, i128(0)), inner = List.filled(nodes.size, i128(0))
  var steps = List<Step>(), total = i128(0), recorded = i128(0)
  for at, change in changes {
    invariant are_summed(own, inner, nodes) and total == shown_under(own, inner, nodes, top)
    invariant unsigned_sum(own) <= combined_travel(changes[..at])
    invariant every activity, weight in own {
      weight == own_weight_after_all(changes[..at], activity)
    }

    invariant recorded == steps.sum(step => step.rise) and magnitude(recorded) <= most_weight
    invariant are_in_sequence(steps)
    invariant every step in steps {
      changes[..at].any(done => done.at == step.at)
        and (at == changes.size or step.at < changes[at].at)
    }

    invariant every moment: Moment {
      if at == changes.size or moment < changes[at].at {
        weight_after(steps, moment)
            == outermost_sum(own_weights_after(changes, nodes, moment), nodes)
          and weight_after(steps, moment) <= most_weight
      }
    }

    proof are_bounded(own, inner, nodes, top)
    prove unsigned_sum(own) + magnitude(change.rise) <= most_weight
    rise = make_change(change, edit own, edit inner, nodes)
    proof are_bounded(own, inner, nodes, top)
    total += rise

    // One that ends just as another starts leaves no break in the total.
    if changes.get(at + 1)?.at != change.at {
      steps.push(Step { at: change.at, rise: total - recorded })
      recorded = total
      prove every moment: Moment {
        if change.at <= moment and (at + 1 == changes.size or moment < changes[at + 1].at) {
          weight_after(steps, moment) == total
            and total == outermost_sum(own_weights_after(changes, nodes, moment), nodes)
        }
      } by {
        prove weight_after(steps, moment) == steps.sum(step => step.rise)
        are_own_weights_after(own, changes, at + 1, nodes, moment)
        top_is_outermost(own, inner, nodes, own_weights_after(changes, nodes, moment))
      }
    }
  }

  steps
}

// Returns how far the total rises. `inner` has the outermost weight inside each activity, which
// shows in its place while it has none of its own.
fn make_change(change: Change, edit own: [i128], edit inner: [i128], nodes: [Node]) -> i128 {
  proved require is_well_formed(nodes) and change.activity < nodes.size
  proved require are_summed(own, inner, nodes)
  proved require unsigned_sum(own) + magnitude(change.rise) <= most_weight
  claim every at, weight in own {
    weight == (old own)[at] + if at == change.activity { change.rise } else { 0 }
  }

  claim unsigned_sum(own) <= unsigned_sum(old own) + magnitude(change.rise)
  claim are_summed(own, inner, nodes)
  claim shown_under(own, inner, nodes, top) == shown_under(old own, old inner, nodes, top) + result

  activity = change.activity
  prove every at, weight in inner { magnitude(weight) <= most_weight } by {
    are_bounded(own, inner, nodes, at)
  }

  prove magnitude(own[activity]) <= unsigned_sum(own)
  before = if own[activity] == 0 { inner[activity] } else { own[activity] }
  own[activity] += change.rise
  rise = (if own[activity] == 0 { inner[activity] } else { own[activity] }) - before
  proof one_differs(old own, inner, own, inner, nodes, activity)

  var next = nodes[activity].parent
  while next is some(outer) {
    invariant (next else top) < nodes.size and inner.size == nodes.size
    invariant every at, weight in inner { at > (next else top) or weight == (old inner)[at] }
    invariant every at, weight in inner {
      shown_under(own, inner, nodes, at) == weight + if next == at { rise } else { 0 }
    }

    invariant shown_under(own, inner, nodes, top)
      == shown_under(old own, old inner, nodes, top) + if next is none { rise } else { 0 }
    decreases if next is some(number) { number + 1 } else { 0 }

    spec earlier = inner
    inner[outer] += rise
    proof one_differs(own, earlier, own, inner, nodes, outer)
    if own[outer] != 0 { return 0 }
    next = parent_of(nodes[outer], outer)
  }

  rise
}
