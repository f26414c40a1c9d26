// Works out how much weight counts toward the peak, if there's a shortest span.

part lemmas/counting

import ./bill { Span, weight_at }
import ./lasting { counts_alike, lasting_part }
import ./outermost { own_weights_after, total_of }
import ./terms/busiest { counted, counted_load, own_counts }
import ./terms/nesting { outermost_sum }
import ./timeline { follows, is_reduced, most_weight, reduced }
import ./tree { Node, is_well_formed }
import ./weights {
  Change, Step, are_in_sequence, combined_travel, is_history, is_last, own_weight_after, travel,
  weight_after,
}

// This isn't a case of Problem or MachineProblem, since that would break programs that match on all
// of those.
pub data NegativeShortestSpan {}

pub NegativeShortestSpan is Shown {
  fn text(self) -> Text { "the shortest span is negative" }
}

// No weight is ever negative, and each is back at 0 by the end of time.
pub spec fn are_histories(changes: [Change], activity_count: Int) -> Bool {
  (every change in changes { change.activity < activity_count })
    and every activity in 0..activity_count {
      every moment: Moment {
        own_weight_after(changes, activity, moment) >= 0
          and (own_weight_after(changes, activity, moment) == 0 or not is_last(moment))
      }
    }
}

// Returns the steps of the load that counts. Each is at a moment when somebody's weight changes.
pub fn counted_steps(changes: [Change], nodes: [Node], shortest: Duration) -> List<Step> {
  proved require is_well_formed(nodes) and are_histories(changes, nodes.size)
  proved require is_reduced(changes) and combined_travel(changes) <= most_weight
  claim is_history(result) and every moment: Moment { weight_after(result, moment) <= most_weight }
  claim every step in result { changes.any(change => change.at == step.at) }

  // It's the same for any spans that give these changes.
  claim every spans: List<Span> {
    if follows(changes, spans, nodes) {
      every moment: Moment {
        weight_after(result, moment) == counted_load(spans, nodes, shortest, moment)
      }
    }
  }

  own = counted_changes(changes, nodes.size, shortest)
  total = total_of(own, nodes)
  proof total_is_history(total, own, nodes)
  steps = lasting_part(total, shortest)
  prove every spans: List<Span> {
    if follows(changes, spans, nodes) {
      every moment: Moment {
        weight_after(steps, moment) == counted_load(spans, nodes, shortest, moment)
      }
    }
  } by {
    total_follows_spans(total, own, changes, spans, nodes, shortest)
  }

  steps
}

spec fn is_counted_for(
  activity: Int,
  own: [Change],
  changes: [Change],
  shortest: Duration,
) -> Bool {
  every moment: Moment {
    own_weight_after(own, activity, moment)
      == counted(moment, shortest, then => own_weight_after(changes, activity, then))
  }
}

// Returns the changes in how much of each activity's own weight counts.
fn counted_changes(changes: [Change], activity_count: Size, shortest: Duration) -> List<Change> {
  proved require is_reduced(changes) and combined_travel(changes) <= most_weight
  proved require are_histories(changes, activity_count)
  claim is_reduced(result)
    and combined_travel(result) <= most_weight
    and are_histories(result, activity_count)
  claim every each in result { changes.any(change => change.at == each.at) }
  claim every activity in 0..activity_count { is_counted_for(activity, result, changes, shortest) }

  histories = histories_of(changes, activity_count)
  var edges = List<Change>()
  for activity, history in histories {
    // The edges are for the activities that are done, and give each of them what counts.
    invariant are_histories(edges, activity)
    invariant combined_travel(edges) <= histories[..activity].sum(done => travel(done))
    invariant every edge in edges { changes.any(change => change.at == edge.at) }
    invariant every done in 0..activity { is_counted_for(done, edges, changes, shortest) }

    steps = lasting_part(history, shortest)
    more = steps.map(step => Change { at: step.at, activity, rise: step.rise })
    proof one_more_activity(edges, more, steps, history, changes, activity, shortest)
    edges.append(more)
  }

  reduced(edges)
}

// Returns each activity's own steps.
fn histories_of(changes: [Change], activity_count: Size) -> List<List<Step>> {
  proved require is_reduced(changes)
    and every change in changes { change.activity < activity_count }
  claim result.size == activity_count
    and result.sum(steps => travel(steps)) == combined_travel(changes)
  claim every activity, steps in result { are_steps_of(steps, changes, activity) }

  var histories = List.filled(activity_count, List<Step>())
  for at, change in changes {
    invariant histories.size == activity_count
    invariant histories.sum(steps => travel(steps)) == combined_travel(changes[..at])
    invariant every activity, steps in histories { are_steps_of(steps, changes[..at], activity) }

    histories[change.activity].push(Step { at: change.at, rise: change.rise })
  }

  histories
}
