part of counting

spec fn are_steps_of(steps: [Step], changes: [Change], activity: Int) -> Bool {
  are_in_sequence(steps)
    and (every step in steps {
      changes.any(change => change.at == step.at and change.activity == activity)
    })
    and every moment: Moment {
      weight_after(steps, moment) == own_weight_after(changes, activity, moment)
    }
}

// One activity's changes say nothing of another's weight.
proof fn one_more_activity(
  edges: [Change],
  more: [Change],
  steps: [Step],
  history: [Step],
  changes: [Change],
  activity: Size,
  shortest: Duration,
) {
  require more == steps.map(step => Change { at: step.at, activity, rise: step.rise })
  require are_histories(edges, activity),
    is_history(steps),
    are_steps_of(history, changes, activity)
  require every done in 0..activity { is_counted_for(done, edges, changes, shortest) }
  require every moment: Moment {
    weight_after(steps, moment) == counted(moment, shortest, then => weight_after(history, then))
  }

  claim combined_travel(edges + more) == combined_travel(edges) + travel(steps)
  claim are_histories(edges + more, activity + 1)
  claim every done in 0..=activity { is_counted_for(done, edges + more, changes, shortest) }

  prove every moment: Moment {
    own_weight_after(edges + more, activity, moment) == weight_after(steps, moment)
  }

  prove every done in 0..activity {
    every moment: Moment {
      own_weight_after(edges + more, done, moment) == own_weight_after(edges, done, moment)
    }
  }

  prove every moment: Moment {
    weight_after(steps, moment)
      == counted(moment, shortest, then => own_weight_after(changes, activity, then))
  } by {
    counts_alike(
      moment,
      shortest,
      then => weight_after(history, then),
      then => own_weight_after(changes, activity, then),
    )
  }
}

proof fn total_is_history(total: [Step], own: [Change], nodes: [Node]) {
  require are_in_sequence(total), are_histories(own, nodes.size)
  require every moment: Moment {
    weight_after(total, moment) == outermost_sum(own_weights_after(own, nodes, moment), nodes)
  }

  claim is_history(total)

  prove every moment: Moment {
    weight_after(total, moment) >= 0 and (weight_after(total, moment) == 0 or not is_last(moment))
  } by {
    prove every weight in own_weights_after(own, nodes, moment) {
      weight >= 0 and (weight == 0 or not is_last(moment))
    }
  }
}

proof fn total_follows_spans(
  total: [Step],
  own: [Change],
  changes: [Change],
  spans: [Span],
  nodes: [Node],
  shortest: Duration,
) {
  require follows(changes, spans, nodes)
  require every activity in 0..nodes.size { is_counted_for(activity, own, changes, shortest) }
  require every moment: Moment {
    weight_after(total, moment) == outermost_sum(own_weights_after(own, nodes, moment), nodes)
  }

  claim every moment: Moment {
    counted(moment, shortest, then => weight_after(total, then))
      == counted_load(spans, nodes, shortest, moment)
  }

  prove every moment: Moment {
    own_weights_after(own, nodes, moment) == own_counts(spans, nodes, shortest, moment)
  } by {
    prove every activity, node in nodes {
      own_weight_after(own, activity, moment)
        == counted(moment, shortest, then => weight_at(spans, node.path, then))
    } by {
      counts_alike(
        moment,
        shortest,
        then => own_weight_after(changes, activity, then),
        then => weight_at(spans, node.path, then),
      )
    }
  }

  prove every moment: Moment {
    counted(moment, shortest, then => weight_after(total, then))
      == counted_load(spans, nodes, shortest, moment)
  } by {
    counts_alike(
      moment,
      shortest,
      then => weight_after(total, then),
      then => outermost_sum(own_counts(spans, nodes, shortest, then), nodes),
    )
  }
}
