part of peak

// Until the next change, the spans' load is that of those who are running.
proof fn load_is_steady(
  running: [Running],
  start: Moment,
  end: Moment,
  changes: [Change],
  spans: [Span],
  nodes: [Node],
) {
  require is_running_at(running, changes, start), follows(changes, spans, nodes)
  require every change in changes { change.at <= start or end <= change.at }
  require is_sorted_by_path(nodes), are_valid_spans(spans)
  claim can_share(running, nodes)
  claim every moment: Moment {
    if start <= moment < end {
      load_at(spans, nodes, moment) == outermost_weight(running, nodes)
    }
  }

  prove can_share(running, nodes)
  prove every moment: Moment {
    if start <= moment < end {
      load_at(spans, nodes, moment) == outermost_weight(running, nodes)
    }
  } by {
    prove every activity: Size {
      weight_after(changes, activity, moment) == weight_after(changes, activity, start)
    }

    load_is_of_running(running, moment, spans, nodes)
  }
}

proof fn load_is_of_running(running: [Running], moment: Moment, spans: [Span], nodes: [Node]) {
  require can_share(running, nodes)
  require every each in running {
    each.weight == weight_at(spans, nodes[each.activity].path, moment)
  }

  require every at, node in nodes {
    weight_at(spans, node.path, moment) == 0 or running.any(each => each.activity == at)
  }

  claim load_at(spans, nodes, moment) == outermost_weight(running, nodes)

  spec weights = range_list(0, nodes.size).map(at => if is_nested_at(spans, nodes, at, moment) {
    0
  } else {
    weight_at(spans, nodes[at].path, moment)
  })

  prove every at, each in running {
    is_outermost(running, nodes, at) == not is_nested_at(spans, nodes, each.activity, moment)
  }

  sum_skips_the_rest(weights, running)
}

// If only those running have a weight, theirs come to the whole.
proof fn sum_skips_the_rest(weights: [Int], running: [Running]) {
  require is_ascending(running), every each in running { each.activity < weights.size }
  require every at, weight in weights { weight == 0 or running.any(each => each.activity == at) }
  decreases running.size
  claim weights.sum() == running.sum(each => weights.get(each.activity) else 0)

  if running.last() is some(last) {
    sum_skips_the_rest(weights[..last.activity], running[..running.size - 1])
  }
}
