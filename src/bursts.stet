// Leaves out the bursts, which are the spans that are too short to choose the peak.
//
// Cutting a span in two mustn't make a burst of either half. So spans with the same owner and
// weight aren't measured as they're written, but rebuilt from how many of them there are at each
// moment.

part lemmas/bursts

import ./bill { Span, are_valid_spans }
import ./timeline { Change, is_reduced, reduced, reduced_changes_are_unique, swing, weight_after }

// This isn't a case of Problem or MachineProblem, since that would break programs that match on all
// of those.
pub data NegativeShortestSpan {}

pub NegativeShortestSpan is Shown {
  fn text(self) -> Text { "the shortest span is negative" }
}

// Spans of one kind can carry on from each other.
data Kind { owner: List<Text>, weight: Int }

Kind is Ordered

fn kind_of(span: Span) -> Kind { Kind { owner: span.owner, weight: span.weight } }

// How many spans with this owner and weight cover this moment.
pub spec fn count_at(spans: [Span], owner: [Text], weight: Int, moment: Moment) -> Int {
  spans.count(
    span => span.owner == owner and span.weight == weight and span.start <= moment < span.end
  )
}

// Returns the spans that last at least this long, once those that adjoin have been joined.
pub fn without_bursts(spans: [Span], shortest: Duration) -> List<Span> {
  proved require are_valid_spans(spans) and shortest > 0s
  claim never panics
  claim every span in result {
    span.end - span.start >= shortest and spans.any(other => kind_of(other) == kind_of(span))
  }

  kinds = kinds_of(spans)
  lasting_spans(counts_of(spans, kinds), kinds, shortest)
}

// Returns each kind once, in order.
fn kinds_of(spans: [Span]) -> List<Kind> {
  claim result.strictly_sorted((a, b) => a < b)
  claim every kind in result { spans.any(span => kind_of(span) == kind) }
  claim every span in spans { result.has(kind_of(span)) }

  var kinds = spans.map(span => kind_of(span))
  kinds.sort()
  prove every j in 0..kinds.size {
    every i in 0..j { not kinds[j] < kinds[i] }
  }

  kinds.dedup()
  prove every j in 0..kinds.size {
    every i in 0..j { not kinds[j] < kinds[i] }
  }

  prove every j in 0..kinds.size {
    every i in 0..j { kinds[i] < kinds[j] }
  } by {
    prove kinds[j - 1] < kinds[j] and not kinds[j - 1] < kinds[i]
  }

  kinds
}

spec fn are_counts(changes: [Change], spans: [Span], kinds: [Kind]) -> Bool {
  (every change in changes { change.activity < kinds.size }) and every number, kind in kinds {
    every moment: Moment {
      weight_after(changes, number, moment) == count_at(spans, kind.owner, kind.weight, moment)
    }
  }
}

// Returns the changes in how many spans there are of each kind. It's the timeline that the spans
// would have if each kind were an activity, and each span had a weight of 1.
fn counts_of(spans: [Span], kinds: [Kind]) -> List<Change> {
  proved require are_valid_spans(spans) and kinds.strictly_sorted((a, b) => a < b)
  proved require every span in spans { kinds.has(kind_of(span)) }
  claim is_reduced(result) and are_counts(result, spans, kinds)

  var edges = List<Change>()
  for at, span in spans {
    invariant are_counts(edges, spans[..at], kinds) and swing(edges) == 2 * at

    kind = kind_of(span)
    number = kinds.partition_point(other => other < kind)
    edges.push(Change { at: span.start, activity: number, step: 1 })
    edges.push(Change { at: span.end, activity: number, step: -1 })
  }

  reduced(edges)
}

// When a count falls, it's the span that started last that ends. So a burst inside a longer span of
// its own kind is still a burst.
fn lasting_spans(counts: [Change], kinds: [Kind], shortest: Duration) -> List<Span> {
  proved require is_reduced(counts) and every change in counts {
    change.activity < kinds.size
      and 0 <= weight_after(counts, change.activity, change.at) <= 1 << 48
  }

  claim every span in result {
    span.end - span.start >= shortest and kinds.has(kind_of(span))
  }

  var lasting = List<Span>(), starts_by_kind = List.filled(kinds.size, List<Moment>())
  for at, change in counts {
    invariant starts_by_kind.size == kinds.size and every number, starts in starts_by_kind {
      starts.size == counts[..at].sum(done => if done.activity == number { done.step } else { 0 })
    }

    proof counted_so_far(counts, at)
    Kind { owner, weight } = kinds[change.activity]
    edit starts = starts_by_kind[change.activity]

    // Adding in an i128 would leave a guard that an importer's quick check doesn't prove.
    count = Size(starts.size + Int(change.step))
    starts.grow_to(count, change.at)
    for start in starts.split_off(count) {
      if change.at - start >= shortest {
        lasting.push(Span { owner, start, end: change.at, weight })
      }
    }
  }

  lasting
}
