// Leaves out the bursts, which are the spans that are too short to choose the peak.
//
// Cutting a span in two mustn't make a burst of either half. So spans with the same owner and
// weight aren't measured as they're written, but rebuilt from how many of them there are at each
// moment.

import ./bill { Span }
import ./timeline { Change, reduced }

// This isn't a case of Problem or MachineProblem, since that would break programs that match on all
// of those.
pub data NegativeShortestSpan {}

pub NegativeShortestSpan is Shown {
  fn text(self) -> Text { "the shortest span is negative" }
}

// Spans of one kind can carry on from each other.
data Kind { owner: List<Text>, weight: Int }

Kind is Ordered

fn kind_of(span: Span) -> Kind { Kind { owner: span.owner, weight: span.weight } }

// Returns the spans that last at least this long, once those that adjoin have been joined.
pub fn without_bursts(spans: [Span], shortest: Duration) -> List<Span> {
  kinds = kinds_of(spans)
  lasting_spans(counts_of(spans, kinds), kinds, shortest)
}

// Returns each kind once, in order.
fn kinds_of(spans: [Span]) -> List<Kind> {
  var kinds = spans.map(span => kind_of(span))
  kinds.sort()
  kinds.dedup()
  kinds
}

// Returns the changes in how many spans there are of each kind. It's the timeline that the spans
// would have if each kind were an activity, and each span had a weight of 1.
fn counts_of(spans: [Span], kinds: [Kind]) -> List<Change> {
  var edges = List<Change>()
  for span in spans {
    kind = kind_of(span)
    number = kinds.partition_point(other => other < kind)
    edges.push(Change { at: span.start, activity: number, step: 1 })
    edges.push(Change { at: span.end, activity: number, step: -1 })
  }

  reduced(edges)
}

// When a count falls, it's the span that started last that ends. So a burst inside a longer span of
// its own kind is still a burst.
fn lasting_spans(counts: [Change], kinds: [Kind], shortest: Duration) -> List<Span> {
  var lasting = List<Span>(), starts_by_kind = List.filled(kinds.size, List<Moment>())
  for change in counts {
    Kind { owner, weight } = kinds[change.activity]
    edit starts = starts_by_kind[change.activity]
    count = starts.size + change.step
    while starts.size < count { starts.push(change.at) }
    while starts.size > count {
      start = starts.pop() else never
      if change.at - start >= shortest {
        lasting.push(Span { owner, start, end: change.at, weight })
      }
    }
  }

  lasting
}
