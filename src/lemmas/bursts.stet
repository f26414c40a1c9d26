part of bursts

// No later change to the same count is at the same moment.
proof fn counted_so_far(counts: [Change], at: Int) {
  require is_reduced(counts), 0 <= at < counts.size
  claim weight_after(counts, counts[at].activity, counts[at].at)
    == counts[at].step
      + counts[..at].sum(done => if done.activity == counts[at].activity { done.step } else { 0 })
}

// The two lists have the same kinds of span, and as many of each at every moment.
pub spec fn have_same_counts(a: [Span], b: [Span]) -> Bool {
  (every span in a {
    b.any(other => other.owner == span.owner and other.weight == span.weight)
  })
    and (every span in b {
      a.any(other => other.owner == span.owner and other.weight == span.weight)
    })
    and every owner: List<Text> {
      every weight: Int {
        every moment: Moment {
          count_at(a, owner, weight, moment) == count_at(b, owner, weight, moment)
        }
      }
    }
}

// So it doesn't matter how the spans of one kind are cut, joined or ordered.
pub proof fn only_counts_matter(a: [Span], b: [Span], shortest: Duration) {
  require are_valid_spans(a), are_valid_spans(b), shortest > 0s, have_same_counts(a, b)
  claim without_bursts(a, shortest) == without_bursts(b, shortest)

  same_members_sorted(kinds_of(a), kinds_of(b), (x, y) => x < y)
  reduced_changes_are_unique(counts_of(a, kinds_of(a)), counts_of(b, kinds_of(a)))
}
