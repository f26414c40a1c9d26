part of timeline

// There's only one reduced list of changes for any history of weights.
pub proof fn reduced_changes_are_unique(a: [Change], b: [Change]) {
  require is_reduced(a), is_reduced(b)
  require every activity: Size {
    every moment: Moment {
      own_weight_after(a, activity, moment) == own_weight_after(b, activity, moment)
    }
  }

  decreases a.size
  claim a == b

  if a.size > 0 { starts_no_later(a, b) }
  if b.size > 0 { starts_no_later(b, a) }

  // Neither list starts first, so they start with the same change, and then their rests agree.
  prove if a.size > 0 { a[0] == b[0] }
  if a.size > 0 { reduced_changes_are_unique(a[1..], b[1..]) }
}

// The first change in `a` gives some activity a weight, so `b` can't begin any later.
proof fn starts_no_later(a: [Change], b: [Change]) {
  require is_reduced(a), is_reduced(b), a.size > 0
  require own_weight_after(a, a[0].activity, a[0].at) == own_weight_after(b, a[0].activity, a[0].at)
  claim b.size > 0 and not is_before(a[0], b[0])
}
