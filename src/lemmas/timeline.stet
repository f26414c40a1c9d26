part of timeline

// There's only one reduced list of changes for any history of weights.
pub proof fn reduced_changes_are_unique(a: [Change], b: [Change]) {
  require is_reduced(a), is_reduced(b)
  require every activity: Size {
    every moment: Moment {
      weight_after(a, activity, moment) == weight_after(b, activity, moment)
    }
  }

  decreases a.size
  claim a == b

  if a.size > 0 { starts_no_later(a, b) }
  if b.size > 0 { starts_no_later(b, a) }
  if a.size > 0 {
    first_step_is_weight(a)
    first_step_is_weight(b)
    prove a[0] == b[0]
    prove every activity: Size {
      every moment: Moment {
        weight_after(a[1..], activity, moment) == weight_after(b[1..], activity, moment)
      }
    } by {
      prove weight_after(a, activity, moment) == weight_after(b, activity, moment)
      prove weight_after(a, activity, moment)
        == weight_after(a[..1], activity, moment) + weight_after(a[1..], activity, moment)
      prove weight_after(b, activity, moment)
        == weight_after(b[..1], activity, moment) + weight_after(b[1..], activity, moment)
    }

    reduced_changes_are_unique(a[1..], b[1..])
  }
}

// The first change in `a` gives some activity a weight, so `b` can't begin any later.
proof fn starts_no_later(a: [Change], b: [Change]) {
  require is_reduced(a), is_reduced(b), a.size > 0
  require weight_after(a, a[0].activity, a[0].at) == weight_after(b, a[0].activity, a[0].at)
  claim b.size > 0 and not a[0].is_before(b[0])

  first_step_is_weight(a)
  prove any change in b { change.activity == a[0].activity and change.at <= a[0].at }
}

proof fn first_step_is_weight(changes: [Change]) {
  require is_reduced(changes), changes.size > 0
  claim weight_after(changes, changes[0].activity, changes[0].at) == changes[0].step

  prove every change in changes[1..] { changes[0].is_before(change) }
  prove weight_after(changes[1..], changes[0].activity, changes[0].at) == 0
}
