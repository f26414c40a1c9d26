part of lasting

// Each fall is at least the shortest span after every rise before it.
spec fn are_spaced(steps: [Step], shortest: Duration) -> Bool {
  are_in_sequence(steps) and (every step in steps { step.rise != 0 }) and every j in 0..steps.size {
    every i in 0..j {
      if steps[i].rise > 0 and steps[j].rise < 0 { steps[j].at - steps[i].at >= shortest }
    }
  }
}

// It's a part of the weight at this moment, and no more than that was sustained.
spec fn is_enough(weight: Int, moment: Moment, shortest: Duration, steps: [Step]) -> Bool {
  0 <= weight <= weight_after(steps, moment)
    and not is_sustained(weight + 1, moment, shortest, then => weight_after(steps, then))
}

spec fn are_enough_before(end: Moment, kept: [Step], shortest: Duration, steps: [Step]) -> Bool {
  every moment: Moment {
    if moment < end {
      is_enough(weight_after(kept, moment), moment, shortest, steps)
    }
  }
}

// No later step is at the same moment.
pub proof fn weight_after_step(steps: [Step], at: Int) {
  require are_in_sequence(steps), 0 <= at < steps.size
  claim weight_after(steps, steps[at].at) == steps[..at].sum(done => done.rise) + steps[at].rise
}

// A stretch that's long enough reaches back before the last rise, or on to the fall at `end`.
proof fn is_too_brief(
  kept: [Step],
  weight: Int,
  moment: Moment,
  end: Moment,
  shortest: Duration,
  steps: [Step],
) {
  require are_in_sequence(kept), are_enough_before(end, kept, shortest, steps), kept.size > 0
  require kept[kept.size - 1].at <= moment < end, end - kept[kept.size - 1].at < shortest
  require weight >= weight_after(steps, end), weight >= kept[..kept.size - 1].sum(each => each.rise)
  claim not is_sustained(weight + 1, moment, shortest, then => weight_after(steps, then))

  spec start = kept[kept.size - 1].at
  spec just_before = start - 1us
  if just_before < start {
    prove weight_after(kept, just_before) == kept[..kept.size - 1].sum(each => each.rise)
  }
}

proof fn is_just_what_counts(kept: [Step], steps: [Step], moment: Moment, shortest: Duration) {
  require is_history(steps), are_spaced(kept, shortest)
  require every then: Moment { is_enough(weight_after(kept, then), then, shortest, steps) }
  claim weight_after(kept, moment) == counted(moment, shortest, then => weight_after(steps, then))

  spec weight = weight_after(kept, moment)
  if weight > 0 { spaced_steps_are_sustained(kept, moment, shortest) }

  is_counted(weight, moment, shortest, then => weight_after(steps, then))
}

// The weight holds from the last rise before a moment to the first fall after it.
proof fn spaced_steps_are_sustained(kept: [Step], moment: Moment, shortest: Duration) {
  require is_history(kept), are_spaced(kept, shortest), weight_after(kept, moment) > 0
  claim is_sustained(weight_after(kept, moment), moment, shortest, then => weight_after(kept, then))

  spec last = Moment.checked_from_micros(end_of_time) else moment
  prove weight_after(kept, last) == 0
  if kept.find_last_where(step => step.rise > 0 and step.at <= moment) is some(i)
      and kept.find_where(step => step.rise < 0 and step.at > moment) is some(j) {
    spec (start, end) = (kept[i].at, kept[j].at)
    prove every then: Moment {
      if start <= then < end { weight_after(kept, then) >= weight_after(kept, moment) }
    }
  }
}

// What counts is the most that was sustained.
proof fn is_counted(weight: Int, moment: Moment, shortest: Duration, weight_of: fn(Moment) -> Int) {
  require 0 <= weight <= weight_of(moment),
    not is_sustained(weight + 1, moment, shortest, weight_of)
  require weight == 0 or is_sustained(weight, moment, shortest, weight_of)
  claim counted(moment, shortest, weight_of) == weight

  prove every below in 0..weight_of(moment) {
    is_sustained(below + 1, moment, shortest, weight_of) == (below < weight)
  }

  range_list_join(0, weight, weight_of(moment))
  prove range_list(0, weight).count(below => below < weight) == weight
  prove range_list(weight, weight_of(moment)).count(below => below < weight) == 0
}

// It doesn't matter how the weight is worked out.
pub proof fn counts_alike(
  moment: Moment,
  shortest: Duration,
  a: fn(Moment) -> Int,
  b: fn(Moment) -> Int,
) {
  require every then: Moment { a(then) == b(then) }
  claim counted(moment, shortest, a) == counted(moment, shortest, b)

  prove every below in 0..a(moment) {
    is_sustained(below + 1, moment, shortest, a) == is_sustained(below + 1, moment, shortest, b)
  }
}
