// Weights that go up and down over time. A list of Steps follows one weight, and a list of Changes
// follows every activity's own weight at once.

import ./amounts { magnitude }

// At this moment a weight goes up by `rise`, or down if that's negative. It's 0 to begin with.
pub data Step { at: Moment, rise: i128 }

// A step in one activity's own weight.
pub data Change { at: Moment, activity: Size, rise: i128 }

// The weight, once the steps up to and including this moment have been taken.
pub spec fn weight_after(steps: [Step], moment: Moment) -> Int {
  steps.sum(step => if step.at <= moment { step.rise } else { 0 })
}

// The same, for one activity.
pub spec fn own_weight_after(changes: [Change], activity: Int, moment: Moment) -> Int {
  changes.sum(change => if change.activity == activity and change.at <= moment {
    change.rise
  } else {
    0
  })
}

// An activity's weight, once all of these changes have been made.
pub spec fn own_weight_after_all(changes: [Change], activity: Int) -> Int {
  changes.sum(change => if change.activity == activity { change.rise } else { 0 })
}

// How far these steps move a weight in all, whether up or down.
pub spec fn travel(steps: [Step]) -> Int { steps.sum(step => magnitude(step.rise)) }

// The same, for all the activities together.
pub spec fn combined_travel(changes: [Change]) -> Int {
  changes.sum(change => magnitude(change.rise))
}

// There's at most one step at a time, in order.
pub spec fn are_in_sequence(steps: [Step]) -> Bool {
  every j in 0..steps.size {
    every i in 0..j { steps[i].at < steps[j].at }
  }
}

// The latest time that a Moment can hold, in microseconds since 1970. No span ends any later, so
// every weight is back at 0 by then.
pub const end_of_time = 1 << 59

pub spec fn is_last(moment: Moment) -> Bool { moment.micros() == end_of_time }

// They give a weight that's never negative, and is back at 0 by the end of time.
pub spec fn is_history(steps: [Step]) -> Bool {
  are_in_sequence(steps) and every moment: Moment {
    weight_after(steps, moment) >= 0 and (weight_after(steps, moment) == 0 or not is_last(moment))
  }
}
