// Works out how much of a weight counts, which is as much as was sustained for long enough.

part lemmas/lasting

import ./amounts { magnitude }
import ./terms/busiest { counted, is_sustained }
import ./weights { Step, are_in_sequence, end_of_time, is_history, travel, weight_after }

// Returns the steps of the weight that counts.
pub fn lasting_part(steps: [Step], shortest: Duration) -> List<Step> {
  proved require is_history(steps)
  claim is_history(result) and travel(result) <= travel(steps)
  claim every step in result { steps.any(other => other.at == step.at) }
  claim every moment: Moment { weight_after(result, moment) <= weight_after(steps, moment) }
  claim every moment: Moment {
    weight_after(result, moment) == counted(moment, shortest, then => weight_after(steps, then))
  }

  var kept = List<Step>()
  for at, step in steps {
    invariant are_spaced(kept, shortest) and travel(kept) <= travel(steps[..at])
    invariant kept.sum(each => each.rise) == steps[..at].sum(each => each.rise)
    invariant every moment: Moment {
      if at == steps.size or moment < steps[at].at {
        is_enough(weight_after(kept, moment), moment, shortest, steps)
      }
    }

    proof weight_after_step(steps, at)
    take_step(edit kept, step, shortest, proof_only(steps))
    prove every moment: Moment {
      if step.at <= moment and (at + 1 == steps.size or moment < steps[at + 1].at) {
        weight_after(kept, moment) == weight_after(steps, moment)
      }
    } by {
      prove weight_after(kept, moment) == kept.sum(each => each.rise)
    }
  }

  prove every moment: Moment {
    weight_after(kept, moment) == counted(moment, shortest, then => weight_after(steps, then))
  } by {
    is_just_what_counts(kept, steps, moment, shortest)
  }

  kept
}

// A fall undoes the latest rises that haven't yet lasted, and only what's left of it is kept.
fn take_step(edit kept: List<Step>, step: Step, shortest: Duration, steps: ProofOnly<List<Step>>) {
  proved require are_spaced(kept, shortest) and every each in kept { each.at < step.at }
  proved require 0 <= kept.sum(each => each.rise) + step.rise == weight_after(steps, step.at)
  proved require are_enough_before(step.at, kept, shortest, steps)
  claim are_spaced(kept, shortest) and are_enough_before(step.at, kept, shortest, steps)
  claim kept.sum(each => each.rise) == weight_after(steps, step.at)
  claim travel(kept) <= travel(old kept) + magnitude(step.rise)
  claim every each in kept {
    each.at == step.at or (old kept).any(other => other.at == each.at)
  }

  var left = step.rise
  while left < 0 and kept.last() is some(last) and last.rise > 0 and step.at - last.at < shortest {
    invariant are_spaced(kept, shortest) and are_enough_before(step.at, kept, shortest, steps)
    invariant kept.sum(each => each.rise) + left == weight_after(steps, step.at)
    invariant every each in kept { (old kept).any(other => other.at == each.at) }
    invariant travel(kept) + magnitude(left) <= travel(old kept) + magnitude(step.rise)
    decreases kept.size + if left < 0 { 1 } else { 0 }

    spec before = kept
    net = last.rise + left
    start = last.at
    _ = kept.pop()
    if net > 0 { kept.push(Step { at: start, rise: net }) }
    left = min(net, 0)
    prove every moment: Moment {
      if moment < step.at {
        is_enough(weight_after(kept, moment), moment, shortest, steps)
      }
    } by {
      if moment < start {
        prove weight_after(kept, moment) == weight_after(before, moment)
      } else {
        prove weight_after(before, moment) == before.sum(each => each.rise)
        prove weight_after(kept, moment) == kept.sum(each => each.rise)
        is_too_brief(before, weight_after(kept, moment), moment, step.at, shortest, steps)
      }
    }
  }

  if left != 0 { kept.push(Step { at: step.at, rise: left }) }
}
