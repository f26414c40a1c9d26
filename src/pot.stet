// Divides an amount in proportion to weights, without losing any of it.

// An amount that's still to be handed out, and the weight of those who have yet to draw on it.
pub data Pot { left: i128, weight: i128 }

// Takes out the part that's due to `weight`. It's rounded toward zero, and the fraction stays in
// the pot, so whoever draws last empties it.
pub fn Pot.draw(edit self, weight: i128) -> i128 {
  require 0 < weight <= @weight
  claim result == old @left * weight / old @weight
  claim @left == old @left - result and @weight == old @weight - weight
  claim if @weight == 0 { @left == 0 }

  part = @left.mul_div(weight, @weight, :down) else panic("a part is no more than the whole")
  @left -= part
  @weight -= weight
  part
}

// Returns a part of the amount for each weight.
pub fn spread(amount: i128, weights: [i128]) -> List<i128> {
  require weights.all(weight => weight >= 0)
  claim result.size == weights.size
  claim if weights.any(weight => weight > 0) { result.sum() == amount }
  claim every i, part in result {
    if weights[i] == 0 { part == 0 }
  }

  var pot = Pot { left: amount, weight: weights.sum() }, parts = List<i128>()
  for at, weight in weights {
    invariant parts.sum() + pot.left == amount and pot.weight == weights[at..].sum()
    invariant if pot.weight == 0 and weights.sum() > 0 { pot.left == 0 }

    parts.push(if weight == 0 { 0 } else { pot.draw(weight) })
  }

  parts
}
