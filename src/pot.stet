// Divides an amount in proportion to weights, without losing any of it.

part lemmas/pot

import ./amounts { magnitude }

// `part` is the piece of `amount` that's due to `weight`, out of `whole`. It has the amount's sign,
// and is less than 1 short of the exact proportion. So if all the parts add up to the amount, those
// that are over can only have the fractions that the others are short of.
pub spec fn is_due(part: Int, amount: Int, weight: Int, whole: Int) -> Bool {
  if weight == 0 {
    part == 0
  } else if amount >= 0 {
    0 <= part <= amount and (part + 1) * whole > amount * weight
  } else {
    amount <= part <= 0 and (part - 1) * whole < amount * weight
  }
}

// Returns `part / whole` of the amount, rounded toward zero.
pub fn proportion(amount: i128, part: i128, whole: i128) -> i128 {
  proved require amount > i128.min_value() and 0 <= part <= whole and whole > 0
  claim result == amount * part / whole

  // `mul_div` only promises an answer for an amount that isn't negative.
  unsigned = amount.abs().mul_div(part, whole, :down) else never
  if amount < 0 { -unsigned } else { unsigned }
}

// An amount that's still to be handed out, and the weight of those who have yet to draw on it.
pub type Pot {
  pub readonly left: i128,
  pub readonly weight: i128,
  // What those two were to begin with.
  pub readonly amount: ProofOnly<i128>,
  pub readonly whole: ProofOnly<i128>,
}
  claim @amount > i128.min_value()
  claim 0 <= @weight <= @whole and keeps_pace(@left, @amount, @weight, @whole)
  claim @whole == 0 or is_due(@left, @amount, @weight, @whole)

// Those who have drawn took no more than their exact proportion.
spec fn keeps_pace(left: Int, amount: Int, weight: Int, whole: Int) -> Bool {
  if amount >= 0 {
    0 <= left <= amount and left * whole >= amount * weight
  } else {
    amount <= left <= 0 and left * whole <= amount * weight
  }
}

pub fn Pot.new(amount: i128, weight: i128) -> Pot {
  proved require amount > i128.min_value() and weight >= 0
  claim result.left == amount and result.amount == amount
  claim result.weight == weight and result.whole == weight

  Pot { left: amount, weight, amount: proof_only(amount), whole: proof_only(weight) }
}

// Takes out the part that's due to `weight`. It's rounded toward zero, and the fraction stays in
// the pot, so whoever draws last empties it.
pub fn Pot.draw(edit self, weight: i128) -> i128 {
  require 0 < weight <= @weight
  claim result == old @left * weight / old @weight
  claim is_due(result, @amount, weight, @whole) and @amount == old @amount and @whole == old @whole
  claim @left == old @left - result and @weight == old @weight - weight
  claim if @weight == 0 { @left == 0 }

  part = proportion(@left, weight, @weight)
  proof draws_fairly(part, weight, @left, @weight, @amount, @whole)
  @left -= part
  @weight -= weight
  part
}

// Returns a part of the amount for each weight.
pub fn spread(amount: i128, weights: [i128]) -> List<i128> {
  proved require amount > i128.min_value()
  proved require weights.all(weight => weight >= 0) and weights.sum() <= i128.max_value()
  claim result.size == weights.size
  claim if weights.any(weight => weight > 0) { result.sum() == amount }
  claim result.sum(part => magnitude(part)) <= magnitude(amount)
  claim every i, part in result { is_due(part, amount, weights[i], weights.sum()) }

  var pot = Pot(amount, weights.sum()), parts = List<i128>()
  for at, weight in weights {
    invariant parts.sum() + pot.left == amount and pot.weight == weights[at..].sum()
    invariant pot.amount == amount and pot.whole == weights.sum() and parts.size == at
    invariant every i, part in parts { is_due(part, amount, weights[i], weights.sum()) }

    parts.push(if weight == 0 { 0 } else { pot.draw(weight) })
  }

  proof same_sign_sum(parts, amount)
  parts
}

// `part` has the amount's sign, and is less than 1 from `weight / whole` of it, either way.
pub spec fn is_accrued(part: Int, amount: Int, weight: Int, whole: Int) -> Bool {
  min(amount, 0) <= part <= max(amount, 0)
    and if weight == 0 { part == 0 } else { -whole < part * whole - amount * weight < whole }
}

// Returns a part of the amount for each weight, as the differences between running totals. Unlike
// `spread`, this doesn't leave all the fractions to the last, so each part is within 1 either way.
pub fn accrue(amount: i128, weights: [i128]) -> List<i128> {
  proved require amount > i128.min_value()
  proved require weights.all(weight => weight >= 0) and weights.sum() <= i128.max_value()
  claim result.size == weights.size and result.sum() == if weights.sum() > 0 { amount } else { 0 }
  claim every i, part in result { is_accrued(part, amount, weights[i], weights.sum()) }

  whole = weights.sum()
  var parts = List<i128>(), weight_so_far = i128(0), so_far = i128(0)
  for at, weight in weights {
    invariant parts.size == at and parts.sum() == so_far and weight_so_far == weights[..at].sum()
    invariant so_far == if weight_so_far == 0 { 0 } else { amount * weight_so_far / whole }
    invariant every i, part in parts { is_accrued(part, amount, weights[i], whole) }

    prove 0 <= weight_so_far and weight_so_far + weight <= whole
    proof accrues_fairly(amount, weight_so_far, weight, whole)
    weight_so_far += weight
    next = if weight == 0 { so_far } else { proportion(amount, weight_so_far, whole) }
    parts.push(next - so_far)
    so_far = next
  }

  parts
}
