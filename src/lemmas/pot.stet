part of pot

// A draw gives what's due, and leaves enough for the rest.
proof fn draws_fairly(part: Int, drawn: Int, left: Int, weight: Int, amount: Int, whole: Int) {
  require 0 < drawn <= weight <= whole, keeps_pace(left, amount, weight, whole)
  require part == left * drawn / weight
  claim is_due(part, amount, drawn, whole)
  claim keeps_pace(left - part, amount, weight - drawn, whole)
  claim if drawn == weight { part == left }

  if amount >= 0 {
    rounds_down_fairly(part, drawn, left, weight, amount, whole)
  } else {
    rounds_down_fairly(-part, drawn, -left, weight, -amount, whole)
  }
}

// The same for an amount that isn't negative, which is all that the sign changes.
proof fn rounds_down_fairly(
  part: Int,
  drawn: Int,
  left: Int,
  weight: Int,
  amount: Int,
  whole: Int,
) {
  require 0 < drawn <= weight <= whole, 0 <= left, left * whole >= amount * weight
  require part * weight <= left * drawn < (part + 1) * weight
  claim 0 <= part <= left and (part + 1) * whole > amount * drawn
  claim (left - part) * whole >= amount * (weight - drawn)

  mul_monotonic(amount * weight, left * whole, drawn)
}

// Parts with the amount's sign can't cancel each other out.
pub proof fn same_sign_sum(parts: [Int], amount: Int) {
  require every part in parts { min(amount, 0) <= part <= max(amount, 0) }
  claim parts.sum(part => magnitude(part)) == magnitude(parts.sum())
}

proof fn accrues_fairly(amount: Int, before: Int, weight: Int, whole: Int) {
  require 0 <= before, 0 <= weight, before + weight <= whole
  claim if weight > 0 {
    is_accrued(amount * (before + weight) / whole - amount * before / whole, amount, weight, whole)
  }
}
