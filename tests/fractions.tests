// Exact fractions for the model, so that it's as good on the largest costs as on the smallest.

import big { Integer }

// `under` is positive, and the two have no common factor.
pub data Fraction { over: Integer, under: Integer }

pub fn fraction(over: i128, under: i128 = 1) -> Fraction {
  reduced(Integer.from_i128(over), Integer.from_i128(under))
}

fn reduced(over: Integer, under: Integer) -> Fraction {
  common = over.magnitude.gcd(under.magnitude).to_integer()
  Fraction { over: divided(over, common), under: divided(under, common) }
}

fn divided(number: Integer, factor: Integer) -> Integer {
  number.div_rounded(factor, :down) else panic("a fraction can't have 0 under it")
}

pub fn Fraction.plus(self, other: Fraction) -> Fraction {
  if other.over.is_zero() { return self }
  reduced(@over.mul(other.under).add(other.over.mul(@under)), @under.mul(other.under))
}

pub fn Fraction.minus(self, other: Fraction) -> Fraction {
  @plus(Fraction { ..other, over: other.over.neg() })
}

pub fn Fraction.times(self, other: Fraction) -> Fraction {
  reduced(@over.mul(other.over), @under.mul(other.under))
}

// `other` has to be positive.
pub fn Fraction.per(self, other: Fraction) -> Fraction {
  reduced(@over.mul(other.under), @under.mul(other.over))
}

pub fn Fraction.at_most(self, most: Fraction) -> Fraction {
  if most.is_below(self) { most } else { self }
}

pub fn Fraction.is_below(self, other: Fraction) -> Bool {
  @over.mul(other.under).compare(other.over.mul(@under)) < 0
}

pub fn Fraction.distance_to(self, other: Fraction) -> Fraction {
  if @is_below(other) { other.minus(self) } else { @minus(other) }
}

expect fraction(1, 6).plus(fraction(1, 3)) == fraction(2, 4)
expect fraction(-2, 3).times(fraction(3, 4)).distance_to(fraction(1)) == fraction(3, 2)
expect fraction(-2, 3).per(fraction(4, 3)).at_most(fraction(1)) == fraction(-1, 2)
