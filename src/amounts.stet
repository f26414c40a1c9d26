// Amounts of cost. Totals are in whole units, such as cents, and slices are in billionths of one.

part lemmas/amounts

pub const billion = 1_000_000_000

// A bill is refused if its costs, ignoring their signs, come to more billionths than this.
pub const most_cost: i128 = i128(Int.max_value()) * billion

pub spec fn magnitude(amount: Int) -> Int { max(amount, -amount) }

pub spec fn unsigned_sum(amounts: [i128]) -> Int { amounts.sum(amount => magnitude(amount)) }

// The three things that a bill charges for. They're kept apart all the way through.
pub type Charge = usage | standing | peak

// Whole units of each charge.
pub data Costs { usage: Int = 0, standing: Int = 0, peak: Int = 0 }

pub fn Costs.of(self, charge: Charge) -> Int {
  match charge {
    :usage => @usage
    :standing => @standing
    :peak => @peak
  }
}

// Returns the three charges together. It panics unless they fit in an Int, as a report's always do.
// A `require` would leave each caller a guard that an importer can't prove of a report. It's inline
// so that a caller under `must not panic` can still rule the panic out for costs of its own.
pub inline fn Costs.sum(self) -> Int {
  claim result == @usage + @standing + @peak

  sum = i128(@usage) + @standing + @peak
  if sum < Int.min_value() or sum > Int.max_value() {
    panic("the costs' sum doesn't fit in an Int")
  }

  Int(sum)
}

pub spec fn can_sum(costs: Costs) -> Bool {
  Int.min_value() <= costs.usage + costs.standing + costs.peak <= Int.max_value()
}

// An amount that needn't be whole. It prints in units, as in 33.333333333 or 12.5.
pub data Precise { billionths: i128 = 0 }

pub Precise is Shown {
  fn text(self) -> Text {
    sign = if @billionths < 0 { "-" } else { "" }
    units = (@billionths / billion).abs()
    digits = Int(@billionths % billion).abs().zero_pad(9)
    fraction = digits.trim_end_chars("0")
    if fraction.is_empty() { "{sign}{units}" } else { "{sign}{units}.{fraction}" }
  }
}

// Each charge, to a billionth of a unit.
pub data PreciseCosts {
  usage: Precise = Precise {},
  standing: Precise = Precise {},
  peak: Precise = Precise {},
}

pub fn PreciseCosts.of(self, charge: Charge) -> Precise {
  match charge {
    :usage => @usage
    :standing => @standing
    :peak => @peak
  }
}

// Returns the three charges together. Like `plus`, it panics if that overflows an i128.
pub inline fn PreciseCosts.sum(self) -> Precise {
  claim result.billionths == @usage.billionths + @standing.billionths + @peak.billionths

  // Both ways give the same answer. A caller under `must not panic` has to rule out the panic in
  // `add`, and its release can't relate `checked_add` to a comparison. So this way is for a caller
  // that guards with `checked_add`, and the other for one that knows the amounts' ranges.
  if @usage.billionths.checked_add(@standing.billionths) is some(both)
      and both.checked_add(@peak.billionths) is not none {
    return Precise { billionths: @usage.billionths + @standing.billionths + @peak.billionths }
  }

  Precise { billionths: add(add(@usage.billionths, @standing.billionths), @peak.billionths) }
}

pub inline fn PreciseCosts.plus(self, other: PreciseCosts) -> PreciseCosts {
  claim every charge: Charge {
    result.of(charge).billionths == @of(charge).billionths + other.of(charge).billionths
  }

  from_billionths(
    add(@usage.billionths, other.usage.billionths),
    add(@standing.billionths, other.standing.billionths),
    add(@peak.billionths, other.peak.billionths),
  )
}

// Returns the difference in each charge, or none if that overflows.
pub fn checked_minus(a: PreciseCosts, b: PreciseCosts) -> PreciseCosts? {
  claim if result is some(left) {
    every charge: Charge {
      left.of(charge).billionths == a.of(charge).billionths - b.of(charge).billionths
    }
  }

  claim result is not none or any charge: Charge {
    magnitude(a.of(charge).billionths - b.of(charge).billionths) > i128.max_value()
  }

  from_billionths(
    try a.usage.billionths.checked_sub(b.usage.billionths),
    try a.standing.billionths.checked_sub(b.standing.billionths),
    try a.peak.billionths.checked_sub(b.peak.billionths),
  )
}

inline fn add(a: i128, b: i128) -> i128 {
  fits = if b < 0 { a >= i128.min_value() - b } else { a <= i128.max_value() - b }
  if not fits { panic("the billionths don't fit in an i128") }
  a + b
}

pub fn from_billionths(usage: i128, standing: i128, peak: i128) -> PreciseCosts {
  PreciseCosts {
    usage: Precise { billionths: usage },
    standing: Precise { billionths: standing },
    peak: Precise { billionths: peak },
  }
}

pub fn to_billionths(units: Int) -> i128 { i128(units) * billion }
