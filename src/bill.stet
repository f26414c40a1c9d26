// What the caller supplies, and the reasons that it may be refused.

import ./amounts { magnitude }

// What the meter recorded from `start` up to, but not including, `end`.
pub data Reading {
  start: Moment,
  end: Moment,
  // How much was used, in any unit, such as watt-hours. It decides where the peak is, and
  // how much of the cost a machine's draws explain.
  used: Int,
  // What that use cost, in whole units such as cents. A credit is negative.
  cost: Int,
}

pub fn Reading.micros(self) -> Int { @end.micros() - @start.micros() }

pub spec fn is_faster(a: Reading, b: Reading) -> Bool {
  a.used * (b.end.micros() - b.start.micros()) > b.used * (a.end.micros() - a.start.micros())
}

// One meter's readings, in any order, and the charges for the period that they cover.
pub data Bill { readings: List<Reading>, standing_charge: Int = 0, peak_charge: Int = 0 }

// Some of the readings have a cost, and some a credit.
pub spec fn mixes_signs(readings: [Reading]) -> Bool {
  (any reading in readings { reading.cost > 0 }) and any reading in readings { reading.cost < 0 }
}

// A time when an activity was running, from `start` up to, but not including, `end`.
pub data Span {
  // The activity's name, after those of its parents, as in ["build", "link"].
  owner: List<Text>,
  start: Moment,
  end: Moment,
  // How much of the resource it held, such as a number of cores. With 0, it wasn't running.
  weight: Int = 1,
}

// Each number is a position in the caller's list of readings or spans, counted from 0.
pub type Problem =
  | reading_without_time(Size)
  | readings_overlap(Size, Size)
  | charge_without_readings
  | costs_too_large
  | span_without_owner(Size)
  | span_runs_backward(Size)
  | negative_weight(Size)

pub Problem is Shown {
  fn text(self) -> Text {
    match self {
      :reading_without_time(at) => "reading {at} doesn't end after it starts"
      :readings_overlap(first, second) => "readings {first} and {second} overlap"
      :charge_without_readings => "there's a standing or peak charge, but no reading to put it on"
      :costs_too_large => "the costs, ignoring their signs, add up to more than an Int holds"
      :span_without_owner(at) => "span {at} has no owner"
      :span_runs_backward(at) => "span {at} ends before it starts"
      :negative_weight(at) => "span {at} has a negative weight"
    }
  }
}

pub spec fn are_valid_spans(spans: [Span]) -> Bool {
  every span in spans {
    not span.owner.is_empty() and span.start <= span.end and span.weight >= 0
  }
}

// Each reading takes some time, and no two overlap.
pub spec fn are_valid_readings(readings: [Reading]) -> Bool {
  (every reading in readings { reading.start < reading.end }) and every i, a in readings {
    every j, b in readings { i == j or a.end <= b.start or b.end <= a.start }
  }
}

pub spec fn has_valid_charges(bill: Bill) -> Bool {
  charges = magnitude(bill.standing_charge) + magnitude(bill.peak_charge)
  (charges == 0 or not bill.readings.is_empty())
    and charges + bill.readings.sum(reading => magnitude(reading.cost)) <= Int.max_value()
}

// The problem is really there, at the positions that it gives. A fault in the readings hides any in
// the charges, and one in either hides any in the spans.
pub spec fn is_first_fault(problem: Problem, bill: Bill, spans: [Span]) -> Bool {
  has_good_readings = are_valid_readings(bill.readings)
  has_good_bill = has_good_readings and has_valid_charges(bill)
  match problem {
    :reading_without_time(at) => bill.readings.get(at) is some(bad) and bad.end <= bad.start
    :readings_overlap(first, second) => first != second
      and bill.readings.get(first) is some(a)
      and bill.readings.get(second) is some(b)
      and a.start <= b.start < a.end
    :charge_without_readings =>
      bill.readings.is_empty() and (bill.standing_charge != 0 or bill.peak_charge != 0)
    :costs_too_large =>
      has_good_readings and not has_valid_charges(bill) and not bill.readings.is_empty()
    :span_without_owner(at) => has_good_bill and spans.get(at) is some(bad) and bad.owner.is_empty()
    :span_runs_backward(at) => has_good_bill and spans.get(at) is some(bad) and bad.end < bad.start
    :negative_weight(at) => has_good_bill and spans.get(at) is some(bad) and bad.weight < 0
  }
}

// The weight of all of an owner's spans that cover this moment.
pub spec fn weight_at(spans: [Span], owner: [Text], moment: Moment) -> Int {
  spans.sum(span => if span.owner == owner and span.start <= moment < span.end {
    span.weight
  } else {
    0
  })
}

pub fn check_spans(spans: [Span]) fails Problem {
  claim never panics
  claim succeeds == are_valid_spans(spans)

  for at, span in spans {
    if span.owner.is_empty() { fail :span_without_owner(at) }
    if span.end < span.start { fail :span_runs_backward(at) }
    if span.weight < 0 { fail :negative_weight(at) }
  }
}

// Checks that the charges have some time to fall in, and that any total of costs fits in an Int.
// Signs are ignored, since one activity may bear all of the charges and another all of the credits.
pub fn check_charges(bill: Bill) fails Problem {
  claim never panics
  claim succeeds == has_valid_charges(bill)

  has_charge = bill.standing_charge != 0 or bill.peak_charge != 0
  if has_charge and bill.readings.is_empty() { fail :charge_without_readings }

  charges = i128(bill.standing_charge).abs() + i128(bill.peak_charge).abs()
  usage = bill.readings.sum(reading => i128(reading.cost).abs())
  if charges + usage > Int.max_value() { fail :costs_too_large }
}

// A reading, and its position in the caller's list.
pub data Numbered { position: Size, reading: Reading }

// Returns the readings from earliest to latest. Gaps are allowed, but an overlap would charge for
// the same time twice.
pub fn in_time_order(readings: [Reading]) -> List<Numbered> fails Problem {
  claim never panics
  claim succeeds == are_valid_readings(readings)
  claim if succeeds {
    result.size == readings.size
      and result.sum(each => each.reading.cost) == readings.sum(reading => reading.cost)
      and every each in result { each.reading.start < each.reading.end }
  }

  claim if succeeds {
    result.sum(each => magnitude(each.reading.cost))
      == readings.sum(reading => magnitude(reading.cost))
  }

  claim if succeeds {
    every each in result { readings.get(each.position) == each.reading }
  }

  claim if succeeds {
    every reading in readings { result.any(each => each.reading == reading) }
  }

  claim if succeeds {
    every i in 1..result.size { result[i - 1].reading.end <= result[i].reading.start }
  }

  if readings.find_where(reading => reading.end <= reading.start) is some(at) {
    fail :reading_without_time(at)
  }

  var ordered =
    List.filled_by(readings.size, at => Numbered { position: at, reading: readings[at] })
  ordered.sort_by(each => each.reading.start)

  for i in 1..ordered.size {
    if ordered[i].reading.start < ordered[i - 1].reading.end {
      fail :readings_overlap(ordered[i - 1].position, ordered[i].position)
    }
  }

  ordered
}
