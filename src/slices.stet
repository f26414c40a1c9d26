// Puts all three charges on the pieces of time, and divides each among those who were running.

part lemmas/slices

import ./amounts {
  Charge, PreciseCosts, billion, checked_minus, from_billionths, magnitude, most_cost,
  to_billionths,
}
import ./bill { Bill, Reading, Span, is_faster }
import ./counting { counted_load }
import ./cutting { Piece }
import ./lasting { Step, level }
import ./machine { Machine }
import ./nesting { can_share, is_divided, is_outermost, outermost_weight }
import ./peak { are_loads, find_peak, is_busier, marks_busiest, rank }
import ./pot { is_due, proportion, spread }
import ./sharing { divide, follows_paths, is_at_most, load_is_outermost, nest }
import ./timeline { Running }
import ./tree { Node, is_within }

// What one activity bears of a slice, not counting those nested in it.
pub data Share {
  // A position in the report's activities.
  activity: Size,
  // The weight of all its spans that cover the slice.
  weight: i128,
  costs: PreciseCosts,
}

// A part of one reading, during which nobody's weight changes.
pub data TimeSlice {
  start: Moment,
  end: Moment,
  // A position in the bill's readings.
  reading: Size,
  is_peak: Bool,
  costs: PreciseCosts,
  // One for each activity that was running, in the order of the report's activities.
  shares: List<Share>,
}

// Says whether nobody was running.
pub fn TimeSlice.is_idle(self) -> Bool { @shares.is_empty() }

// Returns the part that nobody bears, which with the shares adds up to the costs. It panics unless
// that fits in an i128, as a report's always does.
pub fn TimeSlice.idle(self) -> PreciseCosts {
  claim every charge: Charge { result.of(charge).billionths == idle_of(self, charge) }

  idle_part(self) else panic("the idle part doesn't fit in an i128")
}

// Returns what the shares leave, or none if that overflows.
pub fn idle_part(slice: TimeSlice) -> PreciseCosts? {
  claim if result is some(idle) {
    every charge: Charge { idle.of(charge).billionths == idle_of(slice, charge) }
  }

  claim if every charge: Charge { is_in_bounds(slice, charge) } { result is not none }

  var left = slice.costs
  for at, share in slice.shares {
    invariant every charge: Charge {
      left.of(charge).billionths
        == slice.costs.of(charge).billionths - shared(slice.shares[..at], charge)
    }

    invariant every charge: Charge {
      magnitude(shared(slice.shares[..at], charge)) <= unsigned_shares(slice.shares[..at], charge)
    }

    left = try checked_minus(left, share.costs)
  }

  left
}

// What those running bear together, and what they leave, in billionths.
pub spec fn shared(shares: [Share], charge: Charge) -> Int {
  shares.sum(share => share.costs.of(charge).billionths)
}

pub spec fn idle_of(slice: TimeSlice, charge: Charge) -> Int {
  slice.costs.of(charge).billionths - shared(slice.shares, charge)
}

// The shares add up to the costs, unless nobody was running.
pub spec fn is_shared_out(costs: PreciseCosts, shares: [Share]) -> Bool {
  shares.is_empty() or every charge: Charge {
    shares.sum(share => share.costs.of(charge).billionths) == costs.of(charge).billionths
  }
}

pub spec fn has_peak_shared_out(slice: TimeSlice) -> Bool {
  slice.shares.is_empty() or idle_of(slice, :peak) == 0
}

pub spec fn sliced(slices: [TimeSlice], charge: Charge) -> Int {
  slices.sum(slice => slice.costs.of(charge).billionths)
}

// The same, ignoring signs.
pub spec fn unsigned_sliced(slices: [TimeSlice], charge: Charge) -> Int {
  slices.sum(slice => magnitude(slice.costs.of(charge).billionths))
}

pub spec fn unsigned_shares(shares: [Share], charge: Charge) -> Int {
  shares.sum(share => magnitude(share.costs.of(charge).billionths))
}

// No share is swollen by another of the opposite sign, or by an idle part of the opposite sign.
pub spec fn has_no_offsets(slice: TimeSlice) -> Bool {
  every charge: Charge {
    unsigned_shares(slice.shares, charge) + magnitude(idle_of(slice, charge))
      <= magnitude(slice.costs.of(charge).billionths)
  }
}

// Each slice is shared among these activities and the idle share, and isn't swollen by it.
pub spec fn are_shared_among(slices: [TimeSlice], activity_count: Int) -> Bool {
  every slice in slices {
    has_no_offsets(slice) and every share in slice.shares { share.activity < activity_count }
  }
}

pub spec fn is_in_bounds(slice: TimeSlice, charge: Charge) -> Bool {
  magnitude(slice.costs.of(charge).billionths) <= most_cost
    and unsigned_shares(slice.shares, charge) <= most_cost
}

pub spec fn can_add_shares(slices: [TimeSlice]) -> Bool {
  every slice in slices {
    every charge: Charge { is_in_bounds(slice, charge) }
  }
}

// What an activity bears of one charge in these shares, in billionths.
pub spec fn share_of(shares: [Share], activity: Int, charge: Charge) -> Int {
  shares.sum(share => if share.activity == activity {
    share.costs.of(charge).billionths
  } else {
    0
  })
}

pub spec fn borne(slices: [TimeSlice], activity: Int, charge: Charge) -> Int {
  slices.sum(slice => share_of(slice.shares, activity, charge))
}

// The same two, with all that's nested in the activity.
pub spec fn share_within(shares: [Share], nodes: [Node], activity: Int, charge: Charge) -> Int {
  shares.sum(share => if is_within(nodes, share.activity, activity) {
    share.costs.of(charge).billionths
  } else {
    0
  })
}

pub spec fn borne_within(slices: [TimeSlice], nodes: [Node], activity: Int, charge: Charge) -> Int {
  slices.sum(slice => share_within(slice.shares, nodes, activity, charge))
}

pub spec fn left_idle(slices: [TimeSlice], charge: Charge) -> Int {
  slices.sum(slice => idle_of(slice, charge))
}

// Who has these shares, and with what weight.
pub spec fn running_of(shares: [Share]) -> [Running] {
  shares.map(share => Running { activity: share.activity, weight: share.weight })
}

pub spec fn parts_of(shares: [Share], charge: Charge) -> [Int] {
  shares.map(share => Int(share.costs.of(charge).billionths))
}

// The two lists have the same amounts of this charge, slice by slice and share by share.
pub spec fn are_alike_in(a: [TimeSlice], b: [TimeSlice], charge: Charge) -> Bool {
  a.size == b.size and every at, slice in a {
    slice.costs.of(charge) == b[at].costs.of(charge)
      and identical(running_of(slice.shares), running_of(b[at].shares))
      and parts_of(slice.shares, charge) == parts_of(b[at].shares, charge)
  }
}

// What those running bear of each charge is divided by their weights and their nesting.
pub spec fn follows_weights(shares: [Share], nodes: [Node]) -> Bool {
  opaque

  every charge: Charge {
    is_divided(shared(shares, charge), parts_of(shares, charge), running_of(shares), nodes)
  }
}

// However it's nested, no share has more usage than its weight's part of what they all bear, apart
// from a billionth for each of them.
pub spec fn keep_to_weights(shares: [Share], nodes: [Node]) -> Bool {
  opaque

  whole = outermost_weight(running_of(shares), nodes)
  every share in shares {
    is_at_most(
      share.costs.usage.billionths,
      shared(shares, :usage),
      share.weight,
      whole,
      shares.size,
    )
  }
}

pub spec fn is_for(shares: [Share], running: [Running]) -> Bool {
  identical(running_of(shares), running)
}

pub spec fn is_made_from(slice: TimeSlice, piece: Piece) -> Bool {
  slice.start == piece.start
    and slice.end == piece.end
    and slice.reading == piece.reading
    and slice.costs.usage.billionths == piece.usage
    and is_for(slice.shares, piece.running)
}

// Those running bear the usage that isn't idle, and the fill's fraction of the standing charge.
pub spec fn bears_its_fill(slice: TimeSlice, piece: Piece, machine: Machine) -> Bool {
  machine.capacity > 0
    and shared(slice.shares, :usage) == piece.usage - piece.idle
    and shared(slice.shares, :standing)
      == slice.costs.standing.billionths * piece.held / machine.capacity
}

// Only shares of a slice that's marked as the peak have a peak charge, and the meter was running no
// faster in any other slice. There is such a slice, unless there are none at all.
pub spec fn has_peak_in_place(slices: [TimeSlice], readings: [Reading]) -> Bool {
  (slices.is_empty() or slices.any(slice => slice.is_peak))
    and (every slice in slices { slice.reading < readings.size })
    and every slice in slices {
      if slice.is_peak {
        every other in slices {
          not is_faster(readings[other.reading], readings[slice.reading])
        }
      } else {
        slice.costs.peak.billionths == 0
          and every share in slice.shares { share.costs.peak.billionths == 0 }
      }
    }
}

// A slice is marked as the peak just when no other is busier.
pub spec fn are_busiest_marked(slices: [TimeSlice], readings: [Reading], nodes: [Node]) -> Bool {
  (every slice in slices { slice.reading < readings.size }) and every slice in slices {
    slice.is_peak == not slices.any(
      other => is_busier(
        readings[other.reading],
        outermost_weight(running_of(other.shares), nodes),
        readings[slice.reading],
        outermost_weight(running_of(slice.shares), nodes),
      )
    )
  }
}

// No metered moment is busier than this one of the slice, going by the weight that counts.
pub spec fn is_busiest_moment(
  moment: Moment,
  slice: TimeSlice,
  slices: [TimeSlice],
  readings: [Reading],
  nodes: [Node],
  spans: [Span],
  shortest: Duration,
) -> Bool {
  slice.reading < readings.size and every other in slices {
    other.reading < readings.size and every then: Moment {
      if other.start <= then < other.end {
        not is_busier(
          readings[other.reading],
          rank(running_of(other.shares), counted_load(spans, nodes, shortest, then)),
          readings[slice.reading],
          rank(running_of(slice.shares), counted_load(spans, nodes, shortest, moment)),
        )
      }
    }
  }
}

// A slice is marked as the peak just when its moments are such, and either all are or none is.
pub spec fn are_marked_by_count(
  slices: [TimeSlice],
  readings: [Reading],
  nodes: [Node],
  spans: [Span],
  shortest: Duration,
) -> Bool {
  opaque

  every slice in slices {
    every moment: Moment {
      if slice.start <= moment < slice.end {
        slice.is_peak == is_busiest_moment(moment, slice, slices, readings, nodes, spans, shortest)
      }
    }
  }
}

// If nobody ran in a peak slice, the meter was slower wherever anyone did.
pub spec fn prefers_those_running(slices: [TimeSlice], readings: [Reading]) -> Bool {
  opaque

  (every slice in slices { slice.reading < readings.size }) and every slice in slices {
    if slice.is_peak and slice.shares.is_empty() {
      every other in slices {
        other.shares.is_empty() or is_faster(readings[slice.reading], readings[other.reading])
      }
    }
  }
}

pub spec fn marks_of(slices: [TimeSlice]) -> [Bool] { slices.map(slice => slice.is_peak) }

spec fn TimeSlice.micros(self) -> Int { @end.micros() - @start.micros() }

spec fn TimeSlice.peak_micros(self) -> Int {
  if @is_peak { @micros() } else { 0 }
}

// Each slice has the standing charge that's due to its length, and each one of the peak has the
// peak charge that's due to its length.
pub spec fn are_spread_evenly(slices: [TimeSlice], bill: Bill) -> Bool {
  metered_time = slices.sum(slice => slice.micros())
  peak_time = slices.sum(slice => slice.peak_micros())
  standing = bill.standing_charge * billion
  peak = bill.peak_charge * billion
  every slice in slices {
    is_due(slice.costs.standing.billionths, standing, slice.micros(), metered_time)
      and is_due(slice.costs.peak.billionths, peak, slice.peak_micros(), peak_time)
  }
}

spec fn can_slice(
  pieces: [Piece],
  loads: [i128],
  bill: Bill,
  nodes: [Node],
  machine: Machine?,
) -> Bool {
  (every piece in pieces { piece.start < piece.end and piece.usage > i128.min_value() })
    and (every piece in pieces {
      bill.readings.get(piece.reading) is some(reading) and reading.start < reading.end
    })
    and (every piece in pieces { can_share(piece.running, nodes) and piece.has_parts() })
    and loads.size == pieces.size
    and (every load in loads { load >= 0 })
    and if machine is some(given) {
      given.capacity > 0 and every piece in pieces { piece.fills(given, nodes) }
    }
}

// The standing charge accrues evenly over the metered time, and the peak charge over the peak's.
pub fn slices_of(
  pieces: [Piece],
  take loads: List<i128>,
  bill: Bill,
  nodes: [Node],
  machine: Machine?,
) -> List<TimeSlice> {
  proved require can_slice(pieces, loads, bill, nodes, machine)
  claim never panics
  claim marks_busiest(marks_of(result), pieces, bill.readings, old loads)
  claim has_peak_in_place(result, bill.readings) and are_spread_evenly(result, bill)
  claim result.size == pieces.size and every at, slice in result { is_made_from(slice, pieces[at]) }
  claim sliced(result, :usage) == pieces.sum(piece => piece.usage)
  claim pieces.is_empty() or sliced(result, :standing) == bill.standing_charge * billion
  claim pieces.is_empty() or sliced(result, :peak) == bill.peak_charge * billion
  claim are_shared_among(result, nodes.size)
  claim every slice in result { has_peak_shared_out(slice) }
  claim if machine is some(given) {
    every at, slice in result { bears_its_fill(slice, pieces[at], given) }
  }

  claim if machine is none {
    every slice in result { is_shared_out(slice.costs, slice.shares) }
  }

  claim every slice in result { can_share(running_of(slice.shares), nodes) }
  claim unsigned_sliced(result, :usage) == pieces.sum(piece => magnitude(piece.usage))
  claim unsigned_sliced(result, :standing) <= magnitude(bill.standing_charge) * billion
  claim unsigned_sliced(result, :peak) <= magnitude(bill.peak_charge) * billion
  claim every slice in result { follows_weights(slice.shares, nodes) }
  claim every slice in result { keep_to_weights(slice.shares, nodes) }

  // Neither the standing charge nor the way that a slice is shared depends on the loads.
  claim result.map(slice => slice.costs.standing.billionths)
    == spread_over(bill.standing_charge, lengths_of(pieces))
  claim every at, slice in result {
    (every charge: Charge { slice.costs.of(charge).billionths > i128.min_value() })
      and identical(
        slice.shares,
        shares_of(borne_in(pieces[at], slice.costs, machine), pieces[at].running, nodes),
      )
  }

  lengths = lengths_of(pieces)
  is_peak = find_peak(pieces, bill.readings, loads)
  peak_lengths = List.filled_by(pieces.size, at => if is_peak[at] { lengths[at] } else { 0 })
  standing = spread_over(bill.standing_charge, lengths)
  peak = spread_over(bill.peak_charge, peak_lengths)

  slices = List.filled_by(pieces.size, at => {
    piece = pieces[at]
    costs = from_billionths(piece.usage, standing[at], peak[at])
    TimeSlice {
      start: piece.start,
      end: piece.end,
      reading: piece.reading,
      is_peak: is_peak[at],
      costs,
      shares: shares_of(borne_in(piece, costs, machine), piece.running, nodes),
    }
  })

  prove every piece in pieces {
    if piece.running.is_empty() { outermost_weight(piece.running, nodes) == 0 }
  }

  prove marks_of(slices) == is_peak
  prove slices.map(slice => slice.micros()) == lengths
  prove slices.map(slice => slice.peak_micros()) == peak_lengths
  prove slices.sum(slice => slice.micros()) == lengths.sum()
  prove slices.sum(slice => slice.peak_micros()) == peak_lengths.sum()
  slices
}

fn lengths_of(pieces: [Piece]) -> List<i128> { pieces.map(piece => i128(piece.micros())) }

// Returns how much of a piece's costs falls on whoever is running in it.
fn borne_in(piece: Piece, costs: PreciseCosts, machine: Machine?) -> PreciseCosts {
  proved require piece.has_parts() and costs.usage.billionths == piece.usage
  proved require costs.standing.billionths > i128.min_value()
  proved require if machine is some(given) {
    0 <= piece.held <= given.capacity and given.capacity > 0
  }

  claim if machine is some(given) {
    result.usage.billionths == piece.usage - piece.idle
      and result.standing.billionths == costs.standing.billionths * piece.held / given.capacity
  }

  claim result.peak == costs.peak and (machine is not none or result == costs)
  claim every charge: Charge {
    whole = costs.of(charge).billionths
    min(whole, 0) <= result.of(charge).billionths <= max(whole, 0)
  }

  given = machine else return costs
  from_billionths(
    piece.usage - piece.idle,
    proportion(costs.standing.billionths, piece.held, given.capacity),
    costs.peak.billionths,
  )
}

// Returns the billionths of a charge that fall in each length of time.
fn spread_over(charge: Int, lengths: [i128]) -> List<i128> {
  proved require every length in lengths { 0 <= length <= 1 << 61 }
  claim result.size == lengths.size
  claim if lengths.any(length => length > 0) { result.sum() == charge * billion }
  claim result.sum(part => magnitude(part)) <= magnitude(charge) * billion
  claim every part in result { magnitude(part) <= magnitude(charge) * billion }
  claim every at, part in result { is_due(part, charge * billion, lengths[at], lengths.sum()) }

  proof sum_bounds(lengths, length => length, 0, 1 << 61)
  spread(to_billionths(charge), lengths)
}

fn shares_of(costs: PreciseCosts, running: [Running], nodes: [Node]) -> List<Share> {
  proved require can_share(running, nodes)
  proved require every charge: Charge { costs.of(charge).billionths > i128.min_value() }
  claim is_shared_out(costs, result) and is_for(result, running)
  claim every share in result { share.activity < nodes.size }
  claim follows_weights(result, nodes) and keep_to_weights(result, nodes)
  claim every charge: Charge {
    unsigned_shares(result, charge) <= magnitude(costs.of(charge).billionths)
  }

  claim if costs.peak.billionths == 0 {
    every share in result { share.costs.peak.billionths == 0 }
  }

  claim every charge: Charge {
    parts_of(result, charge) == divide(costs.of(charge).billionths, nest(running, nodes))
  }

  members = nest(running, nodes)
  usage = divide(costs.usage.billionths, members)
  standing = divide(costs.standing.billionths, members)
  peak = divide(costs.peak.billionths, members)
  shares = List.filled_by(running.size, at => Share {
    activity: running[at].activity,
    weight: running[at].weight,
    costs: from_billionths(usage[at], standing[at], peak[at]),
  })

  proof load_is_outermost(members, running, nodes)
  prove parts_of(shares, :usage) == usage
  prove parts_of(shares, :standing) == standing
  prove parts_of(shares, :peak) == peak
  prove every charge: Charge {
    is_divided(costs.of(charge).billionths, parts_of(shares, charge), running, nodes)
  } by {
    follows_paths(costs.of(charge).billionths, parts_of(shares, charge), members, running, nodes)
  }

  shares
}
