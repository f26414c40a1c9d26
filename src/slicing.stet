// Puts all three charges on the pieces of time, and divides each among those who were running.

part lemmas/slicing

import ./amounts {
  Charge, PreciseCosts, billion, from_billionths, magnitude, most_cost, to_billionths,
}
import ./bill { Bill, Reading, Span, are_valid_spans, has_valid_charges }
import ./machine { Machine }
import ./peak { find_peak }
import ./pieces { Piece, are_costed_by_draws, are_in_order, busy_time_in_pieces, covers }
import ./pot { is_due, proportion, spread }
import ./sharing { divide, follows_paths, load_is_outermost, nest }
import ./slices { Share, TimeSlice, can_add_shares, parts_of, running_of, shared, unsigned_shares }
import ./terms/busiest {
  are_busiest_marked, are_loads, are_marked_by_count, has_peak_in_place, marks_busiest, marks_of,
  prefers_those_running,
}
import ./terms/coverage {
  are_inside_readings, are_spread_evenly, cover_once, micros_of, peak_micros_of,
}
import ./terms/draws { busy_time, has_standing_by_fill, has_usage_by_draws }
import ./terms/figures { are_alike_in, sliced, unsigned_sliced }
import ./terms/nesting { can_share, is_divided, is_outermost, outermost_weight }
import ./terms/shares {
  are_shared_among, follows_weights, has_all_those_running, has_no_offsets, has_only_those_running,
  has_peak_shared_out, is_shared_out, keep_to_weights,
}
import ./timeline { Running, follows }
import ./totals { Activity }
import ./tree { Node, is_tree_for }
import ./weights { Change, own_weight_after }

pub spec fn is_for(shares: [Share], running: [Running]) -> Bool {
  identical(running_of(shares), running)
}

pub spec fn is_made_from(slice: TimeSlice, piece: Piece) -> Bool {
  slice.start == piece.start
    and slice.end == piece.end
    and slice.reading == piece.reading
    and slice.costs.usage.billionths == piece.usage
    and is_for(slice.shares, piece.running)
}

// Those running bear the usage that isn't idle, and the fill's fraction of the standing charge.
pub spec fn bears_its_fill(slice: TimeSlice, piece: Piece, machine: Machine) -> Bool {
  machine.capacity > 0
    and shared(slice.shares, :usage) == piece.usage - piece.idle
    and shared(slice.shares, :standing)
      == slice.costs.standing.billionths * piece.filled / machine.capacity
}

spec fn can_slice(
  pieces: [Piece],
  loads: [i128],
  bill: Bill,
  nodes: [Node],
  machine: Machine?,
) -> Bool {
  (every piece in pieces { piece.start < piece.end and piece.usage > i128.min_value() })
    and (every piece in pieces {
      bill.readings.get(piece.reading) is some(reading) and reading.start < reading.end
    })
    and (every piece in pieces { can_share(piece.running, nodes) and piece.has_parts() })
    and loads.size == pieces.size
    and (every load in loads { load >= 0 })
    and if machine is some(given) {
      given.capacity > 0 and every piece in pieces { piece.fills(given, nodes) }
    }
}

// The standing charge accrues evenly over the metered time, and the peak charge over the peak's.
pub fn slices_of(
  pieces: [Piece],
  take loads: List<i128>,
  bill: Bill,
  nodes: [Node],
  machine: Machine?,
) -> List<TimeSlice> {
  proved require can_slice(pieces, loads, bill, nodes, machine)
  claim never panics
  claim marks_busiest(marks_of(result), pieces, bill.readings, old loads)
  claim has_peak_in_place(result, bill.readings) and are_spread_evenly(result, bill)
  claim result.size == pieces.size and every at, slice in result { is_made_from(slice, pieces[at]) }
  claim sliced(result, :usage) == pieces.sum(piece => piece.usage)
  claim pieces.is_empty() or sliced(result, :standing) == bill.standing_charge * billion
  claim pieces.is_empty() or sliced(result, :peak) == bill.peak_charge * billion
  claim are_shared_among(result, nodes.size)
  claim every slice in result { has_peak_shared_out(slice) }
  claim if machine is some(given) {
    every at, slice in result { bears_its_fill(slice, pieces[at], given) }
  }

  claim if machine is none {
    every slice in result { is_shared_out(slice.costs, slice.shares) }
  }

  claim every slice in result { can_share(running_of(slice.shares), nodes) }
  claim unsigned_sliced(result, :usage) == pieces.sum(piece => magnitude(piece.usage))
  claim unsigned_sliced(result, :standing) <= magnitude(bill.standing_charge) * billion
  claim unsigned_sliced(result, :peak) <= magnitude(bill.peak_charge) * billion
  claim if pieces.sum(piece => magnitude(piece.usage)) <= most_cost and has_valid_charges(bill) {
    every charge: Charge { unsigned_sliced(result, charge) <= most_cost }
  }

  claim every slice in result { follows_weights(slice.shares, nodes) }
  claim every slice in result { keep_to_weights(slice.shares, nodes) }

  // Neither the standing charge nor the way that a slice is shared depends on the loads.
  claim result.map(slice => slice.costs.standing.billionths)
    == spread_over(bill.standing_charge, lengths_of(pieces))
  claim every at, slice in result {
    (every charge: Charge { slice.costs.of(charge).billionths > i128.min_value() })
      and identical(
        slice.shares,
        shares_of(borne_in(pieces[at], slice.costs, machine), pieces[at].running, nodes),
      )
  }

  lengths = lengths_of(pieces)
  is_peak = find_peak(pieces, bill.readings, loads)
  peak_lengths = List.filled_by(pieces.size, at => if is_peak[at] { lengths[at] } else { 0 })
  standing = spread_over(bill.standing_charge, lengths)
  peak = spread_over(bill.peak_charge, peak_lengths)

  slices = List.filled_by(pieces.size, at => {
    piece = pieces[at]
    costs = from_billionths(piece.usage, standing[at], peak[at])
    TimeSlice {
      start: piece.start,
      end: piece.end,
      reading: piece.reading,
      is_peak: is_peak[at],
      costs,
      shares: shares_of(borne_in(piece, costs, machine), piece.running, nodes),
    }
  })

  prove marks_of(slices) == is_peak
  prove slices.map(slice => micros_of(slice)) == lengths
  prove slices.map(slice => peak_micros_of(slice)) == peak_lengths
  prove slices.sum(slice => micros_of(slice)) == lengths.sum()
  prove slices.sum(slice => peak_micros_of(slice)) == peak_lengths.sum()
  slices
}

fn lengths_of(pieces: [Piece]) -> List<i128> { pieces.map(piece => i128(piece.micros())) }

// Returns how much of a piece's costs falls on whoever is running in it.
fn borne_in(piece: Piece, costs: PreciseCosts, machine: Machine?) -> PreciseCosts {
  proved require piece.has_parts() and costs.usage.billionths == piece.usage
  proved require costs.standing.billionths > i128.min_value()
  proved require if machine is some(given) {
    0 <= piece.filled <= given.capacity and given.capacity > 0
  }

  claim if machine is some(given) {
    result.usage.billionths == piece.usage - piece.idle
      and result.standing.billionths == costs.standing.billionths * piece.filled / given.capacity
  }

  claim result.peak == costs.peak and (machine is not none or result == costs)
  claim every charge: Charge {
    whole = costs.of(charge).billionths
    min(whole, 0) <= result.of(charge).billionths <= max(whole, 0)
  }

  given = machine else return costs
  from_billionths(
    piece.usage - piece.idle,
    proportion(costs.standing.billionths, piece.filled, given.capacity),
    costs.peak.billionths,
  )
}

// Returns the billionths of a charge that fall in each length of time.
fn spread_over(charge: Int, lengths: [i128]) -> List<i128> {
  proved require every length in lengths { 0 <= length <= 1 << 61 }
  claim result.size == lengths.size
  claim if lengths.any(length => length > 0) { result.sum() == charge * billion }
  claim result.sum(part => magnitude(part)) <= magnitude(charge) * billion
  claim every part in result { magnitude(part) <= magnitude(charge) * billion }
  claim every at, part in result { is_due(part, charge * billion, lengths[at], lengths.sum()) }

  proof sum_bounds(lengths, length => length, 0, 1 << 61)
  spread(to_billionths(charge), lengths)
}

fn shares_of(costs: PreciseCosts, running: [Running], nodes: [Node]) -> List<Share> {
  proved require can_share(running, nodes)
  proved require every charge: Charge { costs.of(charge).billionths > i128.min_value() }
  claim is_shared_out(costs, result) and is_for(result, running)
  claim every share in result { share.activity < nodes.size }
  claim follows_weights(result, nodes) and keep_to_weights(result, nodes)
  claim every charge: Charge {
    unsigned_shares(result, charge) <= magnitude(costs.of(charge).billionths)
  }

  claim if costs.peak.billionths == 0 {
    every share in result { share.costs.peak.billionths == 0 }
  }

  claim every charge: Charge {
    parts_of(result, charge) == divide(costs.of(charge).billionths, nest(running, nodes))
  }

  members = nest(running, nodes)
  usage = divide(costs.usage.billionths, members)
  standing = divide(costs.standing.billionths, members)
  peak = divide(costs.peak.billionths, members)
  shares = List.filled_by(running.size, at => Share {
    activity: running[at].activity,
    weight: running[at].weight,
    costs: from_billionths(usage[at], standing[at], peak[at]),
  })

  proof load_is_outermost(members, running, nodes)
  prove parts_of(shares, :usage) == usage
  prove parts_of(shares, :standing) == standing
  prove parts_of(shares, :peak) == peak
  prove every charge: Charge {
    is_divided(costs.of(charge).billionths, parts_of(shares, charge), running, nodes)
  } by {
    follows_paths(costs.of(charge).billionths, parts_of(shares, charge), members, running, nodes)
  }

  shares
}
