// Has each reading cut into pieces, and spreads its cost over them. That's done evenly, or by fill
// if there's a machine.

part lemmas/costing

import ./amounts { billion, magnitude, to_billionths }
import ./bill { Numbered, Reading }
import ./cutting { cut_reading, run_through }
import ./filling { spread_by_fill }
import ./machine { Machine, is_valid_machine }
import ./pieces { Piece, are_costed_by_draws, are_in_order, busy_time_in_pieces, covers }
import ./pot { proportion, same_sign_sum }
import ./terms/coverage { is_part_of }
import ./terms/nesting { can_share }
import ./timeline { Sweep, can_always_share, is_reduced, most_weight }
import ./tree { Node }
import ./weights { Change, combined_travel }

// Returns all the readings' pieces, in order.
pub fn pieces_of(
  readings: [Numbered],
  changes: [Change],
  nodes: [Node],
  machine: Machine?,
) -> List<Piece> {
  proved require every each in readings { each.reading.start < each.reading.end }
  proved require every i in 1..readings.size {
    readings[i - 1].reading.end <= readings[i].reading.start
  }

  proved require is_reduced(changes) and combined_travel(changes) <= most_weight
  proved require can_always_share(changes, nodes)
  proved require if machine is some(given) { is_valid_machine(given) }
  claim result.sum(piece => piece.usage) == readings.sum(each => each.reading.cost) * billion
  claim result.sum(piece => magnitude(piece.usage))
    == readings.sum(each => magnitude(each.reading.cost)) * billion
  claim result.size >= readings.size
  claim every piece in result {
    any each in readings {
      piece.is_cut_from(each, changes) and (machine is not none or piece.is_even(each.reading))
    }
  }

  claim every piece in result { piece.has_parts() and can_share(piece.running, nodes) }
  claim if machine is some(given) {
    (every piece in result { piece.fills(given, nodes) })
      and every each in readings { are_costed_by_draws(result, each.reading, given) }
  }

  claim are_in_order(result)
  claim every each in readings { covers(result, each.reading.start, each.reading.end) }

  var pieces = List<Piece>(), sweep = Sweep.new(changes)
  for at, each in readings {
    invariant pieces.sum(piece => piece.usage)
      == readings[..at].sum(done => done.reading.cost) * billion
    invariant every piece in pieces { at > 0 and piece.end <= readings[at - 1].reading.end }
    invariant if machine is some(given) {
      every done in readings[..at] { are_costed_by_draws(pieces, done.reading, given) }
    }

    more = pieces_in(each, edit sweep, nodes, machine)
    prove if machine is some(given) {
      every done in readings[..at + 1] { are_costed_by_draws(pieces + more, done.reading, given) }
    } by {
      if machine is some(given) {
        stay_costed_by_draws(pieces, more, readings[..at], each, given)
      }
    }

    pieces.append(more)
  }

  prove every piece in pieces { can_share(piece.running, nodes) } by {
    running_can_share(piece, changes, nodes)
  }

  pieces
}

// Returns one reading's pieces.
fn pieces_in(
  numbered: Numbered,
  edit sweep: Sweep,
  nodes: [Node],
  machine: Machine?,
) -> List<Piece> {
  proved require numbered.reading.start < numbered.reading.end
  proved require sweep.is_not_past(numbered.reading.start)
    and can_always_share(sweep.changes, nodes)
  proved require if machine is some(given) { is_valid_machine(given) }
  claim sweep.changes == old sweep.changes and sweep.is_not_past(numbered.reading.end)
  claim result.size > 0 and result.sum(piece => piece.usage) == numbered.reading.cost * billion
  claim result.sum(piece => magnitude(piece.usage)) == magnitude(numbered.reading.cost) * billion
  claim every piece in result {
    piece.is_cut_from(numbered, sweep.changes) and piece.has_parts()
  }

  claim are_in_order(result) and covers(result, numbered.reading.start, numbered.reading.end)
  claim every piece in result {
    if machine is some(given) { piece.fills(given, nodes) } else { piece.is_even(numbered.reading) }
  }

  claim if machine is some(given) { are_costed_by_draws(result, numbered.reading, given) }

  var pieces = cut_reading(numbered, edit sweep)
  if machine is some(given) {
    spread_by_fill(edit pieces, numbered.reading, nodes, given)
  } else {
    spread_evenly(edit pieces, numbered.reading)
  }

  pieces
}

// Subtracting one running total from the next means that the pieces add up to the reading's cost.
fn spread_evenly(edit pieces: [Piece], reading: Reading) {
  proved require run_through(pieces, reading.start, reading.end) and pieces.size > 0
  proved require every piece in pieces {
    reading.start <= piece.start < piece.end <= reading.end
      and piece.idle == 0
      and piece.unexplained == 0
  }

  claim every at, piece in pieces {
    piece.is_same_cut((old pieces)[at]) and piece.is_even(reading)
  }

  claim pieces.sum(piece => piece.usage) == reading.cost * billion
  claim pieces.sum(piece => magnitude(piece.usage)) == magnitude(reading.cost) * billion
  claim every piece in pieces {
    min(reading.cost * billion, 0) <= piece.usage <= max(reading.cost * billion, 0)
  }

  var so_far = i128(0)
  for at in 0..pieces.size {
    invariant every piece in pieces[..at] {
      is_part_of(reading, piece.start, piece.end, piece.usage)
        and min(reading.cost * billion, 0) <= piece.usage <= max(reading.cost * billion, 0)
    }

    invariant so_far == pieces[..at].sum(piece => piece.usage)
    invariant so_far
      == exactly_accrued(reading, if at == 0 { reading.start } else { pieces[at - 1].end })

    proof accrues_its_part(reading, pieces[at].start, pieces[at].end)
    next = accrued(reading, pieces[at].end)
    pieces[at].usage = next - so_far
    so_far = next
  }

  prove exactly_accrued(reading, reading.end) == reading.cost * billion
  proof same_sign_sum(pieces.map(piece => Int(piece.usage)), reading.cost * billion)
}

fn accrued(reading: Reading, until: Moment) -> i128 {
  proved require reading.start <= until <= reading.end and reading.start < reading.end
  claim result == exactly_accrued(reading, until)

  proportion(to_billionths(reading.cost), until.micros() - reading.start.micros(), reading.micros())
}

spec fn exactly_accrued(reading: Reading, until: Moment) -> Int {
  require reading.start < reading.end

  reading.cost * billion * (until.micros() - reading.start.micros()) / reading.micros()
}
