// Cuts the metered time wherever a reading ends or a weight changes.

part lemmas/cutting

import ./amounts { billion, magnitude, to_billionths }
import ./bill { Numbered, Reading, Span }
import ./holding { Split, Stretch, apportion, total_busy_time, usage_of }
import ./machine { Machine, is_valid_machine }
import ./pot { proportion, same_sign_sum }
import ./sharing { load_of }
import ./terms/coverage { is_part_of }
import ./terms/draws { Usage, follows_draws }
import ./terms/nesting { can_share, outermost_weight }
import ./timeline {
  Change, Running, Sweep, follows, is_reduced, is_running_at, most_weight, swing, weight_after,
}
import ./tree { Node, is_sorted_by_path }

// A part of one reading, during which nobody's weight changes. Its costs are in billionths.
pub data Piece {
  start: Moment,
  end: Moment,
  reading: Size,
  usage: i128,
  running: List<Running>,
  // With a machine, these are how much of its capacity is held, the usage that those running don't
  // bear, and how much of that is unexplained.
  held: Int = 0,
  idle: i128 = 0,
  unexplained: i128 = 0,
}

pub fn Piece.micros(self) -> Int { @end.micros() - @start.micros() }

// The same activities are running, with the same weights, from the piece's start to its end.
pub spec fn Piece.is_steady(self, changes: [Change]) -> Bool {
  is_running_at(@running, changes, @start)
    and every change in changes { change.at <= @start or @end <= change.at }
}

pub spec fn Piece.is_cut_from(self, numbered: Numbered, changes: [Change]) -> Bool {
  @reading == numbered.position
    and min(numbered.reading.cost * billion, 0) <= @usage <= max(numbered.reading.cost * billion, 0)
    and numbered.reading.start <= @start < @end <= numbered.reading.end
    and @is_steady(changes)
}

// Its usage is its own time's part of the reading, and all falls on whoever is running.
pub spec fn Piece.is_even(self, reading: Reading) -> Bool {
  is_part_of(reading, @start, @end, @usage) and @idle == 0 and @unexplained == 0
}

// The idle usage is a part of the usage, and what's unexplained is a part of that.
pub spec fn Piece.has_parts(self) -> Bool {
  min(@usage, 0) <= @idle <= max(@usage, 0) and min(@idle, 0) <= @unexplained <= max(@idle, 0)
}

// It holds the outermost weight, up to the capacity. If that's none, all of its usage is idle.
pub spec fn Piece.fills(self, machine: Machine, nodes: [Node]) -> Bool {
  0 <= @held == min(outermost_weight(@running, nodes), machine.capacity)
    and (@held > 0 or @idle == @usage)
}

pub spec fn Piece.divided(self) -> Usage {
  Usage { micros: @end.micros() - @start.micros(), held: @held, borne: @usage - @idle, idle: @idle }
}

pub spec fn Piece.is_in(self, reading: Reading) -> Bool { reading.start <= @start < reading.end }

// The reading's busy time, times the capacity.
pub spec fn busy_time_in_pieces(pieces: [Piece], reading: Reading) -> Int {
  pieces.sum(piece => if piece.is_in(reading) {
    (piece.end.micros() - piece.start.micros()) * piece.held
  } else {
    0
  })
}

// The reading's pieces have the usage that the machine's draws give them.
pub spec fn are_costed_by_draws(pieces: [Piece], reading: Reading, machine: Machine) -> Bool {
  every piece in pieces {
    if piece.is_in(reading) {
      follows_draws(piece.divided(), reading, busy_time_in_pieces(pieces, reading), machine)
    }
  }
}

// Whoever these changes leave running, at any moment, can share a piece.
pub spec fn can_always_share(changes: [Change], nodes: [Node]) -> Bool {
  is_sorted_by_path(nodes)
    and (every change in changes { change.activity < nodes.size })
    and every activity: Size {
      every moment: Moment { weight_after(changes, activity, moment) >= 0 }
    }
}

pub spec fn are_in_order(pieces: [Piece]) -> Bool {
  every j in 0..pieces.size {
    every i in 0..j { pieces[i].end <= pieces[j].start }
  }
}

// Each moment from `start` up to `end` is in some piece.
pub spec fn covers(pieces: [Piece], start: Moment, end: Moment) -> Bool {
  every moment: Moment {
    if start <= moment < end { pieces.any(piece => piece.start <= moment < piece.end) }
  }
}

// Returns the pieces in order.
pub fn cut(
  readings: [Numbered],
  changes: [Change],
  nodes: [Node],
  machine: Machine?,
) -> List<Piece> {
  proved require every each in readings { each.reading.start < each.reading.end }
  proved require every i in 1..readings.size {
    readings[i - 1].reading.end <= readings[i].reading.start
  }

  proved require is_reduced(changes) and swing(changes) <= most_weight
  proved require can_always_share(changes, nodes)
  proved require if machine is some(given) { is_valid_machine(given) }
  claim result.sum(piece => piece.usage) == readings.sum(each => each.reading.cost) * billion
  claim result.sum(piece => magnitude(piece.usage))
    == readings.sum(each => magnitude(each.reading.cost)) * billion
  claim result.size >= readings.size
  claim every piece in result {
    any each in readings {
      piece.is_cut_from(each, changes) and (machine is not none or piece.is_even(each.reading))
    }
  }

  claim every piece in result { piece.has_parts() }
  claim if machine is some(given) {
    (every piece in result { piece.fills(given, nodes) })
      and every each in readings { are_costed_by_draws(result, each.reading, given) }
  }

  claim are_in_order(result)
  claim every each in readings { covers(result, each.reading.start, each.reading.end) }

  var pieces = List<Piece>(), sweep = Sweep.new(changes)
  for at, each in readings {
    invariant pieces.sum(piece => piece.usage)
      == readings[..at].sum(done => done.reading.cost) * billion
    invariant every piece in pieces { at > 0 and piece.end <= readings[at - 1].reading.end }
    invariant if machine is some(given) {
      every done in readings[..at] { are_costed_by_draws(pieces, done.reading, given) }
    }

    more = pieces_of(each, edit sweep, nodes, machine)
    prove if machine is some(given) {
      every done in readings[..at + 1] { are_costed_by_draws(pieces + more, done.reading, given) }
    } by {
      if machine is some(given) {
        stay_costed_by_draws(pieces, more, readings[..at], each, given)
      }
    }

    pieces.append(more)
  }

  pieces
}

// Returns one reading's pieces. Without a machine, its cost is spread evenly over them.
fn pieces_of(
  numbered: Numbered,
  edit sweep: Sweep,
  nodes: [Node],
  machine: Machine?,
) -> List<Piece> {
  proved require numbered.reading.start < numbered.reading.end
  proved require sweep.is_not_past(numbered.reading.start)
    and can_always_share(sweep.changes, nodes)
  proved require if machine is some(given) { is_valid_machine(given) }
  claim sweep.changes == old sweep.changes and sweep.is_not_past(numbered.reading.end)
  claim result.size > 0 and result.sum(piece => piece.usage) == numbered.reading.cost * billion
  claim result.sum(piece => magnitude(piece.usage)) == magnitude(numbered.reading.cost) * billion
  claim every piece in result {
    piece.is_cut_from(numbered, sweep.changes) and piece.has_parts()
  }

  claim are_in_order(result) and covers(result, numbered.reading.start, numbered.reading.end)
  claim every piece in result {
    if machine is some(given) { piece.fills(given, nodes) } else { piece.is_even(numbered.reading) }
  }

  claim if machine is some(given) { are_costed_by_draws(result, numbered.reading, given) }

  even = cut_reading(numbered, edit sweep)
  given = machine else return even
  by_fill(even, numbered.reading, nodes, given)
}

spec fn Piece.is_same_cut(self, other: Piece) -> Bool {
  @start == other.start
    and @end == other.end
    and @reading == other.reading
    and identical(@running, other.running)
}

// Returns one reading's pieces with its cost laid out by how full the machine was, and not evenly.
fn by_fill(pieces: [Piece], reading: Reading, nodes: [Node], machine: Machine) -> List<Piece> {
  proved require is_valid_machine(machine) and reading.start < reading.end
  proved require pieces.sum(piece => piece.micros()) == reading.micros()
  proved require every piece in pieces {
    piece.start < piece.end and piece.is_in(reading) and can_share(piece.running, nodes)
  }

  claim result.size == pieces.size and every at, piece in result { piece.is_same_cut(pieces[at]) }
  claim result.sum(piece => piece.usage) == reading.cost * billion
  claim result.sum(piece => magnitude(piece.usage)) == magnitude(reading.cost) * billion
  claim every piece in result {
    min(reading.cost * billion, 0) <= piece.usage <= max(reading.cost * billion, 0)
      and piece.has_parts()
      and piece.fills(machine, nodes)
  }

  claim are_costed_by_draws(result, reading, machine)

  stretches = pieces.map(piece => {
    held = Int(min(load_of(piece.running, nodes), machine.capacity))
    Stretch { micros: piece.micros(), held }
  })

  splits = apportion(reading, stretches, machine)
  filled = List.filled_by(pieces.size, at => {
    split = splits[at]
    idle = split.spare + split.unexplained
    held = stretches[at].held
    Piece { ..pieces[at], usage: split.borne + idle, held, idle, unexplained: split.unexplained }
  })

  prove filled.sum(piece => piece.usage) == splits.sum(split => split.sum())
  proof same_sign_sum(filled.map(piece => Int(piece.usage)), reading.cost * billion)
  proof are_apportioned(filled, stretches, splits, reading, machine)
  filled
}

fn cut_reading(numbered: Numbered, edit sweep: Sweep) -> List<Piece> {
  proved require numbered.reading.start < numbered.reading.end
  proved require sweep.is_not_past(numbered.reading.start)
  claim sweep.changes == old sweep.changes and sweep.is_not_past(numbered.reading.end)
  claim result.size > 0 and result.sum(piece => piece.usage) == numbered.reading.cost * billion
  claim result.sum(piece => magnitude(piece.usage)) == magnitude(numbered.reading.cost) * billion
  claim every piece in result { piece.is_cut_from(numbered, sweep.changes) }
  claim every piece in result { piece.is_even(numbered.reading) }
  claim result.sum(piece => piece.micros()) == numbered.reading.micros()
  claim are_in_order(result) and covers(result, numbered.reading.start, numbered.reading.end)

  reading = numbered.reading
  var pieces = List<Piece>(), start = reading.start
  while start < reading.end {
    invariant reading.start <= start <= reading.end and (start == reading.start or pieces.size > 0)
    invariant pieces.sum(piece => piece.usage) == exactly_accrued(reading, start)
    invariant pieces.sum(piece => piece.micros()) == start.micros() - reading.start.micros()
    invariant are_in_order(pieces) and covers(pieces, reading.start, start)
    invariant every piece in pieces { piece.end <= start }
    invariant pieces.sum(piece => magnitude(piece.usage))
      == if reading.cost < 0 {
        -pieces.sum(piece => piece.usage)
      } else {
        pieces.sum(piece => piece.usage)
      }

    decreases reading.end.micros() - start.micros()

    running = sweep.advance_to(start)
    end = if sweep.next_change() is some(next) { min(next, reading.end) } else { reading.end }
    usage = usage_between(reading, start, end)
    pieces.push(Piece { start, end, reading: numbered.position, usage, running })
    start = end
  }

  pieces
}

// A reading's cost is taken to be spread evenly over its time. Subtracting one running total from
// the next means that its pieces add up to it.
fn usage_between(reading: Reading, start: Moment, end: Moment) -> i128 {
  proved require reading.start <= start < end <= reading.end
  claim result == exactly_accrued(reading, end) - exactly_accrued(reading, start)
  claim is_part_of(reading, start, end, result)
  claim min(reading.cost * billion, 0) <= result <= max(reading.cost * billion, 0)

  accrued(reading, end) - accrued(reading, start)
}

fn accrued(reading: Reading, until: Moment) -> i128 {
  proved require reading.start <= until <= reading.end and reading.start < reading.end
  claim result == exactly_accrued(reading, until)

  proportion(to_billionths(reading.cost), until.micros() - reading.start.micros(), reading.micros())
}

spec fn exactly_accrued(reading: Reading, until: Moment) -> Int {
  require reading.start < reading.end

  reading.cost * billion * (until.micros() - reading.start.micros()) / reading.micros()
}
