// The pieces that the metered time is cut into. Each is given its usage, and then becomes a slice.

import ./amounts { billion }
import ./bill { Numbered, Reading }
import ./machine { Machine }
import ./terms/coverage { is_part_of }
import ./terms/draws { Usage, follows_draws }
import ./terms/nesting { outermost_weight }
import ./timeline { Running, is_running_at }
import ./tree { Node }
import ./weights { Change }

// A part of one reading, during which nobody's weight changes. Its costs are in billionths.
pub data Piece {
  start: Moment,
  end: Moment,
  reading: Size,
  running: List<Running>,
  usage: i128 = 0,
  // With a machine, these are how much of its capacity is filled, the usage that those running
  // don't bear, and how much of that is unexplained.
  filled: Int = 0,
  idle: i128 = 0,
  unexplained: i128 = 0,
}

pub fn Piece.micros(self) -> Int { @end.micros() - @start.micros() }

// The same activities are running, with the same weights, from the piece's start to its end.
pub spec fn Piece.is_steady(self, changes: [Change]) -> Bool {
  is_running_at(@running, changes, @start)
    and every change in changes { change.at <= @start or @end <= change.at }
}

pub spec fn Piece.is_cut_from(self, numbered: Numbered, changes: [Change]) -> Bool {
  @reading == numbered.position
    and min(numbered.reading.cost * billion, 0) <= @usage <= max(numbered.reading.cost * billion, 0)
    and numbered.reading.start <= @start < @end <= numbered.reading.end
    and @is_steady(changes)
}

pub spec fn Piece.is_same_cut(self, other: Piece) -> Bool {
  @start == other.start
    and @end == other.end
    and @reading == other.reading
    and identical(@running, other.running)
}

pub spec fn are_in_order(pieces: [Piece]) -> Bool {
  every j in 0..pieces.size {
    every i in 0..j { pieces[i].end <= pieces[j].start }
  }
}

// Each moment from `start` up to `end` is in some piece.
pub spec fn covers(pieces: [Piece], start: Moment, end: Moment) -> Bool {
  every moment: Moment {
    if start <= moment < end { pieces.any(piece => piece.start <= moment < piece.end) }
  }
}

// Its usage is its own time's part of the reading, and all falls on whoever is running.
pub spec fn Piece.is_even(self, reading: Reading) -> Bool {
  is_part_of(reading, @start, @end, @usage) and @idle == 0 and @unexplained == 0
}

// The idle usage is a part of the usage, and what's unexplained is a part of that.
pub spec fn Piece.has_parts(self) -> Bool {
  min(@usage, 0) <= @idle <= max(@usage, 0) and min(@idle, 0) <= @unexplained <= max(@idle, 0)
}

// The outermost weight fills it, up to the capacity. If that's none, all of its usage is idle.
pub spec fn Piece.fills(self, machine: Machine, nodes: [Node]) -> Bool {
  0 <= @filled == min(outermost_weight(@running, nodes), machine.capacity)
    and (@filled > 0 or @idle == @usage)
}

pub spec fn Piece.divided(self) -> Usage {
  Usage {
    micros: @end.micros() - @start.micros(),
    filled: @filled,
    borne: @usage - @idle,
    idle: @idle,
  }
}

pub spec fn Piece.is_in(self, reading: Reading) -> Bool { reading.start <= @start < reading.end }

// The reading's busy time, times the capacity.
pub spec fn busy_time_in_pieces(pieces: [Piece], reading: Reading) -> Int {
  pieces.sum(piece => if piece.is_in(reading) {
    (piece.end.micros() - piece.start.micros()) * piece.filled
  } else {
    0
  })
}

// The reading's pieces have the usage that the machine's draws give them.
pub spec fn are_costed_by_draws(pieces: [Piece], reading: Reading, machine: Machine) -> Bool {
  every piece in pieces {
    if piece.is_in(reading) {
      follows_draws(piece.divided(), reading, busy_time_in_pieces(pieces, reading), machine)
    }
  }
}
