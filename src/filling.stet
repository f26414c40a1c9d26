// Divides one reading's cost between those who filled the machine and the idle share.
//
// A slice's fill is the weight running in it over the capacity. To keep to whole numbers, fills and
// busy times are multiplied by the capacity here.

part lemmas/filling

import ./amounts { billion, magnitude, to_billionths }
import ./bill { Reading }
import ./machine { Machine, is_valid_machine }
import ./pieces { Piece, are_costed_by_draws }
import ./pot { accrue, is_accrued, proportion, same_sign_sum }
import ./sharing { load_of }
import ./terms/draws { Usage, Uses, follows_draws, is_near, length_of, uses_of }
import ./terms/nesting { can_share }
import ./tree { Node }

const micros_in_hour = 3_600_000_000

// Some of a reading's time, and how much of the capacity was filled all through it.
data Occupancy { micros: Int, filled: Int }

// A cost in three parts: what those running bear, the resting cost of the capacity that nobody
// filled, and what's unexplained. The last two are idle.
data Split { borne: i128, spare: i128, unexplained: i128 }

spec fn Split.sum(self) -> Int { @borne + @spare + @unexplained }

// No part has the opposite sign to this amount.
spec fn Split.has_sign_of(self, amount: Int) -> Bool {
  if amount < 0 {
    max(@borne, max(@spare, @unexplained)) <= 0
  } else {
    min(@borne, min(@spare, @unexplained)) >= 0
  }
}

// Three numbers that are in the same proportions as those parts of a reading's use. They have no
// unit, and only say how to split its cost.
data Proportions { borne: i128, spare: i128, unexplained: i128 }

spec fn Proportions.whole(self) -> Int { @borne + @spare + @unexplained }

spec fn Proportions.can_split(self) -> Bool {
  min(@borne, min(@spare, @unexplained)) >= 0 and @whole() > 0
}

// The occupancies make up the reading, and none fills more than there is.
spec fn make_up(occupancies: [Occupancy], reading: Reading, machine: Machine) -> Bool {
  reading.start < reading.end
    and occupancies.sum(each => each.micros) == reading.end.micros() - reading.start.micros()
    and every each in occupancies { each.micros > 0 and 0 <= each.filled <= machine.capacity }
}

spec fn total_busy_time(occupancies: [Occupancy]) -> Int {
  occupancies.sum(each => each.micros * each.filled)
}

spec fn usage_of(occupancy: Occupancy, split: Split) -> Usage {
  Usage {
    micros: occupancy.micros,
    filled: occupancy.filled,
    borne: split.borne,
    idle: split.spare + split.unexplained,
  }
}

// Gives one reading's pieces their usage, by how full the machine was in each.
pub fn spread_by_fill(edit pieces: [Piece], reading: Reading, nodes: [Node], machine: Machine) {
  proved require is_valid_machine(machine) and reading.start < reading.end
  proved require pieces.sum(piece => piece.micros()) == reading.micros()
  proved require every piece in pieces {
    piece.start < piece.end and piece.is_in(reading) and can_share(piece.running, nodes)
  }

  claim every at, piece in pieces { piece.is_same_cut((old pieces)[at]) }
  claim pieces.sum(piece => piece.usage) == reading.cost * billion
  claim pieces.sum(piece => magnitude(piece.usage)) == magnitude(reading.cost) * billion
  claim every piece in pieces {
    min(reading.cost * billion, 0) <= piece.usage <= max(reading.cost * billion, 0)
      and piece.has_parts()
      and piece.fills(machine, nodes)
  }

  claim are_costed_by_draws(pieces, reading, machine)

  occupancies = pieces.map(piece => {
    filled = Int(min(load_of(piece.running, nodes), machine.capacity))
    Occupancy { micros: piece.micros(), filled }
  })

  splits = apportion(reading, occupancies, machine)
  for at, split in splits {
    edit piece = pieces[at]
    piece.filled = occupancies[at].filled
    piece.unexplained = split.unexplained
    piece.idle = split.spare + split.unexplained
    piece.usage = split.borne + piece.idle
  }

  prove pieces.sum(piece => piece.usage) == splits.sum(split => split.sum())
  proof same_sign_sum(pieces.map(piece => Int(piece.usage)), reading.cost * billion)
  proof are_apportioned(pieces, occupancies, splits, reading, machine)
}

// Returns each occupancy's part of the reading's cost, in billionths.
fn apportion(reading: Reading, occupancies: [Occupancy], machine: Machine) -> List<Split> {
  proved require is_valid_machine(machine) and make_up(occupancies, reading, machine)
  claim result.size == occupancies.size
    and result.sum(split => split.sum()) == reading.cost * billion
  claim every split in result {
    split.has_sign_of(reading.cost) and magnitude(split.sum()) <= magnitude(reading.cost) * billion
  }

  claim every at, split in result { occupancies[at].filled > 0 or split.borne == 0 }
  claim every at, split in result {
    follows_draws(usage_of(occupancies[at], split), reading, total_busy_time(occupancies), machine)
  }

  prove every each in occupancies { each.micros <= reading.micros() <= 1 << 60 }
  lengths = occupancies.map(each => i128(each.micros))
  busy = occupancies.map(each => i128(each.micros) * each.filled)
  free = occupancies.map(each => i128(each.micros) * (machine.capacity - each.filled))
  proof fill_the_reading(occupancies, machine.capacity)
  prove lengths.sum() == reading.micros() and busy.sum() >= 0 and free.sum() >= 0
  prove busy.sum() + free.sum() == reading.micros() * machine.capacity <= 1 << 90
  cost = split_cost(reading, busy.sum(), machine)

  // Those running bear resting cost by length times fill, just as they do working cost.
  borne = accrue(cost.borne, busy)
  spare = accrue(cost.spare, free)
  unexplained = accrue(cost.unexplained, lengths)
  splits = List.filled_by(occupancies.size, at => {
    Split { borne: borne[at], spare: spare[at], unexplained: unexplained[at] }
  })

  prove splits.sum(split => split.borne) == borne.sum()
  prove splits.sum(split => split.spare) == spare.sum()
  prove splits.sum(split => split.unexplained) == unexplained.sum()
  prove busy.sum() == total_busy_time(occupancies)
  prove every at, split in splits {
    follows_draws(usage_of(occupancies[at], split), reading, total_busy_time(occupancies), machine)
  } by {
    prove busy[at] <= busy.sum() and free[at] <= free.sum()
    occupancy_follows_draws(
      occupancies[at],
      split,
      cost,
      reading,
      total_busy_time(occupancies),
      machine,
    )
  }

  splits
}

// Rounding running totals, and not each part, means that a part which should be 0 gets no odd
// billionth. One would put a slice on the idle statement, or charge a slice in which nobody ran.
fn split_cost(reading: Reading, busy: i128, machine: Machine) -> Split {
  proved require is_valid_machine(machine) and reading.start < reading.end
  proved require 0 <= busy <= reading.micros() * machine.capacity
  claim result.sum() == reading.cost * billion and result.has_sign_of(reading.cost)
  claim if busy == 0 { result.borne == 0 }
  claim if busy == reading.micros() * machine.capacity { result.spare == 0 }
  claim is_split_of(result, reading, busy, machine)

  use = proportions_of(reading, busy, machine)
  whole = use.borne + use.spare + use.unexplained
  cost = to_billionths(reading.cost)
  borne = proportion(cost, use.borne, whole)
  explained = proportion(cost, use.borne + use.spare, whole)
  split = Split { borne, spare: explained - borne, unexplained: cost - explained }
  proof cost_follows_use(split, use, reading, busy, machine)
  split
}

fn proportions_of(reading: Reading, busy: i128, machine: Machine) -> Proportions {
  proved require is_valid_machine(machine) and reading.start < reading.end
  proved require 0 <= busy <= reading.micros() * machine.capacity
  claim result.can_split() and result.whole() <= 1 << 126
  claim if busy == 0 { result.borne == 0 }
  claim if busy == reading.micros() * machine.capacity { result.spare == 0 }
  claim is_like(
    result,
    uses_of(reading, busy, machine),
    busy,
    length_of(reading) * machine.capacity,
  )

  free = i128(reading.micros()) * machine.capacity - busy
  used = i128(reading.used) * micros_in_hour
  is_all_resting = used <= i128(machine.resting_draw) * reading.micros()
  if is_all_resting {
    return Proportions { borne: busy, spare: free, unexplained: 0 }
  }

  // What's free uses the resting draw, and what's filled uses the rest, up to the full draw. A
  // limit that's too large for an i128 is more than was used.
  spare = free * machine.resting_draw
  rest = used * machine.capacity - spare
  borne = if busy.checked_mul(machine.full_draw) is some(most) { min(rest, most) } else { rest }
  use = Proportions { borne, spare, unexplained: rest - borne }
  spec uses = uses_of(reading, busy, machine)
  spec room = length_of(reading) * machine.capacity
  proof rests_in_full(use, uses, machine.resting_draw, busy, room)
  use
}
