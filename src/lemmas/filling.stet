part of filling

// At every moment, the capacity is either filled or free.
proof fn fill_the_reading(occupancies: [Occupancy], capacity: Int) {
  claim occupancies.sum(each => each.micros * each.filled)
      + occupancies.sum(each => each.micros * (capacity - each.filled))
    == occupancies.sum(each => each.micros) * capacity
}

// The proportions are those of the uses, once the resting use is divided by the fill.
spec fn is_like(use: Proportions, uses: Uses, busy: Int, room: Int) -> Bool {
  uses.whole() > 0
    and use.borne * (uses.whole() * room)
      == (uses.resting * busy + uses.working * room) * use.whole()
    and use.spare * (uses.whole() * room) == uses.resting * (room - busy) * use.whole()
    and use.unexplained * uses.whole() == uses.unexplained * use.whole()
}

// Once the use is more than the resting draw, the proportions are just the uses, grouped another
// way.
proof fn rests_in_full(use: Proportions, uses: Uses, draw: Int, busy: Int, room: Int) {
  require uses.resting == draw * room, uses.whole() == use.whole(), use.whole() > 0
  require use.borne == draw * busy + uses.working, use.spare == draw * (room - busy)
  claim is_like(use, uses, busy, room)
}

// Each part of the reading's cost is less than a billionth from its exact value.
spec fn is_split_of(split: Split, reading: Reading, busy: Int, machine: Machine) -> Bool {
  uses = uses_of(reading, busy, machine)
  room = length_of(reading) * machine.capacity
  cost = reading.cost * billion
  uses.whole() > 0
    and is_near(
      split.borne,
      cost * (uses.resting * busy + uses.working * room),
      uses.whole() * room,
      1,
    )
    and is_near(split.spare, cost * uses.resting * (room - busy), uses.whole() * room, 1)
    and is_near(split.unexplained, cost * uses.unexplained, uses.whole(), 1)
}

proof fn cost_follows_use(
  split: Split,
  use: Proportions,
  reading: Reading,
  busy: Int,
  machine: Machine,
) {
  require reading.start < reading.end, machine.capacity > 0, use.can_split()
  require is_like(use, uses_of(reading, busy, machine), busy, length_of(reading) * machine.capacity)
  require split.sum() == reading.cost * billion
  require split.borne == reading.cost * billion * use.borne / use.whole()
  require split.borne + split.spare
    == reading.cost * billion * (use.borne + use.spare) / use.whole()
  claim is_split_of(split, reading, busy, machine)

  spec uses = uses_of(reading, busy, machine)
  spec room = length_of(reading) * machine.capacity
  spec cost = reading.cost * billion

  // Each part is the difference between two running totals that were rounded the same way.
  prove is_near(split.borne, cost * use.borne, use.whole(), 1)
    and is_near(split.spare, cost * use.spare, use.whole(), 1)
    and is_near(split.unexplained, cost * use.unexplained, use.whole(), 1)
  same_fraction(
    split.borne,
    cost,
    use.borne,
    use.whole(),
    uses.resting * busy + uses.working * room,
    uses.whole() * room,
    1,
  )
  same_fraction(
    split.spare,
    cost,
    use.spare,
    use.whole(),
    uses.resting * (room - busy),
    uses.whole() * room,
    1,
  )
}

// What's near `a / b` of the cost is as near `c / d` of it, if those are equal.
proof fn same_fraction(amount: Int, cost: Int, a: Int, b: Int, c: Int, d: Int, slack: Int) {
  require b > 0, d > 0, a * d == c * b, is_near(amount, cost * a, b, slack)
  claim is_near(amount, cost * c, d, slack)
}

// Rounding a second time adds less than one more billionth.
proof fn rounded_twice(part: Int, amount: Int, over: Int, under: Int, weight: Int, whole: Int) {
  require under > 0, 0 <= weight <= whole, whole > 0
  require is_near(amount, over, under, 1), is_accrued(part, amount, weight, whole)
  claim is_near(part, over * weight, under * whole, 2)
}

// Spreading the three parts over the occupancies gives each what the draws say that it should have.
proof fn occupancy_follows_draws(
  occupancy: Occupancy,
  part: Split,
  split: Split,
  reading: Reading,
  busy: Int,
  machine: Machine,
) {
  spec length = length_of(reading)
  spec room = length * machine.capacity
  spec free = machine.capacity - occupancy.filled

  require machine.capacity > 0,
    0 < occupancy.micros <= length,
    0 <= occupancy.filled <= machine.capacity
  require occupancy.micros * occupancy.filled <= busy, occupancy.micros * free <= room - busy
  require is_split_of(split, reading, busy, machine)
  require is_accrued(part.borne, split.borne, occupancy.micros * occupancy.filled, busy)
  require is_accrued(part.spare, split.spare, occupancy.micros * free, room - busy)
  require is_accrued(part.unexplained, split.unexplained, occupancy.micros, length)

  claim follows_draws(usage_of(occupancy, part), reading, busy, machine)

  spec uses = uses_of(reading, busy, machine)
  spec cost = reading.cost * billion
  spec under = uses.whole() * room
  if occupancy.filled > 0 {
    rounded_twice(
      part.borne,
      split.borne,
      cost * (uses.resting * busy + uses.working * room),
      under,
      occupancy.micros * occupancy.filled,
      busy,
    )
  }

  if free > 0 {
    rounded_twice(
      part.spare,
      split.spare,
      cost * uses.resting * (room - busy),
      under,
      occupancy.micros * free,
      room - busy,
    )
  }

  prove is_near(part.spare, cost * occupancy.micros * uses.resting * free, under, 2)
  rounded_twice(
    part.unexplained,
    split.unexplained,
    cost * uses.unexplained,
    uses.whole(),
    occupancy.micros,
    length,
  )
  same_fraction(
    part.unexplained,
    cost,
    uses.unexplained * occupancy.micros,
    uses.whole() * length,
    occupancy.micros * uses.unexplained * machine.capacity,
    under,
    2,
  )
  prove if uses.unexplained == 0 { split.unexplained == 0 }
}

// What's true of the occupancies is true of the pieces that were made from them.
proof fn are_apportioned(
  pieces: [Piece],
  occupancies: [Occupancy],
  splits: [Split],
  reading: Reading,
  machine: Machine,
) {
  require occupancies.size == pieces.size, splits.size == pieces.size
  require every at, piece in pieces {
    piece.is_in(reading) and piece.divided() == usage_of(occupancies[at], splits[at])
  }

  require every at, split in splits {
    follows_draws(usage_of(occupancies[at], split), reading, total_busy_time(occupancies), machine)
  }

  claim are_costed_by_draws(pieces, reading, machine)

  prove pieces.map(piece => if piece.is_in(reading) {
    (piece.end.micros() - piece.start.micros()) * piece.filled
  } else {
    0
  }) == occupancies.map(each => each.micros * each.filled)
}
