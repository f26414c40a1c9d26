// Says how a machine's draws and fill divide a reading's cost, step by step and in exact fractions.
// It shares no code with what works that out.

import ../amounts { billion }
import ../bill { Reading }
import ../machine { Machine }
import ../slices { TimeSlice, idle_of, running_of, shared }
import ../tree { Node }
import ./nesting { outermost_weight }

// The amount is less than `slack` from `over / under`.
pub spec fn is_near(amount: Int, over: Int, under: Int, slack: Int) -> Bool {
  -slack * under < amount * under - over < slack * under
}

pub spec fn length_of(reading: Reading) -> Int { reading.end.micros() - reading.start.micros() }

// The three parts of a reading's use, times the capacity and the microseconds in an hour.
pub spec data Uses { resting: Int, working: Int, unexplained: Int }

pub spec fn Uses.whole(self) -> Int { @resting + @working + @unexplained }

// `busy` is the reading's busy time in microseconds, times the capacity.
pub spec fn uses_of(reading: Reading, busy: Int, machine: Machine) -> Uses {
  if reading.used <= 0 { return Uses { resting: 1, working: 0, unexplained: 0 } }
  used = reading.used * 3_600_000_000 * machine.capacity
  resting = min(used, machine.resting_draw * length_of(reading) * machine.capacity)
  working = min(used - resting, (machine.full_draw - machine.resting_draw) * busy)
  Uses { resting, working, unexplained: used - resting - working }
}

// A slice's length, how much of the capacity was filled in it, and its two parts of the usage.
pub spec data Usage { micros: Int, filled: Int, borne: Int, idle: Int }

// Those running bear the fill's fraction of the slice's resting cost, and its working cost. The
// rest of its resting cost is idle, as is its unexplained cost. Each is right to a few billionths,
// and an empty machine bears nothing at all, and a full one leaves nothing idle that it explains.
pub spec fn follows_draws(usage: Usage, reading: Reading, busy: Int, machine: Machine) -> Bool {
  opaque

  uses = uses_of(reading, busy, machine)
  room = length_of(reading) * machine.capacity
  cost = reading.cost * billion
  borne = cost * usage.micros * usage.filled * (uses.resting * busy + uses.working * room)
  free = machine.capacity - usage.filled
  idle = cost * usage.micros * (uses.resting * free + uses.unexplained * machine.capacity)
  (if usage.filled == 0 {
    usage.borne == 0
  } else {
    is_near(usage.borne, borne, uses.whole() * room * busy, 2)
  })
    and (if free == 0 and uses.unexplained == 0 {
      usage.idle == 0
    } else {
      is_near(usage.idle, idle, uses.whole() * room, 4)
    })
}

// The slice's fill, times the capacity.
pub spec fn filled_in(slice: TimeSlice, nodes: [Node], machine: Machine) -> Int {
  min(outermost_weight(running_of(slice.shares), nodes), machine.capacity)
}

pub spec fn usage_in(slice: TimeSlice, nodes: [Node], machine: Machine) -> Usage {
  Usage {
    micros: slice.end.micros() - slice.start.micros(),
    filled: filled_in(slice, nodes, machine),
    borne: shared(slice.shares, :usage),
    idle: idle_of(slice, :usage),
  }
}

// The reading's busy time, times the capacity.
pub spec fn busy_time(
  slices: [TimeSlice],
  reading: Reading,
  nodes: [Node],
  machine: Machine,
) -> Int {
  slices.sum(slice => if reading.start <= slice.start < reading.end {
    (slice.end.micros() - slice.start.micros()) * filled_in(slice, nodes, machine)
  } else {
    0
  })
}

// Each of the reading's slices has the usage that the machine's draws give it.
pub spec fn has_usage_by_draws(
  slices: [TimeSlice],
  reading: Reading,
  nodes: [Node],
  machine: Machine,
) -> Bool {
  busy = busy_time(slices, reading, nodes, machine)
  every slice in slices {
    if reading.start <= slice.start < reading.end {
      follows_draws(usage_in(slice, nodes, machine), reading, busy, machine)
    }
  }
}

// Those running bear the fill's fraction of the standing charge, rounded toward zero.
pub spec fn has_standing_by_fill(slice: TimeSlice, nodes: [Node], machine: Machine) -> Bool {
  machine.capacity > 0
    and shared(slice.shares, :standing)
      == slice.costs.standing.billionths * filled_in(slice, nodes, machine) / machine.capacity
}
