// Says how a machine's draws divide a reading's cost, step by step and in exact fractions. It's
// only for claims, and shares no code with what works that out.

import ./amounts { billion }
import ./bill { Reading }
import ./machine { Machine }

// The amount is less than `slack` from `over / under`.
pub spec fn is_near(amount: Int, over: Int, under: Int, slack: Int) -> Bool {
  -slack * under < amount * under - over < slack * under
}

pub spec fn length_of(reading: Reading) -> Int { reading.end.micros() - reading.start.micros() }

// The three parts of a reading's use, times the capacity and the microseconds in an hour.
pub spec data Uses { resting: Int, working: Int, unexplained: Int }

pub spec fn Uses.whole(self) -> Int { @resting + @working + @unexplained }

// `busy` is the reading's busy time in microseconds, times the capacity.
pub spec fn uses_of(reading: Reading, busy: Int, machine: Machine) -> Uses {
  if reading.used <= 0 { return Uses { resting: 1, working: 0, unexplained: 0 } }
  used = reading.used * 3_600_000_000 * machine.capacity
  resting = min(used, machine.resting_draw * length_of(reading) * machine.capacity)
  working = min(used - resting, (machine.full_draw - machine.resting_draw) * busy)
  Uses { resting, working, unexplained: used - resting - working }
}

// A slice's length, how much of the capacity was held in it, and its two parts of the usage.
pub spec data Usage { micros: Int, held: Int, borne: Int, idle: Int }

// Those running bear the fill's fraction of the slice's resting cost, and its working cost. The
// rest of its resting cost is idle, as is its unexplained cost. Each is right to a few billionths,
// and an empty machine bears nothing at all, and a full one leaves nothing idle that it explains.
pub spec fn follows_draws(usage: Usage, reading: Reading, busy: Int, machine: Machine) -> Bool {
  opaque

  uses = uses_of(reading, busy, machine)
  room = length_of(reading) * machine.capacity
  cost = reading.cost * billion
  borne = cost * usage.micros * usage.held * (uses.resting * busy + uses.working * room)
  free = machine.capacity - usage.held
  idle = cost * usage.micros * (uses.resting * free + uses.unexplained * machine.capacity)
  (if usage.held == 0 {
    usage.borne == 0
  } else {
    is_near(usage.borne, borne, uses.whole() * room * busy, 2)
  })
    and (if free == 0 and uses.unexplained == 0 {
      usage.idle == 0
    } else {
      is_near(usage.idle, idle, uses.whole() * room, 4)
    })
}
