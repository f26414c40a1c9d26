// Generated bills and spans, on so few names and seconds that they often overlap, nest and tie.

import usageshare { Bill, Machine, Reading, Span }
import ../src/helpers { path, second }

const owners: List<Text> = ["a", "a/x", "a/x/k", "a/y", "ab", "b", "b/x", "c/z/k"]

type Upto<n> = Int where 0 <= it <= n

pub data DrawnReading { gap: Upto<1>, extra_length: Upto<4>, used: Upto<4>, cost: i16 }
pub data DrawnSpan { owner: Upto<7>, start: Upto<12>, length: Upto<14>, weight: Upto<4> }
pub data DrawnMachine { extra_capacity: Upto<7>, resting: Upto<6>, working: Upto<12> }

pub data World {
  first_reading: DrawnReading,
  later_readings: List<DrawnReading>,
  drawn_spans: List<DrawnSpan>,
  standing_charge: i16,
  peak_charge: i16,
  drawn_machine: DrawnMachine,
  extra_shortest: Upto<9>,
} where later_readings.size <= 3 and drawn_spans.size <= 10

// The readings come latest first, so that they have to be sorted.
pub fn World.bill(self) -> Bill {
  var readings = List<Reading>(), end = 0
  for drawn in [@first_reading] + @later_readings {
    start = end + drawn.gap
    end = start + 1 + drawn.extra_length
    readings.push(Reading {
      start: second(start),
      end: second(end),
      used: drawn.used,
      cost: drawn.cost,
    })
  }

  Bill {
    readings: readings.reversed(),
    standing_charge: @standing_charge,
    peak_charge: @peak_charge,
  }
}

pub fn World.spans(self) -> List<Span> {
  @drawn_spans.map(drawn => Span {
    owner: path(owners[drawn.owner]),
    start: second(drawn.start),
    end: second(drawn.start + drawn.length),
    weight: drawn.weight,
  })
}

// The same times, on so few owners and weights that spans often carry on from each other.
pub fn World.alike_spans(self) -> List<Span> {
  @spans()
    .map(span => Span { ..span, owner: span.owner.first_items(1), weight: 1 + span.weight % 2 })
}

pub fn World.shortest_span(self) -> Duration { (1 + @extra_shortest) * 1s }

// The draws are in sixths of a unit a second, so readings fall below, between and above them.
pub fn World.machine(self) -> Machine {
  Machine {
    capacity: 1 + @drawn_machine.extra_capacity,
    resting_draw: @drawn_machine.resting * 600,
    full_draw: (@drawn_machine.resting + @drawn_machine.working) * 600,
  }
}
