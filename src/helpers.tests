// Short ways to write the input in tests. Times are in seconds, and an owner is like "build/link".

import ./bill { Reading, Span }

pub fn second(n: Int) -> Moment { Moment.epoch() + n * 1s }

pub fn path(names: Str) -> List<Text> { names.split('/').map(name => "{name}") }

pub fn span(owner: Str, start: Int, end: Int, weight: Int = 1) -> Span {
  Span { owner: path(owner), start: second(start), end: second(end), weight }
}

// A reading at a price of 1, so its use is the same as its cost.
pub fn reading(start: Int, end: Int, cost: Int) -> Reading {
  Reading { start: second(start), end: second(end), used: cost, cost }
}
