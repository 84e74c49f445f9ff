// The kinds of edge that a requirement can name, and where a wave has them.
import ./ticks { Ticks }
import ./wave { Value, Wave }

pub table Edge | verb: Str {
  rises        | "rise"
  falls        | "fall"
  changes      | "change"
  settles      | "settle"
}

pub type Presence = absent | possible | certain

// Anything may happen in an unknown stretch, except that the signal doesn't settle there.
table presence(edge: Edge, before: Value, after: Value, differ: Bool) -> Presence {
  :rises   | :low     | :high    | _    => :certain
  :falls   | :high    | :low     | _    => :certain
  :changes | _        | _        | true => :certain
  :settles | _        | :unknown | _    => :absent
  :settles | _        | _        | true => :certain
  _        | :unknown | _        | _    => :possible
  _        | _        | :unknown | _    => :possible
  _        | _        | _        | _    => :absent
}

// Says whether the wave has this edge as `tick` begins. A chart's first tick is never an edge.
pub fn Edge.at(self, wave: Wave, tick: Int) -> Presence {
  if not (0 < tick < wave.values.size) { return :absent }

  before = wave.values[tick - 1]
  after = wave.values[tick]
  presence(self, before, after, before != after)
}

// Where a wave of `size` ticks has one kind of edge. The possible ones include the certain ones.
pub data Edges { certain: Ticks, possible: Ticks, size: Size }

pub fn Edge.find_all(self, wave: Wave) -> Edges {
  size = wave.values.size
  Edges {
    certain: Ticks.matching(size, tick => @at(wave, tick) is :certain),
    possible: Ticks.matching(size, tick => @at(wave, tick) is not :absent),
    size,
  }
}
