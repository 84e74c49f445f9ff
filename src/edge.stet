// The kinds of edge that a requirement can name, and where a wave has them.
import ./ticks { Ticks }
import ./wave { Value, Wave }

pub table Edge | verb: Str {
  rises        | "rise"
  falls        | "fall"
  changes      | "change"
  settles      | "settle"
}

pub type Presence = absent | possible | certain

// What each kind of edge means: the signal is drawn doing this as `tick` begins.
pub spec fn Edge.is_shown(self, values: [Value], tick: Int) -> Bool {
  0 < tick < values.size and match self {
    :rises => values[tick - 1] is :low and values[tick] is :high
    :falls => values[tick - 1] is :high and values[tick] is :low
    :changes => values[tick - 1] != values[tick]
    :settles => values[tick - 1] != values[tick] and values[tick] is not :unknown
  }
}

// An unknown stretch may hide an edge at any of its ticks, or at either end. Data may be at either
// level, so a change to or from it may be a rise or a fall.
pub spec fn Edge.may_come(self, values: [Value], tick: Int) -> Bool {
  is_beside_unknown =
    0 < tick < values.size and (values[tick - 1] is :unknown or values[tick] is :unknown)
  may_switch = Edge.changes.is_shown(values, tick) and match self {
    :rises => values[tick - 1] is not :high and values[tick] is not :low
    :falls => values[tick - 1] is not :low and values[tick] is not :high
    :changes | :settles => false
  }

  @is_shown(values, tick) or (is_beside_unknown and self is not :settles) or may_switch
}

// Anything may happen in an unknown stretch, except that the signal doesn't settle there. Data may
// be at either level, but nothing happens inside one value.
table presence(edge: Edge, before: Value, after: Value, differ: Bool) -> Presence {
  :rises   | :low                 | :high                | _    => :certain
  :falls   | :high                | :low                 | _    => :certain
  :changes | _                    | _                    | true => :certain
  :settles | _                    | :unknown             | _    => :absent
  :settles | _                    | _                    | true => :certain
  _        | :unknown             | _                    | _    => :possible
  _        | _                    | :unknown             | _    => :possible
  :rises   | :low or :labeled(_)  | :high or :labeled(_) | true => :possible
  :falls   | :high or :labeled(_) | :low or :labeled(_)  | true => :possible
  _        | _                    | _                    | _    => :absent
}

// Says whether the wave has this edge as `tick` begins. A chart's first tick is never an edge.
pub fn Edge.at(self, wave: Wave, tick: Int) -> Presence {
  claim (result is :certain) == @is_shown(wave.values, tick)
  claim (result is not :absent) == @may_come(wave.values, tick)

  if not (0 < tick < wave.values.size) { return :absent }

  before = wave.values[tick - 1]
  after = wave.values[tick]
  presence(self, before, after, before != after)
}

// Where a wave of `size` ticks has one kind of edge. The possible ones include the certain ones.
pub data Edges { certain: Ticks, possible: Ticks, size: Size }

pub spec fn Edge.is_listed_in(self, edges: Edges, values: [Value]) -> Bool {
  edges.size == values.size
    and every tick in edges.certain.list { @is_shown(values, tick) }
    and every tick in edges.possible.list { @may_come(values, tick) }
    and every tick in 0..values.size {
      edges.certain.list.has(tick) == @is_shown(values, tick)
        and edges.possible.list.has(tick) == @may_come(values, tick)
    }
}

pub fn Edge.find_all(self, wave: Wave) -> Edges {
  claim @is_listed_in(result, wave.values)

  size = wave.values.size
  Edges {
    certain: Ticks.matching(size, tick => @at(wave, tick) is :certain),
    possible: Ticks.matching(size, tick => @at(wave, tick) is not :absent),
    size,
  }
}
