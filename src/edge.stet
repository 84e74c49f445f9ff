// The kinds of edge that a requirement can name, and where a wave has them.
import ./meaning/signals { is_shown, may_come }
import ./ticks { Ticks }
import ./wave { Value, Wave }

pub table Edge | verb: Str {
  rises        | "rise"
  falls        | "fall"
  changes      | "change"
  settles      | "settle"
}

pub type Presence = absent | possible | certain

// Anything may happen in an unknown stretch, except that the signal doesn't settle there. Data may
// be at either level, but nothing happens inside one value.
table presence(edge: Edge, before: Value, after: Value, differ: Bool) -> Presence {
  :rises   | :low                 | :high                | _    => :certain
  :falls   | :high                | :low                 | _    => :certain
  :changes | _                    | _                    | true => :certain
  :settles | _                    | :unknown             | _    => :absent
  :settles | _                    | _                    | true => :certain
  _        | :unknown             | _                    | _    => :possible
  _        | _                    | :unknown             | _    => :possible
  :rises   | :low or :labeled(_)  | :high or :labeled(_) | true => :possible
  :falls   | :high or :labeled(_) | :low or :labeled(_)  | true => :possible
  _        | _                    | _                    | _    => :absent
}

// Says whether the wave has this edge as `tick` begins. A chart's first tick is never an edge.
pub fn Edge.at(self, wave: Wave, tick: Int) -> Presence {
  claim (result is :certain) == is_shown(self, wave.values, tick)
  claim (result is not :absent) == may_come(self, wave.values, tick)

  if not (0 < tick < wave.values.size) { return :absent }

  before = wave.values[tick - 1]
  after = wave.values[tick]
  presence(self, before, after, before != after)
}

// Where a wave of `size` ticks has one kind of edge. The possible ones include the certain ones.
pub data Edges { certain: Ticks, possible: Ticks, size: Size }

pub spec fn Edge.is_listed_in(self, edges: Edges, values: [Value]) -> Bool {
  edges.size == values.size
    and every tick in edges.certain.list { is_shown(self, values, tick) }
    and every tick in edges.possible.list { may_come(self, values, tick) }
    and every tick in 0..values.size {
      edges.certain.list.has(tick) == is_shown(self, values, tick)
        and edges.possible.list.has(tick) == may_come(self, values, tick)
    }
}

pub fn Edge.find_all(self, wave: Wave) -> Edges {
  claim @is_listed_in(result, wave.values)

  size = wave.values.size
  Edges {
    certain: Ticks.matching(size, tick => @at(wave, tick) is :certain),
    possible: Ticks.matching(size, tick => @at(wave, tick) is not :absent),
    size,
  }
}
