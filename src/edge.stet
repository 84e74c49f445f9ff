// The kinds of edge that a requirement can name, and where a wave has them.
import ./meaning/signals { is_reason_for, is_shown, may_come }
import ./ticks { Ticks }
import ./wave { Value, Wave }

pub table Edge | verb: Str {
  rises        | "rise"
  falls        | "fall"
  changes      | "change"
  settles      | "settle"
}

// Why a chart leaves it open whether there's an edge.
pub type Doubt = unknown_stretch | data_boundary

pub type Presence = certain | possible(Doubt)

// Anything may happen in an unknown stretch, except that the signal doesn't settle there. Data may
// be at either level, but nothing happens inside one value.
table presence(edge: Edge, before: Value, after: Value, differ: Bool) -> Presence? {
  :rises   | :low                 | :high                | _    => :certain
  :falls   | :high                | :low                 | _    => :certain
  :changes | _                    | _                    | true => :certain
  :settles | _                    | :unknown             | _    => none
  :settles | _                    | _                    | true => :certain
  _        | :unknown             | _                    | _    => :possible(:unknown_stretch)
  _        | _                    | :unknown             | _    => :possible(:unknown_stretch)
  :rises   | :low or :labeled(_)  | :high or :labeled(_) | true => :possible(:data_boundary)
  :falls   | :high or :labeled(_) | :low or :labeled(_)  | true => :possible(:data_boundary)
  _        | _                    | _                    | _    => none
}

// Says whether the wave has this edge as `tick` begins. A chart's first tick is never an edge.
pub fn Edge.at(self, wave: Wave, tick: Int) -> Presence? {
  claim (result is some(:certain)) == is_shown(self, wave.values, tick)
  claim (result is not none) == may_come(self, wave.values, tick)
  claim if result is some(:possible(doubt)) { is_reason_for(doubt, wave.values, tick) }

  if not (0 < tick < wave.values.size) { return none }

  before = wave.values[tick - 1]
  after = wave.values[tick]
  presence(self, before, after, before != after)
}

// Where a wave has one kind of edge. `by_tick` has an item for each of its ticks, and the other two
// are for searching that. The possible edges include the certain ones.
pub type Edges {
  pub readonly by_tick: List<Presence?>,
  pub readonly certain: Ticks,
  pub readonly possible: Ticks,
}
  // An edge that's only possible has its doubt.
  claim every tick in @possible.list {
    tick < @by_tick.size and (@certain.list.has(tick) or @by_tick[tick] is some(:possible(_)))
  }

pub spec fn Edge.is_listed_in(self, edges: Edges, values: [Value]) -> Bool {
  edges.by_tick.size == values.size
    and every tick in edges.certain.list { is_shown(self, values, tick) }
    and every tick in edges.possible.list { may_come(self, values, tick) }
    and every tick in 0..values.size {
      edges.certain.list.has(tick) == is_shown(self, values, tick)
        and edges.possible.list.has(tick) == may_come(self, values, tick)
    }
    and every tick, found in edges.by_tick {
      match found {
        none => not may_come(self, values, tick)
        some(:certain) => is_shown(self, values, tick)
        some(:possible(doubt)) => is_reason_for(doubt, values, tick)
      }
    }
}

pub fn Edge.find_all(self, wave: Wave) -> Edges {
  claim @is_listed_in(result, wave.values)

  by_tick = List.filled_by(wave.values.size, tick => @at(wave, tick))
  certain = Ticks.matching(by_tick.size, tick => by_tick[tick] is some(:certain))
  possible = Ticks.matching(by_tick.size, tick => by_tick[tick] is not none)
  Edges { by_tick, certain, possible }
}
