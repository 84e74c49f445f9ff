// What it means for a signal with no breaks to keep a value, to change and to have an edge.
import ../chart { Chart }
import ../edge { Doubt, Edge }
import ../requirement { Level }
import ../wave { Value }

pub spec fn values_of(chart: Chart, signal: Int) -> [Value] {
  if chart.signals.get(signal) is some(found) { found.wave.values } else { [] }
}

pub spec fn shows_level(values: [Value], tick: Int, is_high: Bool) -> Bool {
  0 <= tick < values.size and if is_high { values[tick] is :high } else { values[tick] is :low }
}

spec fn is_at(level: Level, value: Value) -> Bool {
  match level {
    :steady => value is not :unknown
    :high => value is :high
    :low => value is :low
  }
}

// Whether the signal has one value, at the level, in all of the ticks first..=last.
pub spec fn stays(values: [Value], level: Level, first: Int, last: Int) -> Bool {
  0 <= first <= last < values.size
    and every tick in first..=last { is_at(level, values[tick]) and values[tick] == values[first] }
}

pub spec fn changes_at(values: [Value], tick: Int) -> Bool {
  0 < tick < values.size and values[tick - 1] != values[tick]
}

// What each kind of edge means: the signal is drawn doing this as `tick` begins.
pub spec fn is_shown(edge: Edge, values: [Value], tick: Int) -> Bool {
  0 < tick < values.size and match edge {
    :rises => values[tick - 1] is :low and values[tick] is :high
    :falls => values[tick - 1] is :high and values[tick] is :low
    :changes => values[tick - 1] != values[tick]
    :settles => values[tick - 1] != values[tick] and values[tick] is not :unknown
  }
}

spec fn is_beside_unknown(values: [Value], tick: Int) -> Bool {
  0 < tick < values.size and (values[tick - 1] is :unknown or values[tick] is :unknown)
}

// An unknown stretch may hide an edge at any of its ticks, or at either end. Data may be at either
// level, so a change to or from it may be a rise or a fall.
pub spec fn may_come(edge: Edge, values: [Value], tick: Int) -> Bool {
  may_switch = is_shown(:changes, values, tick) and match edge {
    :rises => values[tick - 1] is not :high and values[tick] is not :low
    :falls => values[tick - 1] is not :low and values[tick] is not :high
    :changes | :settles => false
  }

  is_shown(edge, values, tick)
    or (is_beside_unknown(values, tick) and edge is not :settles)
    or may_switch
}

// An edge that's only possible is put down to an unknown stretch if one is beside it.
pub spec fn is_reason_for(doubt: Doubt, values: [Value], tick: Int) -> Bool {
  (doubt is :unknown_stretch) == is_beside_unknown(values, tick)
}
