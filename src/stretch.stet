// Redraws a signal with each break given a real length, for proofs. `waits` gives the lengths, as
// in meaning.stet.
//
// A *tick* is a position in the chart as it was drawn, and a *moment* is one in the redrawn signal.
import ./edge { Edge }
import ./meaning { are_at, are_longer_than, elapsed, stays }
import ./requirement { Level }
import ./ticks { Ticks }
import ./wave { Value }

// One choice of lengths. Unlike a list in the program, it can be of any size.
pub spec data Lengths { waits: List<Size> }

// Each value is kept for its own tick, and for as long as the break after it lasts.
pub spec fn stretched(values: [Value], waits: [Size]) -> [Value] {
  last = values.last() else return []
  stretched(values[..values.size - 1], waits)
    + repeated(last, 1 + waits.count(wait => wait == values.size))
}

spec fn repeated(value: Value, count: Int) -> [Value] {
  claim result.size == max(count, 0) and every item in result { item == value }

  if count <= 0 { [] } else { repeated(value, count - 1) + [value] }
}

// The moment at which a tick begins.
pub spec fn start_of(tick: Int, waits: [Size]) -> Int {
  claim result >= tick

  if tick <= 0 { return tick }
  start_of(tick - 1, waits) + 1 + waits.count(wait => wait == tick)
}

// The tick whose value is kept at this moment.
pub spec fn tick_of(moment: Int, waits: [Size]) -> Int {
  claim start_of(result, waits) <= moment < start_of(result + 1, waits)
  claim (result >= 0) == (moment >= 0)

  if moment <= 0 { return moment }
  before = tick_of(moment - 1, waits)
  if start_of(before + 1, waits) == moment { before + 1 } else { before }
}

// Gives each of these breaks the same length.
pub spec fn all_lasting(length: Int, breaks: Ticks) -> [Size] {
  claim are_at(result, breaks) and are_longer_than(result, length - 1, breaks)

  if length <= 0 { [] } else { all_lasting(length - 1, breaks) + breaks.list }
}

pub proof fn starts_differ_by_elapsed(first: Int, last: Int, waits: [Size]) {
  require 0 <= first <= last
  claim start_of(last, waits) - start_of(first, waits) == elapsed(first, last, waits)

  if first < last { starts_differ_by_elapsed(first, last - 1, waits) }
}

// Breaks only ever move ticks further apart.
pub proof fn starts_keep_order(first: Int, last: Int, waits: [Size]) {
  require first <= last
  decreases last - first

  about start_of(first, waits), start_of(last, waits)
  claim start_of(last, waits) - start_of(first, waits) >= last - first

  if first < last { starts_keep_order(first, last - 1, waits) }
}

pub proof fn stretching_keeps_values(values: [Value], waits: [Size]) {
  claim stretched(values, waits).size == start_of(values.size, waits)
  claim every moment, value in stretched(values, waits) {
    values.get(tick_of(moment, waits)) == value
  }

  if values.size > 0 { stretching_keeps_values(values[..values.size - 1], waits) }
}

pub proof fn no_waits_change_nothing(values: [Value]) {
  claim stretched(values, []) == values
  claim every tick in 0..=values.size { start_of(tick, []) == tick }

  if values.size > 0 { no_waits_change_nothing(values[..values.size - 1]) }
}

pub proof fn stays_when_stretched(
  values: [Value],
  level: Level,
  first: Int,
  last: Int,
  waits: [Size],
) {
  require first <= last
  claim stays(stretched(values, waits), level, first, last)
    == stays(values, level, tick_of(first, waits), tick_of(last, waits))

  stretching_keeps_values(values, waits)
}

// A break adds no certain edge. It adds possible ones just where the signal is unknown.
pub proof fn edges_when_stretched(edge: Edge, values: [Value], moment: Int, waits: [Size]) {
  spec tick = tick_of(moment, waits)
  spec is_drawn = moment == start_of(tick, waits)
  spec is_hidden = values.get(tick) is some(:unknown) and edge is not :settles

  claim edge.is_shown(stretched(values, waits), moment)
    == (is_drawn and edge.is_shown(values, tick))
  claim edge.may_come(stretched(values, waits), moment)
    == if is_drawn { edge.may_come(values, tick) } else { is_hidden }

  stretching_keeps_values(values, waits)
}
