// What stays the same when a signal is redrawn with lengths for its breaks.
import ../edge { Edge }
import ../meaning/lengths { Lengths, are_at, start_of, stretched }
import ../meaning/signals { is_shown, may_come, stays }
import ../requirement { Level }
import ../ticks { Ticks }
import ../wave { Value }

// The tick whose value is kept at this moment.
pub spec fn tick_of(moment: Int, waits: [Size]) -> Int {
  claim start_of(result, waits) <= moment < start_of(result + 1, waits)
  claim (result >= 0) == (moment >= 0)

  if moment <= 0 { return moment }
  before = tick_of(moment - 1, waits)
  if start_of(before + 1, waits) == moment { before + 1 } else { before }
}

// The real time from the start of one drawn tick to the start of another.
pub spec fn elapsed(start: Int, end: Int, waits: [Size]) -> Int {
  end - start + waits.count(wait => start < wait <= end)
}

pub spec fn are_longer_than(waits: [Size], ticks: Int, breaks: Ticks) -> Bool {
  every position in breaks.list { waits.count(wait => wait == position) > ticks }
}

// Every break takes no time. The prover tries `every lengths: Lengths` on the Lengths that a proof
// mentions, so naming this one has it tried, where a bare [] may not.
pub spec fn no_waits() -> Lengths { Lengths { waits: [] } }

// Gives each of these breaks the same length.
pub spec fn all_lasting(length: Int, breaks: Ticks) -> [Size] {
  claim are_at(result, breaks) and are_longer_than(result, length - 1, breaks)

  if length <= 0 { [] } else { all_lasting(length - 1, breaks) + breaks.list }
}

pub proof fn starts_differ_by_elapsed(first: Int, last: Int, waits: [Size]) {
  require 0 <= first <= last
  claim start_of(last, waits) - start_of(first, waits) == elapsed(first, last, waits)

  if first < last { starts_differ_by_elapsed(first, last - 1, waits) }
}

pub proof fn stretching_keeps_values(values: [Value], waits: [Size]) {
  claim stretched(values, waits).size == start_of(values.size, waits)
  claim every moment, value in stretched(values, waits) {
    values.get(tick_of(moment, waits)) == value
  }

  if values.size > 0 { stretching_keeps_values(values[..values.size - 1], waits) }
}

pub proof fn no_waits_change_nothing(values: [Value]) {
  claim stretched(values, []) == values
  claim every tick in 0..=values.size { start_of(tick, []) == tick }

  if values.size > 0 { no_waits_change_nothing(values[..values.size - 1]) }
}

pub proof fn stays_when_stretched(
  values: [Value],
  level: Level,
  first: Int,
  last: Int,
  waits: [Size],
) {
  require first <= last
  claim stays(stretched(values, waits), level, first, last)
    == stays(values, level, tick_of(first, waits), tick_of(last, waits))

  stretching_keeps_values(values, waits)
}

// A break adds no certain edge. It adds possible ones just where the signal is unknown.
pub proof fn edges_when_stretched(edge: Edge, values: [Value], moment: Int, waits: [Size]) {
  spec tick = tick_of(moment, waits)
  spec is_drawn = moment == start_of(tick, waits)
  spec may_be_in_break = values.get(tick) is some(:unknown) and edge is not :settles

  claim is_shown(edge, stretched(values, waits), moment)
    == (is_drawn and is_shown(edge, values, tick))
  claim may_come(edge, stretched(values, waits), moment)
    == if is_drawn { may_come(edge, values, tick) } else { may_be_in_break }

  stretching_keeps_values(values, waits)
}
