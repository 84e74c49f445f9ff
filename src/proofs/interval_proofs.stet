// Shows that one_edge.stet's verdicts are right for all lengths of the breaks, in terms of the
// ticks that are drawn. edge_proofs.stet shows that those terms agree with meaning/rules.stet's.
//
// Each kind's proof has four claims. The first two say that a pass or a violation is right for any
// lengths. The others say that it's enough to hold with the least helpful lengths, or to fail with
// the most helpful ones, so a break leaves nothing undecided unless its length matters.
import ../assessment { verdict_for }
import ../edge { Edge, Edges }
import ../meaning/lengths { are_at }
import ../meaning/signals { changes_at, is_shown, stays }
import ../one_edge
import ../requirement { Level }
import ../ticks { Ticks }
import ../wave { Value, Wave }
import ./stretch_proofs { are_longer_than, elapsed }

// How many ticks on the far side of the edge the value has to cover too, so that there's no race.
spec fn overlap(is_own_edge: Bool) -> Int {
  if is_own_edge { 0 } else { 1 }
}

// `last` is the last tick that has to have the value.
pub spec fn setup_holds(
  values: [Value],
  level: Level,
  needed: Int,
  edge: Int,
  last: Int,
  waits: [Size],
) -> Bool {
  any start in 0..=last {
    elapsed(start, edge, waits) >= needed and stays(values, level, start, last)
  }
}

pub spec fn setup_fails(
  values: [Value],
  level: Level,
  needed: Int,
  edge: Int,
  last: Int,
  waits: [Size],
) -> Bool {
  not stays(values, level, last, last) or any tick in 0..=last {
    changes_at(values, tick) and elapsed(tick, edge, waits) < needed
  }
}

pub proof fn setup_is_right(
  wave: Wave,
  level: Level,
  needed: Size,
  edge: Size,
  is_own_edge: Bool,
  breaks: Ticks,
  waits: [Size],
) {
  require 0 < edge < wave.values.size, are_at(waits, breaks)

  spec verdict = verdict_for(one_edge.setup(wave, level, needed, edge, is_own_edge, breaks))
  spec last = edge - 1 + overlap(is_own_edge)
  spec is_met = setup_holds(wave.values, level, needed, edge, last, waits)
  spec is_broken = setup_fails(wave.values, level, needed, edge, last, waits)

  claim if verdict is :passed { is_met }
  claim if verdict is :violated { is_broken }
  claim if is_met and waits.is_empty() { verdict is :passed }
  claim if is_broken and are_longer_than(waits, needed, breaks) { verdict is :violated }

  unchanged(wave.values, wave.changes.last_up_to(last) else 0, last)
}

// `first` is the first tick that has to have the value.
pub spec fn hold_holds(
  values: [Value],
  level: Level,
  needed: Int,
  edge: Int,
  first: Int,
  waits: [Size],
) -> Bool {
  any end in edge..=values.size {
    elapsed(edge, end, waits) >= needed and stays(values, level, first, end - 1)
  }
}

pub spec fn hold_fails(
  values: [Value],
  level: Level,
  needed: Int,
  edge: Int,
  first: Int,
  waits: [Size],
) -> Bool {
  not stays(values, level, first, first) or any tick in first + 1..values.size {
    changes_at(values, tick) and elapsed(edge, tick, waits) < needed
  }
}

pub proof fn hold_is_right(
  wave: Wave,
  level: Level,
  needed: Size,
  edge: Size,
  is_own_edge: Bool,
  breaks: Ticks,
  waits: [Size],
) {
  require 0 < edge < wave.values.size, are_at(waits, breaks)

  spec verdict = verdict_for(one_edge.hold(wave, level, needed, edge, is_own_edge, breaks))
  spec first = edge - overlap(is_own_edge)
  spec is_met = hold_holds(wave.values, level, needed, edge, first, waits)
  spec is_broken = hold_fails(wave.values, level, needed, edge, first, waits)

  claim if verdict is :passed { is_met }
  claim if verdict is :violated { is_broken }
  claim if is_met and waits.is_empty() { verdict is :passed }
  claim if is_broken and are_longer_than(waits, needed, breaks) { verdict is :violated }

  unchanged(wave.values, first, (wave.changes.first_from(first + 1) else wave.values.size) - 1)
}

pub spec fn is_answered(
  answers: Ticks,
  limit: Int,
  edge: Int,
  earliest: Int,
  waits: [Size],
) -> Bool {
  any tick in answers.list { tick >= earliest and elapsed(edge, tick, waits) <= limit }
}

pub proof fn response_is_right(
  answers: Edges,
  limit: Size,
  edge: Size,
  earliest: Size,
  breaks: Ticks,
  waits: [Size],
) {
  require edge <= earliest, edge < answers.by_tick.size, are_at(waits, breaks)
  require every tick in answers.certain.list { answers.possible.list.has(tick) }

  spec verdict = verdict_for(one_edge.response(answers, limit, edge, earliest, breaks))
  spec is_met = is_answered(answers.certain, limit, edge, earliest, waits)

  // The chart goes on past the limit, and shows nothing in time that could be an answer.
  spec is_broken = elapsed(edge, answers.by_tick.size, waits) > limit
    and not is_answered(answers.possible, limit, edge, earliest, waits)

  claim if verdict is :passed { is_met }
  claim if verdict is :violated { is_broken }
  claim if is_met and are_longer_than(waits, limit, breaks) { verdict is :passed }
  claim if is_broken and waits.is_empty() { verdict is :violated }
}

proof fn unchanged(values: [Value], first: Int, last: Int) {
  require 0 <= first <= last < values.size
  require every tick in first + 1..=last { not changes_at(values, tick) }
  claim every tick in first..=last { values[tick] == values[first] }

  if first < last { unchanged(values, first, last - 1) }
}

// A signal that changes, and is known then or later, has settled by then.
pub proof fn settles_by(values: [Value], change: Int, known: Int) {
  require changes_at(values, change), change <= known < values.size, values[known] is not :unknown
  claim any tick in change..=known { is_shown(Edge.settles, values, tick) }

  if not changes_at(values, known) { settles_by(values, change, known - 1) }
}
