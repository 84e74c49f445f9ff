// Judges the timing of a signal against one edge, and finds no shortfall if it passes.
//
// An edge "at" a tick is the instant at which that tick begins. A change at that instant is a race
// if the edge is another signal's. If it's the wave's own edge, it just ends one value and begins
// the next.
import ./assessment { Shortfall }
import ./edge { Edges }
import ./requirement { Level, allows }
import ./ticks { Ticks }
import ./wave { Wave }

// Judges whether the wave has been at the level for `needed` ticks when the edge comes.
pub fn setup(
  wave: Wave,
  level: Level,
  needed: Size,
  edge: Size,
  is_own_edge: Bool,
  breaks: Ticks,
) -> Shortfall? {
  require 0 < edge < wave.values.size

  // Nothing passes on a tick that is unknown, or that isn't drawn.
  claim if result is none {
    needed <= edge
      and every tick in edge - needed..edge { wave.values[tick] is not :unknown }
      and (is_own_edge or wave.values[edge] is not :unknown)
  }

  last = if is_own_edge { edge - 1 } else { edge }
  if not allows(level, wave.values[last]) { return :wrong_value(wave.values[last]) }

  change = wave.changes.last_up_to(last)
  judge_length(Interval(change else 0, edge, breaks), needed, is_cut_off: change is none)
}

// Judges whether the wave is at the level when the edge comes, and stays for `needed` ticks.
pub fn hold(
  wave: Wave,
  level: Level,
  needed: Size,
  edge: Size,
  is_own_edge: Bool,
  breaks: Ticks,
) -> Shortfall? {
  require 0 < edge < wave.values.size

  // Nothing passes on a tick that is unknown, or that isn't drawn.
  claim if result is none {
    edge + needed <= wave.values.size
      and every tick in edge..edge + needed { wave.values[tick] is not :unknown }
      and (is_own_edge or wave.values[edge - 1] is not :unknown)
  }

  first = if is_own_edge { edge } else { edge - 1 }
  if not allows(level, wave.values[first]) { return :wrong_value(wave.values[first]) }

  change = wave.changes.first_from(first + 1)
  end = change else wave.values.size
  judge_length(Interval(edge, end, breaks), needed, is_cut_off: change is none)
}

// Judges whether one of the answers, from `earliest` on, comes at most `limit` ticks after the
// edge.
pub fn response(
  answers: Edges,
  limit: Size,
  edge: Size,
  earliest: Size,
  breaks: Ticks,
) -> Shortfall? {
  require edge <= earliest, edge < answers.by_tick.size

  if answers.certain.first_from(earliest) is some(answer) and answer - edge <= limit {
    delay = Interval(edge, answer, breaks)
    return if delay.has_break { :depends_on_break(delay.ticks) } else { none }
  }

  soonest = answers.possible.first_from(earliest)
  if soonest is some(answer)
      and answer - edge <= limit
      and answers.by_tick[answer] is some(:possible(doubt)) {
    return :maybe_answered(answer, doubt)
  }

  ticks_left = answers.by_tick.size - 1 - edge
  if ticks_left < limit { :off_chart(ticks_left) } else { :too_late(soonest) }
}

// An interval lasts exactly `ticks`, or with a break in it, at least that.
type Interval { ticks: Size, has_break: Bool }

fn Interval.new(start: Size, end: Size, breaks: Ticks) -> Interval {
  require start <= end

  // A break just before `start` is over by the time that the interval begins.
  Interval { ticks: end - start, has_break: breaks.last_up_to(end) is some(tick) and tick > start }
}

fn judge_length(interval: Interval, needed: Size, is_cut_off: Bool) -> Shortfall? {
  if interval.ticks >= needed { return none }
  if interval.has_break { return :depends_on_break(interval.ticks) }
  if is_cut_off { :off_chart(interval.ticks) } else { :too_short(interval.ticks) }
}
