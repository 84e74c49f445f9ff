// Goes from the verdicts at the edges that are drawn to the verdict of a whole requirement.
import ./chart { Chart }
import ./condition_proofs { picks_keep_their_ticks, picks_when_stretched }
import ./edge_proofs { best_waits, holds_with, long_waits }
import ./meaning { are_at }
import ./requirement { EdgeRule }
import ./rules {
  always_fails_at, always_holds_at, counts, holds_at, is_checked, is_off, is_met_with,
  is_violated_with, subject_with, trigger_with, values_of,
}
import ./stretch { Lengths, start_of, stretched, tick_of }

// If each choice of lengths fails at some edge, one edge fails for them all: the one that fails
// with the most helpful lengths.
pub proof fn one_edge_decides_a_violation(requirement: EdgeRule, chart: Chart) {
  require requirement.names_rows_of(chart)

  spec drawn = values_of(chart, requirement.trigger)
  spec has_bad_edge = any tick in 0..drawn.size {
    counts(requirement, chart, tick) and always_fails_at(requirement, chart, tick)
  }

  claim if has_bad_edge { rules.is_always_violated(requirement, chart) } by {
    prove every lengths: Lengths {
      if are_at(lengths.waits, chart.breaks) { is_violated_with(lengths.waits, requirement, chart) }
    } by {
      picks_keep_their_ticks(requirement, chart, lengths.waits)
    }
  }

  claim if rules.is_always_violated(requirement, chart) { has_bad_edge } by {
    spec best = Lengths { waits: best_waits(requirement, chart) }
    picks_keep_their_ticks(requirement, chart, best.waits)
    prove every tick in 1..drawn.size {
      if edge_proofs.fails_with(best.waits, requirement, chart, tick) {
        always_fails_at(requirement, chart, tick)
      }
    } by {
      edge_proofs.best_waits_decide(requirement, chart, tick)
    }
  }
}

// Whether the trigger may have edges that aren't skipped during a break just before this tick.
pub spec fn hides_edges(requirement: EdgeRule, chart: Chart, tick: Int) -> Bool {
  values_of(chart, requirement.trigger).get(tick - 1) is some(:unknown)
    and requirement.edge is not :settles
    and any position in chart.breaks.list { position == tick }
    and not is_off(requirement.condition, chart, tick - 1)
}

// Whether the edge at this tick has to answer for edges that are hidden in a break beside it.
pub spec fn stands_for_hidden(requirement: EdgeRule, chart: Chart, tick: Int) -> Bool {
  before = hides_edges(requirement, chart, tick)
  after = hides_edges(requirement, chart, tick + 1)
  match requirement.demand {
    :setup(_) => requirement.is_own_trigger() and tick + 1 == chart.columns.size and after
    :hold(_) => requirement.is_own_trigger() and tick == 1 and before
    :response(_) => before or after
  }
}

spec fn passes_as_drawn(requirement: EdgeRule, chart: Chart) -> Bool {
  drawn = values_of(chart, requirement.trigger)
  (any tick in 0..drawn.size { counts(requirement, chart, tick) }) and every tick in 0..drawn.size {
    if is_checked(requirement, chart, tick) {
      always_holds_at(requirement, chart, tick) and not stands_for_hidden(requirement, chart, tick)
    }
  }
}

// The cases of `stands_for_hidden` are all that it takes to cover the edges that a break may hide,
// and each of them is needed.
pub proof fn drawn_edges_decide_a_pass(requirement: EdgeRule, chart: Chart) {
  require requirement.names_rows_of(chart)

  spec drawn = values_of(chart, requirement.trigger)
  claim if passes_as_drawn(requirement, chart) { rules.is_always_met(requirement, chart) } by {
    prove every lengths: Lengths {
      if are_at(lengths.waits, chart.breaks) { is_met_with(lengths.waits, requirement, chart) }
    } by {
      passes_with(lengths.waits, requirement, chart)
    }
  }

  claim if rules.is_always_met(requirement, chart) { passes_as_drawn(requirement, chart) } by {
    spec long = Lengths { waits: long_waits(requirement, chart) }
    picks_keep_their_ticks(requirement, chart, long.waits)
    prove every tick in 1..drawn.size { not stands_for_hidden(requirement, chart, tick) } by {
      // The break may be on either side of the edge.
      if hides_edges(requirement, chart, tick) { hidden_edge_fails(requirement, chart, tick) }
      if hides_edges(requirement, chart, tick + 1) {
        hidden_edge_fails(requirement, chart, tick + 1)
      }
    }

    prove every tick in 0..drawn.size {
      if is_checked(requirement, chart, tick) { always_holds_at(requirement, chart, tick) }
    } by {
      prove every lengths: Lengths {
        if are_at(lengths.waits, chart.breaks) {
          holds_with(lengths.waits, requirement, chart, tick)
        }
      } by {
        picks_keep_their_ticks(requirement, chart, lengths.waits)
      }
    }
  }
}

proof fn passes_with(waits: [Size], requirement: EdgeRule, chart: Chart) {
  require requirement.names_rows_of(chart), passes_as_drawn(requirement, chart)
  require are_at(waits, chart.breaks)
  claim is_met_with(waits, requirement, chart)

  spec drawn = values_of(chart, requirement.trigger)
  spec trigger = trigger_with(waits, requirement, chart)
  picks_keep_their_ticks(requirement, chart, waits)
  prove every moment in 0..trigger.size {
    if rules.is_checked_with(waits, requirement, chart, moment) {
      holds_at(requirement, subject_with(waits, requirement, chart), moment)
    }
  } by {
    spec tick = tick_of(moment, waits)
    picks_when_stretched(requirement, chart, moment, waits)
    if moment != start_of(tick, waits) { hidden_edge_holds(requirement, chart, moment, waits) }
  }
}

// An edge in a break does no worse than the drawn one beside it.
proof fn hidden_edge_holds(requirement: EdgeRule, chart: Chart, moment: Int, waits: [Size]) {
  spec tick = tick_of(moment, waits)

  require requirement.names_rows_of(chart), passes_as_drawn(requirement, chart)
  require are_at(waits, chart.breaks), moment != start_of(tick, waits)
  require values_of(chart, requirement.trigger).get(tick) is some(:unknown)
  require requirement.edge is not :settles, not is_off(requirement.condition, chart, tick)

  claim holds_at(requirement, subject_with(waits, requirement, chart), moment)

  spec values = values_of(chart, requirement.subject)
  spec drawn = values_of(chart, requirement.trigger)
  spec short = Lengths { waits: [] }
  stretch.no_waits_change_nothing(values)
  prove hides_edges(requirement, chart, tick + 1)
  prove every beside in tick..=tick + 1 {
    if 0 < beside < values.size {
      holds_at(requirement, values, beside) and not stands_for_hidden(requirement, chart, beside)
    }
  } by {
    prove is_checked(requirement, chart, beside)
    prove holds_with(short.waits, requirement, chart, beside)
  }

  prove values.size > 1
  prove not requirement.is_own_trigger() and requirement.demand is not :response(_)
  spec moments = rules.interval(requirement, moment)
  if requirement.demand is :setup(level) | :hold(level) {
    stretch.stays_when_stretched(values, level, moments.0, moments.1, waits)
  }
}

// In a long break, a hidden edge gets no answer, and the signal that hides it isn't steady.
proof fn hidden_edge_fails(requirement: EdgeRule, chart: Chart, tick: Int) {
  require requirement.names_rows_of(chart), hides_edges(requirement, chart, tick)

  spec waits = long_waits(requirement, chart)
  claim if requirement.is_own_trigger() or requirement.demand is :response(_) {
    not is_met_with(waits, requirement, chart)
  }

  spec values = values_of(chart, requirement.subject)
  spec drawn = values_of(chart, requirement.trigger)
  spec hidden = start_of(tick - 1, waits) + 1
  prove start_of(tick, waits) > hidden + requirement.ticks

  // The whole interval around this edge lies in the break, where nothing changes.
  prove every moment in hidden - 1..=hidden + requirement.ticks {
    tick_of(moment, waits) == tick - 1
  }

  stretch.stretching_keeps_values(values, waits)
  picks_when_stretched(requirement, chart, hidden, waits)
  if requirement.demand is :response(answer) {
    prove every moment in hidden..=hidden + requirement.ticks {
      not answer.is_shown(stretched(values, waits), moment)
    }
  }
}
