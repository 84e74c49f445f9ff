// Goes from the verdicts at the edges that are drawn to the verdict of a whole requirement.
import ../chart { Chart }
import ../meaning/lengths { Lengths, are_at, start_of, stretched }
import ../meaning/rules {
  always_fails_at, always_holds_at, counts, holds_at, is_checked, is_met_with, is_off,
  is_violated_with, subject_with, trigger_with,
}
import ../meaning/signals { is_shown, values_of }
import ../requirement { EdgeRule }
import ./condition_proofs { picks_keep_their_ticks, picks_when_stretched }
import ./edge_proofs { best_waits, holds_with, long_waits }
import ./stretch_proofs { tick_of }

// If each choice of lengths fails at some edge, one edge fails for them all: the one that fails
// with the most helpful lengths.
pub proof fn one_edge_decides_a_violation(rule: EdgeRule, chart: Chart) {
  require rule.names_rows_of(chart)

  spec drawn = values_of(chart, rule.trigger)
  spec has_bad_edge = any tick in 0..drawn.size {
    counts(rule, chart, tick) and always_fails_at(rule, chart, tick)
  }

  claim if has_bad_edge { rules.is_always_violated(rule, chart) } by {
    prove every lengths: Lengths {
      if are_at(lengths.waits, chart.breaks) { is_violated_with(lengths.waits, rule, chart) }
    } by {
      picks_keep_their_ticks(rule, chart, lengths.waits)
    }
  }

  claim if rules.is_always_violated(rule, chart) { has_bad_edge } by {
    spec best = Lengths { waits: best_waits(rule, chart) }
    picks_keep_their_ticks(rule, chart, best.waits)
    prove every tick in 1..drawn.size {
      if edge_proofs.fails_with(best.waits, rule, chart, tick) {
        always_fails_at(rule, chart, tick)
      }
    } by {
      edge_proofs.best_waits_decide(rule, chart, tick)
    }
  }
}

// Whether the trigger may have edges that aren't skipped during a break just before this tick.
pub spec fn hides_edges(rule: EdgeRule, chart: Chart, tick: Int) -> Bool {
  values_of(chart, rule.trigger).get(tick - 1) is some(:unknown)
    and rule.edge is not :settles
    and any position in chart.breaks.list { position == tick }
    and not is_off(rule.condition, chart, tick - 1)
}

// Whether the edge at this tick has to answer for edges that are hidden in a break beside it.
pub spec fn stands_for_hidden(rule: EdgeRule, chart: Chart, tick: Int) -> Bool {
  before = hides_edges(rule, chart, tick)
  after = hides_edges(rule, chart, tick + 1)
  match rule.demand {
    :setup(_) => rule.is_own_trigger() and tick + 1 == chart.columns.size and after
    :hold(_) => rule.is_own_trigger() and tick == 1 and before
    :response(_) => before or after
  }
}

spec fn passes_as_drawn(rule: EdgeRule, chart: Chart) -> Bool {
  drawn = values_of(chart, rule.trigger)
  (any tick in 0..drawn.size { counts(rule, chart, tick) }) and every tick in 0..drawn.size {
    if is_checked(rule, chart, tick) {
      always_holds_at(rule, chart, tick) and not stands_for_hidden(rule, chart, tick)
    }
  }
}

// The cases of `stands_for_hidden` are all that it takes to cover the edges that a break may hide,
// and each of them is needed.
pub proof fn drawn_edges_decide_a_pass(rule: EdgeRule, chart: Chart) {
  require rule.names_rows_of(chart)

  spec drawn = values_of(chart, rule.trigger)
  claim if passes_as_drawn(rule, chart) { rules.is_always_met(rule, chart) } by {
    prove every lengths: Lengths {
      if are_at(lengths.waits, chart.breaks) { is_met_with(lengths.waits, rule, chart) }
    } by {
      passes_with(lengths.waits, rule, chart)
    }
  }

  claim if rules.is_always_met(rule, chart) { passes_as_drawn(rule, chart) } by {
    spec long = Lengths { waits: long_waits(rule, chart) }
    picks_keep_their_ticks(rule, chart, long.waits)
    prove every tick in 1..drawn.size { not stands_for_hidden(rule, chart, tick) } by {
      // The break may be on either side of the edge.
      if hides_edges(rule, chart, tick) { hidden_edge_fails(rule, chart, tick) }
      if hides_edges(rule, chart, tick + 1) { hidden_edge_fails(rule, chart, tick + 1) }
    }

    prove every tick in 0..drawn.size {
      if is_checked(rule, chart, tick) { always_holds_at(rule, chart, tick) }
    } by {
      prove every lengths: Lengths {
        if are_at(lengths.waits, chart.breaks) { holds_with(lengths.waits, rule, chart, tick) }
      } by {
        picks_keep_their_ticks(rule, chart, lengths.waits)
      }
    }
  }
}

proof fn passes_with(waits: [Size], rule: EdgeRule, chart: Chart) {
  require rule.names_rows_of(chart), passes_as_drawn(rule, chart)
  require are_at(waits, chart.breaks)
  claim is_met_with(waits, rule, chart)

  spec drawn = values_of(chart, rule.trigger)
  spec trigger = trigger_with(waits, rule, chart)
  picks_keep_their_ticks(rule, chart, waits)
  prove every moment in 0..trigger.size {
    if rules.is_checked_with(waits, rule, chart, moment) {
      holds_at(rule, subject_with(waits, rule, chart), moment)
    }
  } by {
    spec tick = tick_of(moment, waits)
    picks_when_stretched(rule, chart, moment, waits)
    if moment != start_of(tick, waits) { hidden_edge_holds(rule, chart, moment, waits) }
  }
}

// An edge in a break does no worse than the drawn one beside it.
proof fn hidden_edge_holds(rule: EdgeRule, chart: Chart, moment: Int, waits: [Size]) {
  spec tick = tick_of(moment, waits)

  require rule.names_rows_of(chart), passes_as_drawn(rule, chart)
  require are_at(waits, chart.breaks), moment != start_of(tick, waits)
  require values_of(chart, rule.trigger).get(tick) is some(:unknown)
  require rule.edge is not :settles, not is_off(rule.condition, chart, tick)

  claim holds_at(rule, subject_with(waits, rule, chart), moment)

  spec values = values_of(chart, rule.subject)
  spec drawn = values_of(chart, rule.trigger)
  spec short = Lengths { waits: [] }
  stretch_proofs.no_waits_change_nothing(values)
  prove hides_edges(rule, chart, tick + 1)
  prove every beside in tick..=tick + 1 {
    if 0 < beside < values.size {
      holds_at(rule, values, beside) and not stands_for_hidden(rule, chart, beside)
    }
  } by {
    prove is_checked(rule, chart, beside)
    prove holds_with(short.waits, rule, chart, beside)
  }

  prove values.size > 1
  prove not rule.is_own_trigger() and rule.demand is not :response(_)
  spec moments = rules.interval(rule, moment)
  if rule.demand is :setup(level) | :hold(level) {
    stretch_proofs.stays_when_stretched(values, level, moments.0, moments.1, waits)
  }
}

// In a long break, a hidden edge gets no answer, and the signal that hides it isn't steady.
proof fn hidden_edge_fails(rule: EdgeRule, chart: Chart, tick: Int) {
  require rule.names_rows_of(chart), hides_edges(rule, chart, tick)

  spec waits = long_waits(rule, chart)
  claim if rule.is_own_trigger() or rule.demand is :response(_) {
    not is_met_with(waits, rule, chart)
  }

  spec values = values_of(chart, rule.subject)
  spec drawn = values_of(chart, rule.trigger)
  spec hidden = start_of(tick - 1, waits) + 1
  prove start_of(tick, waits) > hidden + rule.ticks

  // The whole interval around this edge lies in the break, where nothing changes.
  prove every moment in hidden - 1..=hidden + rule.ticks { tick_of(moment, waits) == tick - 1 }

  stretch_proofs.stretching_keeps_values(values, waits)
  picks_when_stretched(rule, chart, hidden, waits)
  if rule.demand is :response(answer) {
    prove every moment in hidden..=hidden + rule.ticks {
      not is_shown(answer, stretched(values, waits), moment)
    }
  }
}
