// Goes from the verdicts at the edges that are drawn to the verdict of a whole requirement.
import ../assessment { Shortfall, Verdict, verdict_for }
import ../chart { Chart }
import ../meaning/findings { has_edges_in_break, is_measured, stands_for_break }
import ../meaning/lengths { Lengths, are_at, start_of, stretched }
import ../meaning/rules {
  always_fails_at, always_holds_at, counts, holds_at, is_checked, is_met_with, is_off,
  is_violated_with, subject_with, trigger_with,
}
import ../meaning/signals { is_shown, values_of }
import ../requirement { EdgeRule }
import ./condition_proofs { picks_keep_their_ticks, picks_when_stretched }
import ./edge_proofs { best_waits, holds_with, is_verdict_at, long_waits }
import ./stretch_proofs { tick_of }

// Whether this is what the checker has to find at the edge at this tick.
pub spec fn is_shortfall_at(rule: EdgeRule, chart: Chart, tick: Int, found: Shortfall?) -> Bool {
  is_for_break = found is some(:edges_in_break)
  verdict = if is_for_break { Verdict.passed } else { verdict_for(found) }
  is_verdict_at(rule, chart, tick, verdict)
    and (if found is some(shortfall) { is_measured(shortfall, rule, chart, tick) })
    and is_for_break == (verdict is :passed and stands_for_break(rule, chart, tick))
}

// If each choice of lengths fails at some edge, one edge fails for them all: the one that fails
// with the most helpful lengths.
pub proof fn one_edge_decides_a_violation(rule: EdgeRule, chart: Chart) {
  require rule.names_rows_of(chart)

  spec drawn = values_of(chart, rule.trigger)
  spec has_bad_edge = any tick in 0..drawn.size {
    counts(rule, chart, tick) and always_fails_at(rule, chart, tick)
  }

  claim if has_bad_edge { rules.is_always_violated(rule, chart) } by {
    prove every lengths: Lengths {
      if are_at(lengths.waits, chart.breaks) { is_violated_with(lengths.waits, rule, chart) }
    } by {
      picks_keep_their_ticks(rule, chart, lengths.waits)
    }
  }

  claim if rules.is_always_violated(rule, chart) { has_bad_edge } by {
    spec best = Lengths { waits: best_waits(rule, chart) }
    picks_keep_their_ticks(rule, chart, best.waits)
    prove every tick in 1..drawn.size {
      if edge_proofs.fails_with(best.waits, rule, chart, tick) {
        always_fails_at(rule, chart, tick)
      }
    } by {
      edge_proofs.best_waits_decide(rule, chart, tick)
    }
  }
}

spec fn passes_at_drawn_edges(rule: EdgeRule, chart: Chart) -> Bool {
  drawn = values_of(chart, rule.trigger)
  (any tick in 0..drawn.size { counts(rule, chart, tick) }) and every tick in 0..drawn.size {
    if is_checked(rule, chart, tick) {
      always_holds_at(rule, chart, tick) and not stands_for_break(rule, chart, tick)
    }
  }
}

// The cases of `stands_for_break` are all that it takes to cover the edges in the breaks,
// and each of them is needed.
pub proof fn drawn_edges_decide_a_pass(rule: EdgeRule, chart: Chart) {
  require rule.names_rows_of(chart)

  spec drawn = values_of(chart, rule.trigger)
  claim if passes_at_drawn_edges(rule, chart) { rules.is_always_met(rule, chart) } by {
    prove every lengths: Lengths {
      if are_at(lengths.waits, chart.breaks) { is_met_with(lengths.waits, rule, chart) }
    } by {
      passes_with(lengths.waits, rule, chart)
    }
  }

  claim if rules.is_always_met(rule, chart) { passes_at_drawn_edges(rule, chart) } by {
    spec long = Lengths { waits: long_waits(rule, chart) }
    picks_keep_their_ticks(rule, chart, long.waits)
    prove every tick in 1..drawn.size { not stands_for_break(rule, chart, tick) } by {
      // The break may be on either side of the edge.
      if has_edges_in_break(rule, chart, tick) { edge_in_break_fails(rule, chart, tick) }
      if has_edges_in_break(rule, chart, tick + 1) { edge_in_break_fails(rule, chart, tick + 1) }
    }

    prove every tick in 0..drawn.size {
      if is_checked(rule, chart, tick) { always_holds_at(rule, chart, tick) }
    } by {
      prove every lengths: Lengths {
        if are_at(lengths.waits, chart.breaks) { holds_with(lengths.waits, rule, chart, tick) }
      } by {
        picks_keep_their_ticks(rule, chart, lengths.waits)
      }
    }
  }
}

proof fn passes_with(waits: [Size], rule: EdgeRule, chart: Chart) {
  require rule.names_rows_of(chart), passes_at_drawn_edges(rule, chart)
  require are_at(waits, chart.breaks)
  claim is_met_with(waits, rule, chart)

  spec drawn = values_of(chart, rule.trigger)
  spec trigger = trigger_with(waits, rule, chart)
  picks_keep_their_ticks(rule, chart, waits)
  prove every moment in 0..trigger.size {
    if rules.is_checked_with(waits, rule, chart, moment) {
      holds_at(rule, subject_with(waits, rule, chart), moment)
    }
  } by {
    spec tick = tick_of(moment, waits)
    picks_when_stretched(rule, chart, moment, waits)
    if moment != start_of(tick, waits) { edge_in_break_holds(rule, chart, moment, waits) }
  }
}

// An edge in a break does no worse than the drawn one beside it.
proof fn edge_in_break_holds(rule: EdgeRule, chart: Chart, moment: Int, waits: [Size]) {
  spec tick = tick_of(moment, waits)

  require rule.names_rows_of(chart), passes_at_drawn_edges(rule, chart)
  require are_at(waits, chart.breaks), moment != start_of(tick, waits)
  require values_of(chart, rule.trigger).get(tick) is some(:unknown)
  require rule.edge is not :settles, not is_off(rule.condition, chart, tick)

  claim holds_at(rule, subject_with(waits, rule, chart), moment)

  spec values = values_of(chart, rule.subject)
  spec drawn = values_of(chart, rule.trigger)
  stretch_proofs.no_waits_change_nothing(values)
  prove has_edges_in_break(rule, chart, tick + 1)
  prove every beside in tick..=tick + 1 {
    if 0 < beside < values.size {
      holds_at(rule, values, beside) and not stands_for_break(rule, chart, beside)
    }
  } by {
    prove is_checked(rule, chart, beside)
    edge_proofs.always_includes_no_waits(rule, chart, beside)
  }

  prove values.size > 1
  prove not rule.is_own_trigger() and rule.demand is not :response(_)
  spec moments = rules.interval(rule, moment)
  if rule.demand is :setup(level) | :hold(level) {
    stretch_proofs.stays_when_stretched(values, level, moments.0, moments.1, waits)
  }
}

// In a long break, an edge gets no answer, and the signal that has it isn't steady.
proof fn edge_in_break_fails(rule: EdgeRule, chart: Chart, tick: Int) {
  require rule.names_rows_of(chart), has_edges_in_break(rule, chart, tick)

  spec waits = long_waits(rule, chart)
  claim if rule.is_own_trigger() or rule.demand is :response(_) {
    not is_met_with(waits, rule, chart)
  }

  spec values = values_of(chart, rule.subject)
  spec drawn = values_of(chart, rule.trigger)
  spec inside = start_of(tick - 1, waits) + 1
  prove start_of(tick, waits) > inside + rule.ticks

  // The whole interval around this edge lies in the break, where nothing changes.
  prove every moment in inside - 1..=inside + rule.ticks { tick_of(moment, waits) == tick - 1 }

  stretch_proofs.stretching_keeps_values(values, waits)
  picks_when_stretched(rule, chart, inside, waits)
  if rule.demand is :response(answer) {
    prove every moment in inside..=inside + rule.ticks {
      not is_shown(answer, stretched(values, waits), moment)
    }
  }
}

// The same goes for a whole rule as for one edge in `always_includes_no_waits`.
pub proof fn without_waits(rule: EdgeRule, chart: Chart) {
  claim rules.subject_with([], rule, chart) == values_of(chart, rule.subject)
  claim rules.trigger_with([], rule, chart) == values_of(chart, rule.trigger)
  claim if rules.is_always_met(rule, chart) { rules.is_met_with([], rule, chart) }
  claim if rules.is_always_violated(rule, chart) { rules.is_violated_with([], rule, chart) }

  stretch_proofs.no_waits_change_nothing(values_of(chart, rule.subject))
  stretch_proofs.no_waits_change_nothing(values_of(chart, rule.trigger))
}
