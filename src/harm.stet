// Verdicts that would mislead an author, and proofs that `edge_check.assess` and
// `window_check.assess` never give them. These speak of the chart as it's drawn, so a mistake in
// meaning/rules.stet can't hide one.
import ./assessment { Verdict, verdict_for }
import ./chart { Chart }
import ./condition { Condition, Term }
import ./edge { Edge }
import ./edge_check
import ./meaning/rules
import ./meaning/signals { changes_at, is_shown, may_come, stays, values_of }
import ./one_edge
import ./proofs/edge_proofs
import ./proofs/interval_proofs
import ./proofs/verdict_proofs
import ./requirement { EdgeRule, Level, WindowRule }
import ./ticks { Ticks }
import ./wave { Value, Wave }
import ./window_check

// Whether a term's signal is drawn as high, or else as low, at this tick.
spec fn is_drawn(term: Term, chart: Chart, tick: Int, as_high: Bool) -> Bool {
  values_of(chart, term.signal).get(tick) == if as_high { Value.high } else { Value.low }
}

spec fn is_shown_on(condition: Condition, chart: Chart, tick: Int) -> Bool {
  every term in condition.terms { is_drawn(term, chart, tick, term.is_high) }
}

spec fn is_shown_off(condition: Condition, chart: Chart, tick: Int) -> Bool {
  any term in condition.terms { is_drawn(term, chart, tick, not term.is_high) }
}

spec fn is_on_around(condition: Condition, chart: Chart, edge: Int) -> Bool {
  is_shown_on(condition, chart, edge - 1) and is_shown_on(condition, chart, edge)
}

spec fn is_off_around(condition: Condition, chart: Chart, edge: Int) -> Bool {
  is_shown_off(condition, chart, edge - 1) and is_shown_off(condition, chart, edge)
}

// Whether a signal changes at this tick, and its drawing allows that to be this rise or fall. Only
// the opposite level rules out a level, since anything else that's drawn may be at either.
spec fn may_switch(values: [Value], tick: Int, edge: Edge) -> Bool {
  (from, to) = if edge is :rises { (Value.low, Value.high) } else { (Value.high, Value.low) }
  edge is :rises | :falls
    and changes_at(values, tick)
    and values[tick - 1] != to
    and values[tick] != from
}

// A requirement passes only if it holds at each change that may be its edge, and isn't skipped.
pub proof fn no_possible_edge_goes_unchecked(rule: EdgeRule, chart: Chart, edge: Int) {
  require rule.names_rows_of(chart)
  require may_switch(values_of(chart, rule.trigger), edge, rule.edge)
  require not is_off_around(rule.condition, chart, edge)

  claim if edge_check.assess(rule, chart).verdict() is :passed {
    rules.always_holds_at(rule, chart, edge)
  }
}

// An edge is never marked as a violation if a change that may be its answer comes in time.
pub proof fn a_possible_answer_is_no_violation(
  rule: EdgeRule,
  chart: Chart,
  edge: Size,
  change: Size,
) {
  spec values = values_of(chart, rule.subject)

  require rule.names_rows_of(chart), edge <= change <= edge + rule.ticks
  require rule.demand is :response(answer) and may_switch(values, change, answer)
  require rule.subject != rule.trigger or change != edge

  claim not any finding in edge_check.assess(rule, chart).findings {
    finding.tick == edge and finding.is_violation()
  }

  edge_proofs.always_includes_no_waits(rule, chart, edge)
}

// Nothing is passed or violated unless the trigger really changes.
pub proof fn a_decision_takes_a_change(rule: EdgeRule, chart: Chart) {
  require rule.names_rows_of(chart)

  spec trigger = values_of(chart, rule.trigger)
  claim if edge_check.assess(rule, chart).verdict() is not :undecided {
    any tick in 0..trigger.size { changes_at(trigger, tick) }
  }
}

// A signal never passes as steady, high or low if it's unknown or not drawn in the interval of any
// edge that isn't skipped, even one that is only possible.
pub proof fn unknown_is_never_steady(rule: EdgeRule, chart: Chart, edge: Int) {
  require rule.names_rows_of(chart)
  require may_come(rule.edge, values_of(chart, rule.trigger), edge)
  require not is_off_around(rule.condition, chart, edge)

  spec subject = values_of(chart, rule.subject)
  spec is_passed = edge_check.assess(rule, chart).verdict() is :passed
  claim if is_passed and rule.demand is :setup(_) {
    every tick in edge - rule.ticks..edge {
      subject.get(tick) is some(value) and value is not :unknown
    }
  }

  claim if is_passed and rule.demand is :hold(_) {
    every tick in edge..edge + rule.ticks {
      subject.get(tick) is some(value) and value is not :unknown
    }
  }

  verdict_proofs.without_waits(rule, chart)
}

// A signal that changes on the very tick of another's edge is never steady for it, if it counts.
pub proof fn a_race_is_violated(rule: EdgeRule, chart: Chart, edge: Int) {
  require rule.names_rows_of(chart), rule.subject != rule.trigger
  require rule.demand is not :response(_)
  require is_shown(rule.edge, values_of(chart, rule.trigger), edge)
  require is_on_around(rule.condition, chart, edge)
  require changes_at(values_of(chart, rule.subject), edge)
  claim edge_check.assess(rule, chart).verdict() is :violated

  if rule.demand is :setup(level) { edge_proofs.setup_is_exact(rule, level, chart, edge) }

  if rule.demand is :hold(level) { edge_proofs.hold_is_exact(rule, level, chart, edge) }
}

// A pulse with both ends drawn meets a requirement of its own width or less, measured from either
// end. It violates any longer one, unless a break is in it, which leaves that undecided.
pub proof fn pulse_width_is_exact(
  wave: Wave,
  level: Level,
  needed: Size,
  start: Size,
  end: Size,
  breaks: Ticks,
) {
  require changes_at(wave.values, start), changes_at(wave.values, end)
  require stays(wave.values, level, start, end - 1)

  spec has_break = any tick in breaks.list { start < tick <= end }
  spec if_too_short = if has_break { Verdict.undecided } else { Verdict.violated }
  spec expected = if end - start >= needed { Verdict.passed } else { if_too_short }

  claim verdict_for(one_edge.setup(wave, level, needed, end, is_own_edge: true, breaks)) == expected
  claim verdict_for(one_edge.hold(wave, level, needed, start, is_own_edge: true, breaks))
    == expected
}

// A pulse with no break in it is marked as a violation exactly when it's too narrow, measured from
// either end.
pub proof fn only_a_narrow_pulse_is_marked(
  rule: EdgeRule,
  chart: Chart,
  level: Level,
  start: Size,
  end: Size,
) {
  spec values = values_of(chart, rule.subject)
  spec edge = if rule.demand is :setup(_) { end } else { start }

  require rule.names_rows_of(chart), rule.subject == rule.trigger
  require rule.demand == :setup(level) or rule.demand == :hold(level)
  require changes_at(values, start), changes_at(values, end), stays(values, level, start, end - 1)
  require is_shown(rule.edge, values, edge), is_on_around(rule.condition, chart, edge)
  require not any tick in chart.breaks.list { start < tick <= end }

  claim (any finding in edge_check.assess(rule, chart).findings {
    finding.tick == edge and finding.is_violation()
  }) == (end - start < rule.ticks)

  spec wave = chart.signals[rule.subject].wave
  pulse_width_is_exact(wave, level, rule.ticks, start, end, chart.breaks)
  if rule.demand is :setup(_) {
    edge_proofs.setup_is_exact(rule, level, chart, edge)
  } else {
    edge_proofs.hold_is_exact(rule, level, chart, edge)
  }
}

// A change is never marked as a violation for not settling if the signal is known in time, even on
// that change's own tick.
pub proof fn settling_in_time_is_no_violation(
  rule: EdgeRule,
  chart: Chart,
  change: Size,
  known: Size,
) {
  spec values = values_of(chart, rule.subject)

  require rule.names_rows_of(chart), rule.subject == rule.trigger
  require rule.demand == :response(:settles), rule.edge is :changes
  require change <= known <= change + rule.ticks
  require values.get(known) is some(value) and value is not :unknown

  claim not any finding in edge_check.assess(rule, chart).findings {
    finding.tick == change and finding.is_violation()
  }

  if changes_at(values, change) { interval_proofs.settles_by(values, change, known) }
  edge_proofs.always_includes_no_waits(rule, chart, change)
}

// A condition adds no violation, and keeps one just where the chart shows it on. It hides one only
// where the chart shows it off.
pub proof fn a_condition_only_picks_edges(rule: EdgeRule, chart: Chart, edge: Size) {
  require rule.names_rows_of(chart), edge < chart.columns.size

  spec condition = rule.condition
  spec plain = EdgeRule { ..rule, condition: Condition {} }
  spec findings = edge_check.assess(rule, chart).findings
  spec fails_without = any finding in edge_check.assess(plain, chart).findings {
    finding.tick == edge and finding.is_violation()
  }

  claim (any finding in findings { finding.tick == edge and finding.is_violation() })
    == (fails_without and is_on_around(condition, chart, edge))
  claim if fails_without and not is_off_around(condition, chart, edge) {
    any finding in findings { finding.tick == edge }
  }

  prove rules.always_fails_at(plain, chart, edge) == rules.always_fails_at(rule, chart, edge)
  edge_proofs.always_includes_no_waits(rule, chart, edge)
}

// A window passes only if its signal is known, and keeps one value at its level, through any run of
// ticks at which the chart doesn't show the condition off.
pub proof fn a_window_excuses_only_where_off(
  rule: WindowRule,
  chart: Chart,
  first: Size,
  last: Size,
) {
  require rule.subject < chart.signals.size, first <= last < chart.columns.size
  require every tick in first..=last { not is_shown_off(rule.condition, chart, tick) }

  spec values = values_of(chart, rule.subject)
  claim if window_check.assess(rule, chart) returns found {
    if found.verdict() is :passed {
      stays(values, rule.level, first, last)
        and every tick in first..=last { values[tick] is not :unknown }
    }
  }

  if first < last {
    a_window_excuses_only_where_off(rule, chart, first, last - 1)
  }
}

// A window gets a `^` only where the chart shows the condition on. If its signal is at the level
// there, it has just changed, and the window was open already.
pub proof fn a_window_blames_only_where_on(rule: WindowRule, chart: Chart, tick: Size) {
  require rule.subject < chart.signals.size

  spec values = values_of(chart, rule.subject)
  spec has_changed_inside = changes_at(values, tick) and is_on_around(rule.condition, chart, tick)
  claim if window_check.assess(rule, chart) returns found {
    if (any finding in found.findings { finding.tick == tick and finding.is_violation() }) {
      is_shown_on(rule.condition, chart, tick)
        and (has_changed_inside or not stays(values, rule.level, tick, tick))
    }
  }
}
