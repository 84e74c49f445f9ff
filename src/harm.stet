// Verdicts that would mislead an author, and proofs that `assess_edges` never gives them. These
// speak of the chart as it's drawn, so a mistake in rules.stet's definitions can't hide one.
import ./assessment { assess_edges }
import ./chart { Chart }
import ./edge { Edge }
import ./edge_proofs
import ./meaning { changes_at, stays }
import ./requirement { EdgeRule }
import ./rules { counts, is_checked, values_of }
import ./stretch { Lengths }
import ./timing { Level }
import ./wave { Value }

// Nothing is passed or violated unless the trigger really changes.
pub proof fn a_decision_takes_a_change(requirement: EdgeRule, chart: Chart) {
  require requirement.names_rows_of(chart)

  spec trigger = values_of(chart, requirement.trigger)
  claim if assess_edges(requirement, chart).verdict() is not :undecided {
    any tick in 0..trigger.size { changes_at(trigger, tick) }
  }
}

// A signal never passes as steady, high or low if it's unknown or not drawn in the interval of any
// edge that isn't skipped, even one that is only possible.
pub proof fn unknown_is_never_steady(requirement: EdgeRule, chart: Chart, edge: Int) {
  require requirement.names_rows_of(chart)
  require is_checked(requirement, chart, edge)

  spec subject = values_of(chart, requirement.subject)
  spec is_passed = assess_edges(requirement, chart).verdict() is :passed
  claim if is_passed and requirement.demand is :setup(_) {
    every tick in edge - requirement.ticks..edge {
      subject.get(tick) is some(value) and value is not :unknown
    }
  }

  claim if is_passed and requirement.demand is :hold(_) {
    every tick in edge..edge + requirement.ticks {
      subject.get(tick) is some(value) and value is not :unknown
    }
  }

  without_waits(requirement, chart)
}

// A signal that changes on the very tick of another's edge is never steady for it, if it counts.
pub proof fn a_race_is_violated(requirement: EdgeRule, chart: Chart, edge: Int) {
  require requirement.names_rows_of(chart), requirement.subject != requirement.trigger
  require requirement.demand is not :response(_)
  require counts(requirement, chart, edge)
  require changes_at(values_of(chart, requirement.subject), edge)
  claim assess_edges(requirement, chart).verdict() is :violated

  if requirement.demand is :setup(level) {
    edge_proofs.setup_is_exact(requirement, level, chart, edge)
  }

  if requirement.demand is :hold(level) {
    edge_proofs.hold_is_exact(requirement, level, chart, edge)
  }
}

// A pulse with no break in it is marked as a violation exactly when it's too narrow, measured from
// either end.
pub proof fn only_a_narrow_pulse_is_marked(
  requirement: EdgeRule,
  chart: Chart,
  level: Level,
  start: Size,
  end: Size,
) {
  spec values = values_of(chart, requirement.subject)
  spec edge = if requirement.demand is :setup(_) { end } else { start }

  require requirement.names_rows_of(chart), requirement.subject == requirement.trigger
  require requirement.demand == :setup(level) or requirement.demand == :hold(level)
  require changes_at(values, start), changes_at(values, end), stays(values, level, start, end - 1)
  require counts(requirement, chart, edge)
  require not any tick in chart.breaks.list { start < tick <= end }

  claim (any finding in assess_edges(requirement, chart).findings {
    finding.tick == edge and finding.is_violation()
  }) == (end - start < requirement.ticks)

  spec wave = chart.signals[requirement.subject].wave
  meaning.pulse_width_is_exact(wave, level, requirement.ticks, start, end, chart.breaks)
  if requirement.demand is :setup(_) {
    edge_proofs.setup_is_exact(requirement, level, chart, edge)
  } else {
    edge_proofs.hold_is_exact(requirement, level, chart, edge)
  }
}

// A change is never marked as a violation for not settling if the signal is known in time, even on
// that change's own tick.
pub proof fn settling_in_time_is_no_violation(
  requirement: EdgeRule,
  chart: Chart,
  change: Size,
  known: Size,
) {
  spec values = values_of(chart, requirement.subject)

  require requirement.names_rows_of(chart), requirement.subject == requirement.trigger
  require requirement.demand == :response(:settles), requirement.edge is :changes
  require change <= known <= change + requirement.ticks
  require values.get(known) is some(value) and value is not :unknown

  claim not any finding in assess_edges(requirement, chart).findings {
    finding.tick == change and finding.is_violation()
  }

  if changes_at(values, change) { settles_by(values, change, known) }
  stretch.no_waits_change_nothing(values)
  spec short = Lengths { waits: [] }
  prove if rules.always_fails_at(requirement, chart, change) {
    edge_proofs.fails_with(short.waits, requirement, chart, change)
  }
}

proof fn settles_by(values: [Value], change: Int, known: Int) {
  require changes_at(values, change), change <= known < values.size, values[known] is not :unknown
  claim any tick in change..=known { Edge.settles.is_shown(values, tick) }

  if not changes_at(values, known) { settles_by(values, change, known - 1) }
}

proof fn without_waits(requirement: EdgeRule, chart: Chart) {
  claim rules.subject_with([], requirement, chart) == values_of(chart, requirement.subject)
  claim rules.trigger_with([], requirement, chart) == values_of(chart, requirement.trigger)
  claim if rules.is_always_met(requirement, chart) { rules.is_met_with([], requirement, chart) }
  claim if rules.is_always_violated(requirement, chart) {
    rules.is_violated_with([], requirement, chart)
  }

  stretch.no_waits_change_nothing(values_of(chart, requirement.subject))
  stretch.no_waits_change_nothing(values_of(chart, requirement.trigger))
}
