// Checks a signal at every tick at which a condition isn't off.
import ./assessment { Assessment, Finding, are_in_order }
import ./chart { Chart }
import ./meaning { changes_at, stays }
import ./requirement { WindowRule }
import ./rules { is_off, is_on, values_of }
import ./timing
import ./window_proofs

pub fn assess(requirement: WindowRule, chart: Chart) -> Assessment {
  require requirement.subject < chart.signals.size

  spec size = chart.columns.size

  // A window is passed exactly when it holds however long each break is, and violated exactly when
  // it fails however long each is.
  claim (result.verdict() is :passed) == rules.is_window_always_met(requirement, chart)
  claim (result.verdict() is :violated) == rules.is_window_always_violated(requirement, chart)

  // The findings are the ticks at which it may fail, each once and in order, as they're drawn.
  claim are_in_order(result.findings)
  claim every finding in result.findings { is_as_drawn(finding, requirement, chart) }
  claim every tick in 0..size {
    if may_fail_at(requirement, chart, tick) {
      any finding in result.findings { finding.tick == tick }
    }
  }

  claim (result.counted > 0) == any tick in 0..size { is_on(requirement.condition, chart, tick) }

  proof window_proofs.drawn_ticks_decide(requirement, chart)
  var findings = List<Finding>(), counted = 0
  for tick in 0..chart.columns.size {
    invariant every finding in findings {
      finding.tick < tick and is_as_drawn(finding, requirement, chart)
    }

    invariant every done in 0..tick {
      if may_fail_at(requirement, chart, done) {
        any finding in findings { finding.tick == done }
      }
    }

    invariant (counted > 0) == any done in 0..tick { is_on(requirement.condition, chart, done) }

    if requirement.condition.at(chart, tick) is :on { counted += 1 }
    if judge(requirement, chart, tick) is some(finding) { findings.push(finding) }
  }

  Assessment { counted, findings }
}

// The subject is unknown at this tick, or isn't at the level asked for.
spec fn is_wrong_at(requirement: WindowRule, chart: Chart, tick: Int) -> Bool {
  not stays(values_of(chart, requirement.subject), requirement.level, tick, tick)
}

// The subject has to be steady, and differs from the tick before.
spec fn is_unsteady_at(requirement: WindowRule, chart: Chart, tick: Int) -> Bool {
  requirement.level is :steady and changes_at(values_of(chart, requirement.subject), tick)
}

// Something is wrong at this tick, and the condition doesn't excuse it.
pub spec fn may_fail_at(requirement: WindowRule, chart: Chart, tick: Int) -> Bool {
  condition = requirement.condition
  not is_off(condition, chart, tick)
    and (is_wrong_at(requirement, chart, tick)
      or (is_unsteady_at(requirement, chart, tick) and not is_off(condition, chart, tick - 1)))
}

// Something is wrong at this tick, and the condition is on wherever that matters.
pub spec fn surely_fails_at(requirement: WindowRule, chart: Chart, tick: Int) -> Bool {
  condition = requirement.condition
  is_on(condition, chart, tick)
    and (is_wrong_at(requirement, chart, tick)
      or (is_unsteady_at(requirement, chart, tick) and is_on(condition, chart, tick - 1)))
}

// Whether a finding's tick, mark, doubt and value are those that the chart shows.
spec fn is_as_drawn(finding: Finding, requirement: WindowRule, chart: Chart) -> Bool {
  tick = finding.tick
  tick < chart.columns.size
    and may_fail_at(requirement, chart, tick)
    and finding.is_violation() == surely_fails_at(requirement, chart, tick)
    and finding.is_in_doubt != finding.is_violation()
    and if is_wrong_at(requirement, chart, tick) {
      finding.outcome is :wrong_value(value)
        and values_of(chart, requirement.subject).get(tick) == value
    } else {
      finding.outcome is :changes_in_window
    }
}

fn judge(requirement: WindowRule, chart: Chart, tick: Size) -> Finding? {
  require requirement.subject < chart.signals.size, tick < chart.columns.size
  claim (result is not none) == may_fail_at(requirement, chart, tick)
  claim if result is some(finding) {
    finding.tick == tick and is_as_drawn(finding, requirement, chart)
  }

  state = requirement.condition.at(chart, tick)
  if state is :off { return none }

  values = chart.signals[requirement.subject].wave.values
  if not timing.allows(requirement.level, values[tick]) {
    is_in_doubt = state is :in_doubt
    return Finding { tick, is_certain: true, is_in_doubt, outcome: :wrong_value(values[tick]) }
  }

  if requirement.level is not :steady or tick == 0 or values[tick - 1] == values[tick] {
    return none
  }

  // A signal may change just as a window opens.
  before = requirement.condition.at(chart, tick - 1)
  if before is :off { return none }

  is_in_doubt = before is :in_doubt or state is :in_doubt
  Finding { tick, is_certain: true, is_in_doubt, outcome: :changes_in_window }
}
