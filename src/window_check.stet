// Checks a signal at every tick at which a condition isn't off.
import ./assessment { Assessment, Finding, WindowFault }
import ./chart { Chart }
import ./meaning/findings { are_in_order, is_window_finding, may_fail_at }
import ./meaning/rules { is_on }
import ./proofs/window_proofs
import ./requirement { WindowRule, allows }

pub fn assess(rule: WindowRule, chart: Chart) -> Assessment<WindowFault> {
  require rule.subject < chart.signals.size

  spec size = chart.columns.size

  // A window is passed exactly when it holds however long each break is, and violated exactly when
  // it fails however long each is.
  claim (result.verdict() is :passed) == rules.is_window_always_met(rule, chart)
  claim (result.verdict() is :violated) == rules.is_window_always_violated(rule, chart)

  // The findings are the ticks at which it may fail, each once and in order, as they're drawn.
  claim are_in_order(result.findings)
  claim every finding in result.findings { is_window_finding(finding, rule, chart) }
  claim every tick in 0..size {
    if may_fail_at(rule, chart, tick) {
      any finding in result.findings { finding.tick == tick }
    }
  }

  claim (result.counted > 0) == any tick in 0..size { is_on(rule.condition, chart, tick) }

  proof window_proofs.drawn_ticks_decide(rule, chart)
  var findings = List<Finding<WindowFault>>(), counted = 0
  for tick in 0..chart.columns.size {
    invariant every finding in findings {
      finding.tick < tick and is_window_finding(finding, rule, chart)
    }

    invariant every done in 0..tick {
      if may_fail_at(rule, chart, done) {
        any finding in findings { finding.tick == done }
      }
    }

    invariant (counted > 0) == any done in 0..tick { is_on(rule.condition, chart, done) }

    if rule.condition.at(chart, tick) is :on { counted += 1 }
    if judge(rule, chart, tick) is some(finding) { findings.push(finding) }
  }

  Assessment { counted, findings }
}

fn judge(rule: WindowRule, chart: Chart, tick: Size) -> Finding<WindowFault>? {
  require rule.subject < chart.signals.size, tick < chart.columns.size
  claim (result is not none) == may_fail_at(rule, chart, tick)
  claim if result is some(finding) {
    finding.tick == tick and is_window_finding(finding, rule, chart)
  }

  condition = rule.condition.at(chart, tick)
  if condition is :off { return none }

  values = chart.signals[rule.subject].wave.values
  if not allows(rule.level, values[tick]) {
    return Finding { tick, condition, fault: :wrong_value(values[tick]) }
  }

  if rule.level is not :steady or tick == 0 or values[tick - 1] == values[tick] { return none }

  // A signal may change just as a window opens.
  before = rule.condition.at(chart, tick - 1)
  if before is :off { return none }

  Finding { tick, condition: if before is :on { condition } else { :in_doubt }, fault: :changes }
}
