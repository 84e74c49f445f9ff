// Checks a signal at every tick at which a condition isn't off.
import ./assessment { Assessment, Finding }
import ./chart { Chart }
import ./requirement { WindowRule }
import ./timing

pub fn assess(requirement: WindowRule, chart: Chart) -> Assessment {
  require requirement.subject < chart.signals.size

  var findings = List<Finding>(), counted = 0
  for tick in 0..chart.columns.size {
    if requirement.condition.at(chart, tick) is :on { counted += 1 }
    if judge(requirement, chart, tick) is some(finding) { findings.push(finding) }
  }

  Assessment { counted, findings }
}

fn judge(requirement: WindowRule, chart: Chart, tick: Size) -> Finding? {
  state = requirement.condition.at(chart, tick)
  if state is :off { return none }

  values = chart.signals[requirement.subject].wave.values
  if not timing.allows(requirement.level, values[tick]) {
    is_in_doubt = state is :in_doubt
    return Finding { tick, is_certain: true, is_in_doubt, outcome: :wrong_value(values[tick]) }
  }

  if requirement.level is not :steady or tick == 0 or values[tick - 1] == values[tick] {
    return none
  }

  // A signal may change just as a window opens.
  before = requirement.condition.at(chart, tick - 1)
  if before is :off { return none }

  is_in_doubt = before is :in_doubt or state is :in_doubt
  Finding { tick, is_certain: true, is_in_doubt, outcome: :changes_in_window }
}
