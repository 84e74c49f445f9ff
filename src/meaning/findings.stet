// What the marks and reasons in a report mean, in terms of the chart as it's drawn. Those of a rule
// about edges come first, and then a window's.
import ../assessment { EdgeFault, Fault, Finding, Shortfall, WindowFault }
import ../chart { Chart }
import ../condition { State }
import ../edge { Edge }
import ../requirement { EdgeRule, WindowRule }
import ../ticks { Ticks }
import ../wave { Value }
import ./rules { is_off, is_on }
import ./signals { changes_at, is_reason_for, is_shown, may_come, stays, values_of }

pub spec fn are_in_order<F: Fault>(findings: [Finding<F>]) -> Bool {
  every later in 0..findings.size {
    every earlier in 0..later { findings[earlier].tick < findings[later].tick }
  }
}

// Whether a finding is unsure of its edge, and of its condition, just where the chart is.
pub spec fn has_drawn_doubts(finding: Finding<EdgeFault>, rule: EdgeRule, chart: Chart) -> Bool {
  (trigger, tick) = (values_of(chart, rule.trigger), finding.tick)
  is_on_around = is_on(rule.condition, chart, tick - 1) and is_on(rule.condition, chart, tick)
  (finding.fault.edge is :certain) == is_shown(rule.edge, trigger, tick)
    and (if finding.fault.edge is :possible(doubt) { is_reason_for(doubt, trigger, tick) })
    and finding.condition == if is_on_around { State.on } else { State.in_doubt }
}

// Whether the trigger may have edges that aren't skipped during a break just before this tick.
pub spec fn has_edges_in_break(rule: EdgeRule, chart: Chart, tick: Int) -> Bool {
  values_of(chart, rule.trigger).get(tick - 1) is some(:unknown)
    and rule.edge is not :settles
    and any position in chart.breaks.list { position == tick }
    and not is_off(rule.condition, chart, tick - 1)
}

// Whether the edge at this tick has to answer for the edges in a break beside it.
pub spec fn stands_for_break(rule: EdgeRule, chart: Chart, tick: Int) -> Bool {
  before = has_edges_in_break(rule, chart, tick)
  after = has_edges_in_break(rule, chart, tick + 1)
  is_own = rule.subject == rule.trigger
  match rule.demand {
    :setup(_) => is_own and tick + 1 == chart.columns.size and after
    :hold(_) => is_own and tick == 1 and before
    :response(_) => before or after
  }
}

// Whether all that this shortfall carries is what the chart shows, for an edge at this tick.
pub spec fn is_measured(shortfall: Shortfall, rule: EdgeRule, chart: Chart, edge: Int) -> Bool {
  values = values_of(chart, rule.subject)
  (first, last) = rules.interval(rule, edge)
  match rule.demand {
    :setup(_) => match shortfall {
      :wrong_value(value) => values.get(last) == value
      :too_short(ticks) => begins_at(values, last, edge - ticks) and ticks < edge
      :off_chart(ticks) => begins_at(values, last, 0) and ticks == edge
      :depends_on_break(ticks) =>
        begins_at(values, last, edge - ticks) and has_break(chart.breaks, edge - ticks, edge)
      :too_late(_) | :maybe_answered(_, _) => false
      :edges_in_break => true
    }
    :hold(_) => match shortfall {
      :wrong_value(value) => values.get(first) == value
      :too_short(ticks) => ends_at(values, first, edge + ticks) and edge + ticks < values.size
      :off_chart(ticks) => ends_at(values, first, values.size) and edge + ticks == values.size
      :depends_on_break(ticks) =>
        ends_at(values, first, edge + ticks) and has_break(chart.breaks, edge, edge + ticks)
      :too_late(_) | :maybe_answered(_, _) => false
      :edges_in_break => true
    }
    :response(answer) => match shortfall {
      :too_late(some(soonest)) => first_may_come_at(answer, values, first, soonest)
      :maybe_answered(soonest, doubt) =>
        first_may_come_at(answer, values, first, soonest) and is_reason_for(doubt, values, soonest)
      :too_late(none) => every tick in first..values.size { not may_come(answer, values, tick) }

      // An answer comes as a tick begins, so this counts to the start of the last tick.
      :off_chart(ticks) => edge + ticks == values.size - 1
      :depends_on_break(ticks) => has_break(chart.breaks, edge, edge + ticks)
        and every tick in first..=edge + ticks {
          is_shown(answer, values, tick) == (tick == edge + ticks)
        }
      :wrong_value(_) | :too_short(_) => false
      :edges_in_break => true
    }
  }
}

// Whether the value at `tick` is drawn from `start` on, and no earlier.
spec fn begins_at(values: [Value], tick: Int, start: Int) -> Bool {
  start <= tick
    and (start == 0 or changes_at(values, start))
    and every between in start + 1..=tick { not changes_at(values, between) }
}

// Whether the value at `tick` is drawn until `end` begins, and no longer.
spec fn ends_at(values: [Value], tick: Int, end: Int) -> Bool {
  tick < end
    and (end == values.size or changes_at(values, end))
    and every between in tick + 1..end { not changes_at(values, between) }
}

// Whether `soonest` is the first tick, from `first` on, at which the answer may come.
spec fn first_may_come_at(answer: Edge, values: [Value], first: Int, soonest: Int) -> Bool {
  first <= soonest
    and every tick in first..=soonest { may_come(answer, values, tick) == (tick == soonest) }
}

spec fn has_break(breaks: Ticks, start: Int, end: Int) -> Bool {
  any tick in breaks.list { start < tick <= end }
}

// The subject is unknown at this tick, or isn't at the level asked for.
spec fn is_wrong_at(rule: WindowRule, chart: Chart, tick: Int) -> Bool {
  not stays(values_of(chart, rule.subject), rule.level, tick, tick)
}

// The subject has to be steady, and differs from the tick before.
spec fn is_unsteady_at(rule: WindowRule, chart: Chart, tick: Int) -> Bool {
  rule.level is :steady and changes_at(values_of(chart, rule.subject), tick)
}

// Something is wrong at this tick, and the condition doesn't excuse it.
pub spec fn may_fail_at(rule: WindowRule, chart: Chart, tick: Int) -> Bool {
  condition = rule.condition
  not is_off(condition, chart, tick)
    and (is_wrong_at(rule, chart, tick)
      or (is_unsteady_at(rule, chart, tick) and not is_off(condition, chart, tick - 1)))
}

// Something is wrong at this tick, and the condition is on wherever that matters.
pub spec fn surely_fails_at(rule: WindowRule, chart: Chart, tick: Int) -> Bool {
  condition = rule.condition
  is_on(condition, chart, tick)
    and (is_wrong_at(rule, chart, tick)
      or (is_unsteady_at(rule, chart, tick) and is_on(condition, chart, tick - 1)))
}

// Whether a finding's tick, mark, doubt and value are those that the chart shows.
pub spec fn is_window_finding(
  finding: Finding<WindowFault>,
  rule: WindowRule,
  chart: Chart,
) -> Bool {
  tick = finding.tick
  tick < chart.columns.size
    and may_fail_at(rule, chart, tick)
    and finding.is_violation() == surely_fails_at(rule, chart, tick)
    and finding.condition == if finding.is_violation() { State.on } else { State.in_doubt }
    and if is_wrong_at(rule, chart, tick) {
      finding.fault is :wrong_value(value) and values_of(chart, rule.subject).get(tick) == value
    } else {
      finding.fault is :changes
    }
}
