// What the ticks, counts of ticks and values in a reason mean, in terms of the chart as it's drawn.
//
// assessment.stet claims to give these, so they mustn't call the code that finds them.
import ./chart { Chart }
import ./meaning/rules
import ./meaning/signals { changes_at, is_shown, may_come, values_of }
import ./one_edge { Outcome }
import ./requirement { EdgeRule }
import ./ticks { Ticks }
import ./wave { Value }

// Whether all that this outcome carries is what the chart shows, for an edge at this tick.
pub spec fn is_as_drawn(outcome: Outcome, rule: EdgeRule, chart: Chart, edge: Int) -> Bool {
  values = values_of(chart, rule.subject)
  (first, last) = rules.interval(rule, edge)
  match rule.demand {
    :setup(_) => match outcome {
      :wrong_value(value) => values.get(last) == value
      :too_short(ticks) => begins_at(values, last, edge - ticks) and ticks < edge
      :off_chart(ticks) => begins_at(values, last, 0) and ticks == edge
      :depends_on_break(ticks) =>
        begins_at(values, last, edge - ticks) and has_break(chart.breaks, edge - ticks, edge)
      :too_late(_) | :maybe_answered(_) | :changes_in_window => false
      :met | :hidden_in_break => true
    }
    :hold(_) => match outcome {
      :wrong_value(value) => values.get(first) == value
      :too_short(ticks) => ends_at(values, first, edge + ticks) and edge + ticks < values.size
      :off_chart(ticks) => ends_at(values, first, values.size) and edge + ticks == values.size
      :depends_on_break(ticks) =>
        ends_at(values, first, edge + ticks) and has_break(chart.breaks, edge, edge + ticks)
      :too_late(_) | :maybe_answered(_) | :changes_in_window => false
      :met | :hidden_in_break => true
    }
    :response(answer) => match outcome {
      :too_late(some(soonest)) | :maybe_answered(soonest) => first <= soonest
        and every tick in first..=soonest { may_come(answer, values, tick) == (tick == soonest) }
      :too_late(none) => every tick in first..values.size { not may_come(answer, values, tick) }

      // An answer comes as a tick begins, so this counts to the start of the last tick.
      :off_chart(ticks) => edge + ticks == values.size - 1
      :depends_on_break(ticks) => has_break(chart.breaks, edge, edge + ticks)
        and every tick in first..=edge + ticks {
          is_shown(answer, values, tick) == (tick == edge + ticks)
        }
      :wrong_value(_) | :too_short(_) | :changes_in_window => false
      :met | :hidden_in_break => true
    }
  }
}

// Whether the value at `tick` is drawn from `start` on, and no earlier.
spec fn begins_at(values: [Value], tick: Int, start: Int) -> Bool {
  start <= tick
    and (start == 0 or changes_at(values, start))
    and every between in start + 1..=tick { not changes_at(values, between) }
}

// Whether the value at `tick` is drawn until `end` begins, and no longer.
spec fn ends_at(values: [Value], tick: Int, end: Int) -> Bool {
  tick < end
    and (end == values.size or changes_at(values, end))
    and every between in tick + 1..end { not changes_at(values, between) }
}

spec fn has_break(breaks: Ticks, start: Int, end: Int) -> Bool {
  any tick in breaks.list { start < tick <= end }
}
