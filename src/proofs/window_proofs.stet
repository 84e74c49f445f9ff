// Shows that a window's drawn ticks give its verdict, however long each break is.
import ../chart { Chart }
import ../meaning/findings { may_fail_at, surely_fails_at }
import ../meaning/lengths { Lengths, are_at, start_of, stretched }
import ../meaning/rules { is_off, is_off_with, is_on, is_on_with }
import ../meaning/signals { stays, values_of }
import ../requirement { WindowRule }
import ./condition_proofs { stretching_keeps_state }
import ./stretch_proofs { no_waits, tick_of }

spec fn passes_at_drawn_ticks(rule: WindowRule, chart: Chart) -> Bool {
  (any tick in 0..chart.columns.size { is_on(rule.condition, chart, tick) })
    and every tick in 0..chart.columns.size { not may_fail_at(rule, chart, tick) }
}

spec fn fails_at_drawn_ticks(rule: WindowRule, chart: Chart) -> Bool {
  any tick in 0..chart.columns.size { surely_fails_at(rule, chart, tick) }
}

pub proof fn drawn_ticks_decide(rule: WindowRule, chart: Chart) {
  require rule.subject < chart.signals.size
  claim rules.is_window_always_met(rule, chart) == passes_at_drawn_ticks(rule, chart)
  claim rules.is_window_always_violated(rule, chart) == fails_at_drawn_ticks(rule, chart)

  prove every lengths: Lengths {
    rules.is_window_met_with(lengths.waits, rule, chart) == passes_at_drawn_ticks(rule, chart)
      and rules.is_window_violated_with(lengths.waits, rule, chart)
        == fails_at_drawn_ticks(rule, chart)
  } by {
    lengths_make_no_difference(lengths.waits, rule, chart)
  }

  prove are_at(no_waits().waits, chart.breaks)
}

proof fn lengths_make_no_difference(waits: [Size], rule: WindowRule, chart: Chart) {
  require rule.subject < chart.signals.size
  claim rules.is_window_met_with(waits, rule, chart) == passes_at_drawn_ticks(rule, chart)
  claim rules.is_window_violated_with(waits, rule, chart) == fails_at_drawn_ticks(rule, chart)

  spec values = values_of(chart, rule.subject)
  spec subject = stretched(values, waits)
  spec condition = rule.condition
  spec level = rule.level
  stretch_proofs.stretching_keeps_values(values, waits)
  prove every moment in 0..subject.size {
    tick = tick_of(moment, waits)
    before = tick_of(moment - 1, waits)
    0 <= tick < values.size
      and before == if moment == start_of(tick, waits) { tick - 1 } else { tick }
      and is_off_with(waits, condition, chart, moment) == is_off(condition, chart, tick)
      and is_on_with(waits, condition, chart, moment) == is_on(condition, chart, tick)
      and stays(subject, level, moment, moment) == stays(values, level, tick, tick)
      and stays(subject, level, moment - 1, moment) == stays(values, level, before, tick)
  } by {
    stretching_keeps_state(condition, chart, moment, waits)

    // A moment is at the level just if its tick is.
    stretch_proofs.stays_when_stretched(values, level, moment, moment, waits)

    // And it keeps the value of the moment before just if their ticks have one value.
    stretch_proofs.stays_when_stretched(values, level, moment - 1, moment, waits)
  }

  prove every tick in 0..values.size {
    0 <= start_of(tick, waits) < subject.size and tick_of(start_of(tick, waits), waits) == tick
  }
}
