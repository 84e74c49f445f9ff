// Shows that a break's length makes no difference to a condition, or to the edges that it picks.
import ../chart { Chart }
import ../condition { Condition }
import ../meaning/lengths { start_of, stretched }
import ../meaning/rules {
  counts, counts_with, is_checked, is_checked_with, is_off, is_off_with, is_on, is_on_with,
  trigger_with,
}
import ../meaning/signals { shows_level, values_of }
import ../requirement { EdgeRule }
import ./stretch_proofs { tick_of }

pub proof fn stretching_keeps_state(
  condition: Condition,
  chart: Chart,
  moment: Int,
  waits: [Size],
) {
  spec tick = tick_of(moment, waits)
  claim is_off_with(waits, condition, chart, moment) == is_off(condition, chart, tick)
  claim is_on_with(waits, condition, chart, moment) == is_on(condition, chart, tick)

  prove every term in condition.terms {
    values = values_of(chart, term.signal)
    real = stretched(values, waits)
    shows_level(real, moment, term.is_high) == shows_level(values, tick, term.is_high)
      and shows_level(real, moment, not term.is_high) == shows_level(values, tick, not term.is_high)
  } by {
    stretch_proofs.stretching_keeps_values(values_of(chart, term.signal), waits)
  }
}

// No edge counts during a break. One is checked there if the trigger is unknown, unless the
// condition is off.
pub proof fn picks_when_stretched(rule: EdgeRule, chart: Chart, moment: Int, waits: [Size]) {
  spec drawn = values_of(chart, rule.trigger)
  spec tick = tick_of(moment, waits)
  spec is_drawn = moment == start_of(tick, waits)
  spec may_be_in_break = drawn.get(tick) is some(:unknown)
    and rule.edge is not :settles
    and not is_off(rule.condition, chart, tick)

  claim counts_with(waits, rule, chart, moment) == (is_drawn and counts(rule, chart, tick))
  claim is_checked_with(waits, rule, chart, moment)
    == if is_drawn { is_checked(rule, chart, tick) } else { may_be_in_break }

  stretch_proofs.edges_when_stretched(rule.edge, drawn, moment, waits)
  stretching_keeps_state(rule.condition, chart, moment - 1, waits)
  stretching_keeps_state(rule.condition, chart, moment, waits)
}

pub proof fn picks_keep_their_ticks(rule: EdgeRule, chart: Chart, waits: [Size]) {
  spec drawn = values_of(chart, rule.trigger)
  spec real = trigger_with(waits, rule, chart)
  claim real.size == start_of(drawn.size, waits)
  claim every tick in 0..drawn.size {
    moment = start_of(tick, waits)
    counts_with(waits, rule, chart, moment) == counts(rule, chart, tick)
      and is_checked_with(waits, rule, chart, moment) == is_checked(rule, chart, tick)
  } by {
    picks_when_stretched(rule, chart, start_of(tick, waits), waits)
  }

  claim every moment in 0..real.size {
    if counts_with(waits, rule, chart, moment) {
      any tick in 1..drawn.size {
        moment == start_of(tick, waits) and counts(rule, chart, tick)
      }
    }
  }

  stretch_proofs.stretching_keeps_values(drawn, waits)
}
