// Carries interval_proofs.stet's results over to the terms of meaning/rules.stet, one edge at a
// time.
import ../assessment { Verdict, verdict_for }
import ../chart { Chart }
import ../edge { Edge, Edges }
import ../meaning/lengths { Lengths, are_at, start_of, stretched }
import ../meaning/rules { always_fails_at, always_holds_at, fails_at, holds_at, subject_with }
import ../meaning/signals { changes_at, is_shown, stays, values_of }
import ../one_edge
import ../requirement { EdgeRule, Level }
import ../wave { Value }
import ./interval_proofs
import ./stretch_proofs { all_lasting, are_longer_than, elapsed, no_waits, tick_of }

// Makes every break longer than the requirement's interval.
pub spec fn long_waits(rule: EdgeRule, chart: Chart) -> [Size] {
  all_lasting(rule.ticks + 1, chart.breaks)
}

// The lengths that help the most. More time helps a value to stay, and makes an answer late.
pub spec fn best_waits(rule: EdgeRule, chart: Chart) -> [Size] {
  if rule.demand is :response(_) { [] } else { long_waits(rule, chart) }
}

pub spec fn is_inner_tick(rule: EdgeRule, chart: Chart, tick: Int) -> Bool {
  rule.subject < chart.signals.size and 0 < tick < chart.columns.size
}

// Whether this is the verdict at one edge: passed or violated if all lengths agree on that.
pub spec fn is_verdict_at(rule: EdgeRule, chart: Chart, edge: Int, verdict: Verdict) -> Bool {
  (verdict is :passed) == always_holds_at(rule, chart, edge)
    and (verdict is :violated) == always_fails_at(rule, chart, edge)
}

pub spec fn holds_with(waits: [Size], rule: EdgeRule, chart: Chart, edge: Int) -> Bool {
  holds_at(rule, subject_with(waits, rule, chart), start_of(edge, waits))
}

pub spec fn fails_with(waits: [Size], rule: EdgeRule, chart: Chart, edge: Int) -> Bool {
  fails_at(rule, subject_with(waits, rule, chart), start_of(edge, waits))
}

// What holds or fails for all lengths does so as the chart is drawn, where breaks take no time.
pub proof fn always_includes_no_waits(rule: EdgeRule, chart: Chart, edge: Int) {
  require 0 <= edge <= values_of(chart, rule.subject).size

  spec values = values_of(chart, rule.subject)
  claim if always_holds_at(rule, chart, edge) { holds_at(rule, values, edge) }
  claim if always_fails_at(rule, chart, edge) { fails_at(rule, values, edge) }

  stretch_proofs.no_waits_change_nothing(values)
}

pub proof fn setup_is_exact(rule: EdgeRule, level: Level, chart: Chart, edge: Size) {
  require rule.demand == :setup(level), is_inner_tick(rule, chart, edge)

  spec wave = chart.signals[rule.subject].wave
  spec is_own = rule.is_own_trigger()
  spec verdict = verdict_for(one_edge.setup(wave, level, rule.ticks, edge, is_own, chart.breaks))
  claim is_verdict_at(rule, chart, edge, verdict)
  claim if fails_with(best_waits(rule, chart), rule, chart, edge) { verdict is :violated }

  prove every lengths: Lengths {
    if are_at(lengths.waits, chart.breaks) { is_bounded(lengths.waits, rule, chart, edge, verdict) }
  } by {
    interval_proofs.setup_is_right(
      wave, level, rule.ticks, edge, is_own, chart.breaks, lengths.waits,
    )
    setup_agrees(rule, level, wave.values, edge, lengths.waits)
  }

  bounds_give_verdict(rule, chart, edge, verdict)
}

pub proof fn hold_is_exact(rule: EdgeRule, level: Level, chart: Chart, edge: Size) {
  require rule.demand == :hold(level), is_inner_tick(rule, chart, edge)

  spec wave = chart.signals[rule.subject].wave
  spec is_own = rule.is_own_trigger()
  spec verdict = verdict_for(one_edge.hold(wave, level, rule.ticks, edge, is_own, chart.breaks))
  claim is_verdict_at(rule, chart, edge, verdict)
  claim if fails_with(best_waits(rule, chart), rule, chart, edge) { verdict is :violated }

  prove every lengths: Lengths {
    if are_at(lengths.waits, chart.breaks) { is_bounded(lengths.waits, rule, chart, edge, verdict) }
  } by {
    interval_proofs.hold_is_right(
      wave, level, rule.ticks, edge, is_own, chart.breaks, lengths.waits,
    )
    hold_agrees(rule, level, wave.values, edge, lengths.waits)
  }

  bounds_give_verdict(rule, chart, edge, verdict)
}

pub spec fn are_answers_to(rule: EdgeRule, chart: Chart, answers: Edges) -> Bool {
  rule.subject < chart.signals.size
    and rule.demand is :response(answer)
    and answer.is_listed_in(answers, values_of(chart, rule.subject))
}

pub proof fn response_is_exact(
  rule: EdgeRule,
  answers: Edges,
  chart: Chart,
  edge: Size,
  earliest: Size,
) {
  require are_answers_to(rule, chart, answers), is_inner_tick(rule, chart, edge)
  require earliest == rules.interval(rule, edge).0

  spec verdict = verdict_for(one_edge.response(answers, rule.ticks, edge, earliest, chart.breaks))
  claim is_verdict_at(rule, chart, edge, verdict)

  spec values = values_of(chart, rule.subject)
  prove (verdict is :violated) == fails_at(rule, values, edge)
  stretch_proofs.no_waits_change_nothing(values)
  prove every lengths: Lengths {
    if are_at(lengths.waits, chart.breaks) { is_bounded(lengths.waits, rule, chart, edge, verdict) }
  } by {
    interval_proofs.response_is_right(
      answers, rule.ticks, edge, earliest, chart.breaks, lengths.waits,
    )
    if rule.demand is :response(answer) {
      response_agrees(rule, answer, answers, values, edge, lengths.waits)
      if verdict is :violated { late_stays_late(rule, answer, values, edge, lengths.waits) }
    }
  }

  bounds_give_verdict(rule, chart, edge, verdict)
}

pub proof fn best_waits_decide(rule: EdgeRule, chart: Chart, edge: Size) {
  require is_inner_tick(rule, chart, edge)
  require fails_with(best_waits(rule, chart), rule, chart, edge)
  claim always_fails_at(rule, chart, edge)

  spec values = values_of(chart, rule.subject)
  if rule.demand is :setup(level) { setup_is_exact(rule, level, chart, edge) }
  if rule.demand is :hold(level) { hold_is_exact(rule, level, chart, edge) }
  if rule.demand is :response(answer) {
    stretch_proofs.no_waits_change_nothing(values)
    prove every lengths: Lengths { fails_with(lengths.waits, rule, chart, edge) } by {
      late_stays_late(rule, answer, values, edge, lengths.waits)
    }
  }
}

// What interval_proofs.stet's four claims say about one choice of lengths.
spec fn is_bounded(
  waits: [Size],
  rule: EdgeRule,
  chart: Chart,
  edge: Int,
  verdict: Verdict,
) -> Bool {
  holds = holds_with(waits, rule, chart, edge)
  is_broken = fails_with(waits, rule, chart, edge)
  is_long = are_longer_than(waits, rule.ticks, chart.breaks)
  (is_best, is_worst) = if rule.demand is :response(_) {
    (waits.is_empty(), is_long)
  } else {
    (is_long, waits.is_empty())
  }

  match verdict {
    :passed => holds and not (is_broken and is_best)
    :violated => is_broken and not (holds and is_worst)
    :undecided => not (holds and is_worst) and not (is_broken and is_best)
  }
}

proof fn bounds_give_verdict(rule: EdgeRule, chart: Chart, edge: Int, verdict: Verdict) {
  require every lengths: Lengths {
    if are_at(lengths.waits, chart.breaks) { is_bounded(lengths.waits, rule, chart, edge, verdict) }
  }

  claim is_verdict_at(rule, chart, edge, verdict)
  claim if fails_with(best_waits(rule, chart), rule, chart, edge) { verdict is :violated }

  spec long = Lengths { waits: long_waits(rule, chart) }
  prove is_bounded(no_waits().waits, rule, chart, edge, verdict)
  prove is_bounded(long.waits, rule, chart, edge, verdict)
}

proof fn setup_agrees(rule: EdgeRule, level: Level, values: [Value], edge: Int, waits: [Size]) {
  require rule.demand == :setup(level), 0 < edge < values.size

  spec last = if rule.is_own_trigger() { edge - 1 } else { edge }
  spec subject = stretched(values, waits)
  claim holds_at(rule, subject, start_of(edge, waits))
    == interval_proofs.setup_holds(values, level, rule.ticks, edge, last, waits)
  claim fails_at(rule, subject, start_of(edge, waits))
    == interval_proofs.setup_fails(values, level, rule.ticks, edge, last, waits)

  stretch_proofs.stretching_keeps_values(values, waits)
  spec moments = rules.interval(rule, start_of(edge, waits))
  spec first = tick_of(max(moments.0, 0), waits)
  prove tick_of(moments.1, waits) == last
  stretch_proofs.stays_when_stretched(values, level, max(moments.0, 0), moments.1, waits)
  prove every tick in 0..=edge {
    elapsed(tick, edge, waits) == start_of(edge, waits) - start_of(tick, waits)
  } by {
    stretch_proofs.starts_differ_by_elapsed(tick, edge, waits)
  }

  stays_unless_changed(values, level, first, last)
}

proof fn hold_agrees(rule: EdgeRule, level: Level, values: [Value], edge: Int, waits: [Size]) {
  require rule.demand == :hold(level), 0 < edge < values.size

  spec first = if rule.is_own_trigger() { edge } else { edge - 1 }
  spec subject = stretched(values, waits)
  claim holds_at(rule, subject, start_of(edge, waits))
    == interval_proofs.hold_holds(values, level, rule.ticks, edge, first, waits)
  claim fails_at(rule, subject, start_of(edge, waits))
    == interval_proofs.hold_fails(values, level, rule.ticks, edge, first, waits)

  stretch_proofs.stretching_keeps_values(values, waits)
  spec moments = rules.interval(rule, start_of(edge, waits))
  spec last_moment = min(moments.1, subject.size - 1)
  spec last = tick_of(last_moment, waits)
  stretch_proofs.stays_when_stretched(values, level, moments.0, last_moment, waits)
  prove every tick in edge..=values.size {
    elapsed(edge, tick, waits) == start_of(tick, waits) - start_of(edge, waits)
  } by {
    stretch_proofs.starts_differ_by_elapsed(edge, tick, waits)
  }

  stays_unless_changed(values, level, first, last)
}

proof fn stays_unless_changed(values: [Value], level: Level, first: Int, last: Int) {
  require 0 <= first <= last < values.size
  claim stays(values, level, first, last)
    == (stays(values, level, first, first)
      and every tick in first + 1..=last { not changes_at(values, tick) })
  claim if stays(values, level, first, last) { stays(values, level, last, last) }
  claim if stays(values, level, last, last)
      and every tick in first + 1..=last { not changes_at(values, tick) } {
    stays(values, level, first, last)
  }
}

proof fn response_agrees(
  rule: EdgeRule,
  answer: Edge,
  answers: Edges,
  values: [Value],
  edge: Int,
  waits: [Size],
) {
  require rule.demand == :response(answer), 0 < edge < values.size
  require answer.is_listed_in(answers, values)

  spec earliest = rules.interval(rule, edge).0
  spec subject = stretched(values, waits)
  claim holds_at(rule, subject, start_of(edge, waits))
    == interval_proofs.is_answered(answers.certain, rule.ticks, edge, earliest, waits)

  prove every tick in edge..=values.size {
    elapsed(edge, tick, waits) == start_of(tick, waits) - start_of(edge, waits)
  }

  prove every tick in answers.certain.list { is_shown(answer, subject, start_of(tick, waits)) } by {
    stretch_proofs.edges_when_stretched(answer, values, start_of(tick, waits), waits)
  }

  prove every moment in 0..subject.size {
    if is_shown(answer, subject, moment) {
      moment == start_of(tick_of(moment, waits), waits)
        and is_shown(answer, values, tick_of(moment, waits))
    }
  } by {
    stretch_proofs.edges_when_stretched(answer, values, moment, waits)
  }
}

// An answer that is late when the breaks take no time is late however long they take.
proof fn late_stays_late(rule: EdgeRule, answer: Edge, values: [Value], edge: Int, waits: [Size]) {
  require rule.demand == :response(answer), 0 < edge, fails_at(rule, values, edge)
  claim fails_at(rule, stretched(values, waits), start_of(edge, waits))

  stretch_proofs.stretching_keeps_values(values, waits)
}
