// Checks a rule at every edge that it's about.
import ./assessment { Assessment, EdgeFault, Finding, Shortfall, verdict_for }
import ./chart { Chart }
import ./edge { Edges }
import ./meaning/findings {
  are_in_order, has_drawn_doubts, has_edges_in_break, is_measured, stands_for_break,
}
import ./meaning/rules { always_fails_at, always_holds_at, counts, is_checked }
import ./one_edge
import ./proofs/edge_proofs { are_answers_to }
import ./proofs/verdict_proofs { is_shortfall_at }
import ./requirement { EdgeRule, Level }

pub fn assess(rule: EdgeRule, chart: Chart) -> Assessment<EdgeFault> {
  require rule.names_rows_of(chart)

  // A requirement is passed exactly when it holds however long each break is, and violated exactly
  // when it fails however long each is.
  claim (result.verdict() is :passed) == rules.is_always_met(rule, chart)
  claim (result.verdict() is :violated) == rules.is_always_violated(rule, chart)

  // A violation is found at just the edges that count, and that fail however long each break is.
  claim every tick in 0..chart.columns.size {
    (any finding in result.findings { finding.tick == tick and finding.is_violation() })
      == (counts(rule, chart, tick) and always_fails_at(rule, chart, tick))
  }

  // No edge goes unchecked unless it's skipped, and nothing is found at one that always passes,
  // unless that's for the edges in a break beside it.
  claim every tick in 0..chart.columns.size {
    if is_checked(rule, chart, tick) and not always_holds_at(rule, chart, tick) {
      any finding in result.findings { finding.tick == tick }
    }
  }

  claim every finding in result.findings {
    is_checked(rule, chart, finding.tick)
      and (not always_holds_at(rule, chart, finding.tick)
        or stands_for_break(rule, chart, finding.tick))
  }

  // Every tick, count of ticks and value that goes into a reason is the one that the chart shows.
  claim every finding in result.findings {
    has_drawn_doubts(finding, rule, chart)
      and is_measured(finding.fault.shortfall, rule, chart, finding.tick)
  }

  claim are_in_order(result.findings)
  claim (result.counted > 0) == any tick in 0..chart.columns.size { counts(rule, chart, tick) }

  proof verdict_proofs.drawn_edges_decide_a_pass(rule, chart)
  proof verdict_proofs.one_edge_decides_a_violation(rule, chart)
  match rule.demand {
    :setup(level) => at_each(rule, chart, tick => judge_setup(rule, level, chart, tick))
    :hold(level) => at_each(rule, chart, tick => judge_hold(rule, level, chart, tick))
    :response(answer) => {
      answers = answer.find_all(chart.signals[rule.subject].wave)
      at_each(rule, chart, tick => judge_response(rule, answers, chart, tick))
    }
  }
}

// A signal is unknown on both sides of an edge that it has in a break, so it can't pass there.
// The edge at the far end of that unknown value shows as much, unless the chart stops first.
fn judge_setup(rule: EdgeRule, level: Level, chart: Chart, tick: Size) -> Shortfall? {
  require rule.names_rows_of(chart)
  require 0 < tick < chart.columns.size, rule.demand == :setup(level)
  claim is_shortfall_at(rule, chart, tick, result)

  subject = chart.signals[rule.subject].wave
  is_own = rule.is_own_trigger()
  shortfall = one_edge.setup(subject, level, rule.ticks, tick, is_own, chart.breaks)
  proof edge_proofs.setup_is_exact(rule, level, chart, tick)
  ends_in_break =
    is_own and tick + 1 == chart.columns.size and finds_edges_in_break(rule, chart, tick + 1)
  if shortfall is none and ends_in_break { :edges_in_break } else { shortfall }
}

// This mirrors `judge_setup`, at the start of the chart.
fn judge_hold(rule: EdgeRule, level: Level, chart: Chart, tick: Size) -> Shortfall? {
  require rule.names_rows_of(chart)
  require 0 < tick < chart.columns.size, rule.demand == :hold(level)
  claim is_shortfall_at(rule, chart, tick, result)

  subject = chart.signals[rule.subject].wave
  is_own = rule.is_own_trigger()
  shortfall = one_edge.hold(subject, level, rule.ticks, tick, is_own, chart.breaks)
  proof edge_proofs.hold_is_exact(rule, level, chart, tick)
  starts_in_break = is_own and tick == 1 and finds_edges_in_break(rule, chart, tick)
  if shortfall is none and starts_in_break { :edges_in_break } else { shortfall }
}

fn judge_response(rule: EdgeRule, answers: Edges, chart: Chart, tick: Size) -> Shortfall? {
  require rule.names_rows_of(chart)
  require 0 < tick < chart.columns.size, answers.by_tick.size == chart.columns.size
  claim if are_answers_to(rule, chart, answers) { is_shortfall_at(rule, chart, tick, result) }

  earliest = if rule.may_be_answered_at_once() { tick } else { tick + 1 }
  shortfall = one_edge.response(answers, rule.ticks, tick, earliest, chart.breaks)
  proof if are_answers_to(rule, chart, answers) {
    edge_proofs.response_is_exact(rule, answers, chart, tick, earliest)
  }

  is_beside_break =
    finds_edges_in_break(rule, chart, tick) or finds_edges_in_break(rule, chart, tick + 1)
  if shortfall is none and is_beside_break { :edges_in_break } else { shortfall }
}

// Whether a break comes just before this tick, and the trigger may have edges during it that aren't
// skipped.
fn finds_edges_in_break(rule: EdgeRule, chart: Chart, tick: Int) -> Bool {
  claim result == has_edges_in_break(rule, chart, tick)

  chart.signals[rule.trigger].wave.values[tick - 1] is :unknown
    and rule.edge is not :settles
    and chart.breaks.first_from(tick) == tick
    and rule.condition.at(chart, tick - 1) is not :off
}

fn at_each(rule: EdgeRule, chart: Chart, judge: fn(Size) -> Shortfall?) -> Assessment<EdgeFault> {
  require rule.trigger < chart.signals.size

  spec size = chart.columns.size

  // The findings are the edges that don't pass, each once and in order, with what is wrong there.
  claim are_in_order(result.findings)
  claim every finding in result.findings {
    is_checked(rule, chart, finding.tick)
      and has_drawn_doubts(finding, rule, chart)
      and judge(finding.tick) == finding.fault.shortfall
  }

  claim every tick in 0..size {
    not is_checked(rule, chart, tick)
      or judge(tick) is none
      or any finding in result.findings { finding.tick == tick }
  }

  claim (result.counted > 0) == any tick in 0..size { counts(rule, chart, tick) }

  // A pass takes one edge that counts, and a pass at each that isn't skipped.
  claim (result.verdict() is :passed)
    == (result.counted > 0
      and every tick in 0..size { not is_checked(rule, chart, tick) or judge(tick) is none })

  // A violation takes an edge that counts.
  claim every tick in 0..size {
    (any finding in result.findings { finding.tick == tick and finding.is_violation() })
      == (counts(rule, chart, tick) and verdict_for(judge(tick)) is :violated)
  }

  claim (result.verdict() is :violated) == any tick in 0..size {
    counts(rule, chart, tick) and verdict_for(judge(tick)) is :violated
  }

  trigger = chart.signals[rule.trigger].wave
  var findings = List<Finding<EdgeFault>>(), counted = 0
  for tick in 0..chart.columns.size {
    invariant are_in_order(findings)
    invariant every finding in findings { finding.tick < tick }
    invariant (counted > 0) == any done in 0..tick { counts(rule, chart, done) }

    edge = rule.edge.at(trigger, tick) else continue
    condition = rule.condition.at_start_of(chart, tick)
    if condition is :off { continue }

    if edge is :certain and condition is :on { counted += 1 }
    if judge(tick) is some(shortfall) {
      findings.push(Finding { tick, condition, fault: EdgeFault { edge, shortfall } })
    }
  }

  Assessment { counted, findings }
}
