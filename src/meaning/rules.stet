// What a requirement means. `holds_at` and `fails_at` are about a signal with no breaks, and only
// look at its values tick by tick. The rest tries those on every length of every break.
//
// This folder has the definitions that have to be trusted, since the checkers' claims are stated in
// them. So they mustn't call the code that finds the answers, or anything in src/proofs, which has
// only steps.
import ../chart { Chart }
import ../condition { Condition }
import ../requirement { EdgeRule, WindowRule }
import ../wave { Value }
import ./lengths { Lengths, are_at, start_of, stretched }
import ./signals { is_shown, may_come, shows_level, stays, values_of }

// The ticks that a requirement looks at, for an edge at this tick. Another signal's edge is a race,
// so a value has to cover a tick on the far side of it too. And an edge can't answer itself,
// except that a change may be its own settling.
pub spec fn interval(rule: EdgeRule, edge: Int) -> (Int, Int) {
  is_own = rule.subject == rule.trigger
  match rule.demand {
    :setup(_) => (edge - rule.ticks, if is_own { edge - 1 } else { edge })
    :hold(_) => (if is_own { edge } else { edge - 1 }, edge + rule.ticks - 1)
    :response(:settles) if rule.edge is :changes => (edge, edge + rule.ticks)
    :response(_) => (if is_own { edge + 1 } else { edge }, edge + rule.ticks)
  }
}

// The subject is drawn doing what is asked.
pub spec fn holds_at(rule: EdgeRule, subject: [Value], edge: Int) -> Bool {
  (first, last) = interval(rule, edge)
  match rule.demand {
    :setup(level) | :hold(level) => stays(subject, level, first, last)
    :response(answer) => any tick in first..=last { is_shown(answer, subject, tick) }
  }
}

// What is drawn breaks the requirement, whatever happens outside the chart.
pub spec fn fails_at(rule: EdgeRule, subject: [Value], edge: Int) -> Bool {
  (first, last) = interval(rule, edge)
  match rule.demand {
    :setup(level) | :hold(level) =>
      not stays(subject, level, max(first, 0), min(last, subject.size - 1))
    :response(answer) => last < subject.size
      and every tick in first..=last { not may_come(answer, subject, tick) }
  }
}

pub spec fn subject_with(waits: [Size], rule: EdgeRule, chart: Chart) -> [Value] {
  stretched(values_of(chart, rule.subject), waits)
}

pub spec fn trigger_with(waits: [Size], rule: EdgeRule, chart: Chart) -> [Value] {
  stretched(values_of(chart, rule.trigger), waits)
}

// A condition is off if any term's signal is drawn at the opposite level.
pub spec fn is_off(condition: Condition, chart: Chart, tick: Int) -> Bool {
  any term in condition.terms {
    shows_level(values_of(chart, term.signal), tick, not term.is_high)
  }
}

// It's on if each is drawn at its level.
pub spec fn is_on(condition: Condition, chart: Chart, tick: Int) -> Bool {
  every term in condition.terms {
    shows_level(values_of(chart, term.signal), tick, term.is_high)
  }
}

// An edge may come at this tick, and isn't skipped.
pub spec fn is_checked(rule: EdgeRule, chart: Chart, tick: Int) -> Bool {
  condition = rule.condition
  may_come(rule.edge, values_of(chart, rule.trigger), tick)
    and not (is_off(condition, chart, tick - 1) and is_off(condition, chart, tick))
}

// An edge is drawn at this tick, and the condition is on at both sides of it.
pub spec fn counts(rule: EdgeRule, chart: Chart, tick: Int) -> Bool {
  is_shown(rule.edge, values_of(chart, rule.trigger), tick)
    and is_on(rule.condition, chart, tick - 1)
    and is_on(rule.condition, chart, tick)
}

// The next four say the same as those, once the breaks have these lengths.
pub spec fn is_off_with(waits: [Size], condition: Condition, chart: Chart, tick: Int) -> Bool {
  any term in condition.terms {
    shows_level(stretched(values_of(chart, term.signal), waits), tick, not term.is_high)
  }
}

pub spec fn is_on_with(waits: [Size], condition: Condition, chart: Chart, tick: Int) -> Bool {
  every term in condition.terms {
    shows_level(stretched(values_of(chart, term.signal), waits), tick, term.is_high)
  }
}

pub spec fn is_checked_with(waits: [Size], rule: EdgeRule, chart: Chart, tick: Int) -> Bool {
  condition = rule.condition
  may_come(rule.edge, trigger_with(waits, rule, chart), tick)
    and not (is_off_with(waits, condition, chart, tick - 1)
      and is_off_with(waits, condition, chart, tick))
}

pub spec fn counts_with(waits: [Size], rule: EdgeRule, chart: Chart, tick: Int) -> Bool {
  is_shown(rule.edge, trigger_with(waits, rule, chart), tick)
    and is_on_with(waits, rule.condition, chart, tick - 1)
    and is_on_with(waits, rule.condition, chart, tick)
}

pub spec fn always_holds_at(rule: EdgeRule, chart: Chart, tick: Int) -> Bool {
  every lengths: Lengths {
    waits = lengths.waits
    if are_at(waits, chart.breaks) {
      holds_at(rule, subject_with(waits, rule, chart), start_of(tick, waits))
    }
  }
}

pub spec fn always_fails_at(rule: EdgeRule, chart: Chart, tick: Int) -> Bool {
  every lengths: Lengths {
    waits = lengths.waits
    if are_at(waits, chart.breaks) {
      fails_at(rule, subject_with(waits, rule, chart), start_of(tick, waits))
    }
  }
}

// With these lengths, an edge counts, and the requirement holds at each that isn't skipped.
pub spec fn is_met_with(waits: [Size], rule: EdgeRule, chart: Chart) -> Bool {
  subject = subject_with(waits, rule, chart)
  trigger = trigger_with(waits, rule, chart)
  (any tick in 0..trigger.size { counts_with(waits, rule, chart, tick) })
    and every tick in 0..trigger.size {
      if is_checked_with(waits, rule, chart, tick) { holds_at(rule, subject, tick) }
    }
}

// With these lengths, the requirement fails at an edge that counts.
pub spec fn is_violated_with(waits: [Size], rule: EdgeRule, chart: Chart) -> Bool {
  subject = subject_with(waits, rule, chart)
  trigger = trigger_with(waits, rule, chart)
  any tick in 0..trigger.size {
    counts_with(waits, rule, chart, tick) and fails_at(rule, subject, tick)
  }
}

pub spec fn is_always_met(rule: EdgeRule, chart: Chart) -> Bool {
  every lengths: Lengths {
    if are_at(lengths.waits, chart.breaks) { is_met_with(lengths.waits, rule, chart) }
  }
}

pub spec fn is_always_violated(rule: EdgeRule, chart: Chart) -> Bool {
  every lengths: Lengths {
    if are_at(lengths.waits, chart.breaks) { is_violated_with(lengths.waits, rule, chart) }
  }
}

// With these lengths, the window opens, and the subject keeps one value at its level until the
// condition is off.
pub spec fn is_window_met_with(waits: [Size], rule: WindowRule, chart: Chart) -> Bool {
  condition = rule.condition
  subject = stretched(values_of(chart, rule.subject), waits)
  (any tick in 0..subject.size { is_on_with(waits, condition, chart, tick) })
    and every tick in 0..subject.size {
      opens = tick == 0 or is_off_with(waits, condition, chart, tick - 1)
      is_off_with(waits, condition, chart, tick)
        or stays(subject, rule.level, if opens { tick } else { tick - 1 }, tick)
    }
}

// With these lengths, the subject doesn't keep one value at its level while the condition is on.
pub spec fn is_window_violated_with(waits: [Size], rule: WindowRule, chart: Chart) -> Bool {
  condition = rule.condition
  subject = stretched(values_of(chart, rule.subject), waits)
  any tick in 0..subject.size {
    opens = tick == 0 or not is_on_with(waits, condition, chart, tick - 1)
    is_on_with(waits, condition, chart, tick)
      and not stays(subject, rule.level, if opens { tick } else { tick - 1 }, tick)
  }
}

pub spec fn is_window_always_met(rule: WindowRule, chart: Chart) -> Bool {
  every lengths: Lengths {
    if are_at(lengths.waits, chart.breaks) { is_window_met_with(lengths.waits, rule, chart) }
  }
}

pub spec fn is_window_always_violated(rule: WindowRule, chart: Chart) -> Bool {
  every lengths: Lengths {
    if are_at(lengths.waits, chart.breaks) { is_window_violated_with(lengths.waits, rule, chart) }
  }
}
