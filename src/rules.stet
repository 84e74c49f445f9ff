// What a whole requirement means. `holds_at` and `fails_at` are about a signal with no breaks, and
// only look at its values tick by tick. The rest tries those on every length of every break.
//
// assessment.stet claims to give these answers, so they mustn't call the code that finds them.
import ./chart { Chart }
import ./meaning { are_at, stays }
import ./requirement { EdgeRule }
import ./stretch { Lengths, start_of, stretched }
import ./wave { Value }

// The ticks that a requirement looks at, for an edge at this tick. Another signal's edge is a race,
// so a value has to cover a tick on the far side of it too. And an edge can't answer itself,
// except that a change may be its own settling.
pub spec fn interval(requirement: EdgeRule, edge: Int) -> (Int, Int) {
  is_own = requirement.subject == requirement.trigger
  match requirement.demand {
    :setup(_) => (edge - requirement.ticks, if is_own { edge - 1 } else { edge })
    :hold(_) => (if is_own { edge } else { edge - 1 }, edge + requirement.ticks - 1)
    :response(:settles) if requirement.edge is :changes => (edge, edge + requirement.ticks)
    :response(_) => (if is_own { edge + 1 } else { edge }, edge + requirement.ticks)
  }
}

// The subject is drawn doing what is asked.
pub spec fn holds_at(requirement: EdgeRule, subject: [Value], edge: Int) -> Bool {
  (first, last) = interval(requirement, edge)
  match requirement.demand {
    :setup(level) | :hold(level) => stays(subject, level, first, last)
    :response(answer) => any tick in first..=last { answer.is_shown(subject, tick) }
  }
}

// What is drawn breaks the requirement, whatever happens outside the chart.
pub spec fn fails_at(requirement: EdgeRule, subject: [Value], edge: Int) -> Bool {
  (first, last) = interval(requirement, edge)
  match requirement.demand {
    :setup(level) | :hold(level) =>
      not stays(subject, level, max(first, 0), min(last, subject.size - 1))
    :response(answer) => last < subject.size
      and every tick in first..=last { not answer.may_come(subject, tick) }
  }
}

pub spec fn values_of(chart: Chart, signal: Int) -> [Value] {
  if chart.signals.get(signal) is some(found) { found.wave.values } else { [] }
}

pub spec fn subject_with(waits: [Size], requirement: EdgeRule, chart: Chart) -> [Value] {
  stretched(values_of(chart, requirement.subject), waits)
}

pub spec fn trigger_with(waits: [Size], requirement: EdgeRule, chart: Chart) -> [Value] {
  stretched(values_of(chart, requirement.trigger), waits)
}

pub spec fn always_holds_at(requirement: EdgeRule, chart: Chart, tick: Int) -> Bool {
  every lengths: Lengths {
    waits = lengths.waits
    if are_at(waits, chart.breaks) {
      holds_at(requirement, subject_with(waits, requirement, chart), start_of(tick, waits))
    }
  }
}

pub spec fn always_fails_at(requirement: EdgeRule, chart: Chart, tick: Int) -> Bool {
  every lengths: Lengths {
    waits = lengths.waits
    if are_at(waits, chart.breaks) {
      fails_at(requirement, subject_with(waits, requirement, chart), start_of(tick, waits))
    }
  }
}

// With these lengths, there's a certain edge, and the requirement holds wherever there may be one.
pub spec fn is_met_with(waits: [Size], requirement: EdgeRule, chart: Chart) -> Bool {
  subject = subject_with(waits, requirement, chart)
  trigger = trigger_with(waits, requirement, chart)
  (any tick in 0..trigger.size { requirement.edge.is_shown(trigger, tick) })
    and every tick in 0..trigger.size {
      if requirement.edge.may_come(trigger, tick) { holds_at(requirement, subject, tick) }
    }
}

// With these lengths, the requirement fails at a certain edge.
pub spec fn is_violated_with(waits: [Size], requirement: EdgeRule, chart: Chart) -> Bool {
  subject = subject_with(waits, requirement, chart)
  trigger = trigger_with(waits, requirement, chart)
  any tick in 0..trigger.size {
    requirement.edge.is_shown(trigger, tick) and fails_at(requirement, subject, tick)
  }
}

pub spec fn is_always_met(requirement: EdgeRule, chart: Chart) -> Bool {
  every lengths: Lengths {
    if are_at(lengths.waits, chart.breaks) { is_met_with(lengths.waits, requirement, chart) }
  }
}

pub spec fn is_always_violated(requirement: EdgeRule, chart: Chart) -> Bool {
  every lengths: Lengths {
    if are_at(lengths.waits, chart.breaks) { is_violated_with(lengths.waits, requirement, chart) }
  }
}
