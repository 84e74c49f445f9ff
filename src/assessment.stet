// Checks a requirement at every edge that it's about.
import ./chart { Chart }
import ./edge { Edge, Presence }
import ./requirement { Requirement }
import ./timing { Outcome, Verdict }

// A place where a requirement didn't pass. If it isn't certain, there may be no edge there at all.
pub data Finding { tick: Size, is_certain: Bool, outcome: Outcome }

pub fn Finding.is_violation(self) -> Bool { @is_certain and @outcome.verdict() is :violated }

pub fn Finding.mark(self) -> Char {
  if @is_violation() { '^' } else { '?' }
}

// `edges` counts the certain ones, and `findings` are in order of time.
pub data Assessment { edges: Size, findings: List<Finding> }

pub spec fn are_in_order(findings: [Finding]) -> Bool {
  every later in 0..findings.size {
    every earlier in 0..later { findings[earlier].tick < findings[later].tick }
  }
}

pub fn Assessment.verdict(self) -> Verdict {
  if @findings.any(finding => finding.is_violation()) { return :violated }
  if @edges > 0 and @findings.is_empty() { :passed } else { :undecided }
}

pub fn assess(requirement: Requirement, chart: Chart) -> Assessment {
  subject = chart.signals[requirement.subject].wave
  trigger = chart.signals[requirement.trigger].wave
  edges = List.filled_by(trigger.values.size, tick => requirement.edge.at(trigger, tick))
  ticks = requirement.ticks
  is_own = requirement.is_own_trigger()

  // A signal is unknown on both sides of an edge that it hides in a break, so it can't pass there.
  // The edge at the far end of that unknown value shows as much, unless the chart stops first.
  match requirement.demand {
    :setup(level) => at_each(edges, tick => {
      outcome = timing.setup(subject, level, ticks, tick, is_own, chart.breaks)
      ends_hidden =
        is_own and tick + 1 == edges.size and break_hides_edges(requirement, chart, tick + 1)
      if outcome is :met and ends_hidden { :hidden_in_break } else { outcome }
    })
    :hold(level) => at_each(edges, tick => {
      outcome = timing.hold(subject, level, ticks, tick, is_own, chart.breaks)
      starts_hidden = is_own and tick == 1 and break_hides_edges(requirement, chart, tick)
      if outcome is :met and starts_hidden { :hidden_in_break } else { outcome }
    })
    :response(answer) => assess_response(requirement, answer, edges, chart)
  }
}

fn assess_response(
  requirement: Requirement,
  answer: Edge,
  edges: [Presence],
  chart: Chart,
) -> Assessment {
  answers = answer.find_all(chart.signals[requirement.subject].wave)

  // An answer may come on the edge's own tick, but an edge can't answer itself.
  least_delay = if requirement.is_own_trigger() { 1 } else { 0 }
  at_each(edges, tick => {
    outcome = timing.response(answers, requirement.ticks, tick, tick + least_delay, chart.breaks)
    is_beside_hidden =
      break_hides_edges(requirement, chart, tick) or break_hides_edges(requirement, chart, tick + 1)
    if outcome is :met and is_beside_hidden { :hidden_in_break } else { outcome }
  })
}

// Whether a break comes just before this tick, and the trigger may have edges during it.
fn break_hides_edges(requirement: Requirement, chart: Chart, tick: Int) -> Bool {
  chart.signals[requirement.trigger].wave.values[tick - 1] is :unknown
    and requirement.edge is not :settles
    and chart.breaks.first_from(tick) == tick
}

fn at_each(edges: [Presence], judge: fn(Size) -> Outcome) -> Assessment {
  // A pass takes one real edge, and a pass wherever there may be one.
  claim (result.verdict() is :passed)
    == (edges.has(:certain)
      and every tick, edge in edges { edge is :absent or judge(tick) is :met })

  // A violation takes a real edge.
  claim (result.verdict() is :violated)
    == any tick, edge in edges { edge is :certain and judge(tick).verdict() is :violated }

  // The findings are the edges that don't pass, each once and in order, with what is wrong there.
  claim are_in_order(result.findings)
  claim every finding in result.findings {
    finding.tick < edges.size
      and edges[finding.tick] is not :absent
      and finding.is_certain == (edges[finding.tick] is :certain)
      and finding.outcome == judge(finding.tick)
      and finding.outcome is not :met
  }

  claim every tick, edge in edges {
    edge is :absent
      or judge(tick) is :met
      or any finding in result.findings { finding.tick == tick }
  }

  var findings = List<Finding>()
  for tick, edge in edges {
    if edge is :absent { continue }
    outcome = judge(tick)
    if outcome is not :met {
      findings.push(Finding { tick, is_certain: edge is :certain, outcome })
    }
  }

  Assessment { edges: edges.count(edge => edge is :certain), findings }
}
