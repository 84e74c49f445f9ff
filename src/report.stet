// Words what the command prints.
import ./assessment { Assessment, Finding, Verdict }
import ./chart { Chart, Signal }
import ./document { Document }
import ./drawing
import ./one_edge { Outcome }
import ./requirement { EdgeRule, Requirement, WindowRule }
import ./transitions
import ./wave { Wave }

// There's one assessment for each of the document's requirements.
pub fn write(document: Document, assessments: [Assessment]) -> Text {
  marked_chart = drawing.draw(document, assessments)
  [transitions.list(document.chart), marked_chart, verdicts(document, assessments)].join("\n")
}

fn verdicts(document: Document, assessments: [Assessment]) -> Text {
  if assessments.is_empty() { return "There are no requirements to check.\n" }

  var text = ""
  for index, requirement in document.requirements {
    assessment = assessments[index]
    text += "R{index + 1} {assessment.verdict().name}: {restate(requirement)}\n"
    for reason in reasons(requirement, assessment, document.chart) { text += "  {reason}\n" }
  }

  totals = Verdict.all.map(verdict => {
    "{assessments.count(each => each.verdict() == verdict)} {verdict.name}"
  })

  text + "\n{totals.join(", ")}\n"
}

// Gives a requirement in its author's words, and then the count that any time was rounded to.
fn restate(requirement: Requirement) -> Text {
  match requirement {
    // Thousands have no comma here, as in "(1500 ticks)", though they do in a reason.
    :at_edges(rule) if rule.is_from_time =>
      "{rule.text} ({rule.ticks.with_noun("tick").replace(",", "")})"
    :at_edges(rule) => rule.text
    :window(rule) => rule.text
  }
}

// Says why a requirement didn't pass, in a line for each place.
fn reasons(requirement: Requirement, assessment: Assessment, chart: Chart) -> List<Text> {
  match requirement {
    :at_edges(rule) => edge_reasons(rule, assessment, chart)
    :window(rule) => window_reasons(rule, assessment, chart)
  }
}

fn edge_reasons(rule: EdgeRule, assessment: Assessment, chart: Chart) -> List<Text> {
  subject = chart.signals[rule.subject]
  trigger = chart.signals[rule.trigger].name
  wave = chart.signals[rule.trigger].wave
  edge = rule.edge
  condition = rule.condition.describe(chart)
  during = if condition.is_empty() { "" } else { " while {condition}" }
  var lines = List<Text>()
  if assessment.counted == 0 {
    lines.push("? the chart never shows {trigger} {edge.verb}{during}")
  }

  runs = join_runs(
    assessment.findings,
    (a, b) => is_in_unknown_stretch(a, wave) and is_in_unknown_stretch(b, wave),
  )
  for (finding, last) in runs {
    reason = if finding.is_certain {
      // An edge that stands for those in a break passes, so it doesn't matter whether it counts.
      may_count = finding.is_in_doubt and finding.outcome is not :edges_in_break
      doubt = if may_count { ", perhaps{during}" } else { "" }
      "{trigger} {edge.name}{doubt}, and {explain(finding.outcome, subject, rule)}"
    } else if is_in_unknown_stretch(finding, wave) {
      "{trigger} may {edge.verb} in an unknown stretch, and that wouldn't pass"
    } else {
      "{trigger} may {edge.verb} where data begins or ends, and that wouldn't pass"
    }

    lines.push("{heading(finding, last)}: {reason}")
  }

  lines
}

// Whether a finding is at an edge that an unknown stretch may hide.
fn is_in_unknown_stretch(finding: Finding, trigger: Wave) -> Bool {
  not finding.is_certain and trigger.is_unknown_around(finding.tick)
}

fn window_reasons(rule: WindowRule, assessment: Assessment, chart: Chart) -> List<Text> {
  subject = chart.signals[rule.subject].name
  condition = rule.condition.describe(chart)
  var lines = List<Text>()
  if assessment.counted == 0 { lines.push("? the chart never shows {condition}") }

  runs = join_runs(assessment.findings, (a, b) => a.mark() == b.mark() and a.outcome == b.outcome)
  for (finding, last) in runs {
    fault = if finding.outcome is :wrong_value(value) { "is {value.describe()}" } else { "changes" }
    doubt = if finding.is_in_doubt { ", perhaps" } else { "" }
    lines.push("{heading(finding, last)}: {subject} {fault}{doubt} while {condition}")
  }

  lines
}

fn heading(first: Finding, last: Size) -> Text {
  place = if last == first.tick { "tick {last}" } else { "ticks {first.tick}-{last}" }
  "{first.mark()} {place}"
}

// Keeps the first finding of each run of neighbors that are alike, paired with the run's last tick.
fn join_runs(
  findings: [Finding],
  are_alike: fn(Finding, Finding) -> Bool,
) -> List<(Finding, Size)> {
  var joined = List<(Finding, Size)>()
  for index, finding in findings {
    continues = findings.get(index - 1) is some(previous)
      and finding.tick == previous.tick + 1
      and are_alike(previous, finding)
    if continues {
      joined[joined.size - 1].1 = finding.tick
    } else {
      joined.push((finding, finding.tick))
    }
  }

  joined
}

fn explain(outcome: Outcome, signal: Signal, rule: EdgeRule) -> Text {
  subject = signal.name
  (verb, side) = match rule.demand {
    :setup(_) => ("change", "before")
    :hold(_) => ("change", "after")
    :response(answer) => (answer.verb, "after")
  }

  place = if rule.is_own_trigger() { side } else { "at" }
  match outcome {
    :met => "the requirement is met"
    :wrong_value(value) => "{subject} is {value.describe()} {place} that edge"
    :too_short(0) => "{subject} changes on the same tick"
    :too_short(ticks) => "{subject} changes only {ticks.with_noun("tick")} {side}"
    :depends_on_break(ticks) => "the interval is {ticks.with_noun("tick")} plus an unspecified wait"
    :off_chart(ticks) => "the chart shows only {ticks.with_noun("tick")} {side} that"
    :too_late(some(tick)) => "{subject} doesn't {verb} before tick {tick}"
    :too_late(none) => "{subject} doesn't {verb} in the rest of the chart"
    :maybe_answered(tick) if signal.wave.is_unknown_around(tick) =>
      "{subject} is unknown where it would have to {verb}"
    :maybe_answered(_) => "{subject} shows data where it would have to {verb}"
    :edges_in_break => "may do so again in the break, where it's unknown"
    :changes_in_window => "{subject} changes"
  }
}
