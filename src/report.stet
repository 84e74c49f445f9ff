// Words what the command prints.
import ./assessment { Assessment, EdgeFault, Fault, Finding, Shortfall, Verdict, WindowFault }
import ./chart { Chart }
import ./check { Checked, Results }
import ./drawing
import ./requirement { EdgeRule, WindowRule }
import ./transitions

pub fn write(results: Results) -> Text {
  [transitions.list(results.chart), drawing.draw(results), verdicts(results)].join("\n")
}

fn verdicts(results: Results) -> Text {
  if results.checked.is_empty() { return "There are no requirements to check.\n" }

  var text = ""
  for index, checked in results.checked {
    text += "R{index + 1} {checked.verdict().name}: "
    add_requirement(edit text, checked)
    text += "\n"
    for reason in reasons(checked, results.chart) { text += "  {reason}\n" }
  }

  totals = Verdict.all.map(verdict => {
    "{results.checked.count(each => each.verdict() == verdict)} {verdict.name}"
  })

  text + "\n{totals.join(", ")}\n"
}

// Adds a requirement in its author's words, and then the count that any time was rounded to.
fn add_requirement(edit text: Text, checked: Checked) {
  match checked {
    :at_edges(rule, _) => {
      text += rule.text

      // Thousands have no comma here, as in "(1500 ticks)", though they do in a reason.
      if rule.is_from_time { text += " ({rule.ticks.with_noun("tick").replace(",", "")})" }
    }
    :window(rule, _) => text += rule.text
  }
}

// Says why a requirement didn't pass, in a line for each place.
fn reasons(checked: Checked, chart: Chart) -> List<Text> {
  match checked {
    :at_edges(rule, assessment) => edge_reasons(rule, assessment, chart)
    :window(rule, assessment) => window_reasons(rule, assessment, chart)
  }
}

fn edge_reasons(rule: EdgeRule, assessment: Assessment<EdgeFault>, chart: Chart) -> List<Text> {
  subject = chart.signals[rule.subject].name
  trigger = chart.signals[rule.trigger].name
  edge = rule.edge
  condition = rule.condition.describe(chart)
  during = if condition.is_empty() { "" } else { " while {condition}" }
  var lines = List<Text>()
  if assessment.counted == 0 {
    lines.push("? the chart never shows {trigger} {edge.verb}{during}")
  }

  runs = join_runs(assessment.findings, (a, b) => is_in_stretch(a) and is_in_stretch(b))
  for (finding, last) in runs {
    shortfall = finding.fault.shortfall
    reason = match finding.fault.edge {
      :certain => {
        // An edge that stands for those in a break passes, so it doesn't matter whether it counts.
        may_count = finding.condition is :in_doubt and shortfall is not :edges_in_break
        doubt = if may_count { ", perhaps{during}" } else { "" }
        "{trigger} {edge.name}{doubt}, and {explain(shortfall, subject, rule)}"
      }
      :possible(:unknown_stretch) =>
        "{trigger} may {edge.verb} in an unknown stretch, and that wouldn't pass"
      :possible(:data_boundary) =>
        "{trigger} may {edge.verb} where data begins or ends, and that wouldn't pass"
    }

    lines.push("{heading(finding, last)}: {reason}")
  }

  lines
}

fn is_in_stretch(finding: Finding<EdgeFault>) -> Bool {
  finding.fault.edge is :possible(:unknown_stretch)
}

fn window_reasons(
  rule: WindowRule,
  assessment: Assessment<WindowFault>,
  chart: Chart,
) -> List<Text> {
  subject = chart.signals[rule.subject].name
  condition = rule.condition.describe(chart)
  var lines = List<Text>()
  if assessment.counted == 0 { lines.push("? the chart never shows {condition}") }

  runs = join_runs(assessment.findings, (a, b) => a.mark() == b.mark() and a.fault == b.fault)
  for (finding, last) in runs {
    fault = match finding.fault {
      :wrong_value(value) => "is {value.describe()}"
      :changes => "changes"
    }

    doubt = if finding.condition is :in_doubt { ", perhaps" } else { "" }
    lines.push("{heading(finding, last)}: {subject} {fault}{doubt} while {condition}")
  }

  lines
}

fn heading<F: Fault>(first: Finding<F>, last: Size) -> Text {
  place = if last == first.tick { "tick {last}" } else { "ticks {first.tick}-{last}" }
  "{first.mark()} {place}"
}

// Keeps the first finding of each run of neighbors that are alike, paired with the run's last tick.
fn join_runs<F: Fault>(
  findings: [Finding<F>],
  are_alike: fn(Finding<F>, Finding<F>) -> Bool,
) -> List<(read Finding<F>, Size)> {
  var joined = List<(read Finding<F>, Size)>()
  for index, finding in findings {
    continues = findings.get(index - 1) is some(previous)
      and finding.tick == previous.tick + 1
      and are_alike(previous, finding)
    if continues {
      joined[joined.size - 1].1 = finding.tick
    } else {
      joined.push((finding, finding.tick))
    }
  }

  joined
}

fn explain(shortfall: Shortfall, subject: Str, rule: EdgeRule) -> Text {
  (verb, side) = match rule.demand {
    :setup(_) => ("change", "before")
    :hold(_) => ("change", "after")
    :response(answer) => (answer.verb, "after")
  }

  place = if rule.is_own_trigger() { side } else { "at" }
  match shortfall {
    :wrong_value(value) => "{subject} is {value.describe()} {place} that edge"
    :too_short(0) => "{subject} changes on the same tick"
    :too_short(ticks) => "{subject} changes only {ticks.with_noun("tick")} {side}"
    :depends_on_break(ticks) => "the interval is {ticks.with_noun("tick")} plus an unspecified wait"
    :off_chart(ticks) => "the chart shows only {ticks.with_noun("tick")} {side} that"
    :too_late(some(tick)) => "{subject} doesn't {verb} before tick {tick}"
    :too_late(none) => "{subject} doesn't {verb} in the rest of the chart"
    :maybe_answered(_, :unknown_stretch) => "{subject} is unknown where it would have to {verb}"
    :maybe_answered(_, :data_boundary) => "{subject} shows data where it would have to {verb}"
    :edges_in_break => "may do so again in the break, where it's unknown"
  }
}
