// Words the report that a sample should get, character for character.
import ./judging { Judged, counts, has_edge, holds_at, window_faults }
import ./sample { Check, Layout, Row, Rule, Sample, word }

// There's one result for each of the sample's checks.
pub fn expected_report(sample: Sample, results: [Judged]) -> Text {
  parts = [
    transitions(sample.rows, sample.layout),
    marked_chart(sample.rows, sample.layout, sample.checks, results),
    verdicts(sample.rows, sample.layout, sample.checks, results),
  ]

  parts.join("\n")
}

pub fn expected_exit_code(results: [Judged]) -> Int {
  found = results.map(result => result.verdict)
  if found.has("violated") { 1 } else if found.has("undecided") { 3 } else { 0 }
}

fn transitions(rows: [Row], layout: Layout) -> Text {
  changing = rows.filter(row => row.values.any(value => value != row.values[0]))
  width = max(changing.map(row => row.name.width).max() else 0, "signal".size)
  var lines = ""
  for tick, count in layout.break_marks {
    if count > 0 {
      lines += "   ~  {" ".repeat(width)}  (a wait of unspecified length)\n"
    }

    if not (0 < tick < layout.size) { continue }
    for row in rows {
      if row.values[tick - 1] == row.values[tick] { continue }
      lines += "{"{tick}".pad_start(4)}  {row.name.text}{" ".repeat(width - row.name.width)}  "
      lines += "{word(row.values[tick - 1])} -> {word(row.values[tick])}\n"
    }
  }

  if lines.is_empty() { return "No signal changes.\n" }
  "tick  {"signal".pad_end(width)}  change\n{lines}"
}

fn marked_chart(rows: [Row], layout: Layout, checks: [Check], results: [Judged]) -> Text {
  var text = ""
  for tick in 0..layout.size by 5 { text = text.pad_end(layout.column(tick)) + "{tick}" }
  text += "\n"
  for position, row in rows {
    text += "{row.line}\n"
    for index, result in results {
      if checks[index].subject != position or result.marks.all(mark => mark == ' ') { continue }
      var line = List.filled(layout.column(layout.size), u8(' '))
      for tick, mark in result.marks { line[layout.column(tick)] = mark }
      text += "{line.utf8_lossy()}  R{index + 1}\n"
    }
  }

  text
}

const edges_in_break = "may do so again in the break, where it's unknown"

fn counted(ticks: Int) -> Text {
  if ticks == 1 { "1 tick" } else { "{ticks} ticks" }
}

// Words the reason for a mark at a certain edge, by walking along the value to its end.
fn why_not_kept(rule: Rule, subject: Row, layout: Layout, edge: Int) -> Text {
  name = subject.name.text
  is_before = rule.kind == "before"
  at = if is_before == rule.is_own_trigger { edge - 1 } else { edge }
  value = subject.values[at]
  if value == 'x' or (rule.wanted != "steady" and rule.wanted != word(value)) {
    return "{name} is {word(value)} {if rule.is_own_trigger { rule.kind } else { "at" }} that edge"
  }

  var start = at, end = at
  while subject.values.get(start - 1) == value { start -= 1 }
  while subject.values.get(end) == value { end += 1 }

  (first, last) = if is_before { (start, edge) } else { (edge, end) }
  length = counted(last - first)
  if last - first >= rule.ticks { return edges_in_break }
  if layout.has_break(first, last) { return "the interval is {length} plus an unspecified wait" }
  if first == 0 or last == layout.size { return "the chart shows only {length} {rule.kind} that" }
  if first == last { return "{name} changes on the same tick" }
  "{name} changes only {length} {rule.kind}"
}

// Does the same for a `within` rule, by trying every limit that the chart has room for.
fn why_not_answered(rule: Rule, subject: Row, layout: Layout, edge: Int) -> Text {
  name = subject.name.text
  verb = rule.wanted.trim_suffix("s")
  room = layout.size - 1 - edge
  by_limit =
    List.filled_by(room + 1, ticks => holds_at(Rule { ..rule, ticks }, subject.values, edge))
  if by_limit.find(:yes) is some(delay) and delay <= rule.ticks {
    if not layout.has_break(edge, edge + delay) { return edges_in_break }
    return "the interval is {counted(delay)} plus an unspecified wait"
  }

  match by_limit.find_where(truth => truth is not :no) {
    some(delay) if delay <= rule.ticks and subject.is_known_around(edge + delay) =>
      "{name} shows data where it would have to {verb}"
    some(delay) if delay <= rule.ticks => "{name} is unknown where it would have to {verb}"
    some(delay) => "{name} doesn't {verb} before tick {edge + delay}"
    none if room < rule.ticks => "the chart shows only {counted(room)} after that"
    none => "{name} doesn't {verb} in the rest of the chart"
  }
}

fn window_reasons(check: Check, subject: Row) -> Text {
  condition = check.condition
  var text = "", first = 0
  if not condition.is_on.has(:yes) {
    text += "  ? the chart never shows {condition.text.trim_prefix(" while ")}\n"
  }

  faults = window_faults(check.rule.wanted, subject.values, condition.is_on)
  for tick, fault in faults {
    if faults.get(tick + 1) == fault { continue }
    place = if first == tick { "tick {tick}" } else { "ticks {first}-{tick}" }
    if fault.0 != ' ' {
      text += "  {Char(fault.0)} {place}: {subject.name.text} {fault.1}{condition.text}\n"
    }

    first = tick + 1
  }

  text
}

// A run of marks at edges that an unknown stretch may hide gets one line.
fn reasons(check: Check, rows: [Row], layout: Layout, marks: [u8]) -> Text {
  rule = check.rule
  if rule.kind == "window" { return window_reasons(check, rows[check.subject]) }

  trigger = rows[check.trigger]
  name = trigger.name.text
  verb = rule.edge.trim_suffix("s")
  edges = List.filled_by(marks.size, tick => has_edge(trigger.values, rule.edge, tick))
  in_stretch =
    List.filled_by(marks.size, at => edges[at] is :maybe and not trigger.is_known_around(at))
  condition = check.condition
  is_sure =
    List.filled_by(marks.size, at => edges[at] is :yes and counts(condition.is_on, at) is :yes)
  var text = "", tick = 0
  if not is_sure.has(true) {
    text += "  ? the chart never shows {name} {verb}{condition.text}\n"
  }

  while tick < marks.size {
    first = tick
    tick += 1
    if marks[first] == ' ' { continue }
    while tick < marks.size and marks[tick] == '?' and not in_stretch[first..tick + 1].has(false) {
      tick += 1
    }

    place = if tick == first + 1 { "tick {first}" } else { "ticks {first}-{tick - 1}" }
    reason = if in_stretch[first] {
      "may {verb} in an unknown stretch, and that wouldn't pass"
    } else if edges[first] is :maybe {
      "may {verb} where data begins or ends, and that wouldn't pass"
    } else {
      why = if rule.kind == "within" {
        why_not_answered(rule, rows[check.subject], layout, first)
      } else {
        why_not_kept(rule, rows[check.subject], layout, first)
      }

      perhaps = if is_sure[first] or why == edges_in_break {
        ""
      } else {
        ", perhaps{condition.text}"
      }

      "{rule.edge}{perhaps}, and {why}"
    }

    text += "  {Char(marks[first])} {place}: {name} {reason}\n"
  }

  text
}

fn verdicts(rows: [Row], layout: Layout, checks: [Check], results: [Judged]) -> Text {
  if checks.is_empty() { return "There are no requirements to check.\n" }

  var text = ""
  for index, check in checks {
    count = if check.has_time { " ({counted(check.rule.ticks)})" } else { "" }
    text += "R{index + 1} {results[index].verdict}: {check.text}{count}\n"
    text += reasons(check, rows, layout, results[index].marks)
  }

  totals = ["passed", "undecided", "violated"].map(verdict => {
    "{results.count(result => result.verdict == verdict)} {verdict}"
  })

  "{text}\n{totals.join(", ")}\n"
}
