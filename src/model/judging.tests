// The model's verdicts and marks. It gives the breaks real lengths, in every combination, and then
// looks at each tick.
import ./sample { Check, Layout, Row, Rule, Sample, Truth, word }

pub fn has_edge(row: [u8], edge: Str, tick: Int) -> Truth {
  if tick == 0 { return :no }
  if tick >= row.size { return :maybe }
  pair = (row[tick - 1], row[tick])
  is_drawn = match edge {
    "rises" => pair is ('0', '1')
    "falls" => pair is ('1', '0')
    "changes" => pair.0 != pair.1
    else => pair.0 != pair.1 and pair.1 != 'x'
  }

  if is_drawn { return :yes }
  if edge != "settles" and (pair.0 == 'x' or pair.1 == 'x') { return :maybe }

  // Data may be at either level, but it keeps that level for as long as it lasts.
  may_be_drawn = match edge {
    "rises" => pair is ('0' | 'A' | 'B', '1' | 'A' | 'B')
    "falls" => pair is ('1' | 'A' | 'B', '0' | 'A' | 'B')
    else => false
  }

  if may_be_drawn and pair.0 != pair.1 { :maybe } else { :no }
}

pub fn holds_at(rule: Rule, row: [u8], tick: Int) -> Truth {
  if rule.kind == "within" {
    var answers = List.filled_by(rule.ticks + 1, delay => has_edge(row, rule.wanted, tick + delay))
    is_settling = rule.wanted == "settles" and rule.edge == "changes"
    if rule.is_own_trigger and not is_settling { answers[0] = :no }
    return if answers.has(:yes) { :yes } else if answers.has(:maybe) { :maybe } else { :no }
  }

  // Against another signal's edge, the value has to last for a tick on the far side of it too.
  overlap = if rule.is_own_trigger { 0 } else { 1 }
  first = if rule.kind == "before" { tick - rule.ticks } else { tick - overlap }
  width = rule.ticks + overlap
  shown = row[max(first, 0)..min(first + width, row.size)]
  allowed = match rule.wanted {
    "low" => "0"
    "high" => "1"
    else => "01AB"
  }

  if shown.any(value => value != shown[0] or not allowed.bytes.has(value)) { return :no }
  if shown.size == width { :yes } else { :maybe }
}

// Whether an edge at this tick counts. `is_on` has the condition's truth at each tick.
pub fn counts(is_on: [Truth], tick: Int) -> Truth {
  match (is_on[tick - 1], is_on[tick]) {
    (:no, :no) => :no
    (:yes, :yes) => :yes
    else => :maybe
  }
}

fn verdict_without_breaks(rule: Rule, subject: [u8], trigger: [u8], is_on: [Truth]) -> Text {
  var has_any_edge = false, has_doubt = false
  for tick in 0..trigger.size {
    edge = has_edge(trigger, rule.edge, tick)
    if edge is :no or counts(is_on, tick) is :no { continue }
    holds = holds_at(rule, subject, tick)
    is_sure = edge is :yes and counts(is_on, tick) is :yes
    if is_sure and holds is :no { return "violated" }
    if is_sure { has_any_edge = true }
    if holds is not :yes { has_doubt = true }
  }

  if has_any_edge and not has_doubt { "passed" } else { "undecided" }
}

// Returns every way to give each break mark one of these lengths, as the tick that each moment
// shows. A break before the first tick shows that tick.
fn timelines(layout: Layout, lengths: [Int]) -> List<List<Int>> {
  var all: List<List<Int>> = [[]]
  for tick, marks in layout.break_marks {
    for _ in 0..marks {
      all = all.flat_map(start => lengths.map(wait => start + List.filled(wait, max(tick - 1, 0))))
    }

    if tick < layout.size {
      for edit timeline in all { timeline.push(tick) }
    }
  }

  all
}

// `marks` has a '^', a '?' or a space for each tick.
pub data Judged { verdict: Text, marks: List<u8> }

// Returns the mark and the words for each tick of a window. Both are blank where nothing is wrong.
pub fn window_faults(wanted: Str, values: [u8], is_on: [Truth]) -> List<(u8, Text)> {
  List.filled_by(values.size, tick => {
    value = values[tick]
    is_wrong = value == 'x' or (wanted != "steady" and wanted != word(value))
    is_change = wanted == "steady" and tick > 0 and values[tick - 1] != value
    involved = is_on[if is_change and not is_wrong { tick - 1 } else { tick }..tick + 1]
    if involved.has(:no) or not (is_wrong or is_change) { return (' ', "") }

    words = if is_wrong { "is {word(value)}" } else { "changes" }
    if involved.has(:maybe) { ('?', "{words}, perhaps") } else { ('^', words) }
  })
}

fn judge_window(check: Check, rows: [Row], layout: Layout, lengths: [Int]) -> Judged {
  values = rows[check.subject].values
  verdicts = timelines(layout, lengths).map(timeline => {
    is_on = timeline.map(tick => check.condition.is_on[tick])
    faults = window_faults(check.rule.wanted, timeline.map(tick => values[tick]), is_on)
    if faults.any(fault => fault.0 == '^') { return "violated" }
    if is_on.has(:yes) and faults.all(fault => fault.0 == ' ') { "passed" } else { "undecided" }
  })

  Judged {
    verdict: if verdicts.all(each => each == verdicts[0]) { verdicts[0] } else { "undecided" },
    marks: window_faults(check.rule.wanted, values, check.condition.is_on).map(fault => fault.0),
  }
}

fn judge_edges(check: Check, rows: [Row], layout: Layout, lengths: [Int]) -> Judged {
  rule = check.rule
  var verdicts = Set<Text>(), unsafe_breaks = Set<Int>()
  var may_not_pass = Set<Int>(), may_not_fail = Set<Int>()
  for timeline in timelines(layout, lengths) {
    subject = timeline.map(tick => rows[check.subject].values[tick])
    trigger = timeline.map(tick => rows[check.trigger].values[tick])
    is_on = timeline.map(tick => check.condition.is_on[tick])
    verdicts.add(verdict_without_breaks(rule, subject, trigger, is_on))
    for moment, tick in timeline {
      edge = has_edge(trigger, rule.edge, moment)
      if edge is :no or counts(is_on, moment) is :no { continue }
      holds = holds_at(rule, subject, moment)
      if timeline[moment - 1] == tick {
        if holds is not :yes { unsafe_breaks.add(tick + 1) }
      } else {
        if holds is not :yes { may_not_pass.add(tick) }
        if holds is not :no or edge is not :yes or counts(is_on, moment) is not :yes {
          may_not_fail.add(tick)
        }
      }
    }
  }

  var marks = List.filled(layout.size, u8(' '))
  for tick in may_not_pass {
    marks[tick] = if may_not_fail.has(tick) { '?' } else { '^' }
  }

  // An edge in a break has no column, so it's marked beside the break, as NOTES.md says.
  for after in unsafe_breaks {
    beside = [after - 1, after].filter(tick => 0 < tick < layout.size)
    if rule.kind != "within" and beside.any(tick => may_not_pass.has(tick)) { continue }
    for tick in beside {
      if marks[tick] == ' ' { marks[tick] = '?' }
    }
  }

  Judged { verdict: if verdicts.size == 1 { verdicts.keys()[0] } else { "undecided" }, marks }
}

// Judges each of the sample's checks, trying these lengths for each break.
pub fn judge(sample: Sample, lengths_for: fn(Rule) -> List<Int>) -> List<Judged> {
  sample.checks.map(check => {
    if check.rule.kind == "window" {
      judge_window(check, sample.rows, sample.layout, lengths_for(check.rule))
    } else {
      judge_edges(check, sample.rows, sample.layout, lengths_for(check.rule))
    }
  })
}
