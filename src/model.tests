// Compares the printed report with a slow model, which gives the breaks real lengths, in every
// combination, and then looks at each tick. The model's rows have a letter for each column: 0, 1, x
// for unknown, A or B for data, and ~ for a break.
import random
import ./helpers { checked, pick }
import ./report

pub type Truth = yes | maybe | no

// The subject is A. `wanted` is a level, or an edge if the kind is "within". A "window" ignores the
// fields after that.
pub data Rule { kind: Text, wanted: Text, ticks: Int, is_own_trigger: Bool, edge: Text }

pub fn has_edge(row: [u8], edge: Str, tick: Int) -> Truth {
  if tick == 0 { return :no }
  if tick >= row.size { return :maybe }
  pair = (row[tick - 1], row[tick])
  is_drawn = match edge {
    "rises" => pair is ('0', '1')
    "falls" => pair is ('1', '0')
    "changes" => pair.0 != pair.1
    else => pair.0 != pair.1 and pair.1 != 'x'
  }

  if is_drawn { return :yes }
  if edge != "settles" and (pair.0 == 'x' or pair.1 == 'x') { return :maybe }

  // Data may be at either level, but it keeps that level for as long as it lasts.
  may_be_drawn = match edge {
    "rises" => pair is ('0' | 'A' | 'B', '1' | 'A' | 'B')
    "falls" => pair is ('1' | 'A' | 'B', '0' | 'A' | 'B')
    else => false
  }

  if may_be_drawn and pair.0 != pair.1 { :maybe } else { :no }
}

pub fn holds_at(rule: Rule, row: [u8], tick: Int) -> Truth {
  if rule.kind == "within" {
    var answers = List.filled_by(rule.ticks + 1, delay => has_edge(row, rule.wanted, tick + delay))
    is_settling = rule.wanted == "settles" and rule.edge == "changes"
    if rule.is_own_trigger and not is_settling { answers[0] = :no }
    return if answers.has(:yes) { :yes } else if answers.has(:maybe) { :maybe } else { :no }
  }

  // Against another signal's edge, the value has to last for a tick on the far side of it too.
  overlap = if rule.is_own_trigger { 0 } else { 1 }
  first = if rule.kind == "before" { tick - rule.ticks } else { tick - overlap }
  width = rule.ticks + overlap
  shown = row[max(first, 0)..min(first + width, row.size)]
  allowed = match rule.wanted {
    "low" => "0"
    "high" => "1"
    else => "01AB"
  }

  if shown.any(value => value != shown[0] or not allowed.bytes.has(value)) { return :no }
  if shown.size == width { :yes } else { :maybe }
}

// Whether an edge at this tick counts. `is_on` has the condition's truth at each tick.
pub fn counts(is_on: [Truth], tick: Int) -> Truth {
  match (is_on[tick - 1], is_on[tick]) {
    (:no, :no) => :no
    (:yes, :yes) => :yes
    else => :maybe
  }
}

pub fn verdict_without_breaks(rule: Rule, subject: [u8], trigger: [u8], is_on: [Truth]) -> Text {
  var has_any_edge = false, has_doubt = false
  for tick in 0..trigger.size {
    edge = has_edge(trigger, rule.edge, tick)
    if edge is :no or counts(is_on, tick) is :no { continue }
    holds = holds_at(rule, subject, tick)
    is_sure = edge is :yes and counts(is_on, tick) is :yes
    if is_sure and holds is :no { return "violated" }
    if is_sure { has_any_edge = true }
    if holds is not :yes { has_doubt = true }
  }

  if has_any_edge and not has_doubt { "passed" } else { "undecided" }
}

const max_ticks = 3
const break_lengths = max_ticks + 3

// Each digit of `choice`, in base `break_lengths`, is the length of one break. One that comes
// before the first tick has that tick's value.
fn stretch(row: [u8], choice: Int) -> List<u8> {
  var ticks = List<u8>(), digits = choice
  for value in row {
    if value != '~' {
      ticks.push(value)
    } else {
      kept = ticks.last() else row.first_where(each => each != '~') else panic("there's no tick")
      ticks.grow_by(digits % break_lengths, kept)
      digits /= break_lengths
    }
  }

  ticks
}

fn verdict(rule: Rule, subject: [u8], trigger: [u8]) -> Text {
  choices = break_lengths.pow(subject.count(value => value == '~'))
  verdicts = List.filled_by(choices, choice => {
    values = stretch(subject, choice)
    always_on = List.filled(values.size, Truth.yes)
    verdict_without_breaks(rule, values, stretch(trigger, choice), always_on)
  })

  if verdicts.all(each => each == verdicts[0]) { verdicts[0] } else { "undecided" }
}

table word(value: u8) -> Str {
  '0'  => "low"
  '1'  => "high"
  'A'  => "<A>"
  'B'  => "<B>"
  else => "unknown"
}

fn transitions(first: [u8], second: [u8]) -> List<Text> {
  var lines = List<Text>()
  for tick in 1..first.size {
    for (name, row) in [("A", first), ("B", second)] {
      if row[tick - 1] == row[tick] { continue }
      lines.push("{tick} {name} {word(row[tick - 1])} -> {word(row[tick])}")
    }
  }

  lines
}

// Returns a row as the model has it, and as an author would type it.
fn random_row(edit rng: random.Rng, size: Int, breaks: [Int]) -> (List<u8>, Text) {
  var row = List<u8>(), typed = ""
  while row.size < size {
    width = min(1 + rng.below(6), size - row.size)
    value = pick(edit rng, if width < 3 { "0 0 1 1 x" } else { "0 0 1 1 x A B" })
    row.extend(value.repeat(width))
    typed += match value {
      "0" => "_".repeat(width)
      "1" => "-".repeat(width)
      "x" => "x".repeat(width)
      else => "<{value}{"=".repeat(width - 3)}>"
    }
  }

  for column in breaks {
    row.insert(column, '~')
    typed.insert(column, "~")
  }

  (row, typed.replace("-", "‾"))
}

fn random_rule(edit rng: random.Rng) -> Rule {
  edges = "rises falls changes settles"
  kind = pick(edit rng, "before after within")
  wanted = pick(edit rng, if kind == "within" { edges } else { "steady steady high low" })
  ticks = if kind == "within" { rng.below(max_ticks + 1) } else { 1 + rng.below(max_ticks) }
  Rule { kind, wanted, ticks, is_own_trigger: rng.below(8) == 0, edge: pick(edit rng, edges) }
}

fn Rule.typed(self) -> Text {
  interval = if @kind == "within" { "within {@ticks} after" } else { "{@ticks} {@kind}" }
  "A {@wanted} {interval} {if @is_own_trigger { "A" } else { "B" }} {@edge}"
}

// Returns the verdict that both gave, with the kind of rule.
fn compare_on_random_chart(edit rng: random.Rng) -> Text {
  size = 1 + rng.below(12)
  breaks = List.filled_by(rng.below(3), _ => rng.below(size + 1))
  (first, first_typed) = random_row(edit rng, size, breaks)
  (second, second_typed) = random_row(edit rng, size, breaks)
  rule = random_rule(edit rng)
  input = "A {first_typed}\nB {second_typed}\nrequire {rule.typed()}"

  found = checked(input)
  output = report.write(found.document, found.assessments)

  expected = verdict(rule, first, if rule.is_own_trigger { first } else { second })
  expect output.contains("\nR1 {expected}: ")
  listed = output.lines().filter(line => line.contains(" -> "))
  expect listed.map(line => line.words().list().join(" "))
    == transitions(stretch(first, 0), stretch(second, 0))
  expect output.has('^') == (expected == "violated")
  "{rule.kind} {expected}"
}

test "the report agrees with trying each length of each break" {
  set_time_limit(120s)
  var rng = random.new(1), seen = Map<Text, Int>()
  for _ in 0..30_000 { seen.increment(compare_on_random_chart(edit rng)) }

  // Each kind of rule often got each verdict.
  expect seen.size == 9 and seen.values().all(count => count > 200)
}

// Returns every row of up to `columns` columns, apart from those with data or neighboring breaks.
pub fn short_rows(columns: Size) -> List<Text> {
  if columns == 1 { return ["0", "1", "x"] }

  longer = short_rows(columns - 1).flat_map(row => ["0", "1", "x", "~"].map(last => row + last))
  short_rows(1) + longer.filter(row => not row.contains("~~"))
}

// Random charts seldom have the rows that matter most here, such as x~101, so this tries them all.
test "a signal measured from its own edges agrees with the model on every short row" {
  set_time_limit(120s)
  rule = Rule {
    kind: each("before", "after"),
    wanted: each("steady", "high", "low"),
    ticks: each(1..=2),
    is_own_trigger: true,
    edge: each("rises", "falls", "changes", "settles"),
  }

  start = each("", "~")
  for row in short_rows(5).map(rest => start + rest) {
    input = "A {row.replace("0", "_").replace("1", "‾")}\nrequire {rule.typed()}"
    found = checked(input).assessments[0].verdict()
    expect "{row} {found.name}" == "{row} {verdict(rule, row, row)}"
  }
}
