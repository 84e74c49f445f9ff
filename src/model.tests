// Compares the printed report with a slow model, which gives the breaks real lengths, in every
// combination, and then looks at each tick. The model's rows have a letter for each column: 0, 1, x
// for unknown, A or B for data, and ~ for a break.
import random
import ./helpers { checked, pick }
import ./model/judging { verdict_without_breaks }
import ./model/sample { Rule, Truth }
import ./report

const max_ticks = 3
const break_lengths = max_ticks + 3

// Each digit of `choice`, in base `break_lengths`, is the length of one break. One that comes
// before the first tick has that tick's value.
fn stretch(row: [u8], choice: Int) -> List<u8> {
  var ticks = List<u8>(), digits = choice
  for value in row {
    if value != '~' {
      ticks.push(value)
    } else {
      kept = ticks.last() else row.first_where(each => each != '~') else panic("there's no tick")
      ticks.grow_by(digits % break_lengths, kept)
      digits /= break_lengths
    }
  }

  ticks
}

fn verdict(rule: Rule, subject: [u8], trigger: [u8]) -> Text {
  choices = break_lengths.pow(subject.count(value => value == '~'))
  verdicts = List.filled_by(choices, choice => {
    values = stretch(subject, choice)
    always_on = List.filled(values.size, Truth.yes)
    verdict_without_breaks(rule, values, stretch(trigger, choice), always_on)
  })

  if verdicts.all(each => each == verdicts[0]) { verdicts[0] } else { "undecided" }
}

table word(value: u8) -> Str {
  '0'  => "low"
  '1'  => "high"
  'A'  => "<A>"
  'B'  => "<B>"
  else => "unknown"
}

fn transitions(first: [u8], second: [u8]) -> List<Text> {
  var lines = List<Text>()
  for tick in 1..first.size {
    for (name, row) in [("A", first), ("B", second)] {
      if row[tick - 1] == row[tick] { continue }
      lines.push("{tick} {name} {word(row[tick - 1])} -> {word(row[tick])}")
    }
  }

  lines
}

// Returns a row as the model has it, and as an author would type it.
fn random_row(edit rng: random.Rng, size: Int, breaks: [Int]) -> (List<u8>, Text) {
  var row = List<u8>(), typed = ""
  while row.size < size {
    width = min(1 + rng.below(6), size - row.size)
    value = pick(edit rng, if width < 3 { "0 0 1 1 x" } else { "0 0 1 1 x A B" })
    row.extend(value.repeat(width))
    typed += match value {
      "0" => "_".repeat(width)
      "1" => "-".repeat(width)
      "x" => "x".repeat(width)
      else => "<{value}{"=".repeat(width - 3)}>"
    }
  }

  for column in breaks {
    row.insert(column, '~')
    typed.insert(column, "~")
  }

  (row, typed.replace("-", "‾"))
}

fn random_rule(edit rng: random.Rng) -> Rule {
  edges = "rises falls changes settles"
  kind = pick(edit rng, "before after within")
  wanted = pick(edit rng, if kind == "within" { edges } else { "steady steady high low" })
  ticks = if kind == "within" { rng.below(max_ticks + 1) } else { 1 + rng.below(max_ticks) }
  Rule { kind, wanted, ticks, is_own_trigger: rng.below(8) == 0, edge: pick(edit rng, edges) }
}

fn Rule.typed(self) -> Text {
  interval = if @kind == "within" { "within {@ticks} after" } else { "{@ticks} {@kind}" }
  "A {@wanted} {interval} {if @is_own_trigger { "A" } else { "B" }} {@edge}"
}

// Returns the verdict that both gave, with the kind of rule.
fn compare_on_random_chart(edit rng: random.Rng) -> Text {
  size = 1 + rng.below(12)
  breaks = List.filled_by(rng.below(3), _ => rng.below(size + 1))
  (first, first_typed) = random_row(edit rng, size, breaks)
  (second, second_typed) = random_row(edit rng, size, breaks)
  rule = random_rule(edit rng)
  input = "A {first_typed}\nB {second_typed}\nrequire {rule.typed()}"

  found = checked(input)
  output = report.write(found.document, found.assessments)

  expected = verdict(rule, first, if rule.is_own_trigger { first } else { second })
  expect output.contains("\nR1 {expected}: ")
  listed = output.lines().filter(line => line.contains(" -> "))
  expect listed.map(line => line.words().list().join(" "))
    == transitions(stretch(first, 0), stretch(second, 0))
  expect output.has('^') == (expected == "violated")
  "{rule.kind} {expected}"
}

test "the report agrees with trying each length of each break" {
  set_time_limit(120s)
  var rng = random.new(1), seen = Map<Text, Int>()
  for _ in 0..30_000 { seen.increment(compare_on_random_chart(edit rng)) }

  // Each kind of rule often got each verdict.
  expect seen.size == 9 and seen.values().all(count => count > 200)
}

// Returns every row of up to `columns` columns, apart from those with data or neighboring breaks.
pub fn short_rows(columns: Size) -> List<Text> {
  if columns == 1 { return ["0", "1", "x"] }

  longer = short_rows(columns - 1).flat_map(row => ["0", "1", "x", "~"].map(last => row + last))
  short_rows(1) + longer.filter(row => not row.contains("~~"))
}

// Random charts seldom have the rows that matter most here, such as x~101, so this tries them all.
test "a signal measured from its own edges agrees with the model on every short row" {
  set_time_limit(120s)
  rule = Rule {
    kind: each("before", "after"),
    wanted: each("steady", "high", "low"),
    ticks: each(1..=2),
    is_own_trigger: true,
    edge: each("rises", "falls", "changes", "settles"),
  }

  start = each("", "~")
  for row in short_rows(5).map(rest => start + rest) {
    input = "A {row.replace("0", "_").replace("1", "‾")}\nrequire {rule.typed()}"
    found = checked(input).assessments[0].verdict()
    expect "{row} {found.name}" == "{row} {verdict(rule, row, row)}"
  }
}
