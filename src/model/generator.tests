// Makes up input files, in every notation.
import random
import ../helpers { pick }
import ./sample { Check, Condition, Layout, Name, Row, Rule, Sample, Truth, word }

const names: List<Name> = [
  Name { text: "A", width: 1 },
  Name { text: "a", width: 1 },
  Name { text: "/CS", width: 3 },
  Name { text: "時計", width: 4 },
  Name { text: "high", width: 4 },
  Name { text: "DATA[7]", width: 7 },
]

fn sometimes(edit rng: random.Rng, text: Str) -> Text {
  if rng.below(2) == 0 { text } else { "" }
}

fn random_layout(edit rng: random.Rng) -> Layout {
  size = 1 + rng.below(24)
  var break_marks = List.filled(size + 1, 0)
  for _ in 0..rng.below(4) {
    // Breaks matter most at the ends, and beside the first tick.
    anywhere = rng.below(size + 1)
    break_marks[[0, 1, size, anywhere, anywhere, anywhere][rng.below(6)]] += 1
  }

  Layout { start: 11 + rng.below(3), size, break_marks }
}

// Returns what is typed for each tick of one value. A wide letter leaves the next tick empty.
fn random_symbols(edit rng: random.Rng, value: u8, width: Int, is_change: Bool) -> List<Text> {
  if value is '0' | '1' {
    (level, slope) = if value == '0' { ("_", `\`) } else { ("‾ ¯ -", "/") }
    var symbols = List.filled_by(width, _ => pick(edit rng, level))
    if is_change and rng.below(2) == 0 { symbols[0] = slope }
    return symbols
  }

  if value == 'x' and (width < 3 or rng.below(2) == 0) {
    return List.filled_by(width, _ => pick(edit rng, "x X ?"))
  }

  (open, padding, close) = if rng.below(2) == 0 { ("<", "=", ">") } else { ("[", " ", "]") }
  var symbols: List<Text> = [open]
  match value {
    'A' => symbols.push("A")
    'B' => symbols.append(["値", ""])
    else => symbols.push(pick(edit rng, "x X ?"))
  }

  symbols.grow_to(width - 1, padding)
  symbols.push(close)
  symbols
}

fn random_row(edit rng: random.Rng, name: Name, layout: Layout) -> Row {
  var values = List<u8>(), symbols = List<Text>()
  while values.size < layout.size {
    width = min(1 + rng.below(1 + rng.below(12)), layout.size - values.size)
    var choices = "0 0 0 1 1 1 x"
    if width >= 3 { choices += " A" }
    if width >= 4 and layout.break_marks[values.size + 2] == 0 { choices += " B" }
    value = pick(edit rng, choices)[0]
    is_change = values.last() is some(previous) and previous != value
    symbols.append(random_symbols(edit rng, value, width, is_change))
    values.grow_by(width, value)
  }

  indent = sometimes(edit rng, "  ")
  colon = sometimes(edit rng, ":")
  var line = indent + name.text + colon
  line += " ".repeat(layout.start - indent.size - name.width - colon.size)
  for tick, count in layout.break_marks {
    for _ in 0..count { line += pick(edit rng, "~ ≈") }
    if tick < layout.size { line += symbols[tick] }
  }

  Row { name, values, line: line + sometimes(edit rng, "  # _‾ ^ ?") }
}

fn random_condition(edit rng: random.Rng, rows: [Row], size: Int) -> Condition {
  terms = List.filled_by(size, _ => (rows[rng.below(rows.size)], pick(edit rng, "0 1")[0]))
  is_on = List.filled_by(rows[0].values.size, tick => {
    pairs = terms.map(((row, level)) => (row.values[tick], level))
    if pairs.any(pair => pair is ('0', '1') | ('1', '0')) { return Truth.no }
    if pairs.all(pair => pair.0 == pair.1) { Truth.yes } else { Truth.maybe }
  })

  text = terms.map(((row, level)) => "{row.name.text} {word(level)}").join(" and ")
  Condition { text: if size == 0 { "" } else { " while {text}" }, is_on }
}

const units: List<(Text, Int)> = [
  ("ps", 1),
  ("ns", 1000),
  ("us", 1_000_000),
  ("\u{b5}s", 1_000_000),
  ("\u{3bc}s", 1_000_000),
  ("ms", 1_000_000_000),
  ("s", 1_000_000_000_000),
]

// Returns one of the ways to write this many picoseconds, by long division.
pub fn random_spelling(edit rng: random.Rng, picoseconds: Int) -> Text {
  (unit, size) = units[rng.below(units.size)]
  var fraction = "", rest = picoseconds % size
  while rest > 0 {
    fraction += "{rest * 10 / size}"
    rest = rest * 10 % size
  }

  paddings = [0, 0, 1, 25]
  whole = "0".repeat(paddings[rng.below(4)]) + "{picoseconds / size}"
  fraction += "0".repeat(paddings[rng.below(4)])
  point = if fraction.is_empty() { "" } else { "." }
  "{whole}{point}{fraction}{" ".repeat(rng.below(2))}{unit}"
}

// Returns a time that this rule's count of ticks is the answer to: the fewest ticks that last as
// long, or for `within`, the most that last no longer.
fn random_time(edit rng: random.Rng, rule: Rule, tick_length: Int) -> Text {
  slack = [0, min(1, tick_length - 1), rng.below(tick_length), tick_length - 1][rng.below(4)]
  exact = rule.ticks * tick_length
  random_spelling(edit rng, if rule.kind == "within" { exact + slack } else { exact - slack })
}

fn random_check(
  edit rng: random.Rng,
  rows: [Row],
  has_conditions: Bool,
  tick_length: Int?,
) -> Check {
  terms = if has_conditions { [0, 1, 1, 1, 2, 3][rng.below(6)] } else { 0 }
  condition = random_condition(edit rng, rows, terms)
  edges = "rises falls changes settles"
  subject = rng.below(rows.size)
  trigger = rng.below(rows.size)
  kind =
    pick(edit rng, if terms > 0 { "before after within window" } else { "before after within" })
  wanted = pick(edit rng, if kind == "within" { edges } else { "steady steady high low" })
  ticks = rng.below([2, 4, 8, 30][rng.below(4)]) + if kind == "within" { 0 } else { 1 }
  rule = Rule {
    kind,
    wanted,
    ticks,
    is_own_trigger: subject == trigger,
    edge: pick(edit rng, edges),
  }

  if kind == "window" {
    text = "{rows[subject].name.text} {wanted}{condition.text}"
    return Check { rule, subject, trigger, condition, text }
  }

  unit = pick(edit rng, "tick ticks")
  var interval = "{ticks}{sometimes(edit rng, " {unit}")}", has_time = false
  if tick_length is some(length) and rng.below(4) > 0 {
    interval = random_time(edit rng, rule, length)
    has_time = true
  }

  demand = if kind == "within" {
    "{wanted} within {interval} after"
  } else if kind == "before" and wanted == "steady" and rng.below(2) == 0 {
    if ticks == 1 and not has_time { "settles before" } else { "settles {interval} before" }
  } else {
    "{wanted} {sometimes(edit rng, "for ")}{interval} {kind}"
  }

  text = "{rows[subject].name.text} {demand} {rows[trigger].name.text} {rule.edge}{condition.text}"
  Check { rule, subject, trigger, condition, text, has_time }
}

// Requirements, the tick line, comments and blank lines may stand anywhere among the rows.
fn typed(edit rng: random.Rng, rows: [Row], checks: [Check], tick_length: Int?) -> Text {
  var lines = rows.map(row => row.line + sometimes(edit rng, "  ")), earliest = 0
  for check in checks {
    earliest += rng.below(lines.size + 1 - earliest)
    lines.insert(earliest, "require {check.text}{sometimes(edit rng, " # why")}")
    earliest += 1
  }

  if tick_length is some(length) {
    line = "tick {random_spelling(edit rng, length)}{sometimes(edit rng, " # 1 ns")}"
    lines.insert(rng.below(lines.size + 1), line)
  }

  for _ in 0..rng.below(3) {
    lines.insert(rng.below(lines.size + 1), sometimes(edit rng, " # X _‾"))
  }

  line_end = sometimes(edit rng, "\r") + "\n"
  lines.join(line_end) + sometimes(edit rng, line_end)
}

pub fn random_sample(edit rng: random.Rng, has_conditions: Bool, has_times: Bool) -> Sample {
  tick_length: Int? = if has_times { (1 + rng.below(30)) * 10.pow(rng.below(13)) } else { none }
  layout = random_layout(edit rng)
  var shuffled = copy names
  rng.shuffle(edit shuffled)
  rows = shuffled[..1 + rng.below(4)].map(name => random_row(edit rng, name, layout))
  checks = List.filled_by(
    rng.below([2, 5, 12][rng.below(3)]),
    _ => random_check(edit rng, rows, has_conditions, tick_length),
  )
  Sample { input: typed(edit rng, rows, checks, tick_length), layout, rows, checks }
}

pub const max_small_ticks = 3

fn random_small_rule(edit rng: random.Rng) -> Rule {
  edges = "rises falls changes settles"
  kind = pick(edit rng, "before after within")
  wanted = pick(edit rng, if kind == "within" { edges } else { "steady steady high low" })
  ticks = if kind == "within" {
    rng.below(max_small_ticks + 1)
  } else {
    1 + rng.below(max_small_ticks)
  }

  Rule { kind, wanted, ticks, is_own_trigger: rng.below(8) == 0, edge: pick(edit rng, edges) }
}

// Asks that the first row, A, keep the rule at the second row's edges or at its own.
fn plain_sample(layout: Layout, rows: [Row], rule: Rule) -> Sample {
  trigger = if rule.is_own_trigger { 0 } else { 1 }
  interval = if rule.kind == "within" {
    "within {rule.ticks} after"
  } else {
    "{rule.ticks} {rule.kind}"
  }

  text = "A {rule.wanted} {interval} {rows[trigger].name.text} {rule.edge}"
  condition = Condition { text: "", is_on: List.filled(layout.size, Truth.yes) }
  Sample {
    input: "{rows.map(row => row.line).join("\n")}\nrequire {text}",
    layout,
    rows,
    checks: [Check { rule, subject: 0, trigger, condition, text }],
  }
}

// Has two short rows, at most two break marks, and one requirement with a short interval.
pub fn random_small_sample(edit rng: random.Rng) -> Sample {
  size = 1 + rng.below(12)
  var break_marks = List.filled(size + 1, 0)
  for _ in 0..rng.below(3) { break_marks[rng.below(size + 1)] += 1 }

  layout = Layout { start: 5, size, break_marks }
  rows = ["A", "B"].map(text => random_row(edit rng, Name { text, width: 1 }, layout))
  plain_sample(layout, rows, random_small_rule(edit rng))
}

// `columns` has the model's letter for each tick, and ~ for each break mark.
pub fn one_row_sample(columns: Str, rule: Rule) -> Sample {
  values = columns.replace("~", "").into_bytes()
  var break_marks = List.filled(values.size + 1, 0), tick = 0
  for column in columns.bytes {
    if column == '~' { break_marks[tick] += 1 } else { tick += 1 }
  }

  line = "A {columns.replace("0", "_").replace("1", "‾")}"
  row = Row { name: Name { text: "A", width: 1 }, values, line }
  plain_sample(Layout { start: 2, size: values.size, break_marks }, [row], rule)
}

// Returns every row of up to `columns` columns, apart from those with data or neighboring breaks.
pub fn short_rows(columns: Size) -> List<Text> {
  if columns == 1 { return ["0", "1", "x"] }

  longer = short_rows(columns - 1).flat_map(row => ["0", "1", "x", "~"].map(last => row + last))
  short_rows(1) + longer.filter(row => not row.contains("~~"))
}
