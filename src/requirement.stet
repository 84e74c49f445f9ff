// Reads a requirement, such as `require DATA steady for 2 ticks before CLK rises`.
import ./chart { Chart }
import ./condition { Condition, Term }
import ./edge { Edge }
import ./mistake { Mistake }
import ./timing { Level }

pub type Requirement = at_edges(EdgeRule) | window(WindowRule)

pub fn Requirement.text(self) -> Str {
  match self {
    :at_edges(rule) => rule.text
    :window(rule) => rule.text
  }
}

pub fn Requirement.subject(self) -> Size {
  match self {
    :at_edges(rule) => rule.subject
    :window(rule) => rule.subject
  }
}

// The subject has to keep its level for as long as the condition is on.
pub data WindowRule { text: Text, subject: Size, level: Level, condition: Condition }

// What the subject has to do about each of the trigger's edges.
pub type Demand = setup(Level) | hold(Level) | response(Edge)

// `subject` and `trigger` are positions in the chart's signals.
pub data EdgeRule {
  text: Text,
  subject: Size,
  demand: Demand,
  ticks: Size,
  trigger: Size,
  edge: Edge,
  condition: Condition = Condition {},
} where ticks > 0 or demand is :response(_)

pub fn EdgeRule.names_rows_of(self, chart: Chart) -> Bool {
  @subject < chart.signals.size
    and @trigger < chart.signals.size
    and @condition.names_rows_of(chart)
}

pub fn EdgeRule.is_own_trigger(self) -> Bool { @subject == @trigger }

// Whether an answer counts on the edge's own tick. No edge answers itself, except that a change to
// a known value is its own settling.
pub fn EdgeRule.may_be_answered_at_once(self) -> Bool {
  not @is_own_trigger() or (@demand is :response(:settles) and @edge is :changes)
}

pub fn is_requirement(line: Str) -> Bool { line.words().first() == "require" }

pub fn parse(line: Str, chart: Chart) -> Requirement {
  require is_requirement(line)

  all = line.words().list()
  var words = Words { rest: all[1..all.find_where(word => word.starts_with("#")) else all.size] }
  text = words.rest.join(" ")
  subject = words.read_signal(chart)
  if words.accept_window() is some(level) {
    return :window(WindowRule { text, subject, level, condition: words.read_condition(chart) })
  }

  (demand, ticks) = words.read_demand()
  trigger = words.read_signal(chart)
  edge = words.read("rises, falls, changes or settles", word => Edge.from_name(word))
  condition = if words.accept("while") { words.read_condition(chart) } else { Condition {} }
  if not words.rest.is_empty() { fail words.expected("the end of the line") }

  :at_edges(EdgeRule { text, subject, demand, ticks, trigger, edge, condition })
}

type Words { rest: [Str] }

fn Words.expected(self, what: Str) -> Mistake {
  found = if @rest.first() is some(word) { "found '{word}'" } else { "the line ends" }
  Mistake { message: "expected {what}, but {found}" }
}

// Skips the next word if it's this one.
fn Words.accept(edit self, word: Str) -> Bool {
  if @rest.first() != word { return false }
  @rest = @rest[1..]
  true
}

fn Words.read_keyword(edit self, word: Str) {
  if not @accept(word) { fail @expected(word) }
}

fn Words.read<T>(edit self, what: Str, meaning: fn(Str) -> T?) -> T {
  word = @rest.first() else fail @expected(what)
  value = meaning(word) else fail @expected(what)
  @rest = @rest[1..]
  value
}

fn Words.read_signal(edit self, chart: Chart) -> Size {
  @read("the name of a signal in the chart", word => chart.find(word))
}

// Skips the next two words if they're a level and `while`.
fn Words.accept_window(edit self) -> Level? {
  [word, "while", ..] = @rest else return none
  level = try Level.from_name(word)
  @rest = @rest[2..]
  level
}

// A condition takes up the rest of the line.
fn Words.read_condition(edit self, chart: Chart) -> Condition {
  var terms = List<Term>()
  loop {
    signal = @read_signal(chart)
    is_high = @accept("high")
    if not is_high and not @accept("low") { fail @expected("high or low") }
    terms.push(Term { signal, is_high })
    if @rest.is_empty() { return Condition { terms } }
    if not @accept("and") { fail @expected("'and' or the end of the line") }
  }
}

fn Words.read_ticks(edit self) -> Size {
  ticks = @read("a whole number of ticks", word => Size.of(try word.parse_digits(10)))
  _ = @accept("ticks") or @accept("tick")
  ticks
}

fn Words.read_steady_ticks(edit self, level: Level) -> Size {
  ticks = @read_ticks()
  if ticks == 0 {
    fail Mistake { message: "a signal has to be {level.name} for at least 1 tick" }
  }

  ticks
}

fn Words.read_demand(edit self) -> (Demand, Size) {
  if @rest.get(1) != "within" and @accept("settles") { return @read_settling() }

  for answer in Edge.all {
    if @accept(answer.name) { return @read_response(answer) }
  }

  choices = "steady, high, low, rises, falls, changes or settles"
  level = @read(choices, word => Level.from_name(word))
  _ = @accept("for")
  ticks = @read_steady_ticks(level)
  if @accept("before") { return (:setup(level), ticks) }
  if @accept("after") { return (:hold(level), ticks) }
  fail @expected("before or after")
}

// "settles 2 ticks before" is another way to ask for a setup time, which is 1 tick if it's left
// out.
fn Words.read_settling(edit self) -> (Demand, Size) {
  ticks = if @rest.first() == "before" { 1 } else { @read_steady_ticks(:steady) }
  @read_keyword("before")
  (:setup(:steady), ticks)
}

fn Words.read_response(edit self, answer: Edge) -> (Demand, Size) {
  @read_keyword("within")
  ticks = @read_ticks()
  @read_keyword("after")
  (:response(answer), ticks)
}
