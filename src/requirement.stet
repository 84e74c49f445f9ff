// Reads a requirement, such as `require DATA steady for 2 ticks before CLK rises`.
import ./chart { Chart }
import ./condition { Condition, Term }
import ./edge { Edge }
import ./mistake { Mistake }
import ./times { TickLength, Time }
import ./timing { Level }

pub type Requirement = at_edges(EdgeRule) | window(WindowRule)

pub fn Requirement.text(self) -> Str {
  match self {
    :at_edges(rule) => rule.text
    :window(rule) => rule.text
  }
}

pub fn Requirement.subject(self) -> Size {
  match self {
    :at_edges(rule) => rule.subject
    :window(rule) => rule.subject
  }
}

// The subject has to keep its level for as long as the condition is on.
pub data WindowRule { text: Text, subject: Size, level: Level, condition: Condition }

// What the subject has to do about each of the trigger's edges.
pub type Demand = setup(Level) | hold(Level) | response(Edge)

// Rounds a time to whole ticks. A value has to be kept for at least its time, and an answer may
// take at most its time, so rounding either the other way would pass a chart that misses it.
fn Demand.ticks_for(self, time: Time, tick_length: TickLength) -> Size {
  // The count is less than a tick from the time.
  claim (result - 1) * tick_length < time < (result + 1) * tick_length

  // Rounding never passes an interval that misses the time, nor blames one that meets it.
  claim every drawn: Size {
    if self is :response(_) {
      (drawn <= result) == (drawn * tick_length <= time)
    } else {
      (drawn >= result) == (drawn * tick_length >= time)
    }
  }

  match self {
    :setup(_) | :hold(_) => time.ceil_div(tick_length)
    :response(_) => time / tick_length
  }
}

// `subject` and `trigger` are positions in the chart's signals. If the requirement gives a time,
// `text` ends with the count of ticks that it's rounded to.
pub data EdgeRule {
  text: Text,
  subject: Size,
  demand: Demand,
  ticks: Size,
  trigger: Size,
  edge: Edge,
  condition: Condition = Condition {},
} where ticks > 0 or demand is :response(_)

pub fn EdgeRule.names_rows_of(self, chart: Chart) -> Bool {
  @subject < chart.signals.size
    and @trigger < chart.signals.size
    and @condition.names_rows_of(chart)
}

pub fn EdgeRule.is_own_trigger(self) -> Bool { @subject == @trigger }

// Whether an answer counts on the edge's own tick. No edge answers itself, except that a change to
// a known value is its own settling.
pub fn EdgeRule.may_be_answered_at_once(self) -> Bool {
  not @is_own_trigger() or (@demand is :response(:settles) and @edge is :changes)
}

pub fn is_requirement(line: Str) -> Bool { line.words().first() == "require" }

pub fn parse(line: Str, chart: Chart, tick_length: TickLength?) -> Requirement {
  require is_requirement(line)

  all = line.words().list()
  var words = Words { rest: all[1..all.find_where(word => word.starts_with("#")) else all.size] }
  var text = words.rest.join(" ")
  subject = words.read_signal(chart)
  if words.accept_window() is some(level) {
    return :window(WindowRule { text, subject, level, condition: words.read_condition(chart) })
  }

  (demand, interval) = words.read_demand()
  trigger = words.read_signal(chart)
  edge = words.read("rises, falls, changes or settles", word => Edge.from_name(word))
  condition = if words.accept("while") { words.read_condition(chart) } else { Condition {} }
  if not words.rest.is_empty() { fail words.expected("the end of the line") }

  ticks = match interval {
    :ticks(count) => count
    :time(time) => demand.ticks_for(time, tick_length else fail Mistake { message: no_tick_line })
  }

  if interval is :time(_) {
    text += if ticks == 1 { " (1 tick)" } else { " ({ticks} ticks)" }
  }

  :at_edges(EdgeRule { text, subject, demand, ticks, trigger, edge, condition })
}

const no_tick_line = "a time needs a line that gives a tick's length, such as 'tick 10 ns'"

// An interval as it was typed.
type Interval = ticks(Size) | time(Time)

type Words { rest: [Str] }

fn Words.expected(self, what: Str) -> Mistake {
  found = if @rest.first() is some(word) { "found '{word}'" } else { "the line ends" }
  Mistake { message: "expected {what}, but {found}" }
}

// Skips the next word if it's this one.
fn Words.accept(edit self, word: Str) -> Bool {
  if @rest.first() != word { return false }
  @rest = @rest[1..]
  true
}

fn Words.read_keyword(edit self, word: Str) {
  if not @accept(word) { fail @expected(word) }
}

fn Words.read<T>(edit self, what: Str, meaning: fn(Str) -> T?) -> T {
  word = @rest.first() else fail @expected(what)
  value = meaning(word) else fail @expected(what)
  @rest = @rest[1..]
  value
}

fn Words.read_signal(edit self, chart: Chart) -> Size {
  @read("the name of a signal in the chart", word => chart.find(word))
}

// Skips the next two words if they're a level and `while`.
fn Words.accept_window(edit self) -> Level? {
  [word, "while", ..] = @rest else return none
  level = try Level.from_name(word)
  @rest = @rest[2..]
  level
}

// A condition takes up the rest of the line.
fn Words.read_condition(edit self, chart: Chart) -> Condition {
  var terms = List<Term>()
  loop {
    signal = @read_signal(chart)
    is_high = @accept("high")
    if not is_high and not @accept("low") { fail @expected("high or low") }
    terms.push(Term { signal, is_high })
    if @rest.is_empty() { return Condition { terms } }
    if not @accept("and") { fail @expected("'and' or the end of the line") }
  }
}

// Skips the next word or two if they're meant as a time, and fails if that time can't be used.
fn Words.accept_time(edit self) -> Time? {
  first = try @rest.first()
  if not first.bytes.any(byte => byte.is_digit()) { return none }

  is_unit_apart = match @rest[1..] {
    ["tick" | "ticks" | "before" | "after", ..] | [] => false
    [_, "before" | "after", ..] => true  // This stands where a unit would, so it's an unknown one.
    [next, ..] => times.is_unit(next)
  }

  is_unit_joined = first[first.size - 1].is_letter() and not first.contains("tick")
  if not is_unit_apart and not is_unit_joined { return none }

  size = if is_unit_apart { 2 } else { 1 }
  time = times.parse(@rest[..size].join(" "))
  @rest = @rest[size..]
  time
}

fn Words.read_interval(edit self) -> Interval {
  if @accept_time() is some(time) { return :time(time) }

  ticks = @read("a whole number of ticks", word => Size.of(try word.parse_digits(10)))
  _ = @accept("ticks") or @accept("tick")
  :ticks(ticks)
}

fn Words.read_steady_interval(edit self, level: Level) -> Interval {
  interval = @read_interval()
  if interval is :ticks(0) | :time(0) {
    fail Mistake { message: "a signal has to be {level.name} for at least 1 tick" }
  }

  interval
}

fn Words.read_demand(edit self) -> (Demand, Interval) {
  if @rest.get(1) != "within" and @accept("settles") { return @read_settling() }

  for answer in Edge.all {
    if @accept(answer.name) { return @read_response(answer) }
  }

  choices = "steady, high, low, rises, falls, changes or settles"
  level = @read(choices, word => Level.from_name(word))
  _ = @accept("for")
  interval = @read_steady_interval(level)
  if @accept("before") { return (:setup(level), interval) }
  if @accept("after") { return (:hold(level), interval) }
  fail @expected("before or after")
}

// "settles 2 ticks before" is another way to ask for a setup time, which is 1 tick if it's left
// out.
fn Words.read_settling(edit self) -> (Demand, Interval) {
  interval = if @rest.first() == "before" {
    Interval.ticks(1)
  } else {
    @read_steady_interval(:steady)
  }

  @read_keyword("before")
  (:setup(:steady), interval)
}

fn Words.read_response(edit self, answer: Edge) -> (Demand, Interval) {
  @read_keyword("within")
  interval = @read_interval()
  @read_keyword("after")
  (:response(answer), interval)
}
