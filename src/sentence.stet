// Reads a requirement, such as `require DATA steady for 2 ticks before CLK rises`.
import ./chart { Chart }
import ./condition { Condition, Term }
import ./edge { Edge }
import ./mistake { Mistake }
import ./requirement { Demand, EdgeRule, Level, Requirement, WindowRule }
import ./rounding
import ./times { TickLength, Time }
import ./words { Words, after_keyword, wrong_word }

pub fn is_requirement(line: Str) -> Bool { line.words().first() == "require" }

// Whether a line that's neither a row nor a requirement seems to be meant as a requirement.
pub fn has_requirement_words(line: Str) -> Bool {
  line.words().list() is [_, "steady" | "high" | "low", "while", ..]
    or line.cut('#').0.words().any(word => word is "before" | "after")
}

pub fn parse(line: Str, chart: Chart, tick_length: TickLength?) -> Requirement {
  require is_requirement(line)

  all = after_keyword(line)
  var words = Words { rest: all }
  text = words.rest.join(" ")
  subject = read_signal(edit words, chart)
  if accept_window(edit words) is some(level) {
    return :window(WindowRule {
      text,
      subject,
      level,
      condition: read_condition(edit words, chart),
    })
  }

  (demand, figure) = read_demand(edit words)
  trigger = read_signal(edit words, chart)
  edge = words.read("rises, falls, changes or settles", word => Edge.from_name(word))
  condition = if words.accept("while") { read_condition(edit words, chart) } else { Condition {} }
  if not words.rest.is_empty() { fail words.expected("the end of the line") }

  ticks = match figure {
    :ticks(count) => count
    :time(time) =>
      rounding.ticks_for(demand, time, tick_length else fail Mistake { message: no_tick_line })
  }

  is_from_time = figure is :time(_)
  :at_edges(EdgeRule { text, subject, demand, ticks, is_from_time, trigger, edge, condition })
}

const no_tick_line = "a time needs a line that gives a tick's length, such as 'tick 10 ns'"

// The length of time that a requirement gives, as it was typed.
type Figure = ticks(Size) | time(Time)

fn read_signal(edit words: Words, chart: Chart) -> Size {
  words.read("the name of a signal in the chart", word => chart.find(word))
}

// Skips the next two words if they're a level and `while`.
fn accept_window(edit words: Words) -> Level? {
  [word, "while", ..] = words.rest else return none
  level = try Level.from_name(word)
  words.rest = words.rest[2..]
  level
}

// A condition takes up the rest of the line.
fn read_condition(edit words: Words, chart: Chart) -> Condition {
  var terms = List<Term>()
  loop {
    signal = read_signal(edit words, chart)
    is_high = words.accept("high")
    if not is_high and not words.accept("low") { fail words.expected("high or low") }
    terms.push(Term { signal, is_high })
    if words.rest.is_empty() { return Condition { terms } }
    if not words.accept("and") { fail words.expected("'and' or the end of the line") }
  }
}

// A figure that can't be read still has to be taken as a time or a count, to get that complaint. So
// a number is any word with a digit in it, and its unit needn't be a known one.
fn read_figure(edit words: Words) -> Figure {
  what = "a whole number of ticks"
  number = words.next() else fail words.expected(what)
  if not number.bytes.any(byte => byte.is_digit()) { fail wrong_word(what, number) }
  if accept_unit(edit words) is some(unit) { return :time(times.parse("{number} {unit}")) }
  if has_joined_unit(number) { return :time(times.parse(number)) }

  ticks = to_count(number) else fail wrong_word(what, number)
  _ = words.accept("ticks") or words.accept("tick")
  :ticks(ticks)
}

fn to_count(number: Str) -> Size? { Size.of(try number.parse_digits(10)) }

// Skips the word after a number if it's meant as the unit of a time, and returns it.
fn accept_unit(edit words: Words) -> Str? {
  is_unit = match words.rest {
    ["tick" | "ticks" | "before" | "after", ..] | [] => false
    [_, "before" | "after", ..] => true  // Only a unit can stand here, as in `2 cycles before`.
    [word, ..] => times.is_unit(word)
  }

  if is_unit { words.next() } else { none }
}

// `30ns` and `30NS` are meant as times, but `2ticks` is a count that lacks its space.
fn has_joined_unit(number: Str) -> Bool {
  number[number.size - 1].is_letter() and not number.contains("tick")
}

fn read_steady_figure(edit words: Words, level: Level) -> Figure {
  figure = read_figure(edit words)
  if figure is :ticks(0) | :time(0) {
    fail Mistake { message: "a signal has to be {level.name} for at least 1 tick" }
  }

  figure
}

fn read_demand(edit words: Words) -> (Demand, Figure) {
  if words.rest.get(1) != "within" and words.accept("settles") { return read_settling(edit words) }

  for answer in Edge.all {
    if words.accept(answer.name) { return read_response(edit words, answer) }
  }

  choices = "steady, high, low, rises, falls, changes or settles"
  level = words.read(choices, word => Level.from_name(word))
  _ = words.accept("for")
  figure = read_steady_figure(edit words, level)
  if words.accept("before") { return (:setup(level), figure) }
  if words.accept("after") { return (:hold(level), figure) }
  fail words.expected("before or after")
}

// "settles 2 ticks before" is another way to ask for a setup time, which is 1 tick if it's left
// out.
fn read_settling(edit words: Words) -> (Demand, Figure) {
  figure = if words.rest.first() == "before" {
    Figure.ticks(1)
  } else {
    read_steady_figure(edit words, :steady)
  }

  words.read_keyword("before")
  (:setup(:steady), figure)
}

fn read_response(edit words: Words, answer: Edge) -> (Demand, Figure) {
  words.read_keyword("within")
  figure = read_figure(edit words)
  words.read_keyword("after")
  (:response(answer), figure)
}
