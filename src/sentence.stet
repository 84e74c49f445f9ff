// Reads a requirement, such as `require DATA steady for 2 ticks before CLK rises`.
import ./chart { Chart }
import ./condition { Condition, Term }
import ./edge { Edge }
import ./mistake { Mistake }
import ./requirement { Demand, EdgeRule, Requirement, WindowRule }
import ./rounding
import ./times { TickLength, Time }
import ./timing { Level }
import ./words { Words, after_keyword }

pub fn is_requirement(line: Str) -> Bool { line.words().first() == "require" }

pub fn parse(line: Str, chart: Chart, tick_length: TickLength?) -> Requirement {
  require is_requirement(line)

  all = after_keyword(line)
  var words = Words { rest: all }
  text = words.rest.join(" ")
  subject = read_signal(edit words, chart)
  if accept_window(edit words) is some(level) {
    return :window(WindowRule {
      text,
      subject,
      level,
      condition: read_condition(edit words, chart),
    })
  }

  (demand, interval) = read_demand(edit words)
  trigger = read_signal(edit words, chart)
  edge = words.read("rises, falls, changes or settles", word => Edge.from_name(word))
  condition = if words.accept("while") { read_condition(edit words, chart) } else { Condition {} }
  if not words.rest.is_empty() { fail words.expected("the end of the line") }

  ticks = match interval {
    :ticks(count) => count
    :time(time) =>
      rounding.ticks_for(demand, time, tick_length else fail Mistake { message: no_tick_line })
  }

  is_from_time = interval is :time(_)
  :at_edges(EdgeRule { text, subject, demand, ticks, is_from_time, trigger, edge, condition })
}

const no_tick_line = "a time needs a line that gives a tick's length, such as 'tick 10 ns'"

// An interval as it was typed.
type Interval = ticks(Size) | time(Time)

fn read_signal(edit words: Words, chart: Chart) -> Size {
  words.read("the name of a signal in the chart", word => chart.find(word))
}

// Skips the next two words if they're a level and `while`.
fn accept_window(edit words: Words) -> Level? {
  [word, "while", ..] = words.rest else return none
  level = try Level.from_name(word)
  words.rest = words.rest[2..]
  level
}

// A condition takes up the rest of the line.
fn read_condition(edit words: Words, chart: Chart) -> Condition {
  var terms = List<Term>()
  loop {
    signal = read_signal(edit words, chart)
    is_high = words.accept("high")
    if not is_high and not words.accept("low") { fail words.expected("high or low") }
    terms.push(Term { signal, is_high })
    if words.rest.is_empty() { return Condition { terms } }
    if not words.accept("and") { fail words.expected("'and' or the end of the line") }
  }
}

// Skips the next word or two if they're meant as a time, and fails if that time can't be used.
fn accept_time(edit words: Words) -> Time? {
  first = try words.rest.first()
  if not first.bytes.any(byte => byte.is_digit()) { return none }

  is_unit_apart = match words.rest[1..] {
    ["tick" | "ticks" | "before" | "after", ..] | [] => false
    [_, "before" | "after", ..] => true  // This stands where a unit would, so it's an unknown one.
    [next, ..] => times.is_unit(next)
  }

  is_unit_joined = first[first.size - 1].is_letter() and not first.contains("tick")
  if not is_unit_apart and not is_unit_joined { return none }

  size = if is_unit_apart { 2 } else { 1 }
  time = times.parse(words.rest[..size].join(" "))
  words.rest = words.rest[size..]
  time
}

fn read_interval(edit words: Words) -> Interval {
  if accept_time(edit words) is some(time) { return :time(time) }

  ticks = words.read("a whole number of ticks", word => Size.of(try word.parse_digits(10)))
  _ = words.accept("ticks") or words.accept("tick")
  :ticks(ticks)
}

fn read_steady_interval(edit words: Words, level: Level) -> Interval {
  interval = read_interval(edit words)
  if interval is :ticks(0) | :time(0) {
    fail Mistake { message: "a signal has to be {level.name} for at least 1 tick" }
  }

  interval
}

fn read_demand(edit words: Words) -> (Demand, Interval) {
  if words.rest.get(1) != "within" and words.accept("settles") { return read_settling(edit words) }

  for answer in Edge.all {
    if words.accept(answer.name) { return read_response(edit words, answer) }
  }

  choices = "steady, high, low, rises, falls, changes or settles"
  level = words.read(choices, word => Level.from_name(word))
  _ = words.accept("for")
  interval = read_steady_interval(edit words, level)
  if words.accept("before") { return (:setup(level), interval) }
  if words.accept("after") { return (:hold(level), interval) }
  fail words.expected("before or after")
}

// "settles 2 ticks before" is another way to ask for a setup time, which is 1 tick if it's left
// out.
fn read_settling(edit words: Words) -> (Demand, Interval) {
  interval = if words.rest.first() == "before" {
    Interval.ticks(1)
  } else {
    read_steady_interval(edit words, :steady)
  }

  words.read_keyword("before")
  (:setup(:steady), interval)
}

fn read_response(edit words: Words, answer: Edge) -> (Demand, Interval) {
  words.read_keyword("within")
  interval = read_interval(edit words)
  words.read_keyword("after")
  (:response(answer), interval)
}
