import ./document

fn parsed_any(text: Str) -> Requirement {
  parse("require {text}", document.parse("A _\nB _\ns _").chart, tick_length: 10_000)
}

fn parsed(text: Str) -> EdgeRule {
  :at_edges(rule) = parsed_any(text) else panic("this is a window")
  rule
}

fn complaint(text: Str) -> Text {
  _ = parsed_any(text) catch Mistake(mistake) { return mistake.message }
  "accepted"
}

test "setup and hold are read, with or without the filler words" {
  text = "B steady for 2 ticks before A rises"
  expect parsed("{text}  # setup")
    == EdgeRule { text, subject: 1, demand: :setup(:steady), ticks: 2, trigger: 0, edge: :rises }
  expect parsed(each("A low 1 after B falls", "A\tlow for 1 tick  after B falls"))
    is EdgeRule { subject: 0, demand: :hold(:low), ticks: 1, trigger: 1, edge: :falls, .. }
}

test "an interval is a whole number of ticks" {
  number = each("1.5", "-1", "2ticks", "99999999999999999999")
  expect complaint("A steady {number} before B rises")
    == "expected a whole number of ticks, but found '{number}'"
  expect complaint("A low 0 before B rises") == "a signal has to be low for at least 1 tick"
}

test "a requirement that can't be read says what was expected" {
  expect complaint("") == "expected the name of a signal in the chart, but the line ends"
  expect complaint("A low 1 after C rises")
    == "expected the name of a signal in the chart, but found 'C'"
  expect complaint("A low 1 until B rises") == "expected before or after, but found 'until'"
  expect complaint("A low 1 after B")
    == "expected rises, falls, changes or settles, but the line ends"
  expect complaint("A low 1 after B rises twice")
    == "expected the end of the line, but found 'twice'"
}

test "a response has an edge and a time limit" {
  expect parsed("B settles within 0 ticks after A falls")
    is EdgeRule { subject: 1, demand: :response(:settles), ticks: 0, edge: :falls, .. }
  expect complaint("B rises 2 after A falls") == "expected within, but found '2'"
}

test "settling before an edge is a setup time" {
  expect parsed("A settles before B changes") is EdgeRule { demand: :setup(:steady), ticks: 1, .. }
  expect parsed("A settles 3 ticks before B rises")
    is EdgeRule { demand: :setup(:steady), ticks: 3, .. }
  expect complaint("A settles 3 after B rises") == "expected before, but found 'after'"
}

test "any requirement about an edge may end with a condition" {
  rule = each("A low 1 after B falls", "A settles before B rises", "A rises within 0 after B rises")
  expect parsed("{rule} while B low  and\tA high # and why").condition.terms
    == [Term { signal: 1, is_high: false }, Term { signal: 0, is_high: true }]
}

test "a condition that can't be read says what was expected" {
  (condition, expected) = each(
    ("", "the name of a signal in the chart, but the line ends"),
    ("C low", "the name of a signal in the chart, but found 'C'"),
    ("B", "high or low, but the line ends"),
    ("B steady", "high or low, but found 'steady'"),
    ("B low and", "the name of a signal in the chart, but the line ends"),
    ("B low and A", "high or low, but the line ends"),
    ("B high low", "'and' or the end of the line, but found 'low'"),
    ("B low or A low", "'and' or the end of the line, but found 'or'"),
    ("B low while A low", "'and' or the end of the line, but found 'while'"),
  )
  rule = each("A low 1 after B falls", "A steady")
  expect complaint("{rule} while {condition}") == "expected {expected}"
}

test "a window has a level and a condition, and no interval or edge" {
  level = each(Level.all)
  text = "B {level.name} while A high"
  condition = Condition { terms: [Term { signal: 0, is_high: true }] }
  expect parsed_any(text) == :window(WindowRule { text, subject: 1, level, condition })
  expect complaint("B {level.name}") == "expected a whole number of ticks, but the line ends"
  expect complaint("B {level.name} 2 while A high") == "expected before or after, but found 'while'"
  expect complaint("B rises while A high") == "expected within, but found 'while'"
}

test "a time is rounded up if a value has to be kept, and down if it limits an answer" {
  (time, up, down) = each(
    ("1 ps", 1, 0),
    ("9.999ns", 1, 0),
    ("10 ns", 1, 1),
    ("10.001 ns", 2, 1),
    ("24 ns", 3, 2),
    ("25 ns", 3, 2),
    ("0.029us", 3, 2),
    ("1000 s", 100_000_000_000, 100_000_000_000),
  )
  kept = each("steady for {time} before", "high {time} after", "settles {time} before")
  expect parsed("A {kept} B rises").ticks == up
  expect parsed("A {each(Edge.all).name} within {time} after B rises").ticks == down
}

test "a time of zero is refused just where a count of 0 is" {
  zero = each("0 ns", "0.00s")
  expect complaint("A {each("steady {zero} after", "settles {zero} before")} B rises")
    == "a signal has to be steady for at least 1 tick"
  expect parsed("A rises within {zero} after B rises").ticks == 0
}

test "a time that can't be read is quoted whole" {
  time = each("30 nsec", "30NS", "1.5 sec", "2 cycles", ".5 ns", "5.ns", "-5 ns", "3ns ns", "1e3 s")
  expect complaint("A {each("low {time} before", "rises within {time} after")} B rises")
    == "expected a time in ps, ns, us, ms or s, such as 2.5 ns, but found '{time}'"
  expect complaint("A low 30 ns ticks after B rises")
    == "expected before or after, but found 'ticks'"
}

test "a signal that is named like a unit isn't taken for one" {
  expect parsed("s low 2 before s rises")
    is EdgeRule { text: "s low 2 before s rises", ticks: 2, is_from_time: false, .. }
  expect parsed("s low 2 s before s rises").ticks == 200_000_000
  expect complaint("A low before s rises") == "expected a whole number of ticks, but found 'before'"
}
