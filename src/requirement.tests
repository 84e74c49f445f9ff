import ./document

fn parsed_any(text: Str) -> Requirement {
  parse("require {text}", document.parse("A _\nB _").chart)
}

fn parsed(text: Str) -> EdgeRule {
  :at_edges(rule) = parsed_any(text) else panic("this is a window")
  rule
}

fn complaint(text: Str) -> Text {
  _ = parsed_any(text) catch Mistake(mistake) { return mistake.message }
  "accepted"
}

test "setup and hold are read, with or without the filler words" {
  text = "B steady for 2 ticks before A rises"
  expect parsed("{text}  # setup")
    == EdgeRule { text, subject: 1, demand: :setup(:steady), ticks: 2, trigger: 0, edge: :rises }
  expect parsed(each("A low 1 after B falls", "A\tlow for 1 tick  after B falls"))
    is EdgeRule { subject: 0, demand: :hold(:low), ticks: 1, trigger: 1, edge: :falls, .. }
}

test "an interval is a whole number of ticks" {
  number = each("1.5", "-1", "2ns", "99999999999999999999")
  expect complaint("A steady {number} before B rises")
    == "expected a whole number of ticks, but found '{number}'"
  expect complaint("A low 0 before B rises") == "a signal has to be low for at least 1 tick"
}

test "a requirement that can't be read says what was expected" {
  expect complaint("") == "expected the name of a signal in the chart, but the line ends"
  expect complaint("A low 1 after C rises")
    == "expected the name of a signal in the chart, but found 'C'"
  expect complaint("A low 1 until B rises") == "expected before or after, but found 'until'"
  expect complaint("A low 1 after B")
    == "expected rises, falls, changes or settles, but the line ends"
  expect complaint("A low 1 after B rises twice")
    == "expected the end of the line, but found 'twice'"
}

test "a response has an edge and a time limit" {
  expect parsed("B settles within 0 ticks after A falls")
    is EdgeRule { subject: 1, demand: :response(:settles), ticks: 0, edge: :falls, .. }
  expect complaint("B rises 2 after A falls") == "expected within, but found '2'"
}

test "settling before an edge is a setup time" {
  expect parsed("A settles before B changes") is EdgeRule { demand: :setup(:steady), ticks: 1, .. }
  expect parsed("A settles 3 ticks before B rises")
    is EdgeRule { demand: :setup(:steady), ticks: 3, .. }
  expect complaint("A settles 3 after B rises") == "expected before, but found 'after'"
}

test "any requirement about an edge may end with a condition" {
  rule = each("A low 1 after B falls", "A settles before B rises", "A rises within 0 after B rises")
  expect parsed("{rule} while B low  and\tA high # and why").condition.terms
    == [Term { signal: 1, is_high: false }, Term { signal: 0, is_high: true }]
}

test "a condition that can't be read says what was expected" {
  (condition, expected) = each(
    ("", "the name of a signal in the chart, but the line ends"),
    ("C low", "the name of a signal in the chart, but found 'C'"),
    ("B", "high or low, but the line ends"),
    ("B steady", "high or low, but found 'steady'"),
    ("B low and", "the name of a signal in the chart, but the line ends"),
    ("B low and A", "high or low, but the line ends"),
    ("B high low", "'and' or the end of the line, but found 'low'"),
    ("B low or A low", "'and' or the end of the line, but found 'or'"),
    ("B low while A low", "'and' or the end of the line, but found 'while'"),
  )
  rule = each("A low 1 after B falls", "A steady")
  expect complaint("{rule} while {condition}") == "expected {expected}"
}

test "a window has a level and a condition, and no interval or edge" {
  level = each(Level.all)
  text = "B {level.name} while A high"
  condition = Condition { terms: [Term { signal: 0, is_high: true }] }
  expect parsed_any(text) == :window(WindowRule { text, subject: 1, level, condition })
  expect complaint("B {level.name}") == "expected a whole number of ticks, but the line ends"
  expect complaint("B {level.name} 2 while A high") == "expected before or after, but found 'while'"
  expect complaint("B rises while A high") == "expected within, but found 'while'"
}
