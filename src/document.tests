test "rows share one time line, on which a break takes no tick" {
  chart = parse("# a comment\r\n\r\nREQ  _‾~~‾_~\r\nACK: __~~‾‾~  \r\n").chart
  expect chart.columns == [5, 6, 9, 10]
  expect chart.breaks.list == [2, 4]
  expect chart.signals.map(signal => signal.wave.changes.list) == [[1, 3], [2]]
  expect chart.find("ACK") == 1 and chart.find("ack") is none
}

test "rows have to line up" {
  expect parse("A __\nB  __") fails :at_line(2, Mistake { column: some(3), .. })
  expect parse("A __\nB _") fails :at_line(2, Mistake {
    message: "B is 1 column long, but A is 2",
    ..,
  })

  expect parse(each("A _~_\nB ___", "A ___\nB _~_")) fails :at_line(2, Mistake {
    column: some(3),
    ..,
  })
}

test "a name is used once" { expect parse("A _\n\nA: _") fails :at_line(3, _) }

test "a row named require needs its colon, and one that begins with # is a comment" {
  expect parse("require: _‾\n#A       __").chart.signals.map(signal => signal.name) == ["require"]
  expect parse("A       _‾\nrequire _‾") fails :at_line(2, _)
}

test "a name may end in #" {
  expect parse("#CS ‾‾__\nCS# ‾‾__\nnCS ‾‾__").chart.signals.map(signal => signal.name)
    == ["CS#", "nCS"]
}

test "a control character is refused" { expect parse("A <\u{1b}[2J>") fails :at_line(1, _) }

test "a mistake in a row is reported before any in a requirement" {
  bad_requirement = each("require C", "require A\u{1b} low 1 before A rises")
  expect parse("{bad_requirement}\nA _z") fails :at_line(2, _)
  expect parse("{bad_requirement}\nA __") fails :at_line(1, _)
}

test "a control character in a requirement's comment is refused too" {
  expect parse("A _\nrequire A low 1 before A rises # \u{1b}") fails :at_line(2, Mistake {
    message: "this line has a control character in it",
    ..,
  })
}

test "a comment that ends with a lone CR doesn't hide the requirement after it" {
  expect parse("A _‾\n# setup\rrequire A high 1 before A rises\n") fails :at_line(2, Mistake {
    message: "this line has a control character in it",
    ..,
  })
}

test "no line is lost behind any other line ending that Unicode has" {
  rule = "require A low 1 before A rises"
  first = each("", "# why", "  # why", "B __", "B __ # why", rule, "{rule} # why")
  ending = each("\r", "\u{b}", "\u{c}", "\u{85}", "\u{2028}", "\u{2029}")
  expect parse("A _‾\n{first}{ending}{each("C __", rule)}\n") fails :at_line(2, _)
}

test "a comment doesn't become a row by having a line ending at its very end" {
  ending = each("\u{b}", "\u{85}", "\u{2028}", "\u{2029}")
  expect parse("#A _{ending}\nBB _") fails :at_line(1, _)
}

test "a comment line may have any other character, and a page break at either end" {
  comment = each("#\tsetup", "# \u{200f}שלום", "\u{c}# page 2\u{c}")
  expect parse("{comment}\nA _").chart.signals.size == 1
}

test "there has to be a row" { expect parse(each("", "# nothing\n")) fails :no_rows }

test "requirements may come before or after the rows" {
  text = "require A low 1 before B rises\nA __\nB _‾\nrequire A low 2 after B rises"
  expect parse(text).requirements is [:at_edges(first), :at_edges(second)]
    and [first.ticks, second.ticks] == [1, 2]
  expect parse("{text}\nrequire C") fails :at_line(5, _)
}

test "a requirement without its first word isn't reported as a bad row" {
  expect parse("A _\n{each("A low 1 before A rises", "A steady while A low")}") fails :at_line(
    2,
    Mistake { message: "a requirement has to begin with 'require'", .. },
  )
}

test "a bad row with the word while in it is still reported as a row" {
  expect parse(each("while _z", "A <kept low while busy>z")) fails :at_line(1, Mistake {
    message: "'z' isn't part of a waveform",
    ..,
  })
}
