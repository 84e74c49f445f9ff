test "rows share one time line, on which a break takes no tick" {
  chart = parse("# a comment\r\n\r\nREQ  _‾~~‾_~\r\nACK: __~~‾‾~  \r\n").chart
  expect chart.columns == [5, 6, 9, 10]
  expect chart.breaks.list == [2, 4]
  expect chart.signals.map(signal => signal.wave.changes.list) == [[1, 3], [2]]
  expect chart.find("ACK") == 1 and chart.find("ack") is none
}

test "rows have to line up" {
  expect parse("A __\nB  __") fails :at_line(2, Mistake { column: some(3), .. })
  expect parse("A __\nB _") fails :at_line(2, Mistake {
    message: "B is 1 column long, but A is 2",
    ..,
  })

  expect parse(each("A _~_\nB ___", "A ___\nB _~_")) fails :at_line(2, Mistake {
    column: some(3),
    ..,
  })
}

test "a name is used once" { expect parse("A _\n\nA: _") fails :at_line(3, _) }

test "a row named require needs its colon, and one that begins with # is a comment" {
  expect parse("require: _‾\n#A       __").chart.signals.map(signal => signal.name) == ["require"]
  expect parse("A       _‾\nrequire _‾") fails :at_line(2, _)
}

test "a name may end in #" {
  expect parse("#CS ‾‾__\nCS# ‾‾__\nnCS ‾‾__").chart.signals.map(signal => signal.name)
    == ["CS#", "nCS"]
}

test "a control character is refused" { expect parse("A <\u{1b}[2J>") fails :at_line(1, _) }

test "a mistake in a row is reported before any in a requirement" {
  bad_requirement = each("require C", "require A\u{1b} low 1 before A rises")
  expect parse("{bad_requirement}\nA _z") fails :at_line(2, _)
  expect parse("{bad_requirement}\nA __") fails :at_line(1, _)
}

test "a control character in a requirement's comment is refused too" {
  expect parse("A _\nrequire A low 1 before A rises # \u{1b}") fails :at_line(2, Mistake {
    message: "this line has a control character in it",
    ..,
  })
}

test "a comment that ends with a lone CR doesn't hide the requirement after it" {
  expect parse("A _‾\n# setup\rrequire A high 1 before A rises\n") fails :at_line(2, Mistake {
    message: "this line has a control character in it",
    ..,
  })
}

test "no line is lost behind any other line ending that Unicode has" {
  rule = "require A low 1 before A rises"
  tick = "tick 1 ns"
  first =
    each("", "# why", "  # why", "B __", "B __ # why", rule, "{rule} # why", tick, "{tick} # why")
  ending = each("\r", "\u{b}", "\u{c}", "\u{85}", "\u{2028}", "\u{2029}")
  expect parse("A _‾\n{first}{ending}{each("C __", rule)}\n") fails :at_line(2, _)
}

test "a comment doesn't become a row by having a line ending at its very end" {
  ending = each("\u{b}", "\u{85}", "\u{2028}", "\u{2029}")
  expect parse("#A _{ending}\nBB _") fails :at_line(1, _)
}

test "a comment line may have any other character, and a page break at either end" {
  comment = each("#\tsetup", "# \u{200f}שלום", "\u{c}# page 2\u{c}")
  expect parse("{comment}\nA _").chart.signals.size == 1
}

test "a pasted space is one plain space, even in a label or at the end of a row" {
  space = each("\u{a0}", "\u{2009}", "\u{202f}")
  row = "D [A{space}5][A 5] #{space}why"
  signal = parse("{space}\n{space}# note\n{row}{space}\t\u{c}{space}\r").chart.signals[0]
  expect signal.line == row and signal.wave.values.size == 10 and signal.wave.changes.list == []
  expect parse("D [A5 {space}3C]") fails :at_line(1, Mistake { column: some(2), .. })
}

test "there has to be a row" { expect parse(each("", "# nothing\n")) fails :no_rows }

test "requirements may come before or after the rows" {
  text = "require A low 1 before B rises\nA __\nB _‾\nrequire A low 2 after B rises"
  expect parse(text).requirements is [:at_edges(first), :at_edges(second)]
    and [first.ticks, second.ticks] == [1, 2]
  expect parse("{text}\nrequire C") fails :at_line(5, _)
}

test "a requirement without its first word isn't reported as a bad row" {
  expect parse("A _\n{each("A low 1 before A rises", "A steady while A low")}") fails :at_line(
    2,
    Mistake { message: "a requirement has to begin with 'require'", .. },
  )
}

test "a bad row with the word while in it is still reported as a row" {
  expect parse(each("while _z", "A <kept low while busy>z")) fails :at_line(1, Mistake {
    message: "'z' isn't part of a waveform",
    ..,
  })
}

test "a tick line may stand anywhere, and isn't a row" {
  var lines: List<Text> = ["A _‾", "require A low 1 before B rises", "B _‾"]
  lines.insert(each(0..=3), each("tick 10 ns", "  tick\t0.01us  # 100 MHz"))
  expect parse(lines.join("\n")).chart.signals.map(signal => signal.name) == ["A", "B"]
  expect parse("tick 10 ns") fails :no_rows
}

test "a row may still be named tick" {
  row = "{each("tick", "tick:")} {each("_‾", "--", "x_", "~__", "<10 ns>", "[1]  # 10 ns")}"
  expect parse("{each("", "tick 1 s\n")}{row}").chart.signals.map(signal => signal.line) == [row]
}

test "a second tick line is refused, even if it agrees" {
  expect parse("tick 10 ns\nA _\ntick {each("10 ns", "5 ns")}") fails :at_line(3, Mistake {
    message: "there's already a tick line",
    ..,
  })
}

test "a tick has a length" {
  expect parse("A _\ntick {each("0 s", "0.0ns")}") fails :at_line(2, Mistake {
    message: "a tick has to be longer than zero",
    ..,
  })
}

test "a tick line has one time and nothing else" {
  time =
    each("", "10", "ns", ".5 ns", "-5 ns", "10 Hz", "10 ns long", "10 # ns", "0.5 ps", "1001 s")
  expect parse("A _\ntick {time}") fails :at_line(2, _)
}

test "a mistake in a tick line is reported in order with those in rows" {
  expect parse("require C\ntick 0 ns\nA _z") fails :at_line(2, _)
  expect parse("require C\nA _z\ntick 0 ns") fails :at_line(2, _)
}
