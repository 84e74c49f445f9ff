// Input and command lines that are refused, each with its exact complaint.
import server/scenarios { run_command, write_file }
import ./tool { refusal, with_tool }

test "a wrong command line exits with 2, which no verdict does" with scenarios {
  with_tool(() => {
    expect run_command("--strict") == refusal("unknown option --strict (see --help)")
    expect run_command("a b")
      == refusal("too many arguments for [FILE]: expected at most 1 (see --help)")
  })
}

test "input that can't be used is refused, with the reason" with scenarios {
  with_tool(() => {
    write_file("latin1", [u8(0x41), 0x20, 0xaf])
    expect run_command("latin1") == refusal("the input isn't UTF-8")
    expect run_command("missing") == refusal("\"missing\": no such file or folder")
    expect run_command("", input: "") == refusal("the chart has no rows")
    expect run_command("", input: "\nA ‾‾z")
      == refusal("line 2, column 5: 'z' isn't part of a waveform")
    expect run_command("", input: "A _\nA _") == refusal("line 2: there's already a row for A")
  })
}

test "a row that begins with a slope is refused, even after a break" with scenarios {
  complaint = "a row can't begin with a slope, so draw the level before it"
  chart = """
    CLK /‾\\__/‾
    D   xx<A==>
    require D steady 2 before CLK rises
    """
  with_tool(() => {
    expect run_command("", input: chart) == refusal("line 1, column 5: {complaint}")
    expect run_command("", input: "SCK ~__/‾\\_\nnCS ~\\____/\n")
      == refusal("line 2, column 6: {complaint}")
  })
}

test "data that changes inside one pair of brackets is refused" with scenarios {
  chart = """
    DATA <A5==X==3C>
    CLK  _____‾‾‾‾‾‾
    require DATA steady for 2 ticks before CLK rises
    """
  complaint = "this data value has more than one label, so give each its own brackets"
  with_tool(() => {
    expect run_command("", input: chart) == refusal("line 1, column 6: {complaint}")
  })
}

test "different labels on the two sides of a break are refused" with scenarios {
  chart = each("CLK ___~_‾‾_\nD   <A5~XX=>", "CLK __~_‾\nD   <A~5>")
  complaint = "this data value has more than one label, so give each its own brackets"
  with_tool(() => {
    expect run_command("", "{chart}\nrequire D steady 2 before CLK rises\n")
      == refusal("line 2, column 5: {complaint}")
  })
}

test "a condition that is malformed or names no row is refused" with scenarios {
  chart = """
    CLK _‾‾_
    D   <A=>
    EN  ‾‾‾‾
    require D steady 1 before CLK rises while EN high and nCS low
    """
  with_tool(() => {
    expect run_command("", chart)
      == refusal("line 4: expected the name of a signal in the chart, but found 'nCS'")
    expect run_command("", "CLK _‾‾_\nD   <A=>\nrequire D steady while CLK rises\n")
      == refusal("line 3: expected high or low, but found 'rises'")
  })
}

test "a mistake in a time or a tick line is refused, with its line" with scenarios {
  (input, message) = each(
    (
      "CLK _‾‾_\nD   <A=>\nrequire D steady 10 ns before CLK rises\n",
      "line 3: a time needs a line that gives a tick's length, such as 'tick 10 ns'",
    ),
    (
      "tick 10 ns\nCLK _‾‾_\nD   <A=>\ntick 10 ns\nrequire D steady 1 before CLK rises\n",
      "line 4: there's already a tick line",
    ),
    (
      "CLK _‾‾_\ntick 0.0 ns\nD   <A=>\nrequire D steady 10 ns before CLK rises\n",
      "line 2: a tick has to be longer than zero",
    ),
    (
      "tick 10 ns\nCLK _‾‾_\nD   <A=>\nrequire D steady 10 ns before CLK rises\nrequire D steady 0 ns after CLK rises\n",
      "line 5: a signal has to be steady for at least 1 tick",
    ),
    (
      "A _‾\nrequire A rises within 0 s after A rises\n",
      "line 2: a time needs a line that gives a tick's length, such as 'tick 10 ns'",
    ),
    (
      "tick 1 s\nA _‾\nrequire A low 1001 s before A rises\n",
      "line 3: 1001 s is over the limit of 1000 s",
    ),
    (
      "A _‾\nrequire A low 1 ns before A rises\ntick 0.5ps\n",
      "line 3: 0.5ps isn't a whole number of picoseconds",
    ),
  )
  with_tool(() => { expect run_command("", input) == refusal(message) })
}

test "a mistyped requirement is told from a row that begins with a slope" with scenarios {
  with_tool(() => {
    expect run_command("", "CLK _‾\n/CS __\nRequire /CS low 1 before CLK rises\n")
      == refusal("line 3: a requirement has to begin with 'require'")
    expect run_command("", "require C\nbefore _‾\nafter  /‾\n")
      == refusal("line 3, column 8: a row can't begin with a slope, so draw the level before it")
  })
}

test "a count that's joined to its word isn't taken for a time" with scenarios {
  with_tool(() => {
    expect run_command("", "tick 10 ns\nCLK __‾\nrequire CLK low 2ticks before CLK rises\n")
      == refusal("line 3: expected a whole number of ticks, but found '2ticks'")
  })
}
