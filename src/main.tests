// Where the real main reads its input, and how it exits. The tests in command/ run it on the cases
// of each subject.
import random
import server/scenarios { CommandResult, run_command, write_file }
import ./command/tool { expect_report, with_tool }
import ./samples

test "transitions are listed in order of time" with scenarios {
  chart = """
    CLK  ___‾‾~__‾
    DATA x<A=>~<B>
    """
  expected = """
    tick  signal  change
       1  DATA    unknown -> <A>
       3  CLK     low -> high
       ~          (a wait of unspecified length)
       5  CLK     high -> low
       5  DATA    <A> -> <B>
       7  CLK     low -> high

         0     5
    CLK  ___‾‾~__‾
    DATA x<A=>~<B>

    There are no requirements to check.

    """
  with_tool(() => {
    write_file("chart", chart)
    expect run_command("chart") == CommandResult { stdout: expected }
    expect run_command("", input: chart) == CommandResult { stdout: expected }
    expect run_command("-", input: chart) == CommandResult { stdout: expected }
  })
}

test "the exit code is that of the worst verdict" with scenarios {
  passed = "A _‾~‾‾\nB __~‾‾\nrequire A high 1 before B rises\n"
  undecided = "require A high 2 before B rises\n"
  violated = "require A low 1 before B rises\n"
  with_tool(() => {
    expect run_command("", input: passed).exit_code == 0
    expect run_command("", input: passed + undecided).exit_code == 3
    expect run_command("", input: passed + violated + undecided).exit_code == 1
    expect run_command("", input: passed + undecided + violated).exit_code == 1
  })
}

test "a random file gets the model's whole report and its exit code" with scenarios {
  set_time_limit(120s)
  (has_conditions, has_times) = each((false, false), (true, false), (true, true))
  var rng = random.new(each(1..=4)), exit_codes = Map<Int, Int>()
  with_tool(() => {
    for _ in 0..1000 {
      sample = samples.random_sample(edit rng, has_conditions, has_times)
      found = run_command("", sample.input)
      expect (sample.input, found.stderr) == (sample.input, "")
      expect found.stdout == sample.report
      expect found.exit_code == sample.exit_code
      exit_codes.increment(found.exit_code)
    }
  })

  expect exit_codes.size == 3 and exit_codes.values().all(count => count > 100)
}

test "times are checked as counts of ticks, beside a bare count" with scenarios {
  chart = """
    tick 10 ns
    REQ  _‾‾‾‾‾‾‾‾‾‾‾__
    ACK  ______‾‾‾‾‾‾‾_
    CLK  _____‾‾___‾‾__
    DATA xx<A5==><3C==>
    require DATA steady for 30 ns before CLK rises
    require ACK rises within 0.05us after REQ rises
    require DATA steady 10000 ps after CLK falls
    require DATA settles 20ns before CLK rises
    require CLK high 2 before CLK falls
    """
  expected = """
    tick  signal  change
       1  REQ     low -> high
       2  DATA    unknown -> <A5>
       5  CLK     low -> high
       6  ACK     low -> high
       7  CLK     high -> low
       8  DATA    <A5> -> <3C>
      10  CLK     low -> high
      12  REQ     high -> low
      12  CLK     high -> low
      13  ACK     high -> low

         0    5    10
    REQ  _‾‾‾‾‾‾‾‾‾‾‾__
    ACK  ______‾‾‾‾‾‾‾_
    CLK  _____‾‾___‾‾__
    DATA xx<A5==><3C==>
                   ^     R1

    R1 violated: DATA steady for 30 ns before CLK rises (3 ticks)
      ^ tick 10: CLK rises, and DATA changes only 2 ticks before
    R2 passed: ACK rises within 0.05us after REQ rises (5 ticks)
    R3 passed: DATA steady 10000 ps after CLK falls (1 tick)
    R4 passed: DATA settles 20ns before CLK rises (2 ticks)
    R5 passed: CLK high 2 before CLK falls

    4 passed, 0 undecided, 1 violated

    """
  expect_report(chart, exit_code: 1, expected)
}

test "a time needn't be a multiple of the tick, and the tick line may come last" with scenarios {
  chart = """
    nCS  ‾__________‾‾‾‾‾
    nWE  ‾‾‾___‾‾‾‾‾‾__‾‾
    ADDR x<0x10====>xxxxx
    nACK ‾‾‾‾‾‾‾‾__‾‾‾‾‾‾
    require nWE low for 28 ns before nWE rises while nCS low
    require ADDR steady 29.5 ns before nWE falls while nCS low
    require nACK falls within 41 ns after nWE falls while nCS low
    require ADDR steady while nWE low and nCS low
    tick 10ns  # 100 MHz
    """
  expected = """
    tick  signal  change
       1  nCS     high -> low
       1  ADDR    unknown -> <0x10>
       3  nWE     high -> low
       6  nWE     low -> high
       8  nACK    high -> low
      10  nACK    low -> high
      11  nCS     low -> high
      11  ADDR    <0x10> -> unknown
      12  nWE     high -> low
      14  nWE     low -> high

         0    5    10   15
    nCS  ‾__________‾‾‾‾‾
    nWE  ‾‾‾___‾‾‾‾‾‾__‾‾
    ADDR x<0x10====>xxxxx
            ^              R2
    nACK ‾‾‾‾‾‾‾‾__‾‾‾‾‾‾
            ^              R3

    R1 passed: nWE low for 28 ns before nWE rises while nCS low (3 ticks)
    R2 violated: ADDR steady 29.5 ns before nWE falls while nCS low (3 ticks)
      ^ tick 3: nWE falls, and ADDR changes only 2 ticks before
    R3 violated: nACK falls within 41 ns after nWE falls while nCS low (4 ticks)
      ^ tick 3: nWE falls, and nACK doesn't fall before tick 8
    R4 passed: ADDR steady while nWE low and nCS low

    2 passed, 0 undecided, 2 violated

    """
  expect_report(chart, exit_code: 1, expected)
}

test "times in any unit reach across a break as counts do" with scenarios {
  chart = """
    tick 0.1 us
    EN   _‾‾‾~‾‾____
    BUSY ____~_‾‾‾‾_
    require EN high 0.3 µs after EN rises
    require EN high 0.0007 ms after EN rises
    require BUSY rises within 0.7 μs after EN rises
    require BUSY falls within 300ns after EN falls
    require BUSY falls within 0 s after EN falls
    """
  expected = """
    tick  signal  change
       1  EN      low -> high
       ~          (a wait of unspecified length)
       5  BUSY    low -> high
       6  EN      high -> low
       9  BUSY    high -> low

         0     5
    EN   _‾‾‾~‾‾____
          ?           R2
    BUSY ____~_‾‾‾‾_
          ?           R3
                ^     R5

    R1 passed: EN high 0.3 µs after EN rises (3 ticks)
    R2 undecided: EN high 0.0007 ms after EN rises (7 ticks)
      ? tick 1: EN rises, and the interval is 5 ticks plus an unspecified wait
    R3 undecided: BUSY rises within 0.7 μs after EN rises (7 ticks)
      ? tick 1: EN rises, and the interval is 4 ticks plus an unspecified wait
    R4 passed: BUSY falls within 300ns after EN falls (3 ticks)
    R5 violated: BUSY falls within 0 s after EN falls (0 ticks)
      ^ tick 6: EN falls, and BUSY doesn't fall before tick 9

    2 passed, 2 undecided, 1 violated

    """
  expect_report(chart, exit_code: 1, expected)
}

test "the longest time may be counted in the shortest tick, by rows named tick and s"
    with scenarios {
  chart = """
    tick 1 ps
    tick _‾‾__‾‾_
    s    __‾‾__‾‾
    require s rises within 1 tick after tick rises
    require s rises within 1000 s after tick rises
    require s low 0.001 ns before tick rises
    """
  expected = """
    tick  signal  change
       1  tick    low -> high
       2  s       low -> high
       3  tick    high -> low
       4  s       high -> low
       5  tick    low -> high
       6  s       low -> high
       7  tick    high -> low

         0    5
    tick _‾‾__‾‾_
    s    __‾‾__‾‾

    R1 passed: s rises within 1 tick after tick rises
    R2 passed: s rises within 1000 s after tick rises (1000000000000000 ticks)
    R3 passed: s low 0.001 ns before tick rises (1 tick)

    3 passed, 0 undecided, 0 violated

    """
  expect_report(chart, exit_code: 0, expected)
}

test "no-break and thin spaces are spaces, and rows are reprinted with them" with scenarios {
  chart = """
    tick 10\u{202f}ns
    CLK\u{a0}_________‾_‾__
    D\u{a0}\u{2009}\u{202f}[A\u{a0}5][A 5]<B\u{202f}>
    require\u{a0}D steady 20\u{a0}ns before CLK rises
    require D steady 5\u{2009}ns after\u{a0}CLK rises
    """
  expected = """
    tick  signal  change
       9  CLK     low -> high
      10  CLK     high -> low
      10  D       <A 5> -> <B>
      11  CLK     low -> high
      12  CLK     high -> low

        0    5    10
    CLK\u{a0}_________‾_‾__
    D\u{a0}\u{2009}\u{202f}[A\u{a0}5][A 5]<B\u{202f}>
                   ^    R1

    R1 violated: D steady 20 ns before CLK rises (2 ticks)
      ^ tick 11: CLK rises, and D changes only 1 tick before
    R2 passed: D steady 5 ns after CLK rises (1 tick)

    1 passed, 0 undecided, 1 violated

    """
  expect_report(chart, exit_code: 1, expected)
}

// Returns the text with some of its spaces as they may be pasted from a data sheet.
fn with_pasted_spaces(edit rng: random.Rng, text: Str) -> Text {
  spaces = [" ", "\u{a0}", "\u{2009}", "\u{202f}"]
  text.char_list()
    .map(symbol => if symbol == ' ' { spaces[rng.below(4)] } else { "{symbol}" })
    .join("")
}

test "pasted spaces change nothing but the reprinted rows, even in a file that's refused"
    with scenarios {
  set_time_limit(120s)
  var rng = random.new(5), exit_codes = Map<Int, Int>()
  with_tool(() => {
    for _ in 0..1000 {
      // A stray space may make a gap, part two labels or fill a blank line.
      var symbols = samples.random_sample(edit rng, true, true).input.char_list()
      for _ in 0..rng.below(3) { symbols.insert(rng.below(symbols.size + 1), ' ') }
      plain = symbols.map(symbol => "{symbol}").join("")

      var pasted = List<Text>(), reprints = Map<Text, Text>()
      for line in plain.split('\n') {
        row = line.trim_end()
        reprints[row] = with_pasted_spaces(edit rng, row)
        pasted.push(reprints[row] + with_pasted_spaces(edit rng, line[row.size..]))
      }

      expected = run_command("", plain)
      stdout = expected.stdout.split('\n').map(line => copy reprints.get(line) else line).join("\n")
      expect run_command("", pasted.join("\n")) == CommandResult { ..expected, stdout }
      exit_codes.increment(expected.exit_code)
    }
  })

  expect exit_codes.size == 4 and exit_codes.values().all(count => count > 30)
}
