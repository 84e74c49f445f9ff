// Ways of typing a file that mustn't change what it means.
import random
import server/scenarios { CommandResult, run_command, write_file }
import ../model/generator
import ./tool { expect_report, with_tool }

// Returns the text with some of its spaces as they may be pasted from a data sheet.
fn with_pasted_spaces(edit rng: random.Rng, text: Str) -> Text {
  spaces = [" ", "\u{a0}", "\u{2009}", "\u{202f}"]
  text.char_list()
    .map(symbol => if symbol == ' ' { spaces[rng.below(4)] } else { "{symbol}" })
    .join("")
}

test "no-break and thin spaces are spaces, and rows are reprinted with them" with scenarios {
  chart = """
    tick 10\u{202f}ns
    CLK\u{a0}_________‾_‾__
    D\u{a0}\u{2009}\u{202f}[A\u{a0}5][A 5]<B\u{202f}>
    require\u{a0}D steady 20\u{a0}ns before CLK rises
    require D steady 5\u{2009}ns after\u{a0}CLK rises
    """
  expected = """
    tick  signal  change
       9  CLK     low -> high
      10  CLK     high -> low
      10  D       <A 5> -> <B>
      11  CLK     low -> high
      12  CLK     high -> low

        0    5    10
    CLK\u{a0}_________‾_‾__
    D\u{a0}\u{2009}\u{202f}[A\u{a0}5][A 5]<B\u{202f}>
                   ^    R1

    R1 violated: D steady 20 ns before CLK rises (2 ticks)
      ^ tick 11: CLK rises, and D changes only 1 tick before
    R2 passed: D steady 5 ns after CLK rises (1 tick)

    1 passed, 0 undecided, 1 violated

    """
  expect_report(chart, exit_code: 1, expected)
}

test "pasted spaces change nothing but the reprinted rows, even in a file that's refused"
    with scenarios {
  set_time_limit(120s)
  var rng = random.new(5), exit_codes = Map<Int, Int>()
  with_tool(() => {
    for _ in 0..1000 {
      // A stray space may make a gap, part two labels or fill a blank line.
      var symbols = generator.random_sample(edit rng, true, true).input.char_list()
      for _ in 0..rng.below(3) { symbols.insert(rng.below(symbols.size + 1), ' ') }
      plain = symbols.map(symbol => "{symbol}").join("")

      var pasted = List<Text>(), reprints = Map<Text, Text>()
      for line in plain.split('\n') {
        row = line.trim_end()
        reprints[row] = with_pasted_spaces(edit rng, row)
        pasted.push(reprints[row] + with_pasted_spaces(edit rng, line[row.size..]))
      }

      expected = run_command("", plain)
      stdout = expected.stdout.split('\n').map(line => copy reprints.get(line) else line).join("\n")
      expect run_command("", pasted.join("\n")) == CommandResult { ..expected, stdout }
      exit_codes.increment(expected.exit_code)
    }
  })

  expect exit_codes.size == 4 and exit_codes.values().all(count => count > 30)
}

test "a file may have CR LF, indents, comments and requirements above its rows" with scenarios {
  lines = [
    "require 値 steady 3 before CLK rises  # setup",
    "",
    "  CLK: __¯¯_≈~_--  # 10 MHz  \t",
    "  値:  x<円=~~=>?",
    "# hold",
    "require\t値  steady 2 after CLK rises",
  ]
  stdout = """
    tick  signal  change
       1  値      unknown -> <円>
       2  CLK     low -> high
       4  CLK     high -> low
       ~          (a wait of unspecified length)
       6  CLK     low -> high
       7  値      <円> -> unknown

           0      5
      CLK: __¯¯_≈~_--  # 10 MHz
      値:  x<円=~~=>?
             ^         R1
                   ^   R2

    R1 violated: 値 steady 3 before CLK rises
      ^ tick 2: CLK rises, and 値 changes only 1 tick before
    R2 violated: 値 steady 2 after CLK rises
      ^ tick 6: CLK rises, and 値 changes only 1 tick after

    0 passed, 0 undecided, 2 violated

    """
  with_tool(() => {
    write_file("bus.chart", lines.join("\r\n"))
    expect run_command("bus.chart") == CommandResult { exit_code: 1, stdout }
  })
}

test "a row that begins with # is a comment, and the kind of bracket makes no change"
    with scenarios {
  chart = """
    CS# ‾‾‾‾‾‾‾‾
    #CS ____‾‾‾‾
    D   <A5>[A5]
    """
  stdout = """
    No signal changes.

        0    5
    CS# ‾‾‾‾‾‾‾‾
    D   <A5>[A5]

    There are no requirements to check.

    """
  with_tool(() => { expect run_command("-", chart) == CommandResult { stdout } })
}
