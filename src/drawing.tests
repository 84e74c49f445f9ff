import ./helpers { with_results }

fn drawn(text: Str) -> Text { with_results(text, draw) }

test "marks stand under the signal at fault, in the column of the edge" {
  chart = """
    値段 xx<円=~~==>xxx  # wide letters
    CLK  _‾__‾_~~‾__‾__
    require 値段 steady 4 before CLK rises
    require CLK steady 1 before 値段 settles
    require 値段 steady 1 after CLK falls
    """
  expect drawn(chart) == """
         0    5      10
    値段 xx<円=~~==>xxx  # wide letters
          ^  ^      ^    R1
           ^         ^   R3
    CLK  _‾__‾_~~‾__‾__
           ^             R2

    """
}

test "an undecided edge gets a question mark, and a pass gets no line" {
  chart = "A _‾~‾\nB __~‾\nrequire A high 1 before B rises\nrequire A high 2 before B rises"
  expect drawn(chart) == "  0\nA _‾~‾\n     ?  R2\nB __~‾\n"
}

test "the ruler leaves out a number that would run into the one before" {
  line = drawn("A {"_".repeat(10_011)}").cut('\n').0
  expect line[2 + 9995..] == "9995 10000     10010"
}
