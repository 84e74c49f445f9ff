// Tries every short row, to check that no slope that an author draws goes unchecked.
import ./document
import ./helpers { edge_assessment, with_results }
import ./mistake { Mistake }

// These are ASCII, so that each byte is a column.
fn waveforms(symbols: Size) -> List<Text> {
  if symbols == 0 { return [""] }
  waveforms(symbols - 1)
    .flat_map(row => ["_", "-", "x", "<A>", "~", "/", `\`].map(last => row + last))
}

// Nothing in a short row lasts for 99 ticks, so each edge that's checked has a finding.
fn checked_columns(line: Str) -> List<Size> {
  with_results("{line}\nrequire A steady 99 after A changes", results => {
    drawn = edge_assessment(results).findings.filter(each => each.fault.edge is :certain)
    drawn.map(each => results.chart.columns[each.tick])
  })
}

test "each slope is checked as a change, or else the row is refused at the first that isn't one" {
  for waveform in waveforms(each(1..=4)) {
    line = "A {waveform}"
    slopes =
      List.filled_by(line.size, column => column).filter(column => line[column] is '/' | '\\')
    idle = slopes.first_where(column => {
      before = line[2..column].replace("~", "").bytes.last()
      before is none or (before, line[column]) is (some('-' | '/'), '/') | (some('_' | '\\'), '\\')
    })

    if idle is some(column) {
      expect (line, mistake_in(line)?.column) == (line, column)
    } else {
      for column in slopes { expect checked_columns(line).has(column) }
    }
  }
}

fn mistake_in(line: Str) -> Mistake? {
  _ = document.parse(line) catch :at_line(_, mistake) { return mistake }
  none
}

test "a slope on the first tick gets the same complaint, whatever else the row has" {
  start = each("A ", "  /CS: ", "after ") + each("", "~", "≈~")
  rest = each("", "/", "<A>", "[wait before read]", " # after reset")
  expect mistake_in(start + each("/", `\`) + rest) == Mistake {
    message: "a row can't begin with a slope, so draw the level before it",
    column: start.char_count(),
  }
}

test "a name such as /CS in a misspelled requirement isn't taken for a slope" {
  expect mistake_in("Require /CS low 1 before CLK rises")
    == Mistake { message: "a requirement has to begin with 'require'" }
}
