// Reprints the chart, with a ruler above it and marks under the rows that didn't pass.
import ./assessment { Fault, Finding }
import ./chart { Chart }
import ./check { Results }

const ruler_step = 5

pub fn draw(results: Results) -> Text {
  chart = results.chart
  var rows = chart.signals.map(signal => "{signal.line}\n")
  for index, checked in results.checked {
    match checked {
      :at_edges(rule, found) => add_marks(edit rows[rule.subject], found.findings, index, chart)
      :window(rule, found) => add_marks(edit rows[rule.subject], found.findings, index, chart)
    }
  }

  "{ruler(chart)}\n{rows.join("")}"
}

// Adds the line for the requirement at this index, unless it has nothing to mark.
fn add_marks<F: Fault>(edit row: Text, findings: [Finding<F>], index: Size, chart: Chart) {
  if not findings.is_empty() { row += "{marks(findings, chart)}  R{index + 1}\n" }
}

fn ruler(chart: Chart) -> Text {
  var line = ""
  for tick in 0..chart.columns.size by ruler_step {
    // A number is left out if it would run into the one before.
    if line.size < chart.columns[tick] { write_at(edit line, chart.columns[tick], "{tick}") }
  }

  line
}

fn marks<F: Fault>(findings: [Finding<F>], chart: Chart) -> Text {
  claim result.size == chart.width() and is_marked(result, findings, chart)

  var line = ""
  for finding in findings {
    write_at(edit line, chart.columns[finding.tick], "{finding.mark()}")
  }

  write_at(edit line, chart.width(), "")
  line
}

// Each finding's column has its mark, and every other column is blank.
spec fn is_marked<F: Fault>(line: [u8], findings: [Finding<F>], chart: Chart) -> Bool {
  (every finding in findings {
    chart.columns.get(finding.tick) is some(column)
      and line.get(column) == if finding.is_violation() { '^' } else { '?' }
  })
    and every column, symbol in line {
      symbol == ' ' or any finding in findings { chart.columns.get(finding.tick) == column }
    }
}

// The line is ASCII, so its size is its width.
fn write_at(edit line: Text, column: Size, text: Str) {
  require line.size <= column
  claim line == old line + repeated_byte(' ', column - (old line).size) + text

  line += " ".repeat(column - line.size)
  line += text
}
