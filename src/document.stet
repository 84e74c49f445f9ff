// Reads a whole input file.
import ./chart { Chart }
import ./mistake { Mistake }
import ./row

pub data Document { chart: Chart }

// Lines count from 1.
pub type Problem = at_line(Int, Mistake) | no_rows

pub fn parse(text: Str) -> Document {
  var drawn: Chart? = none
  for index, line in text.lines() {
    if line.is_blank() or line.trim().starts_with("#") { continue }

    {
      check_printable(line)
      add_row(edit drawn, line.trim_end())
    } catch mistake {
      fail Problem.at_line(index + 1, mistake)
    }
  }

  chart = take drawn else fail Problem.no_rows
  Document { chart }
}

// Lines are printed again in the report, so they mustn't be able to control the terminal.
fn check_printable(line: Str) {
  if line.chars.any(symbol => symbol != '\t' and symbol.is_unsafe_to_print()) {
    fail Mistake { message: "this line has a control character in it" }
  }
}

fn add_row(edit drawn: Chart?, line: Str) {
  parsed = row.parse(line)
  var chart = drawn.take() else Chart.laid_out_like(parsed)
  chart.add(parsed, line)
  drawn = chart
}
