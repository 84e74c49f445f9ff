// Reads a whole input file.
import unicode
import ./chart { Chart }
import ./mistake { Mistake }
import ./requirement { Requirement }
import ./row
import ./sentence
import ./times { TickLength }

pub data Document { chart: Chart, requirements: List<Requirement> }

// Lines count from 1.
pub type Problem = at_line(Int, Mistake) | no_rows

pub fn parse(text: Str) -> Document {
  lines = trimmed_lines(text)

  // Requirements are read last, so that one may stand above its signals and the tick line.
  var drawn: Chart? = none, tick_length: TickLength? = none
  for_each_line(lines, typed => {
    line = with_plain_spaces(typed)
    if sentence.is_requirement(line) { return }
    check_printable(line)
    if not times.is_tick_line(line) { return add_row(edit drawn, line, typed) }
    if tick_length is not none { fail Mistake { message: "there's already a tick line" } }
    tick_length = times.parse_tick_line(line)
  })

  chart = take drawn else fail Problem.no_rows
  var requirements = List<Requirement>()
  for_each_line(lines, typed => {
    line = with_plain_spaces(typed)
    if not sentence.is_requirement(line) { return }
    check_printable(line)
    requirements.push(sentence.parse(line, chart, tick_length))
  })

  Document { chart, requirements }
}

// Returns each line without the spaces at its end. Comments and blank lines become empty.
fn trimmed_lines(text: Str) -> List<Str> {
  var lines = text.lines()
  for edit line in lines {
    (trimmed, _) = unicode.split_suffix_where(line, is_space)
    line = if line.is_blank() or is_comment(line) { "" } else { trimmed }
  }

  lines
}

// Skips empty lines, and adds the line's number to a mistake.
fn for_each_line(lines: [Str], handle: fn(Str) fails Mistake) {
  for index, line in lines {
    if line.is_empty() { continue }
    handle(line) catch mistake { fail Problem.at_line(index + 1, mistake) }
  }
}

// `Char.is_space` would take in more line endings, which `check_printable` has to see.
fn is_space(symbol: Char) -> Bool {
  is_pasted_space(symbol) or (Ascii.of(Int(symbol)) is some(byte) and byte.is_space())
}

// Text that's copied from a data sheet may have no-break or thin spaces.
fn is_pasted_space(symbol: Char) -> Bool { symbol is '\u{a0}' | '\u{2009}' | '\u{202f}' }

fn with_plain_spaces(line: Str) -> Text {
  if line.bytes.is_ascii() { line } else { unicode.split_where(line, is_pasted_space).join(" ") }
}

// An editor may show what follows another kind of line ending as a line of its own, so that mustn't
// be skipped. Such a line is left for `check_printable` to refuse.
fn is_comment(line: Str) -> Bool {
  trimmed = unicode.trim_where(line, is_space)
  trimmed.starts_with("#") and not trimmed.chars.any(is_line_ending)
}

fn is_line_ending(symbol: Char) -> Bool {
  symbol is '\r' | '\u{b}' | '\u{c}' | '\u{85}' | '\u{2028}' | '\u{2029}'
}

// Lines are printed again in the report, so they mustn't be able to control the terminal.
fn check_printable(line: Str) {
  if line.chars.any(symbol => symbol != '\t' and symbol.is_unsafe_to_print()) {
    fail Mistake { message: "this line has a control character in it" }
  }
}

fn add_row(edit drawn: Chart?, line: Str, typed: Str) {
  parsed = row.parse(line) catch refusal {
    fail match refusal {
      Mistake(_) if sentence.has_requirement_words(line) => Mistake {
        message: "a requirement has to begin with 'require'",
      }
      Mistake(mistake) => mistake
      row.AlmostRow(almost) => almost.mistake
    }
  }

  var chart = drawn.take() else Chart.laid_out_like(parsed)
  chart.add(parsed, typed)
  drawn = chart
}
