// Reads one row of a chart, such as `DATA  xx<A5=~==>xx`.
import unicode
import ./label
import ./mistake { Mistake }
import ./wave { Value }

// What one column of a row shows.
pub type Cell = tick(Value) | break_mark

// `start` is the column of the first cell.
pub data Row { name: Text, start: Size, cells: List<Cell> }

// A waveform begins with a slope, but has nothing else wrong apart from its slopes, as in
// `after /‾`. Any other line that's refused gets a plain Mistake, and may not be meant as a row at
// all, like `Require /CS low 1 after CLK falls`.
pub data AlmostRow { mistake: Mistake }

pub fn parse(line: Str) -> Row {
  var name_end = line.skip(0, " ")
  name_end += line[name_end..].find_or_end(' ')
  name = line[..name_end].trim().trim_suffix(":")
  wave_start = line.skip(name_end, " ")
  if line.has('\t') {
    fail Mistake { message: "a tab has no fixed width, so line up a row with spaces" }
  }

  if name.is_empty() { fail Mistake { message: "expected a signal's name" } }

  var row = Row { name, start: unicode.display_width(line[..wave_start]), cells: [] }
  row.refuse_leading_slope(line[wave_start..])
  row.read_waveform(line[wave_start..])
  if not row.cells.any(cell => cell is :tick(_)) {
    fail Mistake { message: "expected a signal's name, a space and then its waveform" }
  }

  row
}

fn is_break_mark(symbol: Char) -> Bool { symbol is '~' | '≈' }

// Returns a mistake at the column that is about to be read.
fn Row.mistake(self, take message: Text) -> Mistake {
  Mistake { message, column: @start + @cells.size }
}

// With no tick before it, a slope's edge would go unchecked.
fn Row.refuse_leading_slope(self, waveform: Str) {
  (breaks, rest) = unicode.split_prefix_where(waveform, is_break_mark)
  if rest.get(0) is not some('/' | '\\') { return }

  mistake = Mistake {
    message: "a row can't begin with a slope, so draw the level before it",
    column: @start + breaks.char_count(),
  }

  // The slope is the first mistake, so the rest is only read to see whether it's a waveform.
  var scratch = copy self
  scratch.read_waveform(rest.replace("/", "_").replace(`\`, "_")) catch _ { fail mistake }
  fail AlmostRow { mistake }
}

fn Row.read_waveform(edit self, text: Str) {
  var rest = text
  while rest.decode_char(0) is some((symbol, size)) and symbol != ' ' {
    rest = rest[size..]
    match symbol {
      '_' => @cells.push(:tick(:low))
      '‾' | '¯' | '-' => @cells.push(:tick(:high))
      'x' | 'X' | '?' => @cells.push(:tick(:unknown))
      '/' => @read_slope(:high)
      '\\' => @read_slope(:low)
      '<' => rest = rest[@read_data(rest, '<', '>')..]
      '[' => rest = rest[@read_data(rest, '[', ']')..]
      _ if is_break_mark(symbol) => @cells.push(:break_mark)
      else => fail @mistake("'{symbol}' isn't part of a waveform")
    }
  }

  if not rest.is_blank() and not rest.trim().starts_with("#") {
    fail @mistake("a waveform can't have a gap in it")
  }
}

// A slope is the first tick of its level, and has to be a change. Some authors type `//` for a
// break, which mustn't be read as two high ticks.
fn Row.read_slope(edit self, take level: Value) {
  if @cells.last_where(cell => cell is :tick(_)) is some(:tick(previous)) and previous == level {
    fail @mistake("this slope leads to the level that the signal has already (a break is '~')")
  }

  @cells.push(:tick(level))
}

// Reads a data value from just after its opening bracket, and returns how many bytes that took.
fn Row.read_data(edit self, text: Str, open: Ascii, close: Ascii) -> Size {
  (inside, after) = text.cut(close)
  if after is none or inside.has(open) {
    fail @mistake("this data value has no closing '{Char(close)}'")
  }

  // A break ends a label, since nothing can tell one split label from two.
  pieces = unicode.split_where(inside, is_break_mark)
  values = pieces.flat_map(label.read_all)
  value = values.first() else fail @mistake("this data value has no label")

  // Reading <A5==X==3C> as one value would hide a change, and pass the data as steady.
  if values.any(other => other != value) {
    fail @mistake("this data value has more than one label, so give each its own brackets")
  }

  cell = Cell.tick(value)
  @cells.push(cell)
  for index, piece in pieces {
    if index > 0 { @cells.push(:break_mark) }
    @cells.grow_by(unicode.display_width(piece), cell)
  }

  @cells.push(cell)
  inside.size + 1
}
