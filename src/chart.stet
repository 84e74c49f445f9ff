// A chart: rows that line up, read as signals on one time line.
import ./mistake { Mistake }
import ./row { Cell, Row }
import ./ticks { Ticks }
import ./wave { Wave }

// `line` is the row as it was typed.
pub data Signal { name: Text, line: Text, wave: Wave }

pub type Chart {
  pub readonly signals: List<Signal> = [],
  pub readonly columns: List<Size>,  // the column that each tick is drawn in
  pub readonly breaks: Ticks,        // each tick that comes straight after a break
  positions: Map<Text, Size> = Map(),
  first_row: Row,
}

// Starts a chart that has no signals yet, and whose rows have to line up with this one.
pub fn Chart.laid_out_like(first_row: Row) -> Chart {
  var columns = List<Size>(), after_break = Set<Size>()
  for index, cell in first_row.cells {
    match cell {
      :tick(_) => columns.push(first_row.start + index)
      :break_mark => after_break.add(columns.size)
    }
  }

  breaks = Ticks.matching(columns.size + 1, tick => after_break.has(tick))
  Chart { columns, breaks, first_row }
}

pub fn Chart.add(edit self, row: Row, line: Str) {
  if @positions.has(row.name) {
    fail Mistake { message: "there's already a row for {row.name}" }
  }

  check_alignment(row, @first_row)

  values = row.cells.filter_map(cell => if cell is :tick(value) { some(value) } else { none })
  @positions[row.name] = @signals.size
  @signals.push(Signal { name: row.name, line, wave: Wave(values) })
}

// Returns a signal's position in `signals`.
pub fn Chart.find(self, name: Str) -> Size? { @positions.get(name) }

// Returns the column just after the waveforms.
pub fn Chart.width(self) -> Int { @first_row.start + @first_row.cells.size }

fn is_break(cell: Cell) -> Bool { cell is :break_mark }

// A row that is out of line would be checked against different ticks from those that a reader sees
// above it.
fn check_alignment(row: Row, first: Row) {
  if row.start != first.start {
    fail Mistake {
      message: "{row.name} has to start in column {first.start + 1}, as {first.name} does",
      column: row.start,
    }
  }

  if row.cells.size != first.cells.size {
    width = row.cells.size.with_noun("column")
    fail Mistake { message: "{row.name} is {width} long, but {first.name} is {first.cells.size}" }
  }

  for index, cell in row.cells {
    if is_break(cell) != is_break(first.cells[index]) {
      fail Mistake {
        message: "only one of {first.name} and {row.name} has a break here",
        column: row.start + index,
      }
    }
  }
}
