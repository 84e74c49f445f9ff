// A chart: rows that line up, read as signals on one time line.
import ./mistake { Mistake }
import ./row { Cell, Row }
import ./ticks { Ticks }
import ./wave { Value, Wave }

// `line` is the row as it was typed.
pub data Signal { name: Text, line: Text, wave: Wave }

pub type Chart {
  pub readonly signals: List<Signal> = [],
  pub readonly columns: List<Size>,  // the column that each tick is drawn in
  pub readonly drawn_breaks: Ticks,  // each tick that is drawn straight after a break
  pub readonly breaks: Ticks,        // each tick that the verdicts take to come after one
  positions: Map<Text, Size> = Map(),
  first_row: Row,
}
  claim is_layout_of(@first_row, @columns, @drawn_breaks)

  // A break prolongs the tick before it, so one without such a tick would count for nothing. In a
  // break before the first tick, signals have that tick's value, just as in one after it.
  claim every tick in @breaks.list {
    tick > 0 and any drawn in @drawn_breaks.list { tick == max(drawn, 1) }
  }
  claim every drawn in @drawn_breaks.list { @breaks.list.has(max(drawn, 1)) }

  // No two ticks share a column, so nor can two marks.
  claim every tick, column in @columns {
    column < @first_row.start + @first_row.cells.size
      and every earlier in 0..tick { @columns[earlier] < column }
  }
  claim every signal in @signals { signal.wave.values.size == @columns.size }

  // Each name leads to its own row.
  claim every name, position in @positions {
    @signals.get(position) is some(signal) and signal.name == name
  }
  claim every position, signal in @signals { @positions.get(signal.name) == position }

// The tick that a cell shows. For a break mark, it's the tick that comes after the break.
spec fn tick_at(cells: [Cell], index: Int) -> Int {
  claim result >= 0

  if not (0 < index <= cells.size) { return 0 }
  tick_at(cells, index - 1) + Int(cells[index - 1] is :tick(_))
}

// Whether the ticks are where this row draws them, and the breaks are exactly those that it marks.
spec fn is_layout_of(row: Row, columns: [Size], breaks: Ticks) -> Bool {
  columns.size == tick_at(row.cells, row.cells.size)
    and every index, cell in row.cells {
      match cell {
        :tick(_) => columns.get(tick_at(row.cells, index)) is some(at) and at == row.start + index
        :break_mark => any tick in breaks.list { tick == tick_at(row.cells, index) }
      }
    }
    and every tick in breaks.list {
      any index, cell in row.cells { cell is :break_mark and tick == tick_at(row.cells, index) }
    }
}

// Whether each tick has the value that this row draws for it.
spec fn are_values_of(row: Row, values: [Value]) -> Bool {
  every index, cell in row.cells {
    if cell is :tick(value) { values.get(tick_at(row.cells, index)) == value }
  }
}

// Starts a chart that has no signals yet, and whose rows have to line up with this one.
pub fn Chart.laid_out_like(first_row: Row) -> Chart {
  claim result.signals.is_empty() and is_layout_of(first_row, result.columns, result.drawn_breaks)

  var columns = List<Size>(), after_break = Set<Size>()
  spec cells = first_row.cells
  for index, cell in first_row.cells {
    invariant columns.size == tick_at(cells, index)
    invariant every done in 0..index {
      tick_at(cells, done) <= columns.size and match cells[done] {
        :tick(_) => columns.get(tick_at(cells, done)) is some(at) and at == first_row.start + done
        :break_mark => after_break.has(tick_at(cells, done))
      }
    }

    invariant every tick in after_break {
      any done in 0..index { cells[done] is :break_mark and tick == tick_at(cells, done) }
    }

    match cell {
      :tick(_) => columns.push(first_row.start + index)
      :break_mark => after_break.add(columns.size)
    }
  }

  drawn_breaks = Ticks.matching(columns.size + 1, tick => after_break.has(tick))
  breaks = Ticks.matching(max(columns.size, 1) + 1, tick => {
    tick > 0 and (after_break.has(tick) or (tick == 1 and after_break.has(0)))
  })

  Chart { columns, drawn_breaks, breaks, first_row }
}

pub fn Chart.add(edit self, row: Row, line: Str) {
  // Every row that's accepted has its ticks and breaks where the chart has them.
  claim if succeeds { is_layout_of(row, @columns, @drawn_breaks) }
  claim if succeeds {
    @signals.last() is some(added)
      and @signals == old @signals + [added]
      and added.name == row.name
      and added.line == line
      and are_values_of(row, added.wave.values)
  }

  if @positions.has(row.name) {
    fail Mistake { message: "there's already a row for {row.name}" }
  }

  check_alignment(row, @first_row)

  proof ticks_line_up(row.cells, @first_row.cells, row.cells.size)
  @positions[row.name] = @signals.size
  @signals.push(Signal { name: row.name, line, wave: Wave(values_of(row)) })
}

fn values_of(row: Row) -> List<Value> {
  claim result.size == tick_at(row.cells, row.cells.size) and are_values_of(row, result)

  var values = List<Value>()
  values.reserve(row.cells.size)
  for cell in row.cells {
    if cell is :tick(value) { values.push(value) }
  }

  values
}

proof fn ticks_line_up(cells: [Cell], others: [Cell], end: Int) {
  require 0 <= end <= cells.size, cells.size == others.size
  require every index, cell in cells { (cell is :break_mark) == (others[index] is :break_mark) }
  claim every index in 0..=end { tick_at(cells, index) == tick_at(others, index) }

  if end > 0 { ticks_line_up(cells, others, end - 1) }
}

// Returns a signal's position in `signals`.
pub fn Chart.find(self, name: Str) -> Size? {
  claim if result is some(found) { found < @signals.size and @signals[found].name == name }
  claim every position, signal in @signals {
    if signal.name == name { result == position }
  }

  @positions.get(name)
}

// Returns the column just after the waveforms.
pub fn Chart.width(self) -> Int { @first_row.start + @first_row.cells.size }

fn is_break(cell: Cell) -> Bool { cell is :break_mark }

// A row that is out of line would be checked against different ticks from those that a reader sees
// above it.
fn check_alignment(row: Row, first: Row) {
  claim succeeds
    == (row.start == first.start
      and row.cells.size == first.cells.size
      and every index, cell in row.cells {
        (cell is :break_mark) == (first.cells[index] is :break_mark)
      })

  if row.start != first.start {
    fail Mistake {
      message: "{row.name} has to start in column {first.start + 1}, as {first.name} does",
      column: row.start,
    }
  }

  if row.cells.size != first.cells.size {
    width = row.cells.size.with_noun("column")
    fail Mistake { message: "{row.name} is {width} long, but {first.name} is {first.cells.size}" }
  }

  for index, cell in row.cells {
    if is_break(cell) != is_break(first.cells[index]) {
      fail Mistake {
        message: "only one of {first.name} and {row.name} has a break here",
        column: row.start + index,
      }
    }
  }
}
