// An input file as the model sees it. A row has a letter for each tick: 0, 1, x for unknown, and A
// or B for data. Nothing in the model calls the program's code.

// `input` is the file as it's typed.
pub data Sample { input: Text, layout: Layout, rows: List<Row>, checks: List<Check> }

pub type Truth = yes | maybe | no

// `wanted` is a level, or an edge if the kind is "within". A "window" ignores the other fields.
pub data Rule { kind: Text, wanted: Text, ticks: Int, is_own_trigger: Bool, edge: Text }

// `break_marks` counts those before each tick, and its last item those after the last tick.
pub data Layout { start: Int, size: Int, break_marks: List<Int> }

pub fn Layout.column(self, tick: Int) -> Int { @start + tick + @break_marks[..tick + 1].sum() }

// Whether a break comes between the starts of these two ticks. The first starts with the chart.
pub fn Layout.has_break(self, first: Int, last: Int) -> Bool {
  @column(last) - (if first == 0 { @start } else { @column(first) }) > last - first
}

pub data Name { text: Text, width: Int }

pub data Row { name: Name, values: List<u8>, line: Text }

pub fn Row.is_known_around(self, tick: Int) -> Bool { not @values[tick - 1..tick + 1].has('x') }

pub data Check {
  rule: Rule,
  subject: Int,
  trigger: Int,
  condition: Condition,
  text: Text,
  has_time: Bool = false,
}

// `text` is empty, or begins with " while".
pub data Condition { text: Text, is_on: List<Truth> }

pub table word(value: u8) -> Str {
  '0'  => "low"
  '1'  => "high"
  'A'  => "<A>"
  'B'  => "<値>"
  else => "unknown"
}
