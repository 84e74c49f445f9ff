// The table of a chart's transitions.
import unicode
import ./chart { Chart }

// Lists every change in order of time, and from the top row down within a tick.
pub fn list(chart: Chart) -> Text {
  var events = List<(Size, List<Text>)>()
  for tick in chart.drawn_breaks.list {
    events.push((tick, ["~", "", "(a wait of unspecified length)"]))
  }

  for signal in chart.signals {
    values = signal.wave.values
    for tick in signal.wave.changes.list {
      change = "{values[tick - 1].describe()} -> {values[tick].describe()}"
      events.push((tick, ["{tick}", signal.name, change]))
    }
  }

  if events.is_empty() { return "No signal changes.\n" }

  events.sort_by_int(event => event.0)
  var rows: List<List<Text>> = [["tick", "signal", "change"]]
  for (_, row) in take events { rows.push(row) }
  unicode.format_table(rows, [:right])
}
