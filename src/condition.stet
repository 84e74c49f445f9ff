// The condition after a requirement's `while`, and where the chart shows it on or off.
import ./chart { Chart }
import ./meaning/rules { is_off, is_on }

// `signal` is a position in the chart's signals.
pub data Term { signal: Size, is_high: Bool }

// A requirement without `while` has no terms, so its condition is always on.
pub data Condition { terms: List<Term> = [] }

pub type State = off | in_doubt | on

pub fn Condition.names_rows_of(self, chart: Chart) -> Bool {
  @terms.all(term => term.signal < chart.signals.size)
}

pub fn Condition.at(self, chart: Chart, tick: Int) -> State {
  claim (result is :off) == is_off(self, chart, tick)
  claim (result is :on) == is_on(self, chart, tick)

  var state = State.on
  for term in @terms {
    match chart.signals[term.signal].wave.values[tick] {
      :low => if term.is_high { return :off }
      :high => if not term.is_high { return :off }
      :unknown | :labeled(_) => state = :in_doubt
    }
  }

  state
}

// The state as `tick` begins, which is in doubt unless it's the same on both sides of that instant.
pub fn Condition.at_start_of(self, chart: Chart, tick: Int) -> State {
  claim (result is :off) == (is_off(self, chart, tick - 1) and is_off(self, chart, tick))
  claim (result is :on) == (is_on(self, chart, tick - 1) and is_on(self, chart, tick))

  before = @at(chart, tick - 1)
  if before == @at(chart, tick) { before } else { :in_doubt }
}

pub fn Condition.describe(self, chart: Chart) -> Text {
  @terms
    .map(term => "{chart.signals[term.signal].name} {if term.is_high { "high" } else { "low" }}")
    .join(" and ")
}
