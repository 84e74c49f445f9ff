// What an author can require of a chart. sentence.stet reads one from its line.
import ./chart { Chart }
import ./condition { Condition }
import ./edge { Edge }
import ./one_edge { hold, response, setup }
import ./wave { Value }

// A requirement is one of two kinds of rule.
pub type Requirement = at_edges(EdgeRule) | window(WindowRule)

// The value that a signal has to keep.
pub type Level = steady | high | low

pub table allows(level: Level, value: Value) -> Bool {
  _       | :unknown => false
  :steady | _        => true
  :high   | :high    => true
  :low    | :low     => true
  _       | _        => false
}

// The subject has to keep its level for as long as the condition is on.
pub data WindowRule { text: Text, subject: Size, level: Level, condition: Condition }

// What the subject has to do about each of the trigger's edges.
pub type Demand = setup(Level) | hold(Level) | response(Edge)

// `subject` and `trigger` are positions in the chart's signals.
pub data EdgeRule {
  text: Text,
  subject: Size,
  demand: Demand,
  ticks: Size,
  is_from_time: Bool = false,  // `ticks` is a time that was rounded
  trigger: Size,
  edge: Edge,
  condition: Condition = Condition {},
} where ticks > 0 or demand is :response(_)

pub fn EdgeRule.names_rows_of(self, chart: Chart) -> Bool {
  @subject < chart.signals.size
    and @trigger < chart.signals.size
    and @condition.names_rows_of(chart)
}

pub fn EdgeRule.is_own_trigger(self) -> Bool { @subject == @trigger }

// Whether an answer counts on the edge's own tick. No edge answers itself, except that a change to
// a known value is its own settling.
pub fn EdgeRule.may_be_answered_at_once(self) -> Bool {
  not @is_own_trigger() or (@demand is :response(:settles) and @edge is :changes)
}
