import ./document
import ./requirement

fn setup_of(drawn: Str, level: requirement.Level, needed: Size, edge: Size) -> Shortfall? {
  chart = document.parse("A {drawn}").chart
  setup(chart.signals[0].wave, level, needed, edge, is_own_edge: false, chart.breaks)
}

fn hold_of(drawn: Str, level: requirement.Level, needed: Size, edge: Size) -> Shortfall? {
  chart = document.parse("A {drawn}").chart
  hold(chart.signals[0].wave, level, needed, edge, is_own_edge: false, chart.breaks)
}

test "intervals are exact" {
  expect setup_of("x<A==>", :steady, 2, edge: 3) is none
  expect setup_of("x<A==>", :steady, 2, edge: 2) == :too_short(1)
  expect hold_of("<A==>x", :steady, 2, edge: 3) is none
  expect hold_of("<A==>x", :steady, 2, edge: 4) == :too_short(1)
}

test "a change on the edge's own tick is a race" {
  expect setup_of("<A><B>", :steady, 1, edge: 3) == :too_short(0)
  expect hold_of("<A><B>", :steady, 1, edge: 3) == :too_short(0)
}

test "an unknown value isn't steady, and a level has to be the one asked for" {
  expect setup_of("xxxx", each(requirement.Level.all), 1, edge: 2) == :wrong_value(:unknown)
  expect hold_of("xx~xx", each(requirement.Level.all), 1, edge: 2) == :wrong_value(:unknown)
  expect setup_of("____", :high, 1, edge: 2) == :wrong_value(:low)
  expect hold_of("____", :low, 1, edge: 2) is none
}

test "a break matters only inside an interval that is otherwise too short" {
  expect setup_of("_‾~‾", :high, 2, edge: 2) == :depends_on_break(1)
  expect setup_of("_‾~‾", :high, 1, edge: 2) is none
  expect setup_of("_~‾‾~", :high, 2, edge: 2) == :too_short(1)
  expect hold_of("‾‾~_", :high, 2, edge: 1) == :depends_on_break(1)
  expect hold_of("‾~‾_~", :high, 2, edge: 1) == :too_short(1)
}

test "nothing is assumed about the time outside the chart" {
  expect setup_of("____", :low, 2, edge: 2) is none
  expect setup_of("____", :low, 3, edge: 2) == :off_chart(2)
  expect hold_of("____", :low, 2, edge: 2) is none
  expect hold_of("____", :low, 3, edge: 2) == :off_chart(2)
}
