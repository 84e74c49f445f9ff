import ./edge { Edge }
import ./helpers { edge_assessment, with_results }

fn assessed(
  subject: Str,
  trigger: Str,
  rule: Str = "A low 2 before B rises",
) -> Assessment<EdgeFault> {
  with_results("A {subject}\nB {trigger}\nrequire {rule}", edge_assessment)
}

test "every edge is checked, and the worst one gives the verdict" {
  found = assessed("____‾__", "_‾_‾__‾")
  expect found.counted == 3
  expect found.findings == [
    Finding {
      tick: 1,
      condition: :on,
      fault: EdgeFault { edge: :certain, shortfall: :off_chart(1) },
    },
    Finding {
      tick: 6,
      condition: :on,
      fault: EdgeFault { edge: :certain, shortfall: :too_short(1) },
    },
  ]
  expect found.verdict() == :violated
}

test "a requirement whose edge never comes isn't passed" {
  expect assessed("____", "‾‾__").verdict() == :undecided
}

test "an edge that may be hidden can stop a pass, but isn't a violation" {
  expect assessed("_______", "__‾_xx_").verdict() == :passed
  expect assessed("_____‾‾", "__‾_xx_").verdict() == :undecided
}

fn response_shortfalls(subject: Str, trigger: Str, edge: Edge = :rises) -> List<Shortfall> {
  rule = "A {edge.name} within 2 after B {edge.name}"
  assessed(subject, trigger, rule).findings.map(finding => finding.fault.shortfall)
}

test "an answer may come on any tick from the edge's to the limit" {
  expect response_shortfalls(each("__‾‾‾‾", "___‾‾‾", "____‾‾"), "__‾‾‾‾") == []
  expect response_shortfalls("_____‾", "__‾‾‾‾") == [:too_late(5)]
  expect response_shortfalls("_‾‾‾‾", "__‾‾‾") == [:too_late(none)]
  expect response_shortfalls("____", "__‾‾") == [:off_chart(1)]
  expect response_shortfalls("____x‾", "__‾‾‾‾") == [:maybe_answered(4, :unknown_stretch)]
}

test "an answer across a break is undecided, unless it's late already" {
  expect response_shortfalls("__~‾‾‾", "_‾~‾‾‾") == [:depends_on_break(1)]
  expect response_shortfalls("__~__‾", "_‾~‾‾‾") == [:too_late(4)]
}

test "a trigger that is unknown during a break may go unanswered there" {
  expect response_shortfalls("_‾~", "_x~", :changes) == [:edges_in_break]
  expect response_shortfalls("_~‾", "x~_", :changes) == [:edges_in_break]
  expect response_shortfalls("_~‾", "x~_", :settles) == []
}

test "an edge doesn't answer itself" {
  expect assessed("_‾‾‾_", "_____", "A changes within 2 after A rises").verdict() == :violated
  expect assessed("_‾‾__", "_____", "A changes within 2 after A rises").verdict() == :passed
}

test "of all pairs of a signal's own edges, only a change and its settling may be the same one" {
  (answer, edge) = (each(Edge.all), each(Edge.all))
  found = assessed_alone("_‾‾__", "A {answer.name} within 0 after A {edge.name}")
  expect found.verdict() == if (answer, edge) is (:settles, :changes) { :passed } else { :violated }
}

test "one answer may serve several edges" {
  expect assessed("____‾", "_‾_‾‾", "A rises within 3 after B rises").verdict() == :passed
}

test "the first new known value is a settling, even if it doesn't last, and a kept one isn't" {
  rule = "A settles within 2 after B rises"
  expect assessed("xx<A>xx<B>", "_‾‾‾‾‾‾‾‾‾", rule).verdict() == :passed
  expect assessed("<A5><A5>", "___‾‾‾‾‾", rule).verdict() == :violated
}

test "going unknown answers a requirement to change" {
  expect assessed("__xxxx", "_‾‾‾‾‾", "A changes within 2 after B rises").verdict() == :passed
}

test "the longest interval that can be written is judged like any other" {
  longest = 1 << 56
  expect assessed("_‾‾~_", "__‾~‾", "A high {longest} after B rises").verdict() == :undecided
  expect assessed("_‾‾_", "__‾‾", "A high {longest} before B rises").verdict() == :violated
  expect assessed("_‾‾_", "__‾‾", "A falls within {longest} after B rises").verdict() == :passed
}

fn assessed_alone(row: Str, rule: Str) -> Assessment<EdgeFault> { assessed(row, row, rule) }

fn own_shortfall(row: Str, rule: Str, edge: Size) -> Shortfall? {
  findings = assessed_alone(row, rule).findings
  findings.first_where(finding => finding.tick == edge)?.fault.shortfall
}

test "a break on either side of an unknown first tick hides edges" {
  (start, rule) = (each("~x", "x~", "~x~"), "A high 2 after A rises")
  expect own_shortfall("{start}‾‾", rule, edge: 1) == :edges_in_break
  expect assessed_alone("{start}‾‾_‾‾", rule).verdict() == :undecided
}

test "a break before the first tick may lengthen the first value" {
  rule = "A low 2 before A rises"
  expect own_shortfall("~_‾", rule, edge: 1) == :depends_on_break(1)
  expect assessed_alone("~_‾", rule).verdict() == :undecided
}

test "an edge that is only possible can't make a pass by itself" {
  (row, level) = each(("x‾‾", "high"), ("~_<A>", "steady"))
  found = assessed_alone(row, "A {level} 2 after A rises")
  expect found.findings == [] and found.verdict() == :undecided
}

test "a pulse of N ticks meets N and violates N + 1, measured from either end" {
  (level, pulse, opposite) = each(
    ("high", "‾".repeat(each(1..=4)), "___"),
    ("low", "_".repeat(each(1..=4)), "‾‾‾"),
    ("steady", "<A{"=".repeat(each(0..=2))}>", "___"),
  )
  width = pulse.char_count()

  // None of these breaks is in the pulse.
  row = "{each(opposite, "xxx", "<B>")}{each("", "~")}{pulse}{each(opposite, "x~x", "<~B>")}"
  (side, edge) = each(("after", 3), ("before", 3 + width))
  expect own_shortfall(row, "A {level} {width} {side} A changes", edge) is none
  expect own_shortfall(row, "A {level} {width + 1} {side} A changes", edge) == :too_short(width)
}
