import ./document

fn assessed(subject: Str, trigger: Str, rule: Str = "A low 2 before B rises") -> Assessment {
  parsed = document.parse("A {subject}\nB {trigger}\nrequire {rule}")
  assess(parsed.requirements[0], parsed.chart)
}

test "every edge is checked, and the worst one gives the verdict" {
  found = assessed("____‾__", "_‾_‾__‾")
  expect found.edges == 3
  expect found.findings == [
    Finding { tick: 1, is_certain: true, outcome: :off_chart(1) },
    Finding { tick: 6, is_certain: true, outcome: :too_short(1) },
  ]
  expect found.verdict() == :violated
}

test "a requirement whose edge never comes isn't passed" {
  expect assessed("____", "‾‾__").verdict() == :undecided
}

test "an edge that may be hidden can stop a pass, but isn't a violation" {
  expect assessed("_______", "__‾_xx_").verdict() == :passed
  expect assessed("_____‾‾", "__‾_xx_").verdict() == :undecided
}
