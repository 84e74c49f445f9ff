import ./document

fn marks(edge: Edge, drawn: Str) -> Text {
  chart = document.parse("A {drawn}").chart
  symbols = List.filled_by(chart.columns.size, tick => match edge.at(chart.signals[0].wave, tick) {
    none => "."
    some(:possible(_)) => "?"
    some(:certain) => "^"
  })

  symbols.join("")
}

test "each kind of edge is found, and an unknown stretch may hide one" {
  drawn = "‾__‾xx_<A><A><B>‾"
  expect marks(:rises, drawn) == "...^????.....?..?"
  expect marks(:falls, drawn) == ".^..???......?..."
  expect marks(:changes, drawn) == ".^.^^?^^.....^..^"
  expect marks(:settles, drawn) == ".^.^..^^.....^..^"
}

test "a signal may rise or fall where data begins or ends, whatever its label is" {
  drawn = each("_<1>‾<0>_", "_<0>‾<1>_", `_<A>/<~A>\`)
  expect marks(:rises, drawn) == ".?..?...."
  expect marks(:falls, drawn) == ".....?..?"
}

test "a possible edge between data and unknown belongs to the unknown stretch" {
  wave = document.parse("A _<A>x<B>‾").chart.signals[0].wave
  expect Edge.rises.at(wave, each(1, 8)) == :possible(:data_boundary)
  expect Edge.rises.at(wave, each(4, 5)) == :possible(:unknown_stretch)
}
