// Spells a row's cells, with a word for each.
fn spelled(line: Str) -> Text {
  words = parse(line).cells.map(cell => match cell {
    :tick(:labeled(label)) => "{label}"
    :tick(:low) => "0"
    :tick(:high) => "1"
    :tick(:unknown) => "?"
    :break_mark => "~"
  })

  words.join(" ")
}

test "each column is one cell" {
  expect spelled("A _‾¯-xX?~≈_") == "0 1 1 1 ? ? ? ~ ~ 0"
  expect spelled(`A _/‾\_/\x/`) == "0 1 1 0 0 1 0 ? 1"
  expect spelled("A __  # a comment") == "0 0"
}

test "a data value covers its brackets and its padding" {
  expect spelled("A <A5=>[ B ]") == "A5 A5 A5 A5 A5 B B B B B"
  expect spelled("A <D[0]>") == "D[0] D[0] D[0] D[0] D[0] D[0]"
  expect spelled("A <A][B>") == "A][B A][B A][B A][B A][B A][B"
  expect spelled("A <A~~=~>") == "A A ~ ~ A ~ A"
}

test "a label made of unknown marks is unknown" {
  expect spelled("A <XX>[?]") == "? ? ? ? ? ? ?"
  expect spelled(each("A <0xXX>", "A <0x1?>")) == "? ? ? ? ? ?"
  expect spelled("A <0x1>") == "0x1 0x1 0x1 0x1 0x1"
  expect spelled("A <Tx>[10xx]") == "Tx Tx Tx Tx ? ? ? ? ? ?"
}

test "columns are counted as a terminal shows them" {
  expect spelled("A <値>") == "値 値 値 値"
  expect parse("時計 _").start == 5
  expect parse("C\u{305}S\u{305} _").start == 3
}

test "a name may be indented, and may end in a colon" {
  expect parse("  /CS:  _") == Row { name: "/CS", start: 8, cells: [:tick(:low)] }
}

test "a mistake is placed at its column" {
  expect parse("A ‾‾z") fails Mistake { column: some(4), message: "'z' isn't part of a waveform" }
  expect parse("A __ __") fails Mistake { column: some(4), .. }
  expect parse("A __//__") fails Mistake { column: some(5), .. }
  expect parse(each("A _<A", "A _<A<B>", "A _[A>", "A _<==>")) fails Mistake { column: some(3), .. }
}

test "a line that begins with a slope is almost a row, unless something else is wrong with it" {
  expect parse(each("A ~/‾", `A ≈\\_<R/W> # why`)) fails AlmostRow {
    mistake: Mistake { column: some(3), .. },
  }

  expect parse(each("A ~/CS", "A ~/‾ low", "A ~/<B")) fails Mistake { column: some(3), .. }
}

test "a row needs a name and a tick, and has no tabs" {
  expect parse(each("___", "A ~", ": __", "A\t__")) fails Mistake { column: none, .. }
}
