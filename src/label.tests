// Makes up data values as authors write them, and checks what a clock edge makes of each.
import random
import ./assessment { Verdict }
import ./document
import ./helpers { pick, with_results }
import ./mistake { Mistake }

// Asks whether the value, which has to be ASCII, is steady from end to end.
fn steadiness(value: Str) -> Verdict {
  clock = value.split('~').map(piece => "_".repeat(piece.size)).join("~")
  input = """
    D {value}
    C {clock[..clock.size - 1]}‾
    require D steady {clock.count("_") - 1} before C rises
    """
  with_results(input, results => results.checked[0].verdict())
}

fn some_of(edit rng: random.Rng, symbols: Str, count: Int) -> Text {
  List.filled_by(count, _ => pick(edit rng, symbols)).join("")
}

// Pads a label and puts it in brackets, with breaks anywhere in the padding.
fn bracketed(edit rng: random.Rng, label: Str) -> Text {
  (open, padding, close) = if rng.chance(0.5) { ("<", "=", ">") } else { ("[", " ", "]") }
  var inside = padding.repeat(rng.below(3)) + "L" + padding.repeat(rng.below(3))
  for _ in 0..rng.below(3) { inside.insert(rng.below(inside.size + 1), "~") }
  "{open}{inside.replace("L", label)}{close}"
}

// Returns a number with a * for each digit that may be left unknown. It has at least one.
fn random_number(edit rng: random.Rng) -> Text {
  if rng.chance(0.3) {
    // A leading 0* is left out, since an x there would make it a base.
    before = pick(edit rng, ". . 1 9 _ 00 10 24 0_").replace(".", "")
    return "{before}*{some_of(edit rng, "0 1 5 9 * _", rng.below(4))}"
  }

  if rng.chance(0.5) {
    groups = List.filled_by(1 + rng.below(2), _ => "*".repeat(2 + rng.below(3)))
    (before, after) = [("", ""), ("$", ""), ("", "h"), ("", "b")][rng.below(4)]
    return "{before}{groups.join("_")}{after}"
  }

  base = pick(edit rng, "0x 0X 0b 0B 8'h 16'H 4'b 'b 6'o 8'd 8'sh")
  digits = if base[base.size - 1] is 'x' | 'X' | 'h' | 'H' { "0 9 A f * _" } else { "0 1 * _" }
  "{base}{some_of(edit rng, digits, rng.below(4))}*{some_of(edit rng, digits, rng.below(4))}"
}

// Puts the number alone, or among other words.
fn random_label(edit rng: random.Rng) -> Text {
  var words: List<Text> = [random_number(edit rng)]
  for _ in 0..rng.below(3) {
    words.insert(rng.below(words.size + 1), pick(edit rng, "addr A5 0x3C Tx"))
  }

  words.join([" ", "=", " = ", ":", ", ", "-", "/", "."][rng.below(8)])
}

test "a value is steady if all of its digits are given, and not if any is left unknown" {
  var rng = random.new(1)
  for _ in 0..6000 {
    value = bracketed(edit rng, random_label(edit rng))
    known = value.replace("*", "1")
    marks = ["x X", "z Z", "x X z Z", "?"][rng.below(4)]
    pieces = value.split('*').list()
    unknown = pieces[0] + pieces[1..].map(piece => pick(edit rng, marks) + piece).join("")
    expect (known, steadiness(known)) == (known, :passed)
    expect (unknown, steadiness(unknown)) == (unknown, :violated)
  }
}

test "nothing but unknown marks and padding is never steady" {
  var rng = random.new(2)
  for _ in 0..1000 {
    marks = some_of(edit rng, "x X z Z = .", rng.below(8)).replace(".", " ")
    value = bracketed(edit rng, marks + pick(edit rng, "x X z Z"))
    expect (value, steadiness(value)) == (value, :violated)
  }
}

test "a name with an x or a z in it is steady" {
  with_x = ["Tx", "AX", "EAX", "bx", "Xh", "XOFF", "Exxon", "ACCEL_X", "OUT_X_L", "0box", "0x10"]
  with_z = ["HiZ", "1MHz", "AZ", "Zh", "ZERO", "Jazz", "ACCEL_Z", "0buzz", "0zA5"]
  for name in with_x[..] + with_z[..] { expect (name, steadiness("[{name}]")) == (name, :passed) }
  expect values_in("[Zé]") == [:labeled(Frozen.of("Zé"))]
}

test "unknown data that can't be told from a name is steady" {
  name = each("00 0x", "00 0X", "don't care", "0o7x", "0hXX")
  expect steadiness("[{name}]") == :passed
}

test "a name that can't be told from a number with an unknown digit isn't steady" {
  name = each("ACCEL X", "X0", "24xx", "X+", "4 x 8", "Z80", "0z", "0z1", "0x0x1", "A5 X 3C")
  expect steadiness("[{name}]") == :violated
}

test "a base with no digits isn't steady" { expect steadiness("[0x]") == :violated }

// Returns every label of this size, from the symbols that the rule for unknown ones tells apart.
fn labels_of(size: Size) -> List<Text> {
  if size == 0 { return [""] }
  labels_of(size - 1).flat_map(start => "0 1 x z a b h o d s ' _ -".words().map(end => start + end))
}

test "the case of its letters never decides whether a label is unknown" {
  for lower in labels_of(each(1..=4)) {
    expected = read_all(lower) == [:unknown]
    for capitals in 0..1 << lower.size {
      label = List
        .filled_by(lower.size, at => {
          if (capitals >> at) & 1 == 1 { lower[at].upper_ascii() } else { lower[at] }
        })
        .utf8_lossy()

      expect (label, read_all(label) == [:unknown]) == (label, expected)
    }
  }
}

// Returns what may set two labels apart: a break, or else padding of two columns or more.
fn random_gap(edit rng: random.Rng, padding: Str) -> Text {
  if rng.chance(0.3) { return padding.repeat(2 + rng.below(3)) }
  breaks = some_of(edit rng, "~ ≈", 1 + rng.below(2))
  padding.repeat(rng.below(4)) + breaks + padding.repeat(rng.below(2))
}

test "labels that stand apart in one pair of brackets have to be the same value" {
  labels = ["A5", "a5", "3C", "CMD = 3", "read 2", "X", "0xXX"]
  var rng = random.new(3)
  for _ in 0..3000 {
    (open, padding, close) = if rng.chance(0.5) { ("<", "=", ">") } else { ("[", " ", "]") }
    chosen = List.filled_by(2 + rng.below(2), _ => labels[rng.below(labels.size)])
    var inside = "{chosen[0]}"
    for later in chosen[1..] { inside += random_gap(edit rng, padding) + later }

    // What each label means is taken from brackets of its own.
    alone = chosen.map(each => values_in("[{each}]")[0])
    together = "{open}{inside}{close}"
    if alone.all(value => value == alone[0]) {
      expect (together, values_in(together)) == (together, [alone[0]])
    } else {
      expect values_in(together) fails :at_line(1, Mistake { column: some(2), .. })
    }
  }
}

test "wherever a break falls in the brackets, the value is what each side of it shows" {
  var rng = random.new(4)
  for _ in 0..3000 {
    label = random_label(edit rng).replace("*", pick(edit rng, "1 x"))
    at = rng.below(label.size + 1)
    sides = [label[..at], label[at..]].filter(side => not side.replace("=", "").is_blank())
    alone = sides.map(side => values_in("[{side}]")[0])
    split = "[{label[..at]}~{label[at..]}]"
    if alone.all(value => value == alone[0]) {
      expect (split, values_in(split)) == (split, [alone[0]])
    } else {
      expect values_in(split) fails :at_line(1, Mistake { column: some(2), .. })
    }
  }
}

fn values_in(waveform: Str) -> List<Value> {
  var values = copy document.parse("D {waveform}").chart.signals[0].wave.values
  values.dedup()
  values
}
