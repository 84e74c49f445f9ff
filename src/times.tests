import random
import ./model/generator { random_spelling }

fn complaint(text: Str) -> Text {
  _ = parse(text) catch mistake { return mistake.message }
  "accepted"
}

test "a time is the same however it's spelled" {
  text = each("0.3 us", "300ns", "300000 ps", "0.3µs", "0.30 μs", "0.0003 ms", "0.0000003s")
  expect parse(text) == 300_000
}

test "a random time of any size is read exactly, in any unit" {
  var rng = random.new(1)
  for _ in 0..20_000 {
    digits = 1 + rng.below(15)
    picoseconds = rng.below(10.pow(digits)) * 10.pow(rng.below(16 - digits))
    text = random_spelling(edit rng, picoseconds)
    expect (text, parse(text)) == (text, picoseconds)
  }
}

test "a time may be anything from 0 to 1000 s" {
  expect parse(each("0 s", "0.000ps")) == 0
  expect parse(each("1000 s", "1000000.0ms", "1000000000000000 ps")) == 1_000_000_000_000_000

  // The last two would be 1 ps and 0 if they wrapped around in 64 bits.
  text = each(
    "1001 s",
    "1000.000000000001 s",
    "1000000000000001ps",
    "18446744073709551617 ps",
    "4503599627370496 s",
  )
  expect complaint(text) == "{text} is over the limit of 1000 s"
}

test "a time is a whole number of picoseconds" {
  expect parse(each("1.0 ps", "0.001 ns", "0.000000000001 s")) == 1
  text = each("0.5 ps", "1.0005ns", "0.0000000000001 s", "1.00000000000000000000000001 us")
  expect complaint(text) == "{text} isn't a whole number of picoseconds"
}

test "a malformed number or an unknown unit is refused" {
  number = each("", ".", ".5", "5.", "1.2.3", "-5", "+5", "1,5", "1_000", "1 000", "1e3", "５")
  unit = each("", " NS", " Ms", "S", " fs", " m", " sec", " n s", " ns ns", "ns#", " MHz")
  text = each("{number} ns", "5{unit}")
  expect complaint(text)
    == "expected a time in ps, ns, us, ms or s, such as 2.5 ns, but found '{text}'"
}

test "a tick line gives a tick's length" {
  expect parse_tick_line(each("tick 10 ns", " tick\t10   ns # 100 MHz", "tick 0.01us #")) == 10_000
}
