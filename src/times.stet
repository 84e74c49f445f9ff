// Reads a time, such as `30 ns` or `0.05us`, exactly, and the line that gives a tick's length.
import ./mistake { Mistake }
import ./words

const max_time = 1_000_000_000_000_000  // This is 1000 s.

// Both are in picoseconds.
pub type Time = Int where 0 <= it <= max_time
pub type TickLength = Int where 0 < it <= max_time

// How many places after the point a picosecond is, in each unit.
table places_in(unit: Str) -> Size? {
  "ps"                            => 0
  "ns"                            => 3
  "us" or "\u{b5}s" or "\u{3bc}s" => 6
  "ms"                            => 9
  "s"                             => 12
  else                            => none
}

pub fn is_unit(word: Str) -> Bool { places_in(word) is not none }

const number_symbols = ascii_set("0123456789.")

pub fn parse(text: Str) -> Time {
  number_end = text.skip(0, number_symbols)
  (whole, after_point) = text[..number_end].cut('.')
  fraction = after_point else "0"
  if not is_digits(whole) or not is_digits(fraction) { fail malformed(text) }
  places = places_in(text[number_end..].trim_start()) else fail malformed(text)

  significant = fraction.trim_end_chars("0")
  if significant.size > places {
    fail Mistake { message: "{text} isn't a whole number of picoseconds" }
  }

  digits = whole + significant.pad_end(places, '0')
  if digits.parse_digits(10) is some(number) and Time.of(number) is some(time) { return time }
  fail Mistake { message: "{text} is over the limit of 1000 s" }
}

// No waveform begins as a number does, so a row may still be named `tick`.
pub fn is_tick_line(line: Str) -> Bool {
  line.words().first() == "tick"
    and line.words().get(1) is some(word)
    and number_symbols.has(word[0])
}

pub fn parse_tick_line(line: Str) -> TickLength {
  require is_tick_line(line)

  time = parse(words.after_keyword(line).join(" "))
  TickLength.of(time) else fail Mistake { message: "a tick has to be longer than zero" }
}

fn is_digits(text: Str) -> Bool {
  not text.is_empty() and text.bytes.all(byte => byte.is_digit())
}

fn malformed(text: Str) -> Mistake {
  Mistake { message: "expected a time in ps, ns, us, ms or s, such as 2.5 ns, but found '{text}'" }
}
