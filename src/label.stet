// Reads what is written between a data value's brackets.
import unicode
import ./wave { Value }

// Returns the value of each label. It takes `==` or two spaces to set labels apart, so `CMD = 3`
// is one.
pub fn read_all(text: Str) -> List<Value> {
  text.replace("==", "  ").split_text("  ").filter_map(read)
}

// Returns none if there's nothing but padding.
fn read(text: Str) -> Value? {
  label = unicode.trim_where(text, is_padding)
  if label.is_empty() { return none }
  if is_unknown(label) { :unknown } else { :labeled(Frozen.of(label)) }
}

fn is_padding(symbol: Char) -> Bool { symbol == '=' or symbol.is_space() }

// A value that is partly unknown or floating is unknown. No rule can tell those from every name,
// and a false alarm is safer than a false pass, so ACCEL X is unknown too.
fn is_unknown(label: Str) -> Bool {
  lower = label.lower_ascii()
  lower.has('?') or lower == "0x" or unicode.split_where(lower, ends_word).any(is_unknown_number)
}

fn ends_word(symbol: Char) -> Bool {
  not (unicode.is_letter(symbol) or symbol is '0'..='9' | '_' | '\'')
}

// Whether a word in lower case is like 0xax or 8'hzz, or with no base before it, like 10xx or xxh.
fn is_unknown_number(word: Str) -> Bool {
  if digits_after_base(word) is some(digits) {
    return has_unknown_digits(digits, at_least: 1, among: "0123456789abcdef_")
  }

  has_unknown_digits(word, at_least: 1, among: "0123456789_")
    or has_unknown_digits(word.trim_suffix("h").trim_suffix("b"), at_least: 2, among: "_")
}

// Whether there are that many unknown digits, and all the rest are from `among`.
fn has_unknown_digits(digits: Str, at_least: Size, among: Str) -> Bool {
  digits.bytes.count(is_unknown_digit) >= at_least
    and digits.bytes.all(digit => is_unknown_digit(digit) or among.bytes.has(digit))
}

fn is_unknown_digit(digit: u8) -> Bool { digit is 'x' | 'z' }

// Strips 0x, 0b, or Verilog's width and base, as in 8'h or 8'sd.
fn digits_after_base(word: Str) -> Str? {
  if word.starts_with("0x") or word.starts_with("0b") { return word[2..] }

  (width, rest) = word.cut('\'')
  based = (try rest).trim_prefix("s")
  has_base = based.get(0) is some('b' | 'o' | 'd' | 'h')
  if has_base and width.chars.all(digit => digit.is_digit()) { based[1..] } else { none }
}
