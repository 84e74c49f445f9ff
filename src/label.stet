// Reads what is written between a data value's brackets.
import unicode
import ./wave { Value }

// Returns the value of each label. It takes `==` or two spaces to set labels apart, so `CMD = 3`
// is one.
pub fn read_all(text: Str) -> List<Value> {
  text.replace("==", "  ").split_text("  ").filter_map(read)
}

// Returns none if there's nothing but padding.
fn read(text: Str) -> Value? {
  label = unicode.trim_where(text, is_padding)
  if label.is_empty() { return none }
  if is_unknown(label) { :unknown } else { :labeled(Frozen.of(label)) }
}

fn is_padding(symbol: Char) -> Bool { symbol == '=' or symbol.is_space() }

fn is_x(symbol: Char) -> Bool { symbol is 'x' | 'X' }

// A value that is partly unknown is unknown. But an x may be part of a name, as in Tx or ACCEL X.
fn is_unknown(label: Str) -> Bool {
  label.has('?')
    or label.trim_prefix("0x").chars.all(symbol => is_x(symbol) or is_padding(symbol))
    or unicode.split_where(label.lower_ascii(), ends_word).any(is_unknown_number)
}

fn ends_word(symbol: Char) -> Bool {
  not (unicode.is_letter(symbol) or symbol is '0'..='9' | '_' | '\'')
}

// Whether a word in lower case is like 0xax or 8'hxx, or with no base before it, like xx or xxh.
fn is_unknown_number(word: Str) -> Bool {
  if digits_after_base(word) is some(digits) {
    return digits.has('x') and digits.chars.all(digit => digit is '0'..='9' | 'a'..='f' | 'x' | '_')
  }

  word.count("x") >= 2
    and word.trim_suffix("h").trim_suffix("b").chars.all(digit => digit is 'x' | '_')
}

// Strips 0x, 0b, or Verilog's width and base, as in 8'h or 8'sd.
fn digits_after_base(word: Str) -> Str? {
  if word.starts_with("0x") or word.starts_with("0b") { return word[2..] }

  (width, rest) = word.cut('\'')
  based = (try rest).trim_prefix("s")
  has_base = based.get(0) is some('b' | 'o' | 'd' | 'h')
  if has_base and width.chars.all(digit => digit.is_digit()) { based[1..] } else { none }
}
