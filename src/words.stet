// Reads the words of a requirement or a tick line, from left to right.
import ./mistake { Mistake }

// Returns the words between the line's first and its comment. The line can't be a comment itself.
pub fn after_keyword(line: Str) -> List<Str> {
  var all = line.words().list()
  all.truncate(all.find_where(word => word.starts_with("#")) else all.size)
  all.remove(0)
  all
}

pub data Words { rest: [Str] }

pub fn wrong_word(expected: Str, found: Str) -> Mistake {
  Mistake { message: "expected {expected}, but found '{found}'" }
}

pub fn Words.expected(self, what: Str) -> Mistake {
  if @rest.first() is some(word) { return wrong_word(what, word) }
  Mistake { message: "expected {what}, but the line ends" }
}

pub fn Words.next(edit self) -> Str? {
  word = try @rest.first()
  @rest = @rest[1..]
  word
}

// Skips the next word if it's this one.
pub fn Words.accept(edit self, word: Str) -> Bool {
  if @rest.first() != word { return false }
  @rest = @rest[1..]
  true
}

pub fn Words.read_keyword(edit self, word: Str) {
  if not @accept(word) { fail @expected(word) }
}

pub fn Words.read<T>(edit self, what: Str, meaning: fn(Str) -> T?) -> T {
  word = @next() else fail @expected(what)
  meaning(word) else fail wrong_word(what, word)
}
