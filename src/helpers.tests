// What the tests of several modules share.
import random
import ./assessment { Assessment, EdgeFault }
import ./check { Results }
import ./document

// Reads a file and checks each of its requirements, as main does. The results borrow from the file,
// so they can't be returned.
pub fn with_results<T: Owned>(input: Str, look: fn(Results) -> T) -> T {
  parsed = document.parse(input)
  look(check.run(parsed))
}

// The file's one requirement has to be about edges.
pub fn edge_assessment(results: Results) -> Assessment<EdgeFault> {
  [:at_edges(_, assessment)] = results.checked else panic("there isn't just one rule about edges")
  assessment
}

pub fn pick(edit rng: random.Rng, words: Str) -> Text {
  choices = words.words().list()
  choices[rng.below(choices.size)]
}
