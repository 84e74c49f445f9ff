// What the tests of several modules share.
import random
import ./assessment { Assessment, EdgeFault }
import ./check { Results }
import ./document

// Reads a file and checks each of its requirements, as main does.
pub fn checked(input: Str) -> Results { check.run(document.parse(input)) }

// The file's one requirement has to be about edges.
pub fn edge_assessment(results: Results) -> Assessment<EdgeFault> {
  [:at_edges(_, assessment)] = results.checked else panic("there isn't just one rule about edges")
  assessment
}

pub fn pick(edit rng: random.Rng, words: Str) -> Text {
  choices = words.words().list()
  choices[rng.below(choices.size)]
}
