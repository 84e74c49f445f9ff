// What the tests of several modules share.
import random
import ./assessment { Assessment }
import ./check
import ./document { Document }

pub data Checked { document: Document, assessments: List<Assessment> }

// Reads a file and checks each of its requirements, as main does.
pub fn checked(input: Str) -> Checked {
  parsed = document.parse(input)
  assessments = parsed.requirements.map(each => check.assess(each, parsed.chart))
  Checked { document: parsed, assessments }
}

pub fn pick(edit rng: random.Rng, words: Str) -> Text {
  choices = words.words().list()
  choices[rng.below(choices.size)]
}
