// The ways that a writer may put a statement, for the tests of how it's read.
import random { Rng }
import unicode
import ./relations { Comparison, Relation, Side }

// Names that are made of these can be mistaken for a part of a phrase.
pub type Word = a | b | before | starts | ends | when | during

// The ways to say each relation, from README.md's table and not from phrases.stet.
pub fn wordings(a: Str, relation: Relation, b: Str) -> List<Text> {
  match relation {
    :before => ["{a} before {b}", "{a} is before {b}", "{a} happens before {b}"]
    :after => ["{a} after {b}", "{a} is after {b}", "{a} happens after {b}"]
    :during => ["{a} during {b}", "{a} is during {b}", "{a} happens during {b}"]
    :within => ["{a} within {b}", "{a} is within {b}", "{a} happens within {b}"]
    :meets => ["{a} meets {b}"]
    :contains => ["{a} contains {b}"]
    :overlaps => ["{a} overlaps {b}", "{a} overlaps with {b}"]
    :coincides => ["{a} coincides with {b}"]
    :edge_during(side) => verbs_for(side).map(verb => "{a} {verb} during {b}")
    :edges(left, comparison, right) => {
      openings = verbs_for(left).map(verb => "{a} {verb} {words_for(comparison)} {b}")
      full = openings.flat_map(opening => verbs_for(right).map(verb => "{opening} {verb}"))
      if relation is :edges(:start, :same, :start) { full + openings } else { full }
    }
  }
}

fn verbs_for(side: Side) -> List<Text> {
  if side is :start { ["starts", "begins"] } else { ["ends"] }
}

table words_for(comparison: Comparison) -> Str {
  :earlier    => "before"
  :no_later   => "no later than"
  :same       => "when"
  :no_earlier => "no earlier than"
  :later      => "after"
}

pub fn pick(edit rng: Rng, choices: [Text]) -> Text { copy choices[rng.below(choices.size)] }

// Changes each word in the ways that README.md says don't matter.
pub fn respelled(edit rng: Rng, text: Str) -> Text {
  var words = List<Text>()
  for word in text.words() {
    cased = pick(edit rng, [unicode.lower(word), unicode.upper(word)])
    words.push(cased + List.filled_by(rng.below(5), _ => pick(edit rng, [".", "…"])).join(""))
  }

  words.join(" ")
}
