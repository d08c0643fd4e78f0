// The words that a statement can put between two names, and after the second.
import ./relations { Comparison, Relation, Side }

// "A starts when B ends" has the `middle` "starts when" and the `tail` "ends".
pub data Phrase { middle: List<Text>, tail: List<Text>, relation: Relation }

pub const all: List<Phrase> = whole_episode_phrases() + edge_phrases()

fn phrase(middle: Str, relation: Relation, tail: Str = "") -> Phrase {
  Phrase { middle: word_list(middle), tail: word_list(tail), relation }
}

fn word_list(text: Str) -> List<Text> { text.words().map(word => copy word) }

fn whole_episode_phrases() -> List<Phrase> {
  var phrases: List<Phrase> = [
    phrase("meets", :meets),
    phrase("contains", :contains),
    phrase("overlaps", :overlaps),
    phrase("overlaps with", :overlaps),
    phrase("coincides with", :coincides),
  ]
  for verb in ["", "is", "happens"] {
    phrases.push(phrase("{verb} before", :before))
    phrases.push(phrase("{verb} after", :after))
    phrases.push(phrase("{verb} during", :during))
    phrases.push(phrase("{verb} within", :within))
  }

  phrases
}

table Verb | side: Side {
  starts   | :start
  begins   | :start
  ends     | :end
}

fn edge_phrases() -> List<Phrase> {
  // No other edge phrase may leave out its tail, since "ends when B" could mean either edge of B.
  var phrases: List<Phrase> = [
    phrase("starts when", :edges(:start, :same, :start)),
    phrase("begins when", :edges(:start, :same, :start)),
  ]
  for left in Verb.all {
    phrases.push(phrase("{left.name} during", :edge_during(left.side)))
    for comparison in Comparison.all {
      for right in Verb.all {
        relation = Relation.edges(left.side, comparison, right.side)
        phrases.push(phrase("{left.name} {comparison.words}", relation, tail: right.name))
      }
    }
  }

  phrases
}
