// Generated stories of up to fourteen episodes, for the tests that compare with deduction.tests.
import random { Rng }
import ./relations { Comparison, Relation, Side, Span }
import ./story { Episode, Statement, Stop, Story }
import ./trial

// Some are long enough to wrap, and there are more of them than the picture has colors.
const names: List<Text> = [
  "wake",
  "the storm",
  "the long voyage home from the northern islands",
  "Mara",
  "the wreck",
  "the café",
  "the letter that he never posted",
  "dawn",
  "the trial",
  "the flood of 1953",
  "exile",
  "the quarrel on the stairs",
  "the ferry",
  "thaw",
]

fn all_relations() -> List<Relation> {
  var all: List<Relation> = [
    :before,
    :after,
    :meets,
    :during,
    :contains,
    :within,
    :overlaps,
    :coincides,
  ]
  for left in Side.all {
    all.push(:edge_during(left))
    for comparison in Comparison.all {
      for right in Side.all { all.push(:edges(left, comparison, right)) }
    }
  }

  all
}

pub const every_relation: List<Relation> = all_relations()

// Every statement is true of one timing, which is drawn at random.
pub fn possible(seed: u64) -> Story { with_lies(seed, 0) }

// A few statements are false of that timing, so most of these stories are impossible.
pub fn doubtful(seed: u64) -> Story { with_lies(seed, 3) }

// A trial reading of a doubtful story, whose last few statements are only supposed.
pub fn supposing(seed: u64) -> Story {
  var story = doubtful(seed), rng = random.new(~seed)
  last = story.statements.split_off(rng.below(story.statements.size))
  suppositions =
    List.filled_by(last.size, i => Statement { ..last[i], source: :supposition(i + 1) })
  without = story.statements.map(said => said.source).filter(_ => rng.chance(0.1))
  trial.reading(story, Set.of(without), suppositions)
}

// Hides a few of the story's episodes or most of them, but never all.
pub fn hiding(story: Story, seed: u64) -> Story {
  var rng = random.new(seed ^ 1)
  (spared, share) = (rng.below(story.names.size), rng.float())
  Story {
    ..story,
    hidden: Set.of(story.episodes().filter(episode => episode != spared and rng.chance(share))),
  }
}

// Half of these are about whole episodes, since those may need a chain for each of their edges.
pub fn questions(story: Story, seed: u64) -> List<Statement> {
  var rng = random.new(~seed)
  List.filled_by(6, index => {
    (subject, object) = (rng.below(story.names.size), rng.below(story.names.size))
    relation = every_relation[rng.below(if index % 2 == 0 { 8 } else { every_relation.size })]
    question = Statement { subject, relation, object, source: :question(index + 1), text: "" }
    Statement { ..question, text: words_of(story, question) }
  })
}

fn with_lies(seed: u64, lie_count: Size) -> Story {
  var rng = random.new(seed)
  count = rng.between(1, names.size)
  truth = random_timing(edit rng, count)

  // Statements about neighbors in time make long chains, and lies about strangers close them.
  var sayings = List<(Episode, Relation, Episode)>()
  by_start = List.filled_by(count, episode => episode).sorted_by(episode => truth[episode].start)
  for _ in 0..rng.below(6 * count) {
    rank = rng.below(count)
    (a, b) = (by_start[rank], by_start[(rank + rng.between(-2, 2)).clamp(0, count - 1)])
    sayings.push((a, relation_where(edit rng, truth[a], truth[b], is_true: true), b))
  }

  for _ in 0..lie_count {
    (a, b) = (rng.below(count), rng.below(count))
    sayings.push((a, relation_where(edit rng, truth[a], truth[b], is_true: false), b))
  }

  rng.shuffle(edit sayings)
  statements = List.filled_by(sayings.size, index => {
    (subject, relation, object) = sayings[index]
    text = "saying {index} of {names[subject]} and {names[object]}"
    Statement { subject, relation, object, source: :line(20 + 2 * index), text }
  })

  Story {
    title: none,
    names: copy names[..count],
    telling: telling_of(edit rng, count),
    statements,
  }
}

fn random_timing(edit rng: Rng, count: Size) -> List<Span> {
  (latest_start, longest) = (rng.between(1, 3 * count), rng.between(1, 6))
  var spans = List<Span>()
  for _ in 0..count {
    start = rng.between(0, latest_start)
    spans.push(Span { start, end: start + rng.between(1, longest) })
  }

  spans
}

fn relation_where(edit rng: Rng, a: Span, b: Span, is_true: Bool) -> Relation {
  rng.choice(every_relation.filter(relation => relation.holds(a, b) == is_true))
    else panic("of any two spans, something is true and something is false")
}

// Meets each episode in turn, as the parser numbers them, and sometimes returns to an earlier one.
fn telling_of(edit rng: Rng, count: Size) -> List<Stop> {
  var telling = List<Stop>()
  for episode in 0..count {
    telling.push(Stop { episode })
    while rng.chance(0.25) {
      telling.push(Stop { episode: rng.between(0, episode), note: "seen again at {telling.size}" })
    }
  }

  telling
}

// One way to write a statement. phrasings.tests has them all.
pub fn words_of(story: Story, said: Statement) -> Text {
  (a, b) = (story.names[said.subject], story.names[said.object])
  match said.relation {
    :coincides => "{a} coincides with {b}"
    :edge_during(side) => "{a} {side.verb} during {b}"
    :edges(left, comparison, right) => "{a} {left.verb} {comparison.words} {b} {right.verb}"
    else => "{a} {said.relation} {b}"
  }
}
