import ./deduction
import ./model { Saying }
import ./samples { chronology_of, story_from }
import ./statements { NameIndex }
import ./tales

// The answer, with the text of each statement in its reason.
fn asking(words: Str, statements: Str) -> (Bool, List<Text>)? {
  story = story_from("- a; - b; - c; - d; {statements}")
  question = NameIndex.of(story).parse_statement(:question(1), words)
  :forced(is_true, reason) = answer(chronology_of(story), question) else return none
  (is_true, reason.map(index => story.statements[index].text))
}

test "an answer cites only the chain that forces it" {
  statements = "b before c; d before a; a meets b"
  expect asking("a before c", statements) == (true, ["b before c", "a meets b"])
  expect asking("a overlaps c", statements) == (false, ["b before c", "a meets b"])
}

test "what only may be true is open, even if a tie is the only other way" {
  expect asking(each("a during b", "a coincides with b"), "a within b") is none
}

test "some answers take no statement, even if one says the same" {
  expect asking("a starts before a ends", "a starts before a ends") == (true, [])
  expect asking("a meets a", "a overlaps a") == (false, [])
}

test "the first statement that would do by itself is the reason" {
  halves = "a starts after b starts; a ends before b ends"
  expect asking("a within b", "{halves}; b contains a; a within b") == (true, ["b contains a"])
  expect asking("a starts before b ends", "a within b; a overlaps b") == (true, ["a within b"])
  expect asking("a after b", "a before b; a starts before b ends") == (false, ["a before b"])
}

test "a statement that proves one half isn't cited if the other half's do that too" {
  expect asking("a within b", "a starts when b; a within c; c within b")
    == (true, ["a within c", "c within b"])
}

// `is_forced` says whether some statements give the question an answer however they're timed.
fn check_answer(story: Story, question: Statement, is_forced: fn([Statement], Bool) -> Bool) {
  :forced(is_true, reason) = answer(chronology_of(story), question) else {
    expect not is_forced(story.statements, true) and not is_forced(story.statements, false)
    return
  }

  cited = reason.map(index => story.statements[index])
  expect reason.is_sorted() and is_forced(cited, is_true)
  for spared in 0..cited.size {
    expect not is_forced(cited[..spared] + cited[spared + 1..], is_true)
  }

  if not cited.is_empty()
      and story.statements.first_where(said => is_forced([said], is_true)) is some(first) {
    expect cited == [first]
  }
}

test "an answer and its reason agree with trying every timing" (
  seed: u16,
  sayings: List<Saying>,
  asked: Saying,
) {
  story = model.possible_story(seed, sayings.first_items(8))
  question = model.story_of([asked]).statements[0]
  check_answer(story, question, (statements, is_true) => {
    model.timings_for(statements).all(spans => question.holds(spans) == is_true)
  })
}

test "in a larger story too, a reason forces its answer with none to spare" (seed: u64) {
  story = tales.possible(seed)
  for question in tales.questions(story, seed) {
    check_answer(
      story,
      question,
      (statements, is_true) => deduction.forces(story.names.size, statements, question, is_true),
    )
  }
}

test "the larger stories' questions are open, true and false, and some have long reasons" {
  found = List
    .filled_by(100, seed => {
      story = tales.possible(u64(seed))
      tales.questions(story, u64(seed)).map(question => answer(chronology_of(story), question))
    })
    .flat_map(answers => answers)
  expect found.count(one => one is :open(_)) >= 20
  for is_true in [true, false] {
    expect found.count(
      one => one is :forced(given, reason) and given == is_true and reason.size >= 3
    ) >= 10
  }
}
