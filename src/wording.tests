// What a reader takes the words of the report and the picture to mean. Nothing here may come from
// report.stet, or a slip in its wording would change both sides of a test.
import ./deduction { Deduction, deduce }
import ./story { Edge, Source, Statement, Story, end_of, start_of }

// Reads words such as "the storm ends".
pub fn edge_called(story: Story, words: Str) -> Edge {
  (name, some(verb)) = words.cut_last(' ') else panic("an edge is a name and a verb")
  episode = story.names.find(name) else panic("an edge names an episode")
  match verb {
    "starts" => start_of(episode)
    "ends" => end_of(episode)
    else => panic("an episode starts or ends")
  }
}

// Whether the words let a stop start before the previous one, with it, and after it.
fn turn_meaning(words: Str) -> (Bool, Bool, Bool) {
  match words {
    "starts earlier" => (true, false, false)
    "same start" => (false, true, false)
    "starts later" => (false, false, true)
    "starts no later" => (true, true, false)
    "starts no earlier" => (false, true, true)
    "earlier or later?" => (true, true, true)
    else => panic("a turn has one of six wordings")
  }
}

// Checks the words that lead to a position in the telling.
pub fn check_turn(story: Story, known: Deduction, position: Size, words: Str) {
  (previous, current) = (story.telling[position - 1].episode, story.telling[position].episode)
  expect turn_meaning(words) == known.orders(start_of(current), start_of(previous))
}

pub data ShownStep { from: Edge, words: Text, to: Edge, source: Text }

// Each statement is a label such as "line 4", and the text beside it.
pub data ShownCircle { heading: Text, statements: List<(Text, Text)>, steps: List<ShownStep> }

// Checks that each circle conflicts and has no innocent statement, and that the rest are possible.
pub fn check_conflicts(story: Story, shown: [ShownCircle]) {
  var rest = story.statements
  for circle in shown {
    blamed = circle.statements.map(((label, text)) => {
      statement = statement_at(story, label)
      expect statement.text == text and rest.has(statement)
      statement
    })

    expect circle.heading == match blamed.size {
      1 => "This statement can't be true"
      2 => "These two statements can't both be true"
      count => "These {count} statements can't all be true"
    }

    expect not is_possible(story, blamed)
    for spared in 0..blamed.size {
      expect is_possible(story, blamed[..spared] + blamed[spared + 1..])
    }

    check_steps(story, circle)
    rest.retain(statement => not blamed.has(statement))
  }

  expect is_possible(story, rest)
}

// Checks the lines that follow a question, in a possible story.
pub fn check_answer(story: Story, question: Statement, lines: [Text]) {
  if lines[0] == "Open, and this is what's known" {
    expect not forces(story, story.statements, question, true)
    expect not forces(story, story.statements, question, false)
    check_what_is_known(story, question, lines[1..])
    return
  }

  cited = lines[1..].map(line => {
    (label, text) = line.cut_text(": ")
    statement = statement_at(story, label)
    expect text == statement.text
    statement
  })

  expect cited == story.statements.filter(statement => cited.has(statement))

  (word, grounds) = lines[0].cut_text(", ")
  expect word is "Yes" | "No"
  expect grounds == if cited.is_empty() { "in any story" } else { "because of" }
  expect forces(story, cited, question, word == "Yes")
  for spared in 0..cited.size {
    expect not forces(story, cited[..spared] + cited[spared + 1..], question, word == "Yes")
  }
}

fn forces(story: Story, statements: [Statement], question: Statement, is_true: Bool) -> Bool {
  deduction.forces(story.names.size, statements, question, is_true)
}

fn check_what_is_known(story: Story, question: Statement, lines: [Text]) {
  known = deduce(story.names.size, story.statements)
  (a, b) = (story.names[question.subject], story.names[question.object])
  expect lines.size == 4
  for i, (left, right) in [
    ("starts", "starts"),
    ("starts", "ends"),
    ("ends", "starts"),
    ("ends", "ends"),
  ] {
    words = lines[i].strip_prefix("{a} {left} ")?.strip_suffix(" {b} {right}")
      else panic("it compares those edges")
    expect comparison_meaning(words)
      == known.orders(edge_called(story, "{a} {left}"), edge_called(story, "{b} {right}"))
  }
}

// Whether the words let the left edge be before the right one, with it, and after it.
fn comparison_meaning(words: Str) -> (Bool, Bool, Bool) {
  match words {
    "before" => (true, false, false)
    "when" => (false, true, false)
    "after" => (false, false, true)
    "no later than" => (true, true, false)
    "no earlier than" => (false, true, true)
    "in any order with" => (true, true, true)
    else => panic("a comparison has one of six wordings")
  }
}

fn is_possible(story: Story, statements: [Statement]) -> Bool {
  deduce(story.names.size, statements).is_possible()
}

fn statement_at(story: Story, label: Str) -> Statement {
  (kind, some(digits)) = label.cut(' ') else panic("a label is a word and a number")
  number = digits.to_int() else panic("a label ends with a number")
  source: Source = match kind {
    "line" => :line(number)
    "supposition" => :supposition(number)
    else => panic("a label names a line or a supposition")
  }

  story.statements.first_where(statement => statement.source == source)
    else panic("a label names a statement")
}

// The steps come back to where they began, and each says just what its source does.
fn check_steps(story: Story, circle: ShownCircle) {
  steps = circle.steps
  expect steps.any(step => step.words == "before")
  expect Set.of(steps.map(step => step.source).filter(source => source != "it takes time"))
    == Set.of(circle.statements.map(((label, _)) => label))
  for index, step in steps {
    expect step.to == steps[(index + 1) % steps.size].from

    sources: List<Statement> = if step.source == "it takes time" {
      []
    } else {
      [statement_at(story, step.source)]
    }

    said = deduce(story.names.size, sources)
    (_, may_tie, may_follow) = said.orders(step.from, step.to)
    expect not may_follow
    if said.is_possible() {
      expect step.words == if may_tie { "no later than" } else { "before" }
    } else {
      // Anything follows from a statement that can't be true.
      expect step.words is "before" | "no later than"
    }
  }
}
