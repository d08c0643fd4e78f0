// The verdict on a story, in words.
import printf
import ./answers
import ./chronology { Chronology, Verdict }
import ./circles { Circle, Step }
import ./precedence { Order }
import ./story { Change, Statement, Story }

pub fn write(story: Story, verdict: Verdict, questions: [Statement] = []) -> Text {
  proved require verdict.is_about(story)

  var sections = List<List<Text>>()
  if story.title is some(title) { sections.push([title]) }
  if not story.changes.is_empty() { sections.push(trial_reading(story)) }
  match verdict {
    :possible(chronology) if not questions.is_empty() => for index, question in questions {
      heading = "Question {index + 1}: {question.text}"
      sections.push([heading] + answer_to(chronology, question))
    }
    :possible(chronology) => {
      sections.push(telling_order(story, verdict))
      if not story.hidden.is_empty() { sections.push(hidden_episodes(story)) }
      sections.push(story_order(chronology))
    }
    :impossible(circles) => {
      sections.push(telling_order(story, verdict))
      for circle in circles { sections.push(conflict(story, circle)) }
    }
  }

  // Names come from a file that may be someone else's, and this goes to a terminal.
  paragraphs =
    sections.map(lines => lines.map(line => printf.replace_control_chars(line)).join("\n"))
  paragraphs.join("\n\n") + "\n"
}

pub const trial_heading = "Trial reading"

pub fn change_words(change: Change) -> Text {
  match change {
    :set_aside(statement) => "without {statement.citation()}"
    :supposed(statement) => statement.citation()
  }
}

fn trial_reading(story: Story) -> List<Text> {
  heading: Text = trial_heading
  [heading] + story.changes.map(change => "  {change_words(change)}")
}

pub table turn_words(turn: Order) -> Str {
  :earlier    => "starts earlier"
  :same       => "same start"
  :later      => "starts later"
  :no_later   => "starts no later"
  :no_earlier => "starts no earlier"
  :unknown    => "earlier or later?"
}

fn telling_order(story: Story, verdict: Verdict) -> List<Text> {
  var lines: List<Text> = ["Telling order"]
  width = "{story.telling.size}".size
  for position, stop in story.telling {
    var line = "  {"{position + 1}".pad_start(width)}. {story.names[stop.episode]}"
    if not stop.note.is_empty() { line += ": {stop.note}" }
    if position > 0 and verdict is :possible(chronology) {
      line += " ({turn_words(chronology.turn_at(position))})"
    }

    lines.push(line)
  }

  lines
}

pub const hidden_heading = "Hidden episodes"

fn hidden_episodes(story: Story) -> List<Text> {
  heading: Text = hidden_heading
  [heading] + story.hidden_names().map(name => "  {name}")
}

fn story_order(chronology: Chronology) -> List<Text> {
  var lines = List<Text>(), is_settled = true
  width = label(chronology.instants.size - 1).size
  for place, instant in chronology.instants {
    number = label(place).pad_start(width)
    edges = instant.map(edge => chronology.story().describe(edge)).join(" = ")
    doubts = doubts_about(chronology, place)
    if doubts.is_empty() {
      lines.push("  {number}   {edges}")
    } else {
      lines.push("  {number} ? {edges} ({doubts.join("; ")})")
      is_settled = false
    }
  }

  heading: Text = if is_settled {
    "Story order: the only one that fits"
  } else {
    "Story order: one of several that fit, with ? on whatever is left open"
  }

  [heading] + lines
}

fn doubts_about(chronology: Chronology, place: Size) -> List<Text> {
  var unordered = List<Int>(), maybe_tied = List<Int>()
  for other in 0..chronology.instants.size {
    match chronology.order(place, other) {
      :unknown => unordered.push(other)
      :no_later | :no_earlier => maybe_tied.push(other)
      :earlier | :same | :later => {}
    }
  }

  var doubts = List<Text>()
  if not unordered.is_empty() { doubts.push("in any order with {labels(unordered)}") }
  if not maybe_tied.is_empty() { doubts.push("may coincide with {labels(maybe_tied)}") }
  doubts
}

// The brackets tell a place in the story's order from a position in the telling.
fn label(place: Int) -> Text { "[{place + 1}]" }

// Writes rising places with their runs shortened, as in "[2, 4-7]".
fn labels(places: [Int]) -> Text {
  var runs = List<Text>(), first = 0
  for last, place in places {
    if places.get(last + 1) == place + 1 { continue }
    runs.push(if first == last { "{place + 1}" } else { "{places[first] + 1}-{place + 1}" })
    first = last + 1
  }

  "[{runs.join(", ")}]"
}

fn answer_to(chronology: Chronology, question: Statement) -> List<Text> {
  story = chronology.story()
  match answers.answer(chronology, question) {
    :forced(is_true, reason) => {
      word: Text = if is_true { "Yes" } else { "No" }
      if reason.is_empty() { return ["{word}, in any story"] }
      ["{word}, because of"] + citations(story, reason)
    }
    :open(known) => {
      heading: Text = "Open, and this is what's known"
      [heading] + known.map(
        fact => "  {story.describe(fact.left)} {order_words(fact.order)} {story.describe(fact.right)}"
      )
    }
  }
}

table order_words(order: Order) -> Str {
  :earlier    => "before"
  :same       => "when"
  :later      => "after"
  :no_later   => "no later than"
  :no_earlier => "no earlier than"
  :unknown    => "in any order with"
}

fn citations(story: Story, indexes: [Size]) -> List<Text> {
  indexes.map(index => "  {story.statements[index].citation()}")
}

pub fn conflict_heading(circle: Circle) -> Text {
  match circle.statements().size {
    1 => "This statement can't be true"
    2 => "These two statements can't both be true"
    count => "These {count} statements can't all be true"
  }
}

fn conflict(story: Story, circle: Circle) -> List<Text> {
  var lines = [conflict_heading(circle)] + citations(story, circle.statements())
  lines.push("because time would run in a circle:")
  lines + circle.steps.map(step => "  {explain(story, step)}")
}

fn explain(story: Story, step: Step) -> Text {
  (from, to) = (story.describe(step.link.from), story.describe(step.link.to))
  "{from} {step_words(step)} {to} ({step_source(story, step)})"
}

pub fn step_words(step: Step) -> Text {
  if step.link.is_strict { "before" } else { "no later than" }
}

pub fn step_source(story: Story, step: Step) -> Text {
  index = step.statement else return "it takes time"
  story.statements[index].source.label()
}
