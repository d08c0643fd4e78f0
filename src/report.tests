import ./chronology
import ./deduction { Deduction }
import ./samples { story_from }
import ./story { Edge, Statement }
import ./tales
import ./trial
import ./wording { ShownCircle, ShownStep, edge_called }

fn report_on(lines: Str) -> Text {
  story = story_from(lines)
  write(story, chronology.judge(story))
}

test "a settled story has one order" {
  expect report_on("title: Tide; - wake: in the rain; - storm; storm meets wake") == """
    Tide

    Telling order
      1. wake: in the rain
      2. storm (starts earlier)

    Story order: the only one that fits
      [1]   storm starts
      [2]   wake starts = storm ends
      [3]   wake ends

    """
}

test "every open order is named" {
  expect report_on("- a; - b; - c; - d; a before c; b before c; d within c") == """
    Telling order
      1. a
      2. b (earlier or later?)
      3. c (starts later)
      4. d (starts no earlier)

    Story order: one of several that fit, with ? on whatever is left open
      [1] ? a starts (in any order with [2, 4])
      [2] ? b starts (in any order with [1, 3])
      [3] ? a ends (in any order with [2, 4])
      [4] ? b ends (in any order with [1, 3])
      [5] ? c starts (may coincide with [6])
      [6] ? d starts (may coincide with [5])
      [7] ? d ends (may coincide with [8])
      [8] ? c ends (may coincide with [7])

    """
}

test "a conflict is explained in place of an order" {
  expect report_on("- a; - b; - c; a before b; c after a; b within a") == """
    Telling order
      1. a
      2. b
      3. c

    These two statements can't both be true
      line 4: a before b
      line 6: b within a
    because time would run in a circle:
      a ends before b starts (line 4)
      b starts before b ends (it takes time)
      b ends no later than a ends (line 6)

    """
}

test "a conflict quotes its statements' evidence" {
  expect report_on("- a; - b; a before b:p. 2; b before a:")
    .contains("\n  line 3: a before b: p. 2\n  line 4: b before a\n")
}

test "a trial reading says so first, after any title" {
  var story = story_from("title: Tide; - a; - b; a before b: p. 2; b before a")
  guess = Statement { ..story.statements[1], source: :supposition(1) }
  story = trial.reading(story, Set.of([story.statements[0].source]), [guess])
  expect write(story, chronology.judge(story)).starts_with("""
    Tide

    Trial reading
      without line 4: a before b: p. 2
      supposition 1: b before a

    Telling order

    """)
}

test "runs of places are shortened" { expect labels([0, 2, 3, 4, 6, 7]) == "[1, 3-5, 7-8]" }

test "a name can't send codes to the terminal" {
  expect not report_on("title: \u{1b}[2J; - \u{1b}[2J").contains("\u{1b}")

  story = Story { ..story_from("- \u{1b}[2J; - b"), hidden: Set.of([0]) }
  expect not write(story, chronology.judge(story)).contains("\u{1b}")
}

// The rest of these tests read a generated story's report back, and compare it with the model.

fn sections_of(story: Story, questions: [Statement] = []) -> List<List<Text>> {
  report = write(story, chronology.judge(story), questions)
  report.split_text("\n\n").map(section => section.lines().map(line => copy line.trim()))
}

// Splits "words (remark)".
fn cut_remark(line: Str) -> (Str, Str) {
  (words, remark) = line.cut_text(" (")
  (words, (remark else "").trim_suffix(")"))
}

test "the report keeps the telling order, and each turn allows just what the story does" (
  seed: u64,
  is_doubtful: Bool,
) {
  story = if is_doubtful { tales.doubtful(seed) } else { tales.possible(seed) }
  known = deduction.deduce(story.names.size, story.statements)
  lines = sections_of(story)[0][1..].map(line => copy line)
  expect lines.size == story.telling.size
  for position, stop in story.telling {
    (entry, turn) = cut_remark(lines[position])
    note: Text = if stop.note.is_empty() { "" } else { ": {stop.note}" }
    expect entry == "{position + 1}. {story.names[stop.episode]}{note}"
    if position > 0 and known.is_possible() {
      wording.check_turn(story, known, position, turn)
    } else {
      expect turn == ""
    }
  }
}

// A line of the story order. Places are numbered from 1, as they're printed.
type Place { edges: List<Edge>, has_mark: Bool, unordered: List<Int>, maybe_tied: List<Int> }

fn read_place(story: Story, number: Int, line: Str) -> Place {
  (words, doubts) = cut_remark(line)
  rest = words.strip_prefix("[{number}] ") else panic("the places are numbered in order")
  Place {
    edges: rest[2..].split_text(" = ").map(edge => edge_called(story, edge)),
    has_mark: rest.starts_with("? "),
    unordered: numbers_after(doubts, "in any order with ["),
    maybe_tied: numbers_after(doubts, "may coincide with ["),
  }
}

fn numbers_after(doubts: Str, opening: Str) -> List<Int> {
  (_, some(rest)) = doubts.cut_text(opening) else return []
  var numbers = List<Int>()
  for run in rest.cut(']').0.split_text(", ") {
    (first, last) = run.cut('-')
    (some(from), some(to)) = (first.to_int(), (last else first).to_int()) else panic("it's a run")
    for number in from..=to { numbers.push(number) }
  }

  numbers
}

// Whether a reader would think that the place `a` can be before `b`, with it, and after it.
fn stated_orders(place: Place, a: Int, b: Int) -> (Bool, Bool, Bool) {
  if place.unordered.has(b) { return (true, true, true) }
  (a < b, a == b or place.maybe_tied.has(b), a > b)
}

test "the story order says of each two edges just what the statements do" (seed: u64) {
  story = tales.possible(seed)
  known = deduction.deduce(story.names.size, story.statements)
  [_, section] = sections_of(story) else panic("a possible story's report has two sections")
  places = List.filled_by(section.size - 1, i => read_place(story, i + 1, section[i + 1]))
  edges = places.flat_map(place => place.edges)
  expect edges.size == 2 * story.names.size and Set.of(edges).size == edges.size
  for i, place in places {
    for a in place.edges {
      expect place.has_mark == edges.any(b => not known.is_settled(a, b))
      for j, other in places {
        for b in other.edges {
          expect stated_orders(place, i + 1, j + 1) == known.orders(a, b)
        }
      }
    }
  }

  expect section[0].contains("the only one that fits") == places.all(place => not place.has_mark)
}

test "hiding changes only the story order, and the section before that names all that it lacks" (
  seed: u64,
) {
  whole = tales.possible(seed)
  story = tales.hiding(whole, seed)
  if story.hidden.is_empty() { return }

  [telling, hidden, order] = sections_of(story) else panic("there's a section for what's hidden")
  expect telling == sections_of(whole)[0] and order == sections_of(deduction.shown_part(story))[1]

  edges = List
    .filled_by(order.size - 1, i => read_place(story, i + 1, order[i + 1]))
    .flat_map(place => place.edges)
  lacking = story.episodes().filter(episode => not edges.any(edge => edge.episode == episode))
  expect Set.of(lacking) == story.hidden
  expect hidden[0] == "Hidden episodes"
    and hidden[1..] == lacking.map(episode => copy story.names[episode])
}

test "hiding changes no answer and no conflict" (seed: u64) {
  whole = each(tales.possible(seed), tales.supposing(seed))
  (story, questions) = (tales.hiding(whole, seed), tales.questions(whole, seed))
  expect sections_of(story, questions) == sections_of(whole, questions)
  if not deduction.deduce(whole.names.size, whole.statements).is_possible() {
    expect sections_of(story) == sections_of(whole)
  }
}

fn read_step(story: Story, line: Str) -> ShownStep {
  (comparison, source) = cut_remark(line)
  words: Text = if comparison.contains(" before ") { "before" } else { "no later than" }
  (from, some(to)) = comparison.cut_text(" {words} ") else panic("a step compares two edges")
  ShownStep { from: edge_called(story, from), words, to: edge_called(story, to), source }
}

fn read_circle(story: Story, lines: [Text]) -> ShownCircle {
  middle = lines.find("because time would run in a circle:") else panic("it's a conflict")
  ShownCircle {
    heading: lines[0],
    statements: lines[1..middle].map(line => {
      (label, text) = line.cut_text(": ")
      (copy label, copy (text else ""))
    }),
    steps: lines[middle + 1..].map(line => read_step(story, line)),
  }
}

test "the report's conflicts are real, and each step says what its line does" (seed: u64) {
  story = each(tales.doubtful(seed), tales.supposing(seed))
  if deduction.deduce(story.names.size, story.statements).is_possible() { return }
  conflicts = sections_of(story)[if story.changes.is_empty() { 1 } else { 2 }..]
  wording.check_conflicts(story, conflicts.map(lines => read_circle(story, lines)))
}

test "each answer says just what the statements do, whatever else is asked" (seed: u64) {
  story = each(tales.possible(seed), tales.supposing(seed))
  questions = tales.questions(story, seed)
  sections = sections_of(story, questions)
  if not deduction.deduce(story.names.size, story.statements).is_possible() {
    expect sections == sections_of(story)
    return
  }

  first = if story.changes.is_empty() { 0 } else { 1 }
  expect sections.size == first + questions.size
  for index, question in questions {
    section = sections[first + index]
    expect section[0] == "Question {index + 1}: {question.text}"
    expect section[1..] == sections_of(story, [question])[first][1..]
    wording.check_answer(story, question, section[1..])
  }
}

test "an open answer can say that two edges coincide" {
  story = story_from("- a; - b; a starts when b")
  question = Statement { ..story.statements[0], relation: :coincides }
  expect sections_of(story, [question])[0][2] == "a starts when b starts"
}
