import random
import ./phrasings { Word, pick, respelled, wordings }
import ./relations { Relation }
import ./story { Statement }
import ./tales

pub fn relation_in(statement: Str) -> Relation {
  [only] = parse("- a\n- b\n{statement}").statements else panic("there's one statement")
  expect only.subject == 0 and only.object == 1 and only.source == :line(3)
  only.relation
}

pub fn mistakes_in(text: Str) -> List<(Int, Problem)> {
  _ = parse(text) catch :mistakes(mistakes) {
    return mistakes.map(mistake => (mistake.line_number, mistake.problem))
  }

  []
}

test "the telling keeps its order, and can return to an episode" {
  story =
    parse("\u{feff}Title: Tide\r\n# a comment\n- wake: rain: again\n\n- the 10:30 train\n-Wake:")
  expect story.title == "Tide"
  expect story.names == ["wake", "the 10:30 train"]
  expect story.telling
    == [Stop { episode: 0, note: "rain: again" }, Stop { episode: 1 }, Stop { episode: 0 }]
}

test "a statement can come first, and a name can hold a phrase" {
  story = parse("the night before before ever after\n- ever after\n- the night before")
  expect story.statements is [Statement { subject: 1, relation: :before, object: 0, .. }]
}

test "a statement isn't mistaken for the title" {
  story = parse("title: before b\n- title::\n- b")
  expect story.title == "before b" and story.names == ["title", "b"]
  expect parse("title before b\n- title\n- b").statements.size == 1
  expect parse("title: a before b\n- a\n- b").title == "a before b"
}

test "every mistake is reported, in order" {
  text = """
    a before The Flood.
    - a
    -
    - #1
    title: one
    title: two
    a then a
    a ends when a
    - a meets a
    flod starts before a ends
    """
  expect mistakes_in(text) == [
    (1, :unknown_episode("The Flood")),
    (3, :unnamed_episode),
    (4, :reserved_name("#1")),
    (6, :second_title),
    (7, :no_phrase),
    (8, :missing_edge),
    (9, :dashed_statement),
    (10, :unknown_episode("flod")),
  ]
}

test "a story needs an episode" { expect parse(each("", "title: x\n# y")) fails :no_episodes }

test "a line is read or refused, and never skipped" {
  words = [each(Word.all), each(Word.all), each(Word.all)]
  text = "- a\n- b\n- a starts\na {words.map(word => word.name).join(" ")}"
  mistakes = mistakes_in(text)
  if mistakes.is_empty() {
    expect parse(text).statements.size == 1
  } else {
    expect mistakes is [(4, _)]
  }
}

test "no text makes the parser panic" (name: Text, line: Text) {
  _ = parse("- {name}\n{name} before {line}\n{line}") catch _ {}
}

test "a written story reads back whole, however its lines are mixed and spaced" (seed: u64) {
  story = tales.doubtful(seed)
  var rng = random.new(~seed), lines = List<Text>(), told = 0, statements = List<Statement>()
  while told < story.telling.size or statements.size < story.statements.size {
    if rng.chance(0.2) {
      lines.push(pick(edit rng, ["", " \t", "# wake before wake", "  #- the storm"]))
    } else if rng.chance(0.3) and story.telling.get(told) is some(stop) {
      dash = pick(edit rng, ["-", "- ", " -\t"])
      colon = if stop.note.is_empty() { "" } else { ": " }
      lines.push("{dash}{story.names[stop.episode]}{colon}{stop.note}")
      told += 1
    } else if story.statements.get(statements.size) is some(statement) {
      (a, b) = (story.names[statement.subject], story.names[statement.object])
      var text = pick(edit rng, wordings(a, statement.relation, b)) + pick(edit rng, ["", "."])
      if rng.chance(0.3) { text = text.upper_ascii() }
      lines.push(text.replace(" ", pick(edit rng, [" ", "  ", "\t", "\u{a0}"])))
      statements.push(Statement { ..statement, source: :line(lines.size), text })
    }
  }

  expect parse(lines.join(pick(edit rng, ["\n", "\r\n"]))) == Story { ..story, statements }
}

// The lines that are refused, each of which has to be refused for its dash.
fn dashed_statements_in(lines: [Text]) -> List<Int> {
  mistakes_in(lines.join("\n")).map(((line_number, problem)) => {
    expect problem.message() == "this reads as a statement, so drop its dash or rename the episode"
    line_number
  })
}

test "a statement is used or refused, whatever its wording, dash, note and place" (seed: u64) {
  story = tales.doubtful(seed)
  var rng = random.new(~seed), lines = story.names.map(name => ("- {name}", false))
  for statement in story.statements {
    (a, b) = (story.names[statement.subject], story.names[statement.object])
    wording = pick(edit rng, wordings(a, statement.relation, b))
    text = respelled(edit rng, wording)
    if rng.chance(0.3) {
      dash = pick(edit rng, ["-", "- ", " -\t"])
      lines.push((dash + text + pick(edit rng, ["", ":", " : page 4", ":page 4"]), true))
    } else {
      lines.push((text, false))
    }
  }

  rng.shuffle(edit lines)
  numbers = List.filled_by(lines.size, index => index + 1)
  expect dashed_statements_in(lines.map(line => line.0))
    == numbers.filter(number => lines[number - 1].1)
}

test "with names that are made of phrases' words, one is refused just if it's a statement" (
  seed: u64,
) {
  // Each long name is a phrase between two others, which may be long too, and may not be listed.
  var rng = random.new(seed), names: List<Text> = ["a", "b", "a starts", "before", "b ends"]
  for _ in 0..6 {
    (a, b) = (pick(edit rng, names), pick(edit rng, names))
    relation = tales.every_relation[rng.below(tales.every_relation.size)]
    names.push(pick(edit rng, wordings(a, relation, b)))
  }

  listed = List.filled_by(12, _ => pick(edit rng, names))
  var statements = Set<Text>()
  for a in listed {
    for b in listed {
      for relation in tales.every_relation { statements.extend(wordings(a, relation, b)) }
    }
  }

  numbers = List.filled_by(listed.size, index => index + 1)
  expect dashed_statements_in(listed.map(name => "- {name}"))
    == numbers.filter(number => statements.has(listed[number - 1]))
}

// Text that may stand on either side of a colon. The last two are digits, but not from 0 to 9.
table Piece | text: Str {
  letter    | "a"
  accented  | "é"
  slash     | "/"
  zero      | "0"
  nine      | "9"
  time      | "10:30"
  seconds   | "1:2:3"
  arabic    | "٣"
  wide      | "３"
}

fn Piece.is_number(self) -> Bool { self is :zero | :nine | :time | :seconds }

test "however a colon is spaced, it begins a note unless it joins two digits" (rest: List<Piece>) {
  for last in Piece.all {
    for first in Piece.all {
      for colon in [":", ": ", " :", " : ", ":\t", "\u{a0}:"] {
        name = "act {last.text}"
        note = ([first] + rest.first_items(3)).map(piece => piece.text).join(": ")
        story = parse("title{colon}{note}\n- {name}\n- {name}{colon}{first.text}:x:{note}")
        expect story.title == note
        if colon == ":" and last.is_number() and first.is_number() {
          expect story.names == [name, "{name}:{first.text}"]
          expect story.telling == [Stop { episode: 0 }, Stop { episode: 1, note: "x:{note}" }]
        } else {
          expect story.names == [name]
          expect story.telling
            == [Stop { episode: 0 }, Stop { episode: 0, note: "{first.text}:x:{note}" }]
        }
      }
    }
  }
}

test "a colon at either end of a line has no digit on that side" {
  expect parse("- act 1\n- act 1:").names == ["act 1"]
  expect mistakes_in("-:1") == [(1, :unnamed_episode)]
}
