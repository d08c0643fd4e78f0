import random
import ./parser { mistakes_in, parse, relation_in }
import ./phrasings { Word, pick, respelled, wordings }
import ./tales

test "each phrase gives its relation" {
  expect relation_in("a before b") == :before
  expect relation_in("a happens after b") == :after
  expect relation_in("a is during b") == :during
  expect relation_in("a within b") == :within
  expect relation_in("a meets b") == :meets
  expect relation_in("a contains b") == :contains
  expect relation_in(each("a overlaps b", "a overlaps with b")) == :overlaps
  expect relation_in("a coincides with b") == :coincides
  expect relation_in("a begins during b") == :edge_during(:start)
  expect relation_in("a ends during b") == :edge_during(:end)
  expect relation_in(each("a starts when b", "a begins when b")) == :edges(:start, :same, :start)
  expect relation_in("a starts when b ends") == :edges(:start, :same, :end)
  expect relation_in("a ends before b ends") == :edges(:end, :earlier, :end)
  expect relation_in("a starts after b begins") == :edges(:start, :later, :start)
  expect relation_in("a ends no later than b starts") == :edges(:end, :no_later, :start)
  expect relation_in("a starts no earlier than b ends") == :edges(:start, :no_earlier, :end)
}

test "every wording in the README gives its relation, and there are no others" {
  var count = 0
  for relation in tales.every_relation {
    for statement in wordings("a", relation, "b") {
      expect relation_in(statement) == relation
      count += 1
    }
  }

  expect count == phrases.all.size
}

test "a statement with two readings is refused" {
  expect mistakes_in("- a\n- a starts\n- b\na starts during b") == [(4, :ambiguous)]
}

type Name = List<Word> where 1 <= it.size <= 2

fn spelled(words: [Word]) -> Text { words.map(word => word.name).join(" ") }

test "with names that are made of phrases' words, a line is read just if it has one reading" (
  extra: List<Name>,
  subject: Name,
  object: Name,
) {
  names = Set.of(([subject, object] + extra.first_items(6)).map(name => spelled(name))).keys()
  var readings = Map<Text, List<(Int, Relation, Int)>>()
  for a, first in names {
    for b, second in names {
      for relation in tales.every_relation {
        for line in wordings(first, relation, second) {
          readings.get_or_insert(line, []).push((a, relation, b))
        }
      }
    }
  }

  episodes = names.map(name => "- {name}\n").join("")
  for relation in tales.every_relation {
    for line in wordings(spelled(subject), relation, spelled(object)) {
      if readings.get(line) is some([only]) {
        statements = parse(episodes + line).statements
        expect statements.map(read => (Int(read.subject), read.relation, Int(read.object)))
          == [only]
      } else {
        expect mistakes_in(episodes + line) == [(names.size + 1, :ambiguous)]
      }
    }
  }
}

test "evidence changes no meaning, and is quoted after a colon and a space" {
  (colon, evidence) = (each(":", ": ", " : "), each("p. 5", "b before a", "at 10:30: \"so\".", ""))
  for relation in tales.every_relation {
    for words in wordings("a", relation, "b") {
      [plain] = parse("- a\n- b\n{words}").statements else panic("there's one statement")
      text = if evidence.is_empty() { words } else { "{words}: {evidence}" }
      expect parse("- a\n- b\n{words}{colon}{evidence}").statements == [Statement { ..plain, text }]
    }
  }
}

test "a colon between two digits doesn't begin the evidence" {
  story = parse("- a\n- act 1\n- act 1:2\na before act 1:2\na before act 1 :2")
  expect story.statements.map(said => (said.object, said.text))
    == [(2, "a before act 1:2"), (1, "a before act 1: 2")]
}

test "a mistake is looked for in the statement, and not in its evidence" {
  expect mistakes_in("- a\n- b\na before duel: p. 4\na ends when b: ends\nnote: a before b")
    == [(3, :unknown_episode("duel")), (4, :missing_edge), (5, :no_phrase)]
}

fn supposed(text: Str) -> Statement {
  NameIndex.of(parse("- a\n- b")).parse_statement(:supposition(1), text)
}

test "a statement reads the same apart from the story as at its end" (seed: u64) {
  story = tales.doubtful(seed)
  episodes = story.names.map(name => "- {name}\n").join("")
  name_index = NameIndex.of(parse(episodes))
  var rng = random.new(~seed)
  for said in story.statements {
    wording =
      pick(edit rng, wordings(story.names[said.subject], said.relation, story.names[said.object]))
    words = respelled(edit rng, wording).replace(" ", pick(edit rng, [" ", "\t ", "\u{a0}"]))
    text = " {words}{pick(edit rng, ["", ":", ":p.  4", " : 10:30", "\n"])}"
    expect [name_index.parse_statement(:line(story.names.size + 1), text)]
      == parse(episodes + text).statements
  }
}

test "apart from the story, nothing but one statement is read" {
  expect supposed(each("", " ", "- c", "title: a before b", ": a before b")) fails :no_phrase
  expect supposed("# a before b") fails :unknown_episode("# a")
  expect supposed(each("- a before b", "-a before b: p. 4")) fails :dashed_statement

  line_break = each("\n", "\r\n", "\r", "\u{2028}")
  expect supposed("a before b: p. 4{line_break}b before a") fails :unusual_line_break
  expect supposed("a before{line_break}b") fails :unusual_line_break
}
