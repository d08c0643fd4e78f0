fn relation_in(statement: Str) -> Relation {
  [only] = parse("- a\n- b\n{statement}").statements else panic("there's one statement")
  expect only.subject == 0 and only.object == 1 and only.line_number == 3
  only.relation
}

fn mistakes_in(text: Str) -> List<(Int, Problem)> {
  _ = parse(text) catch :mistakes(mistakes) {
    return mistakes.map(mistake => (mistake.line_number, mistake.problem))
  }

  []
}

test "each phrase gives its relation" {
  expect relation_in("a before b") == :before
  expect relation_in("a happens after b") == :after
  expect relation_in("a is during b") == :during
  expect relation_in("a within b") == :within
  expect relation_in("a meets b") == :meets
  expect relation_in("a contains b") == :contains
  expect relation_in(each("a overlaps b", "a overlaps with b")) == :overlaps
  expect relation_in("a coincides with b") == :coincides
  expect relation_in("a begins during b") == :edge_during(:start)
  expect relation_in("a ends during b") == :edge_during(:end)
  expect relation_in(each("a starts when b", "a begins when b")) == :edges(:start, :same, :start)
  expect relation_in("a starts when b ends") == :edges(:start, :same, :end)
  expect relation_in("a ends before b ends") == :edges(:end, :earlier, :end)
  expect relation_in("a starts after b begins") == :edges(:start, :later, :start)
  expect relation_in("a ends no later than b starts") == :edges(:end, :no_later, :start)
  expect relation_in("a starts no earlier than b ends") == :edges(:start, :no_earlier, :end)
}

test "case, spacing and a full stop don't matter" {
  expect relation_in("  A \t Before\u{a0}B.") == :before
}

test "the telling keeps its order, and can return to an episode" {
  story =
    parse("\u{feff}Title: Tide\r\n# a comment\n- wake: rain: again\n\n- the 10:30 train\n-Wake:")
  expect story.title == "Tide"
  expect story.names == ["wake", "the 10:30 train"]
  expect story.telling
    == [Stop { episode: 0, note: "rain: again" }, Stop { episode: 1 }, Stop { episode: 0 }]
}

test "a statement can come first, and a name can hold a phrase" {
  story = parse("the night before before ever after\n- ever after\n- the night before")
  expect story.statements is [Statement { subject: 1, relation: :before, object: 0, .. }]
}

test "a statement with two readings is refused" {
  expect mistakes_in("- a\n- a starts\n- b\na starts during b") == [(4, :ambiguous)]
}

test "every mistake is reported, in order" {
  text = """
    a before The Flood.
    - a
    -
    - #1
    title: one
    title: two
    a then a
    a ends when a
    flod starts before a ends
    """
  expect mistakes_in(text) == [
    (1, :unknown_episode("The Flood")),
    (3, :unnamed_episode),
    (4, :reserved_name("#1")),
    (6, :second_title),
    (7, :no_phrase),
    (8, :missing_edge),
    (9, :unknown_episode("flod")),
  ]
}

test "a story needs an episode" { expect parse(each("", "title: x\n# y")) fails :no_episodes }

type Word = a | b | before | starts | ends | when | during

test "a line is read or refused, and never skipped" {
  words = [each(Word.all), each(Word.all), each(Word.all)]
  text = "- a\n- b\n- a starts\na {words.map(word => word.name).join(" ")}"
  mistakes = mistakes_in(text)
  if mistakes.is_empty() {
    expect parse(text).statements.size == 1
  } else {
    expect mistakes is [(4, _)]
  }
}

test "no text makes the parser panic" (name: Text, line: Text) {
  _ = parse("- {name}\n{name} before {line}\n{line}") catch _ {}
}
