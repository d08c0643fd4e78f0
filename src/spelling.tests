import random
import ./parser { mistakes_in, parse, relation_in }
import ./phrasings { pick, respelled, wordings }
import ./statements { NameIndex }
import ./story { Stop }
import ./tales

test "case, spacing and a full stop don't matter" {
  expect relation_in("  A \t Before\u{a0}B.") == :before
}

test "a name that trails off is the same name" {
  expect parse("- the wait...\n- dawn\n- the wait").names == ["the wait...", "dawn"]
  expect mistakes_in("- the wait...\n- dawn\ndawn after the wait....").is_empty()
  expect mistakes_in("- dawn\ndawn after the wait...") == [(2, :unknown_episode("the wait"))]
}

test "case and full stops change nothing, on any word of a name or a statement" (seed: u64) {
  story = tales.doubtful(seed)
  var rng = random.new(~seed), lines = List<Text>()
  for stop in story.telling {
    lines.push("- {respelled(edit rng, story.names[stop.episode])}")
  }

  for statement in story.statements {
    (a, b) = (story.names[statement.subject], story.names[statement.object])
    wording = pick(edit rng, wordings(a, statement.relation, b))
    lines.push(respelled(edit rng, wording))
  }

  found = parse(lines.join("\n"))
  expect found.telling.map(stop => stop.episode) == story.telling.map(stop => stop.episode)
  expect found.statements.map(said => (said.subject, said.relation, said.object))
    == story.statements.map(said => (said.subject, said.relation, said.object))
}

// The spellings in one row match each other, and none in another row. These come from README.md.
const spellings: List<List<Text>> = [
  ["'", "’", "‘", "\u{2bc}"],
  ["\"", "“", "”"],
  ["...", "…"],
  ["ŉ", "\u{2bc}N", "'n"],  // Unicode gives ŉ the capital U+02BC N.
  [".."],
  ["‥"],
  ["„"],
  ["«"],
  ["\u{2033}"],
  ["`"],
  ["\u{2bb}"],
  ["\u{200c}"],
  ["\u{200d}"],
  ["："],
  ["-"],
  ["‐"],
  [""],
]

test "two names are one episode just if their spellings match, wherever they're used" {
  (row, other_row) = (each(0..spellings.size), each(0..spellings.size))
  for listed in spellings[row] {
    for used in spellings[other_row] {
      (name, again) = ("{listed}a{listed}b c{listed}d", "{used}a{used}b c{used}d")
      story = parse("- x{name}\n- dawn\n- x{again}\ndawn after x{again}")
      episode = if row == other_row { 0 } else { 2 }
      expect story.names[..2] == ["x{name}", "dawn"] and story.telling[2] == Stop { episode }
      expect story.names.size == if row == other_row { 2 } else { 3 }
      expect story.statements.map(said => (Int(said.object), said.text))
        == [(episode, "dawn after x{again}")]

      name_index = NameIndex.of(story)
      expect name_index.episode_named("x{again}") == episode
      expect name_index.parse_statement(:line(4), "dawn after x{again}") == story.statements[0]
      expect mistakes_in("- x{name}\n- dawn\n- dawn after x{again}")
        == if row == other_row { [(3, :dashed_statement)] } else { [] }

      // A name that's unknown is quoted as it was spelled.
      expect mistakes_in("- x{name}\n- dawn\ndawn after Mara{used}s")
        == [(3, :unknown_episode("Mara{used}s"))]
    }
  }
}

test "an unusual line break can't hide a line in a comment, a note or a name" {
  line_break = each("\r", "\u{b}", "\u{c}", "\u{85}", "\u{2028}", "\u{2029}")
  above = each("# why", "- c: in the rain", "- c", "title: Tide")
  expect mistakes_in("- a\n- b\n{above}{line_break}a before b") == [(3, :unusual_line_break)]

  // At either end of a line, it hides nothing.
  expect parse("- a\n- b\n{line_break}a before b{line_break}\r\n").statements.size == 1
}
