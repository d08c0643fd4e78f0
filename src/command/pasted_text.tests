// Invisible marks and look-alikes, in the story and in every option.
import random
import shlex
import server/scenarios { CommandResult, read_file, run_command }
import ../main { refusal, with_tool }

test "invisible marks in pasted text make no new episode" with scenarios {
  pasted = [
    "- storm",
    "\u{200f}- re\u{ad}lighting",
    "- storm\u{200b}: again",
    "\u{2060}",
    "\u{202a}storm\u{202c} be\u{ad}fore relighting\u{feff}\n",
  ]
  with_tool(() => {
    expect run_command("", input: pasted.join("\n")) == CommandResult {
      stdout: """
        Telling order
          1. storm
          2. relighting (starts later)
          3. storm: again (starts earlier)

        Story order: the only one that fits
          [1]   storm starts
          [2]   storm ends
          [3]   relighting starts
          [4]   relighting ends

        """,
    }
  })
}

test "an invisible mark isn't shown, and isn't a name" with scenarios {
  with_tool(() => {
    expect run_command("", input: "- סערה\u{200f}\n").stdout.contains("  1. סערה\n")
    expect run_command("", input: "- storm\n- \u{200b}\n")
      == refusal("line 2: this episode has no name")
  })
}

// From the list in README.md, and not from parser.stet.
const invisible_marks: List<Text> = [
  "\u{ad}",
  "\u{61c}",
  "\u{200b}",
  "\u{200e}",
  "\u{200f}",
  "\u{202a}",
  "\u{202b}",
  "\u{202c}",
  "\u{202d}",
  "\u{202e}",
  "\u{2060}",
  "\u{2066}",
  "\u{2067}",
  "\u{2068}",
  "\u{2069}",
  "\u{feff}",
]

// Puts runs of marks at either end of the text, and between any two of its characters.
fn with_marks(edit rng: random.Rng, text: Str) -> Text {
  var marked = ""
  for piece in text.char_list().map(c => "{c}") + [""] {
    while rng.chance(0.3) { marked += invisible_marks[rng.below(invisible_marks.size)] }
    marked += piece
  }

  marked
}

test "invisible marks change no report, message, picture or exit code" (seed: u64) with scenarios {
  opening = "title: Tide\r\n# why\n\n- the 10:30 train: late\n- cafe\u{301}.\n- סערה\n- Café\n"
  (ending, exit_code) = each(
    ("the 10:30 train before café:p. 2\u{2028}\n", 0),
    ("סערה meets café\nסערה after café: at 9:15", 1),
    ("-\n- #1\n- סערה meets café\nduel meets café\na\rb\ntitle: again", 2),
  )
  (options, is_faulty): (List<Text>, Bool) = each(
    (["--hide", "CAFÉ", "--suppose", "סערה after the 10:30 train: p. 3"], false),
    (["--ask", "café before סערה\n", "--hide", "סערה"], false),
    (
      ["--without", "1", "--without", "x", "--suppose", "", "--ask", "a\nb", "--hide", "duel"],
      true,
    ),
  )
  story = opening + ending
  var rng = random.new(seed)
  marked_story = with_marks(edit rng, story)
  marked_options =
    options.map(word => if word.starts_with("--") { copy word } else { with_marks(edit rng, word) })
  with_tool(() => {
    plain = run_command("{shlex.join(options)} --svg plain.svg", input: story)
    expect plain.exit_code == if is_faulty { 2 } else { exit_code }
    expect run_command("{shlex.join(marked_options)} --svg marked.svg", input: marked_story)
      == plain
    expect read_file("marked.svg") == read_file("plain.svg")
  })
}

test "a line's number may have invisible marks too" with scenarios {
  with_tool(() => {
    for mark in invisible_marks {
      expect run_command("tale --without {mark}3{mark}") == run_command("tale --without 3")
    }
  })
}

test "a return may be typed with other quotation marks, apostrophes or dots" with scenarios {
  story = """
    - the “accident”
    - Homer\u{2bc}s return
    - the wait…
    - the "accident"
    - Homer's return
    - the wait...
    the "accident" before Homer’s return
    Homer's return before the wait

    """
  with_tool(() => {
    expect run_command("", input: story) == CommandResult {
      stdout: """
        Telling order
          1. the “accident”
          2. Homer\u{2bc}s return (starts later)
          3. the wait… (starts later)
          4. the “accident” (starts earlier)
          5. Homer\u{2bc}s return (starts later)
          6. the wait… (starts later)

        Story order: the only one that fits
          [1]   the “accident” starts
          [2]   the “accident” ends
          [3]   Homer\u{2bc}s return starts
          [4]   Homer\u{2bc}s return ends
          [5]   the wait… starts
          [6]   the wait… ends

        """,
    }
  })
}

test "a pasted option names the episodes that it seems to" with scenarios {
  story = "- סערה\u{200f}\n- the “accident”\n- wake\nסערה before the “accident”: p.\u{200b} 2\n"
  arguments = shlex.join([
    "--suppose",
    "the \"accident\" before wa\u{ad}ke\u{200e}",
    "--ask",
    "\u{2067}סערה\u{2069} before wake",
    "--hide",
    "\u{200b}the \"accident\"",
  ])
  with_tool(() => {
    expect run_command(arguments, input: story) == CommandResult {
      stdout: """
        Trial reading
          supposition 1: the "accident" before wake

        Question 1: סערה before wake
        Yes, because of
          line 4: סערה before the “accident”: p. 2
          supposition 1: the "accident" before wake

        """,
    }
  })
}

test "a joiner is part of a name" with scenarios {
  with_tool(() => {
    expect run_command("", input: "- re\u{200c}turn\n- return\nre\u{200c}turn before return\n")
      == CommandResult {
        stdout: """
          Telling order
            1. re\u{200c}turn
            2. return (starts later)

          Story order: the only one that fits
            [1]   re\u{200c}turn starts
            [2]   re\u{200c}turn ends
            [3]   return starts
            [4]   return ends

          """,
      }
  })
}
