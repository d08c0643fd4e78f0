// These tests run the real main on a simulated machine. Those of the options are in command/, with
// a file for each.
import server/scenarios { CommandResult, run_command, write_file }
import ./command/stories { alibi, keeper, letter, tale }

pub fn with_tool(scene: fn()) {
  scenarios.run(main, autostart: false, files: [("tale", tale)], scene)
}

pub fn refusal(message: Str) -> CommandResult { refusals([message]) }

pub fn refusals(messages: [Text]) -> CommandResult {
  CommandResult { exit_code: 2, stderr: messages.map(message => "storytime: {message}\n").join("") }
}

test "a story comes from a file or from standard input" with scenarios {
  with_tool(() => {
    from_file = run_command("tale")
    expect from_file.exit_code == 0 and from_file.stderr == ""
    expect from_file.stdout.contains("[1]   storm starts")
    expect run_command("", input: tale) == from_file
    expect run_command("-", input: tale) == from_file
  })
}

test "edges that must coincide share a line, and those that only may are marked" with scenarios {
  story = """
    - siege
    - famine
    - war
    - truce
    famine coincides with siege
    war starts no later than siege starts
    siege ends during war
    truce begins when war ends

    """
  with_tool(() => {
    expect run_command("", input: story) == CommandResult {
      stdout: """
        Telling order
          1. siege
          2. famine (same start)
          3. war (starts no later)
          4. truce (starts later)

        Story order: one of several that fit, with ? on whatever is left open
          [1] ? war starts (may coincide with [2])
          [2] ? siege starts = famine starts (may coincide with [1])
          [3]   siege ends = famine ends
          [4]   war ends = truce starts
          [5]   truce ends

        """,
    }
  })
}

test "a conflict exits with 1" with scenarios {
  with_tool(() => {
    run = run_command("", input: "{tale}wake before storm")
    expect run.exit_code == 1 and run.stdout.contains("line 4: wake before storm")
  })
}

test "each circle is reported, even one of a single statement" with scenarios {
  story = """
    - dinner
    - walk
    - shot
    - dawn
    shot during shot
    shot before dawn
    dinner meets walk
    walk meets dinner

    """
  with_tool(() => {
    expect run_command("", input: story) == CommandResult {
      exit_code: 1,
      stdout: """
        Telling order
          1. dinner
          2. walk
          3. shot
          4. dawn

        This statement can't be true
          line 5: shot during shot
        because time would run in a circle:
          shot starts before shot starts (line 5)

        These two statements can't both be true
          line 7: dinner meets walk
          line 8: walk meets dinner
        because time would run in a circle:
          dinner starts before dinner ends (it takes time)
          dinner ends no later than walk starts (line 7)
          walk starts before walk ends (it takes time)
          walk ends no later than dinner starts (line 8)

        """,
    }
  })
}

test "the sample stories get their verdicts" with scenarios {
  with_tool(() => {
    possible = run_command("", input: keeper)
    expect possible.exit_code == 0
    expect possible.stdout.lines().filter(line => line.contains("] ? ")) == [
      "   [2] ? the quarrel starts (in any order with [3])",
      "   [3] ? the storm starts (in any order with [2, 4])",
      "   [4] ? the quarrel ends (in any order with [3])",
      "  [10] ? the letter starts (in any order with [11])",
      "  [11] ? childhood ends = the city years starts (in any order with [10, 12])",
      "  [12] ? the letter ends (in any order with [11])",
    ]

    impossible = run_command("", input: alibi)
    expect impossible.exit_code == 1
    expect impossible.stdout.lines().filter(line => line.starts_with("  line ")) == [
      "  line 12: the blackout during the card game",
      "  line 13: the shot during the blackout",
      "  line 14: the walk starts when the card game ends",
      "  line 15: the walk before the shot",
    ]
  })
}

const readme: [u8] = embed "../README.md"

// Whether README.md has all of these lines together, as an indented sample.
fn is_in_readme(lines: Str) -> Bool {
  sample = lines.lines().map(line => "    {line}".trim_end() + "\n").join("")
  readme.contains("\n\n{sample}\n")
}

test "the README's first story and its conflict run as it shows" with scenarios {
  story = letter.utf8() else panic("a story is text")
  with_tool(() => {
    report = run_command("", input: story).stdout
    expect is_in_readme(story) and is_in_readme("$ tmp/storytime stories/letter.story\n{report}")

    settled = run_command("", input: "{story}the letter during the storm").stdout
    expect settled.contains("the only one that fits")

    (_, some(conflict)) = run_command("", input: alibi).stdout.cut_text("the arrest\n\n")
      else panic("a conflict follows the telling")
    expect is_in_readme(conflict)
  })
}

test "input that can't be read exits with 2, and says why" with scenarios {
  with_tool(() => {
    expect run_command("x") == refusal("\"x\": no such file or folder")
    expect run_command("", input: "")
      == refusal("there are no episodes: list each on a line, as in \"- storm\"")
    expect run_command("", input: "{tale}strom meets wake\n-")
      == refusals(["line 4: no episode is named \"strom\"", "line 5: this episode has no name"])

    write_file("latin", [u8(45), 0xe9])
    expect run_command("latin") == refusal("the story isn't UTF-8 text")
  })
}

fn dash_refusal(line_numbers: [Int]) -> CommandResult {
  message = "this reads as a statement, so drop its dash or rename the episode"
  refusals(line_numbers.map(number => "line {number}: {message}"))
}

test "a statement with a dash is refused" with scenarios {
  with_tool(() => {
    expect run_command("", input: "- storm\n- wreck\n- storm before wreck\n- wreck before storm\n")
      == dash_refusal([3, 4])

    above = "- The Letter starts when the wreck ends.: page 4\n- the wreck\n- the letter\n"
    expect run_command("", input: above) == dash_refusal([1])
  })
}

test "a name may hold a phrase, unless there's an episode on each side of it" with scenarios {
  with_tool(() => {
    story = "- Mara meets Tom\n- Mara\nMara meets Tom before Mara\n"
    expect run_command("", input: story) == CommandResult {
      stdout: """
        Telling order
          1. Mara meets Tom
          2. Mara (starts later)

        Story order: the only one that fits
          [1]   Mara meets Tom starts
          [2]   Mara meets Tom ends
          [3]   Mara starts
          [4]   Mara ends

        """,
    }

    expect run_command("", input: "{story}- Tom") == dash_refusal([1])
  })
}

test "a statement may come first, in another case, and in a file with CR LF" with scenarios {
  story = "# second draft\r\nthe night before is before THE STRASSE\r\n\r\n- the Straße\r\n- the night before\r\n"
  with_tool(() => {
    expect run_command("-", input: story) == CommandResult {
      stdout: """
        Telling order
          1. the Straße
          2. the night before (starts earlier)

        Story order: the only one that fits
          [1]   the night before starts
          [2]   the night before ends
          [3]   the Straße starts
          [4]   the Straße ends

        """,
    }
  })
}

test "a statement with two readings exits with 2" with scenarios {
  story = "- the war\n- the war starts\n- the feast\nthe war starts during the feast\n"
  with_tool(() => {
    expect run_command("", input: story)
      == refusal("line 4: this can be read in more than one way, so rename one of its episodes")
  })
}

test "a note or a title needs no space after its colon" with scenarios {
  story = """
    title:The Wake
    - the wake
    - the 10:30 train:he leaves: for good
    - the wake:she sits
    the 10:30 train before the wake
    """
  with_tool(() => {
    expect run_command("", input: "- the wake\n- the wake:she sits")
      == run_command("", input: "- the wake\n- the wake: she sits")
    expect run_command("", input: story) == CommandResult {
      stdout: """
        The Wake

        Telling order
          1. the wake
          2. the 10:30 train: he leaves: for good (starts earlier)
          3. the wake: she sits (starts later)

        Story order: the only one that fits
          [1]   the 10:30 train starts
          [2]   the 10:30 train ends
          [3]   the wake starts
          [4]   the wake ends

        """,
    }
  })
}
