// These tests run the real main on a simulated machine. Those of the options are in command/, with
// a file for each.
import server/scenarios { CommandResult, run_command, write_file }
import ./command/stories { alibi, keeper, tale }

pub fn with_tool(scene: fn()) {
  scenarios.run(main, autostart: false, files: [("tale", tale)], scene)
}

pub fn refusal(message: Str) -> CommandResult { refusals([message]) }

pub fn refusals(messages: [Text]) -> CommandResult {
  CommandResult { exit_code: 2, stderr: messages.map(message => "storytime: {message}\n").join("") }
}

test "a story comes from a file or from standard input" with scenarios {
  with_tool(() => {
    from_file = run_command("tale")
    expect from_file.exit_code == 0 and from_file.stderr == ""
    expect from_file.stdout.contains("[1]   storm starts")
    expect run_command("", input: tale) == from_file
    expect run_command("-", input: tale) == from_file
  })
}

test "a conflict exits with 1" with scenarios {
  with_tool(() => {
    run = run_command("", input: "{tale}wake before storm")
    expect run.exit_code == 1 and run.stdout.contains("line 4: wake before storm")
  })
}

test "the sample stories get their verdicts" with scenarios {
  with_tool(() => {
    possible = run_command("", input: keeper)
    expect possible.exit_code == 0
    expect possible.stdout.lines().filter(line => line.contains("] ? ")) == [
      "   [2] ? the quarrel starts (in any order with [3])",
      "   [3] ? the storm starts (in any order with [2, 4])",
      "   [4] ? the quarrel ends (in any order with [3])",
      "  [10] ? the letter starts (in any order with [11])",
      "  [11] ? childhood ends = the city years starts (in any order with [10, 12])",
      "  [12] ? the letter ends (in any order with [11])",
    ]

    impossible = run_command("", input: alibi)
    expect impossible.exit_code == 1
    expect impossible.stdout.lines().filter(line => line.starts_with("  line ")) == [
      "  line 12: the blackout during the card game",
      "  line 13: the shot during the blackout",
      "  line 14: the walk starts when the card game ends",
      "  line 15: the walk before the shot",
    ]
  })
}

test "input that can't be read exits with 2, and says why" with scenarios {
  with_tool(() => {
    expect run_command("x") == refusal("\"x\": no such file or folder")
    expect run_command("", input: "")
      == refusal("there are no episodes: list each on a line, as in \"- storm\"")
    expect run_command("", input: "{tale}strom meets wake\n-")
      == refusals(["line 4: no episode is named \"strom\"", "line 5: this episode has no name"])

    write_file("latin", [u8(45), 0xe9])
    expect run_command("latin") == refusal("the story isn't UTF-8 text")
  })
}

fn dash_refusal(line_numbers: [Int]) -> CommandResult {
  message = "this reads as a statement, so drop its dash or rename the episode"
  refusals(line_numbers.map(number => "line {number}: {message}"))
}

test "a statement with a dash is refused" with scenarios {
  with_tool(() => {
    expect run_command("", input: "- storm\n- wreck\n- storm before wreck\n- wreck before storm\n")
      == dash_refusal([3, 4])

    above = "- The Letter starts when the wreck ends.: page 4\n- the wreck\n- the letter\n"
    expect run_command("", input: above) == dash_refusal([1])
  })
}

test "a name may hold a phrase, unless there's an episode on each side of it" with scenarios {
  with_tool(() => {
    story = "- Mara meets Tom\n- Mara\nMara meets Tom before Mara\n"
    expect run_command("", input: story) == CommandResult {
      stdout: """
        Telling order
          1. Mara meets Tom
          2. Mara (starts later)

        Story order: the only one that fits
          [1]   Mara meets Tom starts
          [2]   Mara meets Tom ends
          [3]   Mara starts
          [4]   Mara ends

        """,
    }

    expect run_command("", input: "{story}- Tom") == dash_refusal([1])
  })
}

test "a note or a title needs no space after its colon" with scenarios {
  story = """
    title:The Wake
    - the wake
    - the 10:30 train:he leaves: for good
    - the wake:she sits
    the 10:30 train before the wake
    """
  with_tool(() => {
    expect run_command("", input: "- the wake\n- the wake:she sits")
      == run_command("", input: "- the wake\n- the wake: she sits")
    expect run_command("", input: story) == CommandResult {
      stdout: """
        The Wake

        Telling order
          1. the wake
          2. the 10:30 train: he leaves: for good (starts earlier)
          3. the wake: she sits (starts later)

        Story order: the only one that fits
          [1]   the 10:30 train starts
          [2]   the 10:30 train ends
          [3]   the wake starts
          [4]   the wake ends

        """,
    }
  })
}
