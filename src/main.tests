// These tests run the real main on a simulated machine.
import file_details
import random
import shlex
import server/scenarios {
  CommandResult, main_host, read_file, read_file_bytes, run_command, write_file,
}
import ./picture/reading { bars_in, findings_in, stops_in }
import ./tales

const tale = "- wake\n- storm\nstorm before wake\n"
const not_a_picture = "the picture would overwrite a file that isn't a picture"

fn with_tool(scene: fn()) {
  scenarios.run(main, autostart: false, files: [("tale", tale)], scene)
}

fn refusal(message: Str) -> CommandResult { refusals([message]) }

fn refusals(messages: [Text]) -> CommandResult {
  CommandResult { exit_code: 2, stderr: messages.map(message => "storytime: {message}\n").join("") }
}

test "a story comes from a file or from standard input" with scenarios {
  with_tool(() => {
    from_file = run_command("tale")
    expect from_file.exit_code == 0 and from_file.stderr == ""
    expect from_file.stdout.contains("[1]   storm starts")
    expect run_command("", input: tale) == from_file
    expect run_command("-", input: tale) == from_file
  })
}

test "a conflict exits with 1" with scenarios {
  with_tool(() => {
    run = run_command("", input: "{tale}wake before storm")
    expect run.exit_code == 1 and run.stdout.contains("line 4: wake before storm")
  })
}

const keeper: [u8] = embed "../stories/keeper.story"
const alibi: [u8] = embed "../stories/alibi.story"

test "the sample stories get their verdicts" with scenarios {
  with_tool(() => {
    possible = run_command("", input: keeper)
    expect possible.exit_code == 0
    expect possible.stdout.lines().filter(line => line.contains("] ? ")) == [
      "   [2] ? the quarrel starts (in any order with [3])",
      "   [3] ? the storm starts (in any order with [2, 4])",
      "   [4] ? the quarrel ends (in any order with [3])",
      "  [10] ? the letter starts (in any order with [11])",
      "  [11] ? childhood ends = the city years starts (in any order with [10, 12])",
      "  [12] ? the letter ends (in any order with [11])",
    ]

    impossible = run_command("", input: alibi)
    expect impossible.exit_code == 1
    expect impossible.stdout.lines().filter(line => line.starts_with("  line ")) == [
      "  line 12: the blackout during the card game",
      "  line 13: the shot during the blackout",
      "  line 14: the walk starts when the card game ends",
      "  line 15: the walk before the shot",
    ]
  })
}

test "the README's argument is settled as it shows" with scenarios {
  question = "--ask 'the quarrel before the wreck'"
  with_tool(() => {
    expect run_command(question, input: keeper).stdout == """
      The Keeper's Daughter

      Question 1: the quarrel before the wreck
      Yes, because of
        line 20: the wreck during the dark lamp: p. 7, "no light showed him the reef"
        line 22: the quarrel before the dark lamp: p. 6, by Father's account

      """

    rival = "--without 22 --suppose 'the quarrel during the dark lamp'"
    expect run_command("{question} {rival}", input: keeper).stdout == """
      The Keeper's Daughter

      Trial reading
        without line 22: the quarrel before the dark lamp: p. 6, by Father's account
        supposition 1: the quarrel during the dark lamp

      Question 1: the quarrel before the wreck
      Open, and this is what's known
        the quarrel starts in any order with the wreck starts
        the quarrel starts in any order with the wreck ends
        the quarrel ends in any order with the wreck starts
        the quarrel ends in any order with the wreck ends

      """
  })
}

test "input that can't be read exits with 2, and says why" with scenarios {
  with_tool(() => {
    expect run_command("x") == refusal("\"x\": no such file or folder")
    expect run_command("", input: "")
      == refusal("there are no episodes: list each on a line, as in \"- storm\"")
    expect run_command("", input: "{tale}strom meets wake\n-")
      == refusals(["line 4: no episode is named \"strom\"", "line 5: this episode has no name"])

    write_file("latin", [u8(45), 0xe9])
    expect run_command("latin") == refusal("the story isn't UTF-8 text")
  })
}

fn dash_refusal(line_numbers: [Int]) -> CommandResult {
  message = "this reads as a statement, so drop its dash or rename the episode"
  refusals(line_numbers.map(number => "line {number}: {message}"))
}

test "a statement with a dash is refused" with scenarios {
  with_tool(() => {
    expect run_command("", input: "- storm\n- wreck\n- storm before wreck\n- wreck before storm\n")
      == dash_refusal([3, 4])

    above = "- The Letter starts when the wreck ends.: page 4\n- the wreck\n- the letter\n"
    expect run_command("", input: above) == dash_refusal([1])
  })
}

test "a name may hold a phrase, unless there's an episode on each side of it" with scenarios {
  with_tool(() => {
    story = "- Mara meets Tom\n- Mara\nMara meets Tom before Mara\n"
    expect run_command("", input: story) == CommandResult {
      stdout: """
        Telling order
          1. Mara meets Tom
          2. Mara (starts later)

        Story order: the only one that fits
          [1]   Mara meets Tom starts
          [2]   Mara meets Tom ends
          [3]   Mara starts
          [4]   Mara ends

        """,
    }

    expect run_command("", input: "{story}- Tom") == dash_refusal([1])
  })
}

test "a note or a title needs no space after its colon" with scenarios {
  story = """
    title:The Wake
    - the wake
    - the 10:30 train:he leaves: for good
    - the wake:she sits
    the 10:30 train before the wake
    """
  with_tool(() => {
    expect run_command("", input: "- the wake\n- the wake:she sits")
      == run_command("", input: "- the wake\n- the wake: she sits")
    expect run_command("", input: story) == CommandResult {
      stdout: """
        The Wake

        Telling order
          1. the wake
          2. the 10:30 train: he leaves: for good (starts earlier)
          3. the wake: she sits (starts later)

        Story order: the only one that fits
          [1]   the 10:30 train starts
          [2]   the 10:30 train ends
          [3]   the wake starts
          [4]   the wake ends

        """,
    }
  })
}

test "the picture is saved beside the report, or printed in its place" with scenarios {
  with_tool(() => {
    expect run_command("tale --svg out.svg") == run_command("tale")
    printed = run_command("tale --svg -").stdout
    expect printed.starts_with("<svg ") and printed.ends_with("</svg>\n")
    expect read_file("out.svg") == printed
  })
}

test "two unrelated episodes are reported as open, and drawn with no sharp edge" with scenarios {
  with_tool(() => {
    expect run_command("--svg out.svg", input: "- wake\n- storm\n") == CommandResult {
      stdout: """
        Telling order
          1. wake
          2. storm (earlier or later?)

        Story order: one of several that fit, with ? on whatever is left open
          [1] ? wake starts (in any order with [2, 4])
          [2] ? storm starts (in any order with [1, 3])
          [3] ? wake ends (in any order with [2, 4])
          [4] ? storm ends (in any order with [1, 3])

        """,
    }

    expect read_file("out.svg") is some(svg) and not svg.contains("class=\"firm")
  })
}

test "the picture never replaces the story" with scenarios {
  with_tool(() => {
    expect run_command("tale --svg ./tale") == refusal("the picture would overwrite a story")
    expect read_file("tale") == tale
  })
}

test "the picture doesn't replace a story that came through standard input" with scenarios {
  with_tool(() => {
    run = run_command("--svg tale", input: tale)
    expect read_file("tale") == tale
    expect run == refusal("the picture would overwrite a story")
  })
}

// A story with a drawn telling, in a file that begins and is spaced in one of several ways.
fn story_text(seed: u64) -> Text {
  story = tales.possible(seed)
  lines = story.telling.map(stop => "- {story.names[stop.episode]}: {stop.note}")
  opening =
    each("", "\u{feff}", "title: <svg>\r\n\t", "wake before wake\n", "<svg meets wake\n- <svg\n")
  opening + lines.join("\n")
}

test "no story is ever replaced, wherever the input comes from" (seed: u64) with scenarios {
  draft = story_text(seed)
  (source, input) = each(
    ("draft", ""),
    ("./draft", ""),
    ("tale", ""),
    ("", draft),
    ("-", draft),
    ("", "{draft}\n- an afterthought"),
  )
  with_tool(() => {
    write_file("draft", draft)
    run = run_command("{source} --svg draft", input)
    expect read_file("draft") == draft
    expect run == refusal("the picture would overwrite a story")
  })
}

test "the picture doesn't replace a manuscript, or a story with a mistake in it" with scenarios {
  draft =
    each("It was a dark night, and the lamp was out.\n", "- storm\n- wreck\nstorm befor wreck\n")
  with_tool(() => {
    write_file("draft.txt", draft)
    run = run_command(each("tale --svg draft.txt", "--svg draft.txt tale"))
    expect read_file("draft.txt") == draft
    expect run == refusal(not_a_picture)
  })
}

test "an empty file or an earlier picture is replaced" with scenarios {
  with_tool(() => {
    earlier = run_command("--svg -", input: "- dawn").stdout
    write_file("out.svg", each(earlier, "", "<svg xmlns=\"http://www.w3.org/2000/svg\"></svg>\n"))
    expect run_command("tale --svg out.svg") == run_command("tale")
    expect read_file("out.svg") == run_command("tale --svg -").stdout
  })
}

test "whatever a file holds, it's replaced just if it begins as a picture does" (rest: List<u8>)
    with scenarios {
  // The first is a picture's, and each of the others is nearly one, or nearly empty or a story.
  opening = each(
    "<svg ",
    "<svg>",
    "<svg\n",
    "<SVG ",
    " <svg ",
    "\u{feff}<svg ",
    "<?xml version=\"1.0\"?>\n<svg ",
    "<",
    "\n\u{0}",
    "- storm\nstorm befor wreck\n",
  )
  contents = concat([opening, rest])
  name = each("out.svg", "draft.txt")
  with_tool(() => {
    write_file(name, contents)
    run = run_command("tale --svg {name}")
    if contents.starts_with("<svg ") {
      expect run == run_command("tale") and read_file(name) == run_command("tale --svg -").stdout
    } else {
      expect read_file_bytes(name) == contents
      expect run == refusal(not_a_picture)
    }
  })
}

test "a file that's blank, or isn't text, is kept too" with scenarios {
  contents = each(concat(["\n"]), concat(["<svg"]), concat(["- ", [u8(0xff)]]))
  with_tool(() => {
    write_file("out.svg", contents)
    expect run_command("tale --svg out.svg") == refusal(not_a_picture)
    expect read_file_bytes("out.svg") == contents
  })
}

test "a picture that can't be saved exits with 3" with scenarios {
  with_tool(() => {
    expect run_command("tale --svg nowhere/out.svg").exit_code == 3
  })
}

test "a manuscript that can't be read or written exits with 3, and is kept" with scenarios {
  mode = each(0o200, 0o444)
  with_tool(() => {
    write_file("draft.txt", "It was a dark night.")
    main_host().edit_disk(disk => {
      with Fs, Disk, FileInfo, FileControl = edit disk { file_details.chmod("draft.txt", mode) }
    })

    expect run_command("tale --svg draft.txt")
      == CommandResult { exit_code: 3, stderr: "storytime: \"draft.txt\": access is denied\n" }
    expect read_file("draft.txt") == "It was a dark night."
  })
}

test "a manuscript outlives a kill, a power cut or a failing disk" with scenarios {
  with_tool(() => {
    write_file("draft.txt", "It was a dark night.")
    simulate(() => { _ = run_command("tale --svg draft.txt") })
    expect read_file("draft.txt") == "It was a dark night."
  })
}

const dinner = """
  - dinner
  - walk
  - shot
  dinner before walk: the maid, at 10:30
  walk before shot
  shot during dinner: the Colonel

  """

test "setting a line aside can make a story possible" with scenarios {
  with_tool(() => {
    expect run_command("--without 6 --svg out.svg", input: dinner) == CommandResult {
      stdout: """
        Trial reading
          without line 6: shot during dinner: the Colonel

        Telling order
          1. dinner
          2. walk (starts later)
          3. shot (starts later)

        Story order: the only one that fits
          [1]   dinner starts
          [2]   dinner ends
          [3]   walk starts
          [4]   walk ends
          [5]   shot starts
          [6]   shot ends

        """,
    }

    svg = run_command("--without 6 --svg -", input: dinner).stdout
    expect read_file("out.svg") == svg and bars_in(svg).size == 3
    expect svg.contains(">Trial reading<")
    expect svg.contains(">without line 6: shot during dinner: the Colonel<")
  })
}

test "a story's own mistakes are reported alone, even on a line that's set aside" with scenarios {
  with_tool(() => {
    run = run_command("--without 4 --without x --suppose duel", input: "{tale}strom meets wake")
    expect run == refusal("line 4: no episode is named \"strom\"")
  })
}

test "with a faulty option, nothing is printed or saved" with scenarios {
  with_tool(() => {
    expect run_command("tale --svg out.svg --suppose 'duel meets wake' --without 1") == refusals([
      "without 1: that line isn't a statement",
      "supposition 1: no episode is named \"duel\"",
    ])
    expect read_file("out.svg") is none
  })
}

test "a trial reading gives what editing the story would" (seed: u64) with scenarios {
  story = tales.doubtful(seed)
  var rng = random.new(~seed), lines = story.names.map(name => "- {name}")
  var edited = lines, options = List<Text>(), suppositions = List<Text>()
  for index, said in story.statements {
    text = "{tales.words_of(story, said)}: p. {index}"
    if index == 0 or rng.chance(0.2) {
      suppositions.push(text)
      options += ["--suppose", text]
      continue
    }

    lines.push(text)
    is_kept = rng.chance(0.8)
    edited.push(if is_kept { text } else { "" })
    if not is_kept { options = ["--without", "{lines.size}"] + options }
  }

  with_tool(() => {
    tried = run_command("{shlex.join(options)} --svg tried.svg", input: lines.join("\n"))
    wanted = run_command("--svg edited.svg", input: (edited + suppositions).join("\n"))
    (heading, some(rest)) = tried.stdout.cut_text("\n\n") else panic("it has sections")
    expect heading.starts_with("Trial reading\n") and heading.lines().size == 1 + options.size / 2

    var renumbered = copy rest
    for number in reverse 1..=suppositions.size {
      renumbered = renumbered.replace("supposition {number}", "line {lines.size + number}")
    }

    expect CommandResult { ..tried, stdout: renumbered } == wanted

    (some(drawn), some(redrawn)) =
      (read_file("tried.svg"), read_file("edited.svg")) else panic("both are saved")
    expect drawn.contains(">Trial reading<")
    expect drawn.count("class=\"step\"") == redrawn.count("class=\"step\"")
    if wanted.exit_code == 0 { expect findings_in(drawn) == findings_in(redrawn) }
  })
}

const reef = """
  title: The Keeper
  - the wake
  - the storm
  - Tom’s wreck
  - the letter
  Tom’s wreck during the storm: p. 2, "the reef took him"
  the letter starts when Tom’s wreck ends:p. 5
  the storm before the wake:
  the letter before the wake: p. 9

  """

test "a question is answered yes or no, with the evidence" with scenarios {
  arguments = shlex.join([
    "tale",
    "--ask",
    "the letter starts during the storm",
    "--ask",
    "The letter before the storm.",
    "--ask",
    "the wake after the storm",
  ])
  with_tool(() => {
    write_file("tale", reef)
    expect run_command(arguments) == CommandResult {
      stdout: """
        The Keeper

        Question 1: the letter starts during the storm
        Yes, because of
          line 6: Tom’s wreck during the storm: p. 2, "the reef took him"
          line 7: the letter starts when Tom’s wreck ends: p. 5

        Question 2: The letter before the storm.
        No, because of
          line 6: Tom’s wreck during the storm: p. 2, "the reef took him"
          line 7: the letter starts when Tom’s wreck ends: p. 5

        Question 3: the wake after the storm
        Yes, because of
          line 8: the storm before the wake

        """,
    }
  })
}

test "a question may be open, or need no statement" with scenarios {
  arguments = shlex.join([
    "--ask",
    "the letter during the storm",
    "--ask",
    "TOM'S WRECK meets the letter",
    "--ask",
    "the storm starts before the storm ends",
    "--ask",
    "the wake before the wake",
  ])
  with_tool(() => {
    expect run_command(arguments, input: reef) == CommandResult {
      stdout: """
        The Keeper

        Question 1: the letter during the storm
        Open, and this is what's known
          the letter starts after the storm starts
          the letter starts before the storm ends
          the letter ends after the storm starts
          the letter ends in any order with the storm ends

        Question 2: TOM'S WRECK meets the letter
        Yes, because of
          line 7: the letter starts when Tom’s wreck ends: p. 5

        Question 3: the storm starts before the storm ends
        Yes, in any story

        Question 4: the wake before the wake
        No, in any story

        """,
    }
  })
}

test "an answer cites the first statement that would do, and an open one says all that's certain"
    with scenarios {
  arguments = shlex.join([
    "--ask", "war before feast", "--ask", "siege before truce", "--ask", "siege during war",
  ])
  with_tool(() => {
    war = """
      - war
      - siege
      - truce
      - feast
      siege within war
      war meets truce
      truce before feast
      feast after war
      war before feast: again

      """
    expect run_command(arguments, input: war) == CommandResult {
      stdout: """
        Question 1: war before feast
        Yes, because of
          line 8: feast after war

        Question 2: siege before truce
        Open, and this is what's known
          siege starts before truce starts
          siege starts before truce ends
          siege ends no later than truce starts
          siege ends before truce ends

        Question 3: siege during war
        Open, and this is what's known
          siege starts no earlier than war starts
          siege starts before war ends
          siege ends after war starts
          siege ends no later than war ends

        """,
    }
  })
}

test "answers follow a trial reading" with scenarios {
  arguments = shlex.join([
    "--suppose",
    "the storm before the letter:Mara's guess",
    "--without",
    "9",
    "--without",
    "7",
    "--without",
    "9",
    "--ask",
    "Tom's wreck before the letter",
  ])
  with_tool(() => {
    expect run_command(arguments, input: reef) == CommandResult {
      stdout: """
        The Keeper

        Trial reading
          without line 7: the letter starts when Tom’s wreck ends: p. 5
          without line 9: the letter before the wake: p. 9
          supposition 1: the storm before the letter: Mara's guess

        Question 1: Tom's wreck before the letter
        Yes, because of
          line 6: Tom’s wreck during the storm: p. 2, "the reef took him"
          supposition 1: the storm before the letter: Mara's guess

        """,
    }
  })
}

test "an impossible reading answers nothing" with scenarios {
  arguments =
    shlex.join(["--without", "6", "--suppose", "shot before dinner", "--ask", "dinner before shot"])
  with_tool(() => {
    expect run_command(arguments, input: dinner) == CommandResult {
      exit_code: 1,
      stdout: """
        Trial reading
          without line 6: shot during dinner: the Colonel
          supposition 1: shot before dinner

        Telling order
          1. dinner
          2. walk
          3. shot

        These 3 statements can't all be true
          line 4: dinner before walk: the maid, at 10:30
          line 5: walk before shot
          supposition 1: shot before dinner
        because time would run in a circle:
          dinner ends before walk starts (line 4)
          walk starts before walk ends (it takes time)
          walk ends before shot starts (line 5)
          shot starts before shot ends (it takes time)
          shot ends before dinner starts (supposition 1)
          dinner starts before dinner ends (it takes time)

        """,
    }
  })
}

test "a faulty question is reported along with the other faulty options" with scenarios {
  with_tool(() => {
    run = run_command(
      "--without 3 --ask 'dinner before walk' --ask 'duel before walk'",
      input: dinner,
    )
    expect run == refusals([
      "without 3: that line isn't a statement",
      "question 2: no episode is named \"duel\"",
    ])
  })
}

test "questions don't change the picture, and are refused if only that is printed" with scenarios {
  with_tool(() => {
    asking = "tale --ask 'wake before storm' --ask 'storm before wake'"
    expect run_command("{asking} --svg out.svg") == run_command(asking)
    expect read_file("out.svg") == run_command("tale --svg -").stdout
    expect run_command("{asking} --svg -")
      == refusal("--ask can't be used with --svg -, which prints only the picture")
  })
}

test "a question or a supposition can't send codes to the terminal" with scenarios {
  with_tool(() => {
    run = run_command("tale {each("--ask", "--suppose")} 'storm before wake: \u{1b}[2J'")
    expect run.exit_code == 0 and not run.stdout.contains("\u{1b}")
  })
}

const emily: [u8] = embed "../stories/emily.story"
const rumor = "- truce\n- war\n- siege\n- rumor\nwar meets truce\nsiege within war\n"

test "a hidden episode keeps its stop, and no longer blurs the rest" with scenarios {
  with_tool(() => {
    write_file("tale", emily)
    expect run_command("tale --hide 'taxes remitted' --svg out.svg") == CommandResult {
      stdout: """
        A Rose for Emily

        Telling order
          1. the funeral
          2. taxes remitted: the Colonel's tale (starts earlier)
          3. the smell (earlier or later?)
          4. father's death (starts earlier)
          5. Homer's return (starts later)
          6. the funeral (starts later)

        Hidden episodes
          taxes remitted

        Story order: the only one that fits
          [1]   father's death starts
          [2]   father's death ends
          [3]   Homer's return starts
          [4]   Homer's return ends
          [5]   the smell starts
          [6]   the smell ends
          [7]   the funeral starts
          [8]   the funeral ends

        """,
    }

    svg = run_command("tale --hide 'taxes remitted' --svg -").stdout
    expect read_file("out.svg") == svg and not svg.lower_ascii().contains("trial")
    expect bars_in(svg).size == 4 and svg.count("class=\"firm") == 8
    expect svg.count("class=\"link\"") == 5 and stops_in(svg).count(stop => stop.is_dimmed) == 1
    expect svg.contains(">Hidden episodes<") and not svg.contains("class=\"question\"")
  })
}

test "hidden episodes are named once each, as they were first listed" with scenarios {
  arguments = shlex.join([
    "--hide", "FATHER’S DEATH.", "--hide", "Taxes remitted", "--hide", "the funeral", "--hide",
    "taxes remitted",
  ])
  with_tool(() => {
    expect run_command(arguments, input: emily) == CommandResult {
      stdout: """
        A Rose for Emily

        Telling order
          1. the funeral
          2. taxes remitted: the Colonel's tale (starts earlier)
          3. the smell (earlier or later?)
          4. father's death (starts earlier)
          5. Homer's return (starts later)
          6. the funeral (starts later)

        Hidden episodes
          the funeral
          taxes remitted
          father's death

        Story order: the only one that fits
          [1]   Homer's return starts
          [2]   Homer's return ends
          [3]   the smell starts
          [4]   the smell ends

        """,
    }
  })
}

test "what's open among the shown episodes stays open" with scenarios {
  with_tool(() => {
    expect run_command("--hide rumor --hide truce", input: rumor) == CommandResult {
      stdout: """
        Telling order
          1. truce
          2. war (starts earlier)
          3. siege (starts no earlier)
          4. rumor (earlier or later?)

        Hidden episodes
          truce
          rumor

        Story order: one of several that fit, with ? on whatever is left open
          [1] ? war starts (may coincide with [2])
          [2] ? siege starts (may coincide with [1])
          [3] ? siege ends (may coincide with [4])
          [4] ? war ends (may coincide with [3])

        """,
    }
  })
}

test "an order that follows through a hidden episode stays settled" with scenarios {
  with_tool(() => {
    expect run_command("--hide walk --without 6", input: dinner).stdout.ends_with("""
      Story order: the only one that fits
        [1]   dinner starts
        [2]   dinner ends
        [3]   shot starts
        [4]   shot ends

      """)
  })
}

test "an episode can be hidden in a trial reading" with scenarios {
  with_tool(() => {
    run = run_command(
      "--hide dream --without 4 --suppose 'shot meets dinner'",
      input: "- dinner\n- dream\n- shot\ndinner before shot\n",
    )
    expect run == CommandResult {
      stdout: """
        Trial reading
          without line 4: dinner before shot
          supposition 1: shot meets dinner

        Telling order
          1. dinner
          2. dream (earlier or later?)
          3. shot (earlier or later?)

        Hidden episodes
          dream

        Story order: the only one that fits
          [1]   shot starts
          [2]   dinner starts = shot ends
          [3]   dinner ends

        """,
    }
  })
}

test "the same reading gives the same picture, byte for byte" with scenarios {
  with_tool(() => {
    first = run_command("--hide rumor --hide truce --svg -", input: rumor)
    expect first.exit_code == 0
    expect run_command("--hide truce --hide rumor --svg -", input: rumor) == first
  })
}

test "an answer or a conflict is given as if nothing were hidden" with scenarios {
  arguments = shlex.join(["--hide", "taxes remitted", "--ask", "father's death before the smell"])
  with_tool(() => {
    expect run_command(arguments, input: emily) == CommandResult {
      stdout: """
        A Rose for Emily

        Question 1: father's death before the smell
        Yes, because of
          line 8: father's death before Homer's return
          line 9: the smell after Homer's return

        """,
    }

    conflict = run_command("--hide walk", input: dinner)
    expect conflict.exit_code == 1 and conflict == run_command("", input: dinner)
  })
}

test "an unknown episode can't be hidden, and nor can all of them" with scenarios {
  saving = each("", "--svg out.svg", "--svg -")
  with_tool(() => {
    expect run_command("--hide rumor --hide duel {saving}", input: rumor)
      == refusal("hide 2: no episode is named \"duel\"")
    expect run_command("--hide wake --hide Storm {saving}", input: "- wake\n- storm\n- wake\n")
      == refusal("--hide leaves no episode to show")
    expect read_file("out.svg") is none
  })
}

test "invisible marks in pasted text make no new episode" with scenarios {
  pasted = [
    "- storm",
    "\u{200f}- re\u{ad}lighting",
    "- storm\u{200b}: again",
    "\u{2060}",
    "\u{202a}storm\u{202c} be\u{ad}fore relighting\u{feff}\n",
  ]
  with_tool(() => {
    expect run_command("", input: pasted.join("\n")) == CommandResult {
      stdout: """
        Telling order
          1. storm
          2. relighting (starts later)
          3. storm: again (starts earlier)

        Story order: the only one that fits
          [1]   storm starts
          [2]   storm ends
          [3]   relighting starts
          [4]   relighting ends

        """,
    }
  })
}

test "an invisible mark isn't shown, and isn't a name" with scenarios {
  with_tool(() => {
    expect run_command("", input: "- סערה\u{200f}\n").stdout.contains("  1. סערה\n")
    expect run_command("", input: "- storm\n- \u{200b}\n")
      == refusal("line 2: this episode has no name")
  })
}

// From the list in README.md, and not from parser.stet.
const invisible_marks: List<Text> = [
  "\u{ad}",
  "\u{61c}",
  "\u{200b}",
  "\u{200e}",
  "\u{200f}",
  "\u{202a}",
  "\u{202b}",
  "\u{202c}",
  "\u{202d}",
  "\u{202e}",
  "\u{2060}",
  "\u{2066}",
  "\u{2067}",
  "\u{2068}",
  "\u{2069}",
  "\u{feff}",
]

// Puts runs of marks at either end of the text, and between any two of its characters.
fn with_marks(edit rng: random.Rng, text: Str) -> Text {
  var marked = ""
  for piece in text.char_list().map(c => "{c}") + [""] {
    while rng.chance(0.3) { marked += invisible_marks[rng.below(invisible_marks.size)] }
    marked += piece
  }

  marked
}

test "invisible marks change no report, message, picture or exit code" (seed: u64) with scenarios {
  opening = "title: Tide\r\n# why\n\n- the 10:30 train: late\n- cafe\u{301}.\n- סערה\n- Café\n"
  (ending, exit_code) = each(
    ("the 10:30 train before café:p. 2\u{2028}\n", 0),
    ("סערה meets café\nסערה after café: at 9:15", 1),
    ("-\n- #1\n- סערה meets café\nduel meets café\na\rb\ntitle: again", 2),
  )
  (options, is_faulty): (List<Text>, Bool) = each(
    (["--hide", "CAFÉ", "--suppose", "סערה after the 10:30 train: p. 3"], false),
    (["--ask", "café before סערה\n", "--hide", "סערה"], false),
    (
      ["--without", "1", "--without", "x", "--suppose", "", "--ask", "a\nb", "--hide", "duel"],
      true,
    ),
  )
  story = opening + ending
  var rng = random.new(seed)
  marked_story = with_marks(edit rng, story)
  marked_options =
    options.map(word => if word.starts_with("--") { copy word } else { with_marks(edit rng, word) })
  with_tool(() => {
    plain = run_command("{shlex.join(options)} --svg plain.svg", input: story)
    expect plain.exit_code == if is_faulty { 2 } else { exit_code }
    expect run_command("{shlex.join(marked_options)} --svg marked.svg", input: marked_story)
      == plain
    expect read_file("marked.svg") == read_file("plain.svg")
  })
}

test "a line's number may have invisible marks too" with scenarios {
  with_tool(() => {
    for mark in invisible_marks {
      expect run_command("tale --without {mark}3{mark}") == run_command("tale --without 3")
    }
  })
}

test "a return may be typed with other quotation marks, apostrophes or dots" with scenarios {
  story = """
    - the “accident”
    - Homer\u{2bc}s return
    - the wait…
    - the "accident"
    - Homer's return
    - the wait...
    the "accident" before Homer’s return
    Homer's return before the wait

    """
  with_tool(() => {
    expect run_command("", input: story) == CommandResult {
      stdout: """
        Telling order
          1. the “accident”
          2. Homer\u{2bc}s return (starts later)
          3. the wait… (starts later)
          4. the “accident” (starts earlier)
          5. Homer\u{2bc}s return (starts later)
          6. the wait… (starts later)

        Story order: the only one that fits
          [1]   the “accident” starts
          [2]   the “accident” ends
          [3]   Homer\u{2bc}s return starts
          [4]   Homer\u{2bc}s return ends
          [5]   the wait… starts
          [6]   the wait… ends

        """,
    }
  })
}

test "a pasted option names the episodes that it seems to" with scenarios {
  story = "- סערה\u{200f}\n- the “accident”\n- wake\nסערה before the “accident”: p.\u{200b} 2\n"
  arguments = shlex.join([
    "--suppose",
    "the \"accident\" before wa\u{ad}ke\u{200e}",
    "--ask",
    "\u{2067}סערה\u{2069} before wake",
    "--hide",
    "\u{200b}the \"accident\"",
  ])
  with_tool(() => {
    expect run_command(arguments, input: story) == CommandResult {
      stdout: """
        Trial reading
          supposition 1: the "accident" before wake

        Question 1: סערה before wake
        Yes, because of
          line 4: סערה before the “accident”: p. 2
          supposition 1: the "accident" before wake

        """,
    }
  })
}

test "a joiner is part of a name" with scenarios {
  with_tool(() => {
    expect run_command("", input: "- re\u{200c}turn\n- return\nre\u{200c}turn before return\n")
      == CommandResult {
        stdout: """
          Telling order
            1. re\u{200c}turn
            2. return (starts later)

          Story order: the only one that fits
            [1]   re\u{200c}turn starts
            [2]   re\u{200c}turn ends
            [3]   return starts
            [4]   return ends

          """,
      }
  })
}

test "a hidden episode that's on a circle isn't dimmed" with scenarios {
  with_tool(() => {
    stops = stops_in(run_command("--hide 'the shot' --svg -", input: alibi).stdout)
    expect stops.map(stop => stop.is_dimmed) == [true, true, false, false, false, false, true]
  })
}

test "a conflict through a hidden episode is reported and drawn in full" with scenarios {
  story = "- dinner\n- walk\n- shot\ndinner before walk\nwalk before shot\nshot before dinner\n"
  with_tool(() => {
    expect run_command("--hide walk --svg out.svg", input: story) == CommandResult {
      exit_code: 1,
      stdout: """
        Telling order
          1. dinner
          2. walk
          3. shot

        These 3 statements can't all be true
          line 4: dinner before walk
          line 5: walk before shot
          line 6: shot before dinner
        because time would run in a circle:
          dinner ends before walk starts (line 4)
          walk starts before walk ends (it takes time)
          walk ends before shot starts (line 5)
          shot starts before shot ends (it takes time)
          shot ends before dinner starts (line 6)
          dinner starts before dinner ends (it takes time)

        """,
    }

    expect read_file("out.svg") == run_command("--svg -", input: story).stdout
  })
}

test "a repeated --svg is refused before any file is read" with scenarios {
  arguments = each(
    "tale --svg a.svg --svg b.svg",
    "--svg b.svg tale --svg=b.svg",
    "--svg - --svg -",
    "tale --svg - --svg b.svg",
    "tale --svg a.svg --svg -",
    "missing --svg a.svg --hide duel --svg tale --svg b.svg",
  )
  with_tool(() => {
    write_file("a.svg", "<svg old")
    expect run_command(arguments, input: tale) == refusal("--svg was given twice (see --help)")
    expect read_file("a.svg") == "<svg old" and read_file("b.svg") is none
  })
}
