// Trial readings, with --without and --suppose.
import random
import shlex
import server/scenarios { CommandResult, read_file, run_command }
import ../main { refusal, refusals, with_tool }
import ../picture/reading { bars_in, findings_in }
import ../tales
import ./stories { dinner, tale }

test "setting a line aside can make a story possible" with scenarios {
  with_tool(() => {
    expect run_command("--without 6 --svg out.svg", input: dinner) == CommandResult {
      stdout: """
        Trial reading
          without line 6: shot during dinner: the Colonel

        Telling order
          1. dinner
          2. walk (starts later)
          3. shot (starts later)

        Story order: the only one that fits
          [1]   dinner starts
          [2]   dinner ends
          [3]   walk starts
          [4]   walk ends
          [5]   shot starts
          [6]   shot ends

        """,
    }

    svg = run_command("--without 6 --svg -", input: dinner).stdout
    expect read_file("out.svg") == svg and bars_in(svg).size == 3
    expect svg.contains(">Trial reading<")
    expect svg.contains(">without line 6: shot during dinner: the Colonel<")
  })
}

test "a trial reading gives what editing the story would" (seed: u64) with scenarios {
  story = tales.doubtful(seed)
  var rng = random.new(~seed), lines = story.names.map(name => "- {name}")
  var edited = lines, options = List<Text>(), suppositions = List<Text>()
  for index, said in story.statements {
    text = "{tales.words_of(story, said)}: p. {index}"
    if index == 0 or rng.chance(0.2) {
      suppositions.push(text)
      options += ["--suppose", text]
      continue
    }

    lines.push(text)
    is_kept = rng.chance(0.8)
    edited.push(if is_kept { text } else { "" })
    if not is_kept { options = ["--without", "{lines.size}"] + options }
  }

  with_tool(() => {
    tried = run_command("{shlex.join(options)} --svg tried.svg", input: lines.join("\n"))
    wanted = run_command("--svg edited.svg", input: (edited + suppositions).join("\n"))
    (heading, some(rest)) = tried.stdout.cut_text("\n\n") else panic("it has sections")
    expect heading.starts_with("Trial reading\n") and heading.lines().size == 1 + options.size / 2

    var renumbered = copy rest
    for number in reverse 1..=suppositions.size {
      renumbered = renumbered.replace("supposition {number}", "line {lines.size + number}")
    }

    expect CommandResult { ..tried, stdout: renumbered } == wanted

    (some(drawn), some(redrawn)) =
      (read_file("tried.svg"), read_file("edited.svg")) else panic("both are saved")
    expect drawn.contains(">Trial reading<")
    expect drawn.count("class=\"step\"") == redrawn.count("class=\"step\"")
    if wanted.exit_code == 0 { expect findings_in(drawn) == findings_in(redrawn) }
  })
}

test "a story's own mistakes are reported alone, even on a line that's set aside" with scenarios {
  with_tool(() => {
    run = run_command("--without 4 --without x --suppose duel", input: "{tale}strom meets wake")
    expect run == refusal("line 4: no episode is named \"strom\"")
  })
}

test "with a faulty option, nothing is printed or saved" with scenarios {
  with_tool(() => {
    expect run_command("tale --svg out.svg --suppose 'duel meets wake' --without 1") == refusals([
      "without 1: that line isn't a statement",
      "supposition 1: no episode is named \"duel\"",
    ])
    expect read_file("out.svg") is none
  })
}
