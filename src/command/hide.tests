// Hiding episodes, with --hide.
import shlex
import server/scenarios { CommandResult, read_file, run_command, write_file }
import ../main { refusal, with_tool }
import ../picture/reading { bars_in, stops_in }
import ./stories { alibi, dinner, emily, rumor }

test "a hidden episode keeps its stop, and no longer blurs the rest" with scenarios {
  with_tool(() => {
    write_file("tale", emily)
    expect run_command("tale --hide 'taxes remitted' --svg out.svg") == CommandResult {
      stdout: """
        A Rose for Emily

        Telling order
          1. the funeral
          2. taxes remitted: the Colonel's tale (starts earlier)
          3. the smell (earlier or later?)
          4. father's death (starts earlier)
          5. Homer's return (starts later)
          6. the funeral (starts later)

        Hidden episodes
          taxes remitted

        Story order: the only one that fits
          [1]   father's death starts
          [2]   father's death ends
          [3]   Homer's return starts
          [4]   Homer's return ends
          [5]   the smell starts
          [6]   the smell ends
          [7]   the funeral starts
          [8]   the funeral ends

        """,
    }

    svg = run_command("tale --hide 'taxes remitted' --svg -").stdout
    expect read_file("out.svg") == svg and not svg.lower_ascii().contains("trial")
    expect bars_in(svg).size == 4 and svg.count("class=\"firm") == 8
    expect svg.count("class=\"link\"") == 5 and stops_in(svg).count(stop => stop.is_dimmed) == 1
    expect svg.contains(">Hidden episodes<") and not svg.contains("class=\"question\"")
  })
}

test "hidden episodes are named once each, as they were first listed" with scenarios {
  arguments = shlex.join([
    "--hide", "FATHER’S DEATH.", "--hide", "Taxes remitted", "--hide", "the funeral", "--hide",
    "taxes remitted",
  ])
  with_tool(() => {
    expect run_command(arguments, input: emily) == CommandResult {
      stdout: """
        A Rose for Emily

        Telling order
          1. the funeral
          2. taxes remitted: the Colonel's tale (starts earlier)
          3. the smell (earlier or later?)
          4. father's death (starts earlier)
          5. Homer's return (starts later)
          6. the funeral (starts later)

        Hidden episodes
          the funeral
          taxes remitted
          father's death

        Story order: the only one that fits
          [1]   Homer's return starts
          [2]   Homer's return ends
          [3]   the smell starts
          [4]   the smell ends

        """,
    }
  })
}

test "what's open among the shown episodes stays open" with scenarios {
  with_tool(() => {
    expect run_command("--hide rumor --hide truce", input: rumor) == CommandResult {
      stdout: """
        Telling order
          1. truce
          2. war (starts earlier)
          3. siege (starts no earlier)
          4. rumor (earlier or later?)

        Hidden episodes
          truce
          rumor

        Story order: one of several that fit, with ? on whatever is left open
          [1] ? war starts (may coincide with [2])
          [2] ? siege starts (may coincide with [1])
          [3] ? siege ends (may coincide with [4])
          [4] ? war ends (may coincide with [3])

        """,
    }
  })
}

test "an order that follows through a hidden episode stays settled" with scenarios {
  with_tool(() => {
    expect run_command("--hide walk --without 6", input: dinner).stdout.ends_with("""
      Story order: the only one that fits
        [1]   dinner starts
        [2]   dinner ends
        [3]   shot starts
        [4]   shot ends

      """)
  })
}

test "shown edges keep their order and their ties where they meet hidden ones" with scenarios {
  story = """
    - dream
    - wake
    - rumor
    - storm
    - dawn
    storm meets dream
    dream meets rumor
    rumor meets wake
    dawn starts when rumor ends
    wake ends during dawn

    """
  with_tool(() => {
    expect run_command("--hide rumor --hide dream", input: story) == CommandResult {
      stdout: """
        Telling order
          1. dream
          2. wake (starts later)
          3. rumor (starts earlier)
          4. storm (starts earlier)
          5. dawn (starts later)

        Hidden episodes
          dream
          rumor

        Story order: the only one that fits
          [1]   storm starts
          [2]   storm ends
          [3]   wake starts = dawn starts
          [4]   wake ends
          [5]   dawn ends

        """,
    }
  })
}

test "an episode can be hidden in a trial reading" with scenarios {
  with_tool(() => {
    run = run_command(
      "--hide dream --without 4 --suppose 'shot meets dinner'",
      input: "- dinner\n- dream\n- shot\ndinner before shot\n",
    )
    expect run == CommandResult {
      stdout: """
        Trial reading
          without line 4: dinner before shot
          supposition 1: shot meets dinner

        Telling order
          1. dinner
          2. dream (earlier or later?)
          3. shot (earlier or later?)

        Hidden episodes
          dream

        Story order: the only one that fits
          [1]   shot starts
          [2]   dinner starts = shot ends
          [3]   dinner ends

        """,
    }
  })
}

test "the same reading gives the same picture, byte for byte" with scenarios {
  with_tool(() => {
    first = run_command("--hide rumor --hide truce --svg -", input: rumor)
    expect first.exit_code == 0
    expect run_command("--hide truce --hide rumor --svg -", input: rumor) == first
  })
}

test "an answer or a conflict is given as if nothing were hidden" with scenarios {
  arguments = shlex.join(["--hide", "taxes remitted", "--ask", "father's death before the smell"])
  with_tool(() => {
    expect run_command(arguments, input: emily) == CommandResult {
      stdout: """
        A Rose for Emily

        Question 1: father's death before the smell
        Yes, because of
          line 8: father's death before Homer's return
          line 9: the smell after Homer's return

        """,
    }

    conflict = run_command("--hide walk", input: dinner)
    expect conflict.exit_code == 1 and conflict == run_command("", input: dinner)
  })
}

test "a hidden episode that's on a circle isn't dimmed" with scenarios {
  with_tool(() => {
    stops = stops_in(run_command("--hide 'the shot' --svg -", input: alibi).stdout)
    expect stops.map(stop => stop.is_dimmed) == [true, true, false, false, false, false, true]
  })
}

test "a conflict through a hidden episode is reported and drawn in full" with scenarios {
  story = "- dinner\n- walk\n- shot\ndinner before walk\nwalk before shot\nshot before dinner\n"
  with_tool(() => {
    expect run_command("--hide walk --svg out.svg", input: story) == CommandResult {
      exit_code: 1,
      stdout: """
        Telling order
          1. dinner
          2. walk
          3. shot

        These 3 statements can't all be true
          line 4: dinner before walk
          line 5: walk before shot
          line 6: shot before dinner
        because time would run in a circle:
          dinner ends before walk starts (line 4)
          walk starts before walk ends (it takes time)
          walk ends before shot starts (line 5)
          shot starts before shot ends (it takes time)
          shot ends before dinner starts (line 6)
          dinner starts before dinner ends (it takes time)

        """,
    }

    expect read_file("out.svg") == run_command("--svg -", input: story).stdout
  })
}

test "an unknown episode can't be hidden, and nor can all of them" with scenarios {
  saving = each("", "--svg out.svg", "--svg -")
  with_tool(() => {
    expect run_command("--hide rumor --hide duel {saving}", input: rumor)
      == refusal("hide 2: no episode is named \"duel\"")
    expect run_command("--hide wake --hide Storm {saving}", input: "- wake\n- storm\n- wake\n")
      == refusal("--hide leaves no episode to show")
    expect read_file("out.svg") is none
  })
}
