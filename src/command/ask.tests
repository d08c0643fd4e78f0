// Questions, with --ask.
import shlex
import server/scenarios { CommandResult, read_file, run_command, write_file }
import ../main { refusal, refusals, with_tool }
import ./stories { dinner, keeper, reef }

test "a question is answered yes or no, with the evidence" with scenarios {
  arguments = shlex.join([
    "tale",
    "--ask",
    "the letter starts during the storm",
    "--ask",
    "The letter before the storm.",
    "--ask",
    "the wake after the storm",
  ])
  with_tool(() => {
    write_file("tale", reef)
    expect run_command(arguments) == CommandResult {
      stdout: """
        The Keeper

        Question 1: the letter starts during the storm
        Yes, because of
          line 6: Tom’s wreck during the storm: p. 2, "the reef took him"
          line 7: the letter starts when Tom’s wreck ends: p. 5

        Question 2: The letter before the storm.
        No, because of
          line 6: Tom’s wreck during the storm: p. 2, "the reef took him"
          line 7: the letter starts when Tom’s wreck ends: p. 5

        Question 3: the wake after the storm
        Yes, because of
          line 8: the storm before the wake

        """,
    }
  })
}

test "a question may be open, or need no statement" with scenarios {
  arguments = shlex.join([
    "--ask",
    "the letter during the storm",
    "--ask",
    "TOM'S WRECK meets the letter",
    "--ask",
    "the storm starts before the storm ends",
    "--ask",
    "the wake before the wake",
  ])
  with_tool(() => {
    expect run_command(arguments, input: reef) == CommandResult {
      stdout: """
        The Keeper

        Question 1: the letter during the storm
        Open, and this is what's known
          the letter starts after the storm starts
          the letter starts before the storm ends
          the letter ends after the storm starts
          the letter ends in any order with the storm ends

        Question 2: TOM'S WRECK meets the letter
        Yes, because of
          line 7: the letter starts when Tom’s wreck ends: p. 5

        Question 3: the storm starts before the storm ends
        Yes, in any story

        Question 4: the wake before the wake
        No, in any story

        """,
    }
  })
}

test "an answer cites the first statement that would do, and an open one says all that's certain"
    with scenarios {
  arguments = shlex.join([
    "--ask", "war before feast", "--ask", "siege before truce", "--ask", "siege during war",
  ])
  with_tool(() => {
    war = """
      - war
      - siege
      - truce
      - feast
      siege within war
      war meets truce
      truce before feast
      feast after war
      war before feast: again

      """
    expect run_command(arguments, input: war) == CommandResult {
      stdout: """
        Question 1: war before feast
        Yes, because of
          line 8: feast after war

        Question 2: siege before truce
        Open, and this is what's known
          siege starts before truce starts
          siege starts before truce ends
          siege ends no later than truce starts
          siege ends before truce ends

        Question 3: siege during war
        Open, and this is what's known
          siege starts no earlier than war starts
          siege starts before war ends
          siege ends after war starts
          siege ends no later than war ends

        """,
    }
  })
}

test "answers follow a trial reading" with scenarios {
  arguments = shlex.join([
    "--suppose",
    "the storm before the letter:Mara's guess",
    "--without",
    "9",
    "--without",
    "7",
    "--without",
    "9",
    "--ask",
    "Tom's wreck before the letter",
  ])
  with_tool(() => {
    expect run_command(arguments, input: reef) == CommandResult {
      stdout: """
        The Keeper

        Trial reading
          without line 7: the letter starts when Tom’s wreck ends: p. 5
          without line 9: the letter before the wake: p. 9
          supposition 1: the storm before the letter: Mara's guess

        Question 1: Tom's wreck before the letter
        Yes, because of
          line 6: Tom’s wreck during the storm: p. 2, "the reef took him"
          supposition 1: the storm before the letter: Mara's guess

        """,
    }
  })
}

test "the README's argument is settled as it shows" with scenarios {
  question = "--ask 'the quarrel before the wreck'"
  with_tool(() => {
    expect run_command(question, input: keeper).stdout == """
      The Keeper's Daughter

      Question 1: the quarrel before the wreck
      Yes, because of
        line 20: the wreck during the dark lamp: p. 7, "no light showed him the reef"
        line 22: the quarrel before the dark lamp: p. 6, by Father's account

      """

    rival = "--without 22 --suppose 'the quarrel during the dark lamp'"
    expect run_command("{question} {rival}", input: keeper).stdout == """
      The Keeper's Daughter

      Trial reading
        without line 22: the quarrel before the dark lamp: p. 6, by Father's account
        supposition 1: the quarrel during the dark lamp

      Question 1: the quarrel before the wreck
      Open, and this is what's known
        the quarrel starts in any order with the wreck starts
        the quarrel starts in any order with the wreck ends
        the quarrel ends in any order with the wreck starts
        the quarrel ends in any order with the wreck ends

      """
  })
}

test "an impossible reading answers nothing" with scenarios {
  arguments =
    shlex.join(["--without", "6", "--suppose", "shot before dinner", "--ask", "dinner before shot"])
  with_tool(() => {
    expect run_command(arguments, input: dinner) == CommandResult {
      exit_code: 1,
      stdout: """
        Trial reading
          without line 6: shot during dinner: the Colonel
          supposition 1: shot before dinner

        Telling order
          1. dinner
          2. walk
          3. shot

        These 3 statements can't all be true
          line 4: dinner before walk: the maid, at 10:30
          line 5: walk before shot
          supposition 1: shot before dinner
        because time would run in a circle:
          dinner ends before walk starts (line 4)
          walk starts before walk ends (it takes time)
          walk ends before shot starts (line 5)
          shot starts before shot ends (it takes time)
          shot ends before dinner starts (supposition 1)
          dinner starts before dinner ends (it takes time)

        """,
    }
  })
}

test "a faulty question is reported along with the other faulty options" with scenarios {
  with_tool(() => {
    run = run_command(
      "--without 3 --ask 'dinner before walk' --ask 'duel before walk'",
      input: dinner,
    )
    expect run == refusals([
      "without 3: that line isn't a statement",
      "question 2: no episode is named \"duel\"",
    ])
  })
}

test "questions don't change the picture, and are refused if only that is printed" with scenarios {
  with_tool(() => {
    asking = "tale --ask 'wake before storm' --ask 'storm before wake'"
    expect run_command("{asking} --svg out.svg") == run_command(asking)
    expect read_file("out.svg") == run_command("tale --svg -").stdout

    refused = refusal("--ask can't be used with --svg -, which prints only the picture")
    expect run_command("{asking} --svg -") == refused
    expect run_command("--ask 'storm before wake' --svg -", input: "- wake\n- storm\n") == refused
  })
}

test "a question or a supposition can't send codes to the terminal" with scenarios {
  with_tool(() => {
    run = run_command("tale {each("--ask", "--suppose")} 'storm before wake: \u{1b}[2J'")
    expect run.exit_code == 0 and not run.stdout.contains("\u{1b}")
  })
}
