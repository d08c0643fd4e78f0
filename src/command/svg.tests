// Saving or printing the picture, with --svg.
import file_details
import server/scenarios {
  CommandResult, main_host, read_file, read_file_bytes, run_command, write_file,
}
import ../main { refusal, with_tool }
import ../tales
import ./stories { tale }

test "the picture is saved beside the report, or printed in its place" with scenarios {
  with_tool(() => {
    expect run_command("tale --svg out.svg") == run_command("tale")
    printed = run_command("tale --svg -").stdout
    expect printed.starts_with("<svg ") and printed.ends_with("</svg>\n")
    expect read_file("out.svg") == printed
  })
}

test "two unrelated episodes are reported as open, and drawn with no sharp edge" with scenarios {
  with_tool(() => {
    expect run_command("--svg out.svg", input: "- wake\n- storm\n") == CommandResult {
      stdout: """
        Telling order
          1. wake
          2. storm (earlier or later?)

        Story order: one of several that fit, with ? on whatever is left open
          [1] ? wake starts (in any order with [2, 4])
          [2] ? storm starts (in any order with [1, 3])
          [3] ? wake ends (in any order with [2, 4])
          [4] ? storm ends (in any order with [1, 3])

        """,
    }

    expect read_file("out.svg") is some(svg) and not svg.contains("class=\"firm")
  })
}

test "a picture that can't be saved exits with 3" with scenarios {
  with_tool(() => {
    expect run_command("tale --svg nowhere/out.svg").exit_code == 3
    expect run_command("--svg nowhere/out.svg", input: "- wake\n") == CommandResult {
      exit_code: 3,
      stderr: "storytime: \"nowhere/out.svg\": no such file or folder\n",
    }
  })
}

test "a repeated --svg is refused before any file is read" with scenarios {
  arguments = each(
    "tale --svg a.svg --svg b.svg",
    "--svg b.svg tale --svg=b.svg",
    "--svg - --svg -",
    "tale --svg - --svg b.svg",
    "tale --svg a.svg --svg -",
    "missing --svg a.svg --hide duel --svg tale --svg b.svg",
  )
  with_tool(() => {
    write_file("a.svg", "<svg old")
    expect run_command(arguments, input: tale) == refusal("--svg was given twice (see --help)")
    expect read_file("a.svg") == "<svg old" and read_file("b.svg") is none
  })
}

// The guard against overwriting

const not_a_picture = "the picture would overwrite a file that isn't a picture"

test "the picture never replaces the story" with scenarios {
  with_tool(() => {
    expect run_command("tale --svg ./tale") == refusal("the picture would overwrite a story")
    expect read_file("tale") == tale
  })
}

test "the picture doesn't replace a story that came through standard input" with scenarios {
  with_tool(() => {
    run = run_command("--svg tale", input: tale)
    expect read_file("tale") == tale
    expect run == refusal("the picture would overwrite a story")
  })
}

test "the picture doesn't replace a story that begins as a picture does" with scenarios {
  story = "<svg meets wake\n- <svg\n- wake\n"
  with_tool(() => {
    write_file("tale", story)
    expect run_command("tale --svg tale") == refusal("the picture would overwrite a story")
    expect read_file("tale") == story
  })
}

// A story with a drawn telling, in a file that begins and is spaced in one of several ways.
fn story_text(seed: u64) -> Text {
  story = tales.possible(seed)
  lines = story.telling.map(stop => "- {story.names[stop.episode]}: {stop.note}")
  opening =
    each("", "\u{feff}", "title: <svg>\r\n\t", "wake before wake\n", "<svg meets wake\n- <svg\n")
  opening + lines.join("\n")
}

test "no story is ever replaced, wherever the input comes from" (seed: u64) with scenarios {
  draft = story_text(seed)
  (source, input) = each(
    ("draft", ""),
    ("./draft", ""),
    ("tale", ""),
    ("", draft),
    ("-", draft),
    ("", "{draft}\n- an afterthought"),
  )
  with_tool(() => {
    write_file("draft", draft)
    run = run_command("{source} --svg draft", input)
    expect read_file("draft") == draft
    expect run == refusal("the picture would overwrite a story")
  })
}

test "the picture doesn't replace a manuscript, or a story with a mistake in it" with scenarios {
  draft =
    each("It was a dark night, and the lamp was out.\n", "- storm\n- wreck\nstorm befor wreck\n")
  with_tool(() => {
    write_file("draft.txt", draft)
    run = run_command(each("tale --svg draft.txt", "--svg draft.txt tale"))
    expect read_file("draft.txt") == draft
    expect run == refusal(not_a_picture)
  })
}

test "an empty file or an earlier picture is replaced" with scenarios {
  with_tool(() => {
    earlier = run_command("--svg -", input: "- dawn").stdout
    write_file("out.svg", each(earlier, "", "<svg xmlns=\"http://www.w3.org/2000/svg\"></svg>\n"))
    expect run_command("tale --svg out.svg") == run_command("tale")
    expect read_file("out.svg") == run_command("tale --svg -").stdout
  })
}

test "whatever a file holds, it's replaced just if it begins as a picture does" (rest: List<u8>)
    with scenarios {
  // The first is a picture's, and each of the others is nearly one, or nearly empty or a story.
  opening = each(
    "<svg ",
    "<svg>",
    "<svg\n",
    "<SVG ",
    " <svg ",
    "\u{feff}<svg ",
    "<?xml version=\"1.0\"?>\n<svg ",
    "<",
    "\n\u{0}",
    "- storm\nstorm befor wreck\n",
  )
  contents = concat([opening, rest])
  name = each("out.svg", "draft.txt")
  with_tool(() => {
    write_file(name, contents)
    run = run_command("tale --svg {name}")
    if contents.starts_with("<svg ") {
      expect run == run_command("tale") and read_file(name) == run_command("tale --svg -").stdout
    } else {
      expect read_file_bytes(name) == contents
      expect run == refusal(not_a_picture)
    }
  })
}

test "a file that's blank, or isn't text, is kept too" with scenarios {
  contents = each(concat(["\n"]), concat(["<svg"]), concat(["- ", [u8(0xff)]]))
  with_tool(() => {
    write_file("out.svg", contents)
    expect run_command("tale --svg out.svg") == refusal(not_a_picture)
    expect read_file_bytes("out.svg") == contents
  })
}

test "a manuscript that can't be read or written exits with 3, and is kept" with scenarios {
  mode = each(0o200, 0o444)
  with_tool(() => {
    write_file("draft.txt", "It was a dark night.")
    main_host().edit_disk(disk => {
      with Fs, Disk, FileInfo, FileControl = edit disk { file_details.chmod("draft.txt", mode) }
    })

    expect run_command("tale --svg draft.txt")
      == CommandResult { exit_code: 3, stderr: "storytime: \"draft.txt\": access is denied\n" }
    expect read_file("draft.txt") == "It was a dark night."
  })
}

test "a manuscript outlives a kill, a power cut or a failing disk" with scenarios {
  with_tool(() => {
    write_file("draft.txt", "It was a dark night.")
    simulate(() => { _ = run_command("tale --svg draft.txt") })
    expect read_file("draft.txt") == "It was a dark night."
  })
}
