import cli
import io
import system
import ./chronology
import ./parser
import ./report

// Works out what happened when in a story, from statements such as "the wreck during the storm".
// Reads standard input if there's no FILE.
data Options { file: cli.FileOrDash? }

Options is cli.Cli { file as "FILE" }

table Exit    | code: u8 {
  possible    | 0
  impossible  | 1
  bad_input   | 2
  lost_output | 3
}

fn complain(exit: Exit, message: Str) -> u8 {
  io.report(exit.code, "storytime: {system.unquoted_line(message)}")
}

fn refuse(unreadable: parser.Unreadable) -> u8 {
  :mistakes(mistakes) = unreadable else return complain(
    :bad_input,
    "there are no episodes: list each on a line, as in \"- storm\"",
  )
  for mistake in mistakes {
    _ = complain(:bad_input, "line {mistake.line_number}: {mistake.problem.message()}")
  }

  Exit.bad_input.code
}

fn main() -> u8 {
  options = cli.read<Options>("storytime") catch e { return cli.report(e) }
  bytes = io.reader_or_stdin(options.file?.path()).read_all() catch e {
    return complain(:bad_input, "{e}")
  }

  text = bytes.utf8() else return complain(:bad_input, "the story isn't UTF-8 text")
  story = parser.parse(text) catch unreadable { return refuse(unreadable) }

  verdict = chronology.judge(story)
  io.with_stdout(add => add(report.write(story, verdict))) catch e {
    return complain(:lost_output, "{e}")
  }

  if verdict is :possible(_) { Exit.possible.code } else { Exit.impossible.code }
}
