import cli
import io
import system
import ./chronology { Verdict }
import ./parser
import ./picture/page
import ./report
import ./request { Inquiry, Request }

// Works out what happened when in a story, from statements such as "the wreck during the storm".
// Reads standard input if there's no FILE.
data Options {
  file: cli.FileOrDash?,
  svg: cli.FileOrDash?,  // save the picture too, or with -, print it in place of the report
  ask: List<Text>,       // say whether this is true, and why, in place of the orders
  without: List<Text>,   // set aside the statement on this line
  suppose: List<Text>,   // add a statement, as if at the story's end
  hide: List<Text>,      // leave this episode out of the story order and the bars
}

Options is cli.Cli {
  file as "FILE",
  svg as "--svg OUT",
  ask as "--ask STATEMENT",
  without as "--without LINE",
  suppose as "--suppose STATEMENT",
  hide as "--hide EPISODE"
}

fn Options.is_picture_only(self) -> Bool { @svg is some(target) and target.path() is none }

table Exit    | code: u8 {
  possible    | 0
  impossible  | 1
  bad_input   | 2
  lost_output | 3
}

fn complain(exit: Exit, message: Str) -> u8 {
  io.report(exit.code, "storytime: {system.unquoted_line(message)}")
}

fn refuse(unreadable: parser.Unreadable) -> u8 {
  :mistakes(mistakes) = unreadable else return complain(
    :bad_input,
    "there are no episodes: list each on a line, as in \"- storm\"",
  )
  for mistake in mistakes {
    _ = complain(:bad_input, "line {mistake.line_number}: {mistake.problem.message()}")
  }

  Exit.bad_input.code
}

fn present(inquiry: Inquiry, verdict: Verdict, options: Options) {
  proved require verdict.is_about(inquiry.story)

  if options.svg is some(target) {
    picture = page.draw(inquiry.story, verdict)
    io.save_or_print(target.path(), add => add(picture))
  }

  if options.is_picture_only() { return }
  io.with_stdout(add => add(report.write(inquiry.story, verdict, inquiry.questions)))
}

fn main() -> u8 {
  options = cli.read<Options>("storytime", reject_repeats: true) catch e { return cli.report(e) }
  bytes = io.reader_or_stdin(options.file?.path()).read_all() catch e {
    return complain(:bad_input, "{e}")
  }

  check_target(options.svg) catch e {
    return match e {
      Clash(clash) => complain(:bad_input, clash.message)
      io.Error(failure) => complain(:lost_output, "{failure}")
    }
  }

  text = bytes.utf8() else return complain(:bad_input, "the story isn't UTF-8 text")
  written = parser.parse(text) catch unreadable { return refuse(unreadable) }
  wanted = Request {
    without: options.without,
    suppositions: options.suppose,
    questions: options.ask,
    hidden: options.hide,
    is_picture_only: options.is_picture_only(),
  }

  inquiry = wanted.apply(written) catch faulty {
    for message in faulty.messages { _ = complain(:bad_input, message) }
    return Exit.bad_input.code
  }

  verdict = chronology.judge(inquiry.story)
  present(inquiry, verdict, options) catch e { return complain(:lost_output, "{e}") }

  if verdict is :possible(_) { Exit.possible.code } else { Exit.impossible.code }
}

// The rest of this file is the guard that keeps --svg from destroying a file. It has no module of
// its own, because its claims only cover the whole program if they're in main's file.

// The picture is only saved where the program has found no regular file, an empty one, a picture or
// a stream.
claim never uses files except [files.read, io.save_or_print, would_be_replaced]

claim before io.save_or_print(out, _) {
  if out is some(path) {
    (last io.stat(path) returned found and found?.kind is not some(:file))
      or (last io.read(path, _) returned held and (held.is_empty() or held.starts_with("<svg ")))
      or last would_be_replaced(path) returned false
  }
}

table Clash     | message: Str {
  story         | "the picture would overwrite a story"
  not_a_picture | "the picture would overwrite a file that isn't a picture"
}

// Fails unless the picture can go to this target and destroy nothing but an earlier picture. It
// goes by what the file holds, since a story that's piped in has no path to compare.
fn check_target(svg: cli.FileOrDash?) {
  path = svg?.path() else return

  // Reading a pipe or a terminal would wait for input.
  if io.stat(path)?.kind is not some(:file) { return }

  held = io.read(path)

  // This has to come before the next check, since a story can begin as a picture does. Its first
  // line may be "<svg meets wake", about an episode named "<svg".
  if reads_as_story(held) { fail Clash.story }

  // An empty file has nothing to lose, and the program's own pictures begin like this.
  if held.is_empty() or held.starts_with("<svg ") { return }

  // Any other file is the writer's. It's only let through if the path is a stream that leads to it.
  if would_be_replaced(path) { fail Clash.not_a_picture }
}

fn reads_as_story(bytes: [u8]) -> Bool {
  text = bytes.utf8() else return false
  _ = parser.parse(text) catch _ { return false }
  true
}

type Abandoned {}

// Begins a save and abandons it, so a file that can't be written fails as it would for the picture.
// A stream such as /dev/stdout may lead to a file, but it's only printed to, and is `invalid` here.
fn would_be_replaced(path: Path) -> Bool {
  claim never uses files except [io.save_with]
  claim io.save_with never returned _

  io.save_with(path, _ => fail Abandoned {}) catch e {
    match e {
      Abandoned(_) => {}
      io.Error(failure) => if failure.reason is :invalid { return false } else { fail failure }
    }
  }

  true
}
