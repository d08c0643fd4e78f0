// Reads a story's lines. README.md describes the format.
import ./problems { Problem }
import ./spelling { keys_of, tidy_line }
import ./statements { NameIndex, cut_at_colon, cut_dashed }
import ./story { Stop, Story }

pub data Mistake { line_number: Int, problem: Problem }
pub type Unreadable = mistakes(List<Mistake>) | no_episodes

type Draft {
  story: Story,
  name_index: NameIndex = NameIndex.empty(),

  // These lines wait, with their numbers, until every episode is known.
  dashed_lines: List<(Int, List<Text>)> = [],  // the keys of each one's name
  other_lines: List<(Int, Text)> = [],
}

// Fails with every mistake in the text, in order of their lines.
pub fn parse(text: Str) -> Story {
  var draft = Draft { story: Story { title: none, names: [], telling: [], statements: [] } }
  var mistakes = List<Mistake>()

  // Episodes are read first, since a statement may name one that's listed below it.
  for index, raw_line in text.lines() {
    note_mistake(edit mistakes, index + 1, () => draft.add_line(index + 1, raw_line))
  }

  for (line_number, keys) in draft.dashed_lines {
    note_mistake(edit mistakes, line_number, () => draft.name_index.check_dashed_name(keys))
  }

  for (line_number, line) in replace(edit draft.other_lines, []) {
    note_mistake(edit mistakes, line_number, () => draft.add_title_or_statement(line_number, line))
  }

  if not mistakes.is_empty() {
    fail Unreadable.mistakes(mistakes.sorted_by(mistake => mistake.line_number))
  }

  if draft.story.names.is_empty() { fail Unreadable.no_episodes }
  draft.story
}

// Takes one step of reading a line. A problem is noted, and doesn't stop the other lines.
fn note_mistake(edit mistakes: List<Mistake>, line_number: Int, step: fn() fails Problem) {
  step() catch problem { mistakes.push(Mistake { line_number, problem }) }
}

fn Draft.add_line(edit self, line_number: Int, raw_line: Str) {
  line = tidy_line(raw_line)
  if line.is_empty() or line.starts_with("#") { return }

  if cut_dashed(line) is some((name, note)) {
    @add_stop(line_number, name, note else "")
  } else {
    @other_lines.push((line_number, line))
  }
}

fn Draft.add_stop(edit self, line_number: Int, name: Str, note: Str) {
  if name.is_empty() { fail Problem.unnamed_episode }

  // A statement that began with such a name would be taken for a comment or an episode.
  if name.starts_with("#") or name.starts_with("-") { fail Problem.reserved_name(name) }

  keys = keys_of(name)
  episode = @name_index.find_or_add(keys)
  if episode == @story.names.size { @story.names.push(name) }
  @story.telling.push(Stop { episode, note })
  @dashed_lines.push((line_number, keys))
}

fn Draft.add_title_or_statement(edit self, line_number: Int, line: Str) {
  (heading, rest) = cut_at_colon(line)
  if heading.equals_no_case_ascii("title") and rest is some(title) {
    // This can't be a statement too, since no name has such a colon in it.
    @set_title(title)
  } else {
    @story.statements.push(@name_index.statement_in(:line(line_number), line))
  }
}

fn Draft.set_title(edit self, title: Str) {
  if @story.title is not none { fail Problem.second_title }
  if not title.is_empty() { @story.title = title }
}
