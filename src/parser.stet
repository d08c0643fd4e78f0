// Reads a story's lines. README.md describes the format.
import ./problems { Problem }
import ./spelling { keys_of, tidy_line }
import ./statements { NameIndex, cut_at_colon }
import ./story { Stop, Story }

pub data Mistake { line_number: Int, problem: Problem }
pub type Unreadable = mistakes(List<Mistake>) | no_episodes

type Draft {
  story: Story,
  name_index: NameIndex = NameIndex.empty(),
  episode_lines: List<(Int, List<Text>)> = [],  // each one's number, and the keys of its name
  mistakes: List<Mistake> = [],
}

// Fails with every mistake in the text, in order of their lines.
pub fn parse(text: Str) -> Story {
  var draft = Draft { story: Story { title: none, names: [], telling: [], statements: [] } }

  // Episodes are read first, since a statement may name one that's listed below it.
  var other_lines = List<(Int, Text)>()
  for index, raw_line in text.lines() {
    line_number = index + 1
    line = tidy_line(raw_line) catch problem {
      draft.mistakes.push(Mistake { line_number, problem })
      continue
    }

    if line.is_empty() or line.starts_with("#") { continue }

    if line.strip_prefix("-") is some(entry) {
      draft.add_stop(line_number, entry) catch problem {
        draft.mistakes.push(Mistake { line_number, problem })
      }
    } else {
      other_lines.push((line_number, line))
    }
  }

  for (line_number, keys) in draft.episode_lines {
    if not draft.name_index.readings(keys).is_empty() {
      draft.mistakes.push(Mistake { line_number, problem: :dashed_statement })
    }
  }

  for (line_number, line) in other_lines {
    draft.add_title_or_statement(line_number, line) catch problem {
      draft.mistakes.push(Mistake { line_number, problem })
    }
  }

  if not draft.mistakes.is_empty() {
    fail Unreadable.mistakes(draft.mistakes.sorted_by(mistake => mistake.line_number))
  }

  if draft.story.names.is_empty() { fail Unreadable.no_episodes }
  draft.story
}

fn Draft.add_title_or_statement(edit self, line_number: Int, line: Str) {
  (heading, rest) = cut_at_colon(line)
  if heading.equals_no_case_ascii("title") and rest is some(title) {
    // This can't be a statement too, since no name has such a colon in it.
    @set_title(title)
  } else {
    @story.statements.push(@name_index.statement_in(:line(line_number), line))
  }
}

fn Draft.set_title(edit self, title: Str) {
  if @story.title is not none { fail Problem.second_title }
  if not title.is_empty() { @story.title = title }
}

fn Draft.add_stop(edit self, line_number: Int, entry: Str) {
  (name, note) = cut_at_colon(entry)
  if name.is_empty() { fail Problem.unnamed_episode }

  // A statement that began with such a name would be taken for a comment or an episode.
  if name.starts_with("#") or name.starts_with("-") { fail Problem.reserved_name(name) }

  keys = keys_of(name)
  episode = @name_index.find_or_add(keys)
  if episode == @story.names.size { @story.names.push(name) }
  @story.telling.push(Stop { episode, note: note else "" })
  @episode_lines.push((line_number, keys))
}
