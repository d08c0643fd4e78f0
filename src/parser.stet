// Reads a story from its text. README.md describes the format.
import ./phrases
import ./problems { Problem }
import ./relations { Relation }
import ./spelling { keys_of, tidy_line }
import ./story { Episode, Source, Statement, Stop, Story }

pub data Mistake { line_number: Int, problem: Problem }
pub type Unreadable = mistakes(List<Mistake>) | no_episodes

// The episodes that a statement can name.
pub type Names { episodes_by_key: Map<List<Text>, Episode> = Map() }

pub fn Names.of(story: Story) -> Names {
  var names = Names {}
  for episode, name in story.names { names.episodes_by_key[keys_of(name)] = episode }
  names
}

type Draft {
  story: Story,
  names: Names = Names {},
  episode_lines: List<(Int, List<Text>)> = [],  // each one's number, and the keys of its name
  mistakes: List<Mistake> = [],
}

// Fails with every mistake in the text, in order of their lines.
pub fn parse(text: Str) -> Story {
  var draft = Draft { story: Story { title: none, names: [], telling: [], statements: [] } }

  // Episodes are read first, since a statement may name one that's listed below it.
  var other_lines = List<(Int, Text)>()
  for index, raw_line in text.lines() {
    line_number = index + 1
    line = tidy_line(raw_line) catch problem {
      draft.mistakes.push(Mistake { line_number, problem })
      continue
    }

    if line.is_empty() or line.starts_with("#") { continue }

    if line.strip_prefix("-") is some(entry) {
      draft.add_stop(line_number, entry) catch problem {
        draft.mistakes.push(Mistake { line_number, problem })
      }
    } else {
      other_lines.push((line_number, line))
    }
  }

  for (line_number, keys) in draft.episode_lines {
    if not draft.names.readings(keys).is_empty() {
      draft.mistakes.push(Mistake { line_number, problem: :dashed_statement })
    }
  }

  for (line_number, line) in other_lines {
    draft.add_title_or_statement(line_number, line) catch problem {
      draft.mistakes.push(Mistake { line_number, problem })
    }
  }

  if not draft.mistakes.is_empty() {
    fail Unreadable.mistakes(draft.mistakes.sorted_by(mistake => mistake.line_number))
  }

  if draft.story.names.is_empty() { fail Unreadable.no_episodes }
  draft.story
}

// A colon between two digits doesn't count, so that "the 10:30 train" can be a name.
fn cut_at_colon(text: Str) -> (Str, Str?) {
  for at, byte in text.bytes {
    if byte == ':' and not (is_digit_at(text, at - 1) and is_digit_at(text, at + 1)) {
      return (text[..at].trim(), text[at + 1..].trim())
    }
  }

  (text.trim(), none)
}

fn is_digit_at(text: Str, at: Int) -> Bool { text.get(at) is some(byte) and byte.is_digit() }

fn Draft.add_title_or_statement(edit self, line_number: Int, line: Str) {
  (heading, rest) = cut_at_colon(line)
  if heading.equals_no_case_ascii("title") and rest is some(title) {
    // This can't be a statement too, since no name has such a colon in it.
    @set_title(title)
  } else {
    @story.statements.push(@names.statement_in(:line(line_number), line))
  }
}

fn Draft.set_title(edit self, title: Str) {
  if @story.title is not none { fail Problem.second_title }
  if not title.is_empty() { @story.title = title }
}

fn Draft.add_stop(edit self, line_number: Int, entry: Str) {
  (name, note) = cut_at_colon(entry)
  if name.is_empty() { fail Problem.unnamed_episode }

  // A statement that began with such a name would be taken for a comment or an episode.
  if name.starts_with("#") or name.starts_with("-") { fail Problem.reserved_name(name) }

  keys = keys_of(name)
  episode = @names.episodes_by_key.get_or_insert(keys, @story.names.size)
  if episode == @story.names.size { @story.names.push(name) }
  @story.telling.push(Stop { episode, note: note else "" })
  @episode_lines.push((line_number, keys))
}

// One way to split a statement's words around a phrase. The subject begins at the first word.
type Split { subject_end: Int, relation: Relation, object_start: Int, object_end: Int }

fn splits_of(keys: [Text]) -> List<Split> {
  var splits = List<Split>()
  for phrase in phrases.all {
    object_end = keys.size - phrase.tail.size
    if keys.last_items(phrase.tail.size) != phrase.tail { continue }

    for subject_end in 1..object_end - phrase.middle.size {
      object_start = subject_end + phrase.middle.size
      if keys[subject_end..object_start] == phrase.middle {
        splits.push(Split { subject_end, relation: phrase.relation, object_start, object_end })
      }
    }
  }

  splits
}

// Every way to read the words as a phrase between two of the story's names. A name may have a
// phrase's words in it, as "the night before" does.
fn Names.readings(self, keys: [Text]) -> List<(Episode, Relation, Episode)> {
  splits_of(keys).filter_map(split => {
    subject = try @episodes_by_key.get(keys[..split.subject_end])
    object = try @episodes_by_key.get(keys[split.object_start..split.object_end])
    (subject, split.relation, object)
  })
}

// Reads a statement that's given apart from the story, as it would be read on a line of its own.
pub fn Names.parse_statement(self, source: Source, text: Str) -> Statement {
  line = tidy_line(text)
  if line.strip_prefix("-") is some(entry)
      and not @readings(keys_of(cut_at_colon(entry).0)).is_empty() {
    fail Problem.dashed_statement
  }

  @statement_in(source, line)
}

// Finds the episode for a name that's given apart from the story, as a statement would.
pub fn Names.episode_named(self, text: Str) -> Episode {
  name = tidy_line(text)
  @episodes_by_key.get(keys_of(name)) else fail Problem.unknown_episode(name.trim_end_chars("."))
}

fn Names.statement_in(self, source: Source, line: Str) -> Statement {
  (words, rest) = cut_at_colon(line)
  text: Text = if rest is some(evidence) and not evidence.is_empty() {
    "{words}: {evidence}"
  } else {
    words
  }

  match @readings(keys_of(words)) {
    [] => fail @why_unreadable(words)
    [(subject, relation, object)] => Statement { subject, relation, object, source, text }
    else => fail Problem.ambiguous
  }
}

// Blames the split that leaves the fewest words unexplained.
fn Names.why_unreadable(self, text: Str) -> Problem {
  if not @readings(keys_of("{text} starts")).is_empty() { return :missing_edge }

  keys = keys_of(text)
  unknown_names = splits_of(keys).map(split => {
    names: List<(Int, Int)> = [(0, split.subject_end), (split.object_start, split.object_end)]
    names.filter(((from, to)) => not @episodes_by_key.has(keys[from..to]))
  })

  closest =
    unknown_names.min_by(names => names.sum(((from, to)) => to - from)) else return :no_phrase
  (from, to) = closest[0]
  :unknown_episode(text.words().list()[from..to].join(" ").trim_end_chars("."))
}
