// Reads a statement, which is a phrase between two of a story's names, and then any evidence.
import ./phrases
import ./problems { Problem }
import ./relations { Relation }
import ./spelling { keys_of, tidy_line }
import ./story { Episode, Source, Statement, Story }

// The episodes that a statement can name.
pub type NameIndex { episodes_by_key: Map<List<Text>, Episode> = Map() }

pub fn NameIndex.empty() -> NameIndex { NameIndex {} }

pub fn NameIndex.of(story: Story) -> NameIndex {
  var index = NameIndex {}
  for episode, name in story.names { index.episodes_by_key[keys_of(name)] = episode }
  index
}

// Returns the episode whose name has these keys. A name that's new gets the next episode.
pub fn NameIndex.find_or_add(edit self, keys: List<Text>) -> Episode {
  @episodes_by_key.get_or_insert(keys, @episodes_by_key.size)
}

// Finds the episode for a name that's given apart from the story, as a statement would.
pub fn NameIndex.episode_named(self, text: Str) -> Episode {
  name = tidy_line(text)
  @episodes_by_key.get(keys_of(name)) else fail Problem.unknown_episode(name.trim_end_chars("."))
}

// Reads a statement that's given apart from the story, as it would be read on a line of its own.
pub fn NameIndex.parse_statement(self, source: Source, text: Str) -> Statement {
  line = tidy_line(text)
  if cut_dashed(line) is some((name, _)) { @check_dashed_name(keys_of(name)) }
  @statement_in(source, line)
}

// Refuses a name that follows a dash if it reads as a statement, which would otherwise be lost.
pub fn NameIndex.check_dashed_name(self, keys: [Text]) {
  if not @readings(keys).is_empty() { fail Problem.dashed_statement }
}

// Reads a line that's already tidy.
pub fn NameIndex.statement_in(self, source: Source, line: Str) -> Statement {
  (words, rest) = cut_at_colon(line)
  text: Text = if rest is some(evidence) and not evidence.is_empty() {
    "{words}: {evidence}"
  } else {
    words
  }

  match @readings(keys_of(words)) {
    [] => fail @why_unreadable(words)
    [(subject, relation, object)] => Statement { subject, relation, object, source, text }
    else => fail Problem.ambiguous
  }
}

// Blames the split that leaves the fewest words unexplained.
fn NameIndex.why_unreadable(self, text: Str) -> Problem {
  if not @readings(keys_of("{text} starts")).is_empty() { return :missing_edge }

  keys = keys_of(text)
  unknown_names = splits_of(keys).map(split => {
    names: List<(Int, Int)> = [(0, split.subject_end), (split.object_start, split.object_end)]
    names.filter(((from, to)) => not @episodes_by_key.has(keys[from..to]))
  })

  closest =
    unknown_names.min_by(names => names.sum(((from, to)) => to - from)) else return :no_phrase
  (from, to) = closest[0]
  :unknown_episode(text.words().list()[from..to].join(" ").trim_end_chars("."))
}

// Every way to read the words as a phrase between two of the story's names. A name may have a
// phrase's words in it, as "the night before" does.
fn NameIndex.readings(self, keys: [Text]) -> List<(Episode, Relation, Episode)> {
  splits_of(keys).filter_map(split => {
    subject = try @episodes_by_key.get(keys[..split.subject_end])
    object = try @episodes_by_key.get(keys[split.object_start..split.object_end])
    (subject, split.relation, object)
  })
}

// One way to split a statement's words around a phrase. The subject begins at the first word.
type Split { subject_end: Int, relation: Relation, object_start: Int, object_end: Int }

fn splits_of(keys: [Text]) -> List<Split> {
  var splits = List<Split>()
  for phrase in phrases.all {
    object_end = keys.size - phrase.tail.size
    if keys.last_items(phrase.tail.size) != phrase.tail { continue }

    for subject_end in 1..object_end - phrase.middle.size {
      object_start = subject_end + phrase.middle.size
      if keys[subject_end..object_start] == phrase.middle {
        splits.push(Split { subject_end, relation: phrase.relation, object_start, object_end })
      }
    }
  }

  splits
}

// The name and any note on a line that begins with a dash.
pub fn cut_dashed(line: Str) -> (Str, Str?)? { cut_at_colon(try line.strip_prefix("-")) }

// A colon between two digits doesn't count, so that "the 10:30 train" can be a name.
pub fn cut_at_colon(text: Str) -> (Str, Str?) {
  for at, byte in text.bytes {
    if byte == ':' and not (is_digit_at(text, at - 1) and is_digit_at(text, at + 1)) {
      return (text[..at].trim(), text[at + 1..].trim())
    }
  }

  (text.trim(), none)
}

fn is_digit_at(text: Str, at: Int) -> Bool { text.get(at) is some(byte) and byte.is_digit() }
