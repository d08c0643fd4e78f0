// Reads what the command line says about a story.
import ./spelling
import ./statements { NameIndex }
import ./story { Episode, Source, Statement, Story }
import ./trial

// The lists hold each option's values as they were typed.
pub data Request {
  without: List<Text> = [],
  suppositions: List<Text> = [],
  questions: List<Text> = [],
  hidden: List<Text> = [],
  is_picture_only: Bool = false,
}

// The reading of the story that's wanted, and what's asked about it.
pub data Inquiry { story: Story, questions: List<Statement> }

pub data Faulty { messages: List<Text> }

// Fails with a message for every faulty option.
pub fn Request.apply(self, story: Story) -> Inquiry {
  var faults = List<Text>()
  if @is_picture_only and not @questions.is_empty() {
    faults.push("--ask can't be used with --svg -, which prints only the picture")
  }

  without = lines_of(story, @without, edit faults)
  name_index = NameIndex.of(story)
  suppositions =
    statements_of(name_index, @suppositions, number => :supposition(number), edit faults)
  questions = statements_of(name_index, @questions, number => :question(number), edit faults)
  hidden = episodes_of(name_index, @hidden, edit faults)
  if hidden.size == story.names.size { faults.push("--hide leaves no episode to show") }
  if not faults.is_empty() { fail Faulty { messages: faults } }

  Inquiry { story: Story { ..trial.reading(story, without, suppositions), hidden }, questions }
}

fn lines_of(story: Story, values: [Text], edit faults: List<Text>) -> Set<Source> {
  written = Set.of(story.statements.map(statement => statement.source))
  var lines = Set<Source>()
  for typed in values {
    value = spelling.without_invisible_marks(typed)
    if value.to_int() is some(number) {
      if lines.add(:line(number)) and not written.has(:line(number)) {
        faults.push("without {number}: that line isn't a statement")
      }
    } else if not value.is_empty() and value.bytes.all(byte => byte.is_digit()) {
      // This number is too large for an Int.
      faults.push_unique("without {value}: that line isn't a statement")
    } else {
      faults.push_unique("without {value}: expected one line's number")
    }
  }

  lines
}

fn statements_of(
  name_index: NameIndex,
  values: [Text],
  source_of: fn(Int) -> Source,
  edit faults: List<Text>,
) -> List<Statement> {
  var statements = List<Statement>()
  for index, value in values {
    source = source_of(index + 1)
    statements.push(name_index.parse_statement(source, value)) catch problem {
      faults.push("{source.label()}: {problem.message()}")
    }
  }

  statements
}

fn episodes_of(name_index: NameIndex, values: [Text], edit faults: List<Text>) -> Set<Episode> {
  var episodes = Set<Episode>()
  for index, value in values {
    _ = episodes.add(name_index.episode_named(value)) catch problem {
      faults.push("hide {index + 1}: {problem.message()}")
    }
  }

  episodes
}
