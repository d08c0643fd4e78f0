import ./deduction
import ./model { Saying }
import ./samples { chronology_of, story_from }
import ./tales

fn rows_of(lines: Str) -> List<List<Episode>> { pack(chronology_of(story_from(lines))) }

test "a sequence takes one row, above whatever contains it" {
  expect rows_of("- a; - b; - c; c meets b; b during a; c during a") == [[2, 1], [0]]
}

test "an episode gives way when that saves a row" {
  rows = rows_of("- a; - b; - c; - d; a before c; b before c; a before d; c starts before d starts")
  expect rows.size == 2
  expect rows_of("- a; - b; - c; - d; a before c; b before c; a before d").sorted()
    == [[0, 3], [1, 2]]
}

test "a row is in order in every timing, and some timing needs every row" (
  seed: u16,
  sayings: List<Saying>,
) {
  story = model.possible_story(seed, sayings)
  rows = pack(chronology_of(story))
  expect rows.flat_map(row => row).sorted() == [0, 1, 2, 3]

  var most_at_once = 0
  for spans in model.timings_for(story.statements) {
    expect every row in rows {
      every i in 1..row.size { spans[row[i - 1]].end <= spans[row[i]].start }
    }

    for span in spans {
      most_at_once = max(most_at_once, spans.count(other => other.start <= span.start < other.end))
    }
  }

  expect rows.size == most_at_once
}

test "a larger story's rows are in a certain order, and no fewer would do" (seed: u64) {
  story = tales.possible(seed)
  known = deduction.deduce(story.names.size, story.statements)
  episodes: List<Episode> = List.filled_by(story.names.size, episode => episode)
  rows = pack(chronology_of(story))
  expect rows.flat_map(row => row).sorted() == episodes
  expect every row in rows {
    every i in 1..row.size { known.is_no_later(end_of(row[i - 1]), start_of(row[i])) }
  }

  expect rows.size == known.largest_crowd(episodes)
}

test "the shown episodes are packed as though no others were there" (seed: u64) {
  story = tales.hiding(tales.possible(seed), seed)
  alone = deduction.shown_part(story)
  expect pack(chronology_of(story)).map(row => row.map(episode => copy story.names[episode]))
    == pack(chronology_of(alone)).map(row => row.map(episode => copy alone.names[episode]))
}
