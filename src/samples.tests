// Helpers for tests that start from a story's text.
import ./chronology { Chronology }
import ./parser
import ./story { Story }

// Takes a story's lines with semicolons between them.
pub fn story_from(lines: Str) -> Story { parser.parse(lines.replace("; ", "\n")) }

pub fn chronology_of(story: Story) -> Chronology {
  :possible(found) = chronology.judge(story) else panic("the story is possible")
  found
}
