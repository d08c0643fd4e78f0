import ./samples { story_from }

test "a trial reading leaves the other lines their numbers, and lists its changes in order" {
  story = story_from("- a; - b; a before b; a meets b; a during b")
  [before, meets, during] = story.statements else panic("there are three statements")
  guess = Statement { ..before, source: :supposition(1) }
  found = reading(story, Set.of([Source.line(5), :line(3)]), [guess])
  expect found.statements == [meets, guess] and meets.source == :line(4)
  expect found.changes == [:set_aside(before), :set_aside(during), :supposed(guess)]
}

test "with nothing set aside or supposed, it's the story as written" {
  story = story_from("title: Tide; - a; - b; a before b")
  expect reading(story, Set(), []) == story
}
