import ../deduction { deduce }
import ../model { SmallEpisode }
import ../samples { story_from }
import ../tales
import ../wording
import ./reading { circles_in, conflicts_in, number, picture_of, select, stops_in, words_in }

test "the reader's line keeps the telling order" (returns: List<SmallEpisode>, is_possible: Bool) {
  var story = story_from(
    if is_possible { "- a; - b; - c; - d; d before a" } else { "- a; - b; - c; - d; d before d" }
  )
  story.telling = returns.map(episode => Stop { episode }) + story.telling
  stops = stops_in(picture_of(story))
  expect stops.map(stop => stop.name) == story.telling.map(stop => story.names[stop.episode])
  expect every i in 1..stops.size { stops[i - 1].x < stops[i].x }
}

test "the stops are numbered and captioned in telling order, and don't touch" (
  seed: u64,
  is_doubtful: Bool,
) {
  story = if is_doubtful { tales.doubtful(seed) } else { tales.possible(seed) }
  svg = picture_of(story)
  stops = stops_in(svg)
  expect stops.size == story.telling.size

  var right = 0
  for position, stop in story.telling {
    shown = stops[position]
    expect shown.name == story.names[stop.episode]
    expect words_in(shown.markup, "text.note").join(" ") == stop.note
    expect words_in(shown.markup, "text.number") == ["{position + 1}"]
    expect select(shown.markup, "text").all(text => number(text, "text", "x") == shown.x)

    reach = number(shown.markup, "circle", "r")
    expect right < shown.x - reach
    right = shown.x + reach
  }

  expect right < number(svg, "svg", "width")
}

test "only a certain step back in time is marked as one" {
  svg = picture_of(story_from("- a; - b; - c; b before a"))
  expect svg.count(">starts earlier<") == 1 and svg.count(">earlier or later?<") == 1
}

test "the words between two stops allow just what the story does" (seed: u64) {
  story = tales.possible(seed)
  known = deduce(story.names.size, story.statements)
  svg = picture_of(story)
  xs = stops_in(svg).map(stop => stop.x)
  turns = select(svg, "text.turn")
  expect turns.size == xs.size - 1
  for position in 1..xs.size {
    [turn] = turns.filter(turn => xs[position - 1] < number(turn, "text", "x") < xs[position])
      else panic("there's one turn between two stops")
    wording.check_turn(story, known, position, words_in(turn)[0])
  }
}

test "no episode that a ring names is dimmed, whatever is hidden" (seed: u64) {
  story = tales.hiding(each(tales.doubtful(seed), tales.supposing(seed)), seed)
  svg = picture_of(story)
  steps = circles_in(svg, story).flat_map(circle => circle.steps)
  named = steps.map(step => copy story.names[step.from.episode])
  expect not stops_in(svg).any(stop => stop.is_dimmed and named.has(stop.name))
}

test "hiding only dims stops on the reader's line, and changes nothing if there's a ring" (
  seed: u64,
) {
  whole = each(tales.possible(seed), tales.doubtful(seed), tales.supposing(seed))
  story = tales.hiding(whole, seed)
  (svg, plain) = (picture_of(story), picture_of(whole))
  if not conflicts_in(plain).is_empty() {
    expect svg == plain
    return
  }

  (stops, plain_stops) = (stops_in(svg), stops_in(plain))
  expect stops.size == story.telling.size
  for position, stop in story.telling {
    // A narrower picture may break a caption's lines elsewhere.
    expect words_in(stops[position].markup).join(" ")
      == words_in(plain_stops[position].markup).join(" ")
    expect stops[position].is_dimmed == story.hidden.has(stop.episode)
  }

  expect words_in(svg, "text.turn") == words_in(plain, "text.turn")
  expect conflicts_in(svg).is_empty()
}
