// These tests read the finished SVG, and not the layout behind it.
import ../chronology
import ../model { SmallEpisode }
import ../samples { story_from }
import ../story { Stop }

fn picture_of(story: Story) -> Text { draw(story, chronology.judge(story)) }

// Each group of shapes is on a line of its own.
fn groups(svg: Str, class: Str) -> List<Text> {
  svg.lines().filter(line => line.starts_with("<g class=\"{class}")).map(line => copy line)
}

fn between(text: Str, opening: Str, closing: Str) -> Text {
  (_, some(rest)) = text.cut_text(opening) else panic("the picture has what's looked for")
  rest.cut_text(closing).0
}

// Reads an attribute of the first element that begins with `tag`.
fn number(group: Str, tag: Str, attribute: Str) -> Int {
  between(between(group, "<{tag}", ">"), " {attribute}=\"", "\"").to_int()
    else panic("it's a number")
}

fn name_in(group: Str) -> Text { between(between(group, "class=\"name\"", "/text"), ">", "<") }

test "the reader's line keeps the telling order" (returns: List<SmallEpisode>, is_possible: Bool) {
  var story = story_from(
    if is_possible { "- a; - b; - c; - d; d before a" } else { "- a; - b; - c; - d; d before d" }
  )
  story.telling = returns.map(episode => Stop { episode }) + story.telling
  stops = groups(picture_of(story), "stop")
  expect stops.map(stop => name_in(stop)) == story.telling.map(stop => story.names[stop.episode])
  expect every i in 1..stops.size {
    number(stops[i - 1], "circle", "cx") < number(stops[i], "circle", "cx")
  }
}

test "only a certain step back in time is marked as one" {
  svg = picture_of(story_from("- a; - b; - c; b before a"))
  expect svg.count(">starts earlier<") == 1 and svg.count(">earlier or later?<") == 1
}

test "a story's words can't become markup" {
  svg = picture_of(story_from("title: </title><script>; - <script>&\u{1}: \"<script>"))
  expect not svg.contains("<script") and not svg.contains("\u{1}")
  expect svg.contains("&lt;script&gt;&amp;")
}
