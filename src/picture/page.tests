// These tests read the finished SVG, and not the layout behind it.
import random
import ../chronology
import ../model { Saying, SmallEpisode }
import ../relations { Relation, Span }
import ../samples { story_from }
import ../story { Edge, Statement, Stop }

fn picture_of(story: Story) -> Text { draw(story, chronology.judge(story)) }

// Each group of shapes is on a line of its own.
fn groups(svg: Str, class: Str) -> List<Text> {
  svg.lines().filter(line => line.starts_with("<g class=\"{class}")).map(line => copy line)
}

fn between(text: Str, opening: Str, closing: Str) -> Text {
  (_, some(rest)) = text.cut_text(opening) else panic("the picture has what's looked for")
  rest.cut_text(closing).0
}

// Reads an attribute of the first element that begins with `tag`.
fn number(group: Str, tag: Str, attribute: Str) -> Int {
  between(between(group, "<{tag}", ">"), " {attribute}=\"", "\"").to_int()
    else panic("it's a number")
}

fn name_in(group: Str) -> Text { between(between(group, "class=\"name\"", "/text"), ">", "<") }

test "the reader's line keeps the telling order" (returns: List<SmallEpisode>, is_possible: Bool) {
  var story = story_from(
    if is_possible { "- a; - b; - c; - d; d before a" } else { "- a; - b; - c; - d; d before d" }
  )
  story.telling = returns.map(episode => Stop { episode }) + story.telling
  stops = groups(picture_of(story), "stop")
  expect stops.map(stop => name_in(stop)) == story.telling.map(stop => story.names[stop.episode])
  expect every i in 1..stops.size {
    number(stops[i - 1], "circle", "cx") < number(stops[i], "circle", "cx")
  }
}

test "only a certain step back in time is marked as one" {
  svg = picture_of(story_from("- a; - b; - c; b before a"))
  expect svg.count(">starts earlier<") == 1 and svg.count(">earlier or later?<") == 1
}

test "a story's words can't become markup" {
  svg = picture_of(story_from("title: </title><script>; - <script>&\u{1}: \"<script>"))
  expect not svg.contains("<script") and not svg.contains("\u{1}")
  expect svg.contains("&lt;script&gt;&amp;")
}

fn span_of(bar: Str) -> Span {
  start = number(bar, "rect", "x")
  Span { start, end: start + number(bar, "rect", "width") }
}

test "the drawn bars satisfy every statement, and none covers another" (
  seed: u16,
  sayings: List<Saying>,
) {
  story = model.possible_story(seed, sayings)
  bars = groups(picture_of(story), "bar")
  expect bars.map(bar => name_in(bar)) == story.names

  spans = bars.map(bar => span_of(bar))
  expect story.allows(spans)
  for i, bar in bars {
    for j in 0..i {
      rise = (number(bar, "rect", "y") - number(bars[j], "rect", "y")).abs()
      expect rise > number(bar, "rect", "height")
        or spans[i].end <= spans[j].start
        or spans[j].end <= spans[i].start
    }
  }
}

test "an edge is drawn sharp just if no timing moves it" (seed: u16, sayings: List<Saying>) {
  story = model.possible_story(seed, sayings)
  allowed = model.timings_for(story.statements)
  bars = groups(picture_of(story), "bar")
  edges = List.filled_by(story.edge_count(), index => Edge.at_index(index))
  for edge in edges {
    is_firm = edges.all(other => {
      (before, tied, after) = model.orders_seen(allowed, edge, other)
      [before, tied, after].count(seen => seen) == 1
    })

    bar = bars[edge.episode]
    offset = if edge.side is :start { "0.00000" } else { "1.00000" }
    expect bar.contains("firm {edge.side.name}") == is_firm
    expect number(bar, "stop offset=\"{offset}\"", "stop-opacity") == if is_firm { 1 } else { 0 }
  }
}

test "each stop is linked to its own bar" (
  seed: u16,
  sayings: List<Saying>,
  returns: List<SmallEpisode>,
) {
  var story = model.possible_story(seed, sayings)
  story.telling = returns.map(episode => Stop { episode }) + story.telling
  svg = picture_of(story)
  links = svg.lines().filter(line => line.starts_with("<path class=\"link\""))
  expect links.size == story.telling.size

  bars = groups(svg, "bar")
  for position, stop in groups(svg, "stop") {
    bar = bars.first_where(bar => name_in(bar) == name_in(stop)) else panic("it has a bar")
    path = between(links[position], " d=\"", "\"")
    expect path.starts_with("M{number(stop, "circle", "cx")} ")
    expect path.ends_with(" {number(bar, "rect", "y")}")
    expect between(path, "L", " ").to_int() is some(x) and span_of(bar).start < x < span_of(bar).end
  }
}

test "edges are tied only if they must coincide" {
  in_legend = 1
  expect picture_of(story_from("- a; - b; a within b")).count("class=\"tie\"") == in_legend
  expect picture_of(story_from("- a; - b; a coincides with b")).count("class=\"tie\"")
    == in_legend + 2
}

fn questions_in(svg: Str) -> List<Text> {
  svg.lines()
    .filter(line => line.contains("class=\"question\""))
    .map(line => between(line, ">", "<"))
}

test "open orders are put as questions, and any that don't fit are counted" {
  expect questions_in(picture_of(story_from("- a; - b; a before b"))).is_empty()
  expect questions_in(picture_of(story_from("- a; - b; a overlaps b; a ends no later than b ends")))
    == ["a starts before, when or after b starts?", "a ends before or when b ends?"]

  unrelated = picture_of(story_from("- a; - b; - c"))
  expect questions_in(unrelated).size == 8 and unrelated.contains("8 of the 12 orders")
}

test "an impossible story shows its circles, and no bars" {
  svg = picture_of(story_from("- a; - b; - c; - d; a before b; d after a; b before a; c meets c"))
  expect groups(svg, "bar").is_empty() and svg.count("class=\"ring\"") == 2
  expect groups(svg, "statement").map(group => between(group, ">line ", "<")) == ["5", "7", "8"]
  expect groups(svg, "edge").map(group => between(between(group, "<text", "/text"), ">", "<"))
    == ["a ends", "b starts", "b ends", "a starts", "c starts", "c ends"]
  expect groups(svg, "stop bystander").map(stop => name_in(stop)) == ["d"]
}

type LargeEpisode = Int where 0 <= it < 16

// These stories are too large for the model, but each is true of a timing that it was made from.
test "a larger story's sharp edges agree with how it really happened" (
  seed: u64,
  sayings: List<(LargeEpisode, Relation)>,
) {
  var rng = random.new(seed), truth = List<Span>()
  for _ in 0..16 {
    start = rng.below(12)
    truth.push(Span { start, end: start + 1 + rng.below(5) })
  }

  var story = story_from(List.filled_by(16, episode => "- e{episode}").join("; "))
  for (subject, relation) in sayings {
    for object in 0..16 {
      statement = Statement { subject, relation, object, line_number: 0, text: "" }
      if statement.holds(truth) { story.statements.push(statement) }
    }
  }

  // Relating most neighboring edges leaves some of them sharp.
  edges = List.filled_by(32, index => Edge.at_index(index)).sorted_by(edge => time_in(truth, edge))
  for i in 1..edges.size {
    (a, b) = (edges[i - 1], edges[i])
    if rng.below(16) == 0 { continue }
    relation = Relation.edges(
      a.side,
      if time_in(truth, a) == time_in(truth, b) { :same } else { :earlier },
      b.side,
    )
    story.statements.push(Statement {
      subject: a.episode,
      relation,
      object: b.episode,
      line_number: 0,
      text: "",
    })
  }

  bars = groups(picture_of(story), "bar")
  drawn = bars.map(bar => span_of(bar))
  expect story.allows(drawn)
  for edge in edges.filter(edge => bars[edge.episode].contains("firm {edge.side.name}")) {
    expect every other in edges {
      (time_in(drawn, edge) - time_in(drawn, other)).sign()
        == (time_in(truth, edge) - time_in(truth, other)).sign()
    }
  }
}

fn time_in(spans: [Span], edge: Edge) -> Int { spans[edge.episode].at(edge.side) }
