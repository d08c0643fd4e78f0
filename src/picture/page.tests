// These tests read the finished SVG, and not the layout behind it.
import math { tau }
import random
import ../chronology
import ../deduction { deduce, edges_of }
import ../model { Saying, SmallEpisode }
import ../relations { Relation, Span }
import ../samples { story_from }
import ../story { Edge, Episode, Statement, Stop, end_of, start_of }
import ../tales
import ../trial
import ../wording { ShownCircle, ShownStep, edge_called }

fn picture_of(story: Story) -> Text { draw(story, chronology.judge(story)) }

// Each group of shapes is on a line of its own.
fn groups(svg: Str, class: Str) -> List<Text> {
  svg.lines().filter(line => line.starts_with("<g class=\"{class}")).map(line => copy line)
}

fn between(text: Str, opening: Str, closing: Str) -> Text {
  (_, some(rest)) = text.cut_text(opening) else panic("the picture has what's looked for")
  rest.cut_text(closing).0
}

// Reads an attribute of the first element that begins with `tag`.
fn number(group: Str, tag: Str, attribute: Str) -> Int {
  between(between(group, "<{tag}", ">"), " {attribute}=\"", "\"").to_int()
    else panic("it's a number")
}

fn name_in(group: Str) -> Text { between(between(group, "class=\"name\"", "/text"), ">", "<") }

test "the reader's line keeps the telling order" (returns: List<SmallEpisode>, is_possible: Bool) {
  var story = story_from(
    if is_possible { "- a; - b; - c; - d; d before a" } else { "- a; - b; - c; - d; d before d" }
  )
  story.telling = returns.map(episode => Stop { episode }) + story.telling
  stops = groups(picture_of(story), "stop")
  expect stops.map(stop => name_in(stop)) == story.telling.map(stop => story.names[stop.episode])
  expect every i in 1..stops.size {
    number(stops[i - 1], "circle", "cx") < number(stops[i], "circle", "cx")
  }
}

test "only a certain step back in time is marked as one" {
  svg = picture_of(story_from("- a; - b; - c; b before a"))
  expect svg.count(">starts earlier<") == 1 and svg.count(">earlier or later?<") == 1
}

test "a story's words can't become markup" {
  svg = picture_of(story_from("title: </title><script>; - <script>&\u{1}: \"<script>"))
  expect not svg.contains("<script") and not svg.contains("\u{1}")
  expect svg.contains("&lt;script&gt;&amp;")
}

test "a story's words aren't taken for an id" {
  svg = picture_of(story_from(`- a id="b" fill="url(#bar0)"`))
  expect groups(svg, "bar").map(bar => name_in(bar))
    == ["a id=&quot;b&quot; fill=&quot;url(#bar0)&quot;"]
}

fn span_of(bar: Str) -> Span {
  start = number(bar, "rect", "x")
  Span { start, end: start + number(bar, "rect", "width") }
}

test "the drawn bars satisfy every statement, and none covers another" (
  seed: u16,
  sayings: List<Saying>,
) {
  story = model.possible_story(seed, sayings)
  bars = groups(picture_of(story), "bar")
  expect bars.map(bar => name_in(bar)) == story.names

  spans = bars.map(bar => span_of(bar))
  expect story.allows(spans)
  for i, bar in bars {
    for j in 0..i {
      rise = (number(bar, "rect", "y") - number(bars[j], "rect", "y")).abs()
      expect rise > number(bar, "rect", "height")
        or spans[i].end <= spans[j].start
        or spans[j].end <= spans[i].start
    }
  }
}

test "an edge is drawn sharp just if no timing moves it" (seed: u16, sayings: List<Saying>) {
  story = model.possible_story(seed, sayings)
  allowed = model.timings_for(story.statements)
  bars = groups(picture_of(story), "bar")
  edges = List.filled_by(story.edge_count(), index => Edge.at_index(index))
  for edge in edges {
    is_firm = edges.all(other => {
      (before, tied, after) = model.orders_seen(allowed, edge, other)
      [before, tied, after].count(seen => seen) == 1
    })

    bar = bars[edge.episode]
    offset = if edge.side is :start { "0.00000" } else { "1.00000" }
    expect bar.contains("firm {edge.side.name}") == is_firm
    expect number(bar, "stop offset=\"{offset}\"", "stop-opacity") == if is_firm { 1 } else { 0 }
  }
}

test "each stop is linked to its own bar" (
  seed: u16,
  sayings: List<Saying>,
  returns: List<SmallEpisode>,
) {
  var story = model.possible_story(seed, sayings)
  story.telling = returns.map(episode => Stop { episode }) + story.telling
  svg = picture_of(story)
  links = svg.lines().filter(line => line.starts_with("<path class=\"link\""))
  expect links.size == story.telling.size

  bars = groups(svg, "bar")
  for position, stop in groups(svg, "stop") {
    bar = bars.first_where(bar => name_in(bar) == name_in(stop)) else panic("it has a bar")
    path = between(links[position], " d=\"", "\"")
    expect path.starts_with("M{number(stop, "circle", "cx")} ")
    expect path.ends_with(" {number(bar, "rect", "y")}")
    expect between(path, "L", " ").to_int() is some(x) and span_of(bar).start < x < span_of(bar).end
  }
}

test "edges are tied only if they must coincide" {
  in_legend = 1
  expect picture_of(story_from("- a; - b; a within b")).count("class=\"tie\"") == in_legend
  expect picture_of(story_from("- a; - b; a coincides with b")).count("class=\"tie\"")
    == in_legend + 2
}

fn questions_in(svg: Str) -> List<Text> {
  svg.lines()
    .filter(line => line.contains("class=\"question\""))
    .map(line => between(line, ">", "<"))
}

test "open orders are put as questions, and any that don't fit are counted" {
  expect questions_in(picture_of(story_from("- a; - b; a before b"))).is_empty()
  expect questions_in(picture_of(story_from("- a; - b; a overlaps b; a ends no later than b ends")))
    == ["a starts before, when or after b starts?", "a ends before or when b ends?"]

  unrelated = picture_of(story_from("- a; - b; - c"))
  expect questions_in(unrelated).size == 8 and unrelated.contains("8 of the 12 orders")
}

test "an impossible story shows its circles, and no bars" {
  svg = picture_of(story_from("- a; - b; - c; - d; a before b; d after a; b before a; c meets c"))
  expect groups(svg, "bar").is_empty() and svg.count("class=\"ring\"") == 2
  expect groups(svg, "statement").map(group => between(group, ">line ", "<")) == ["5", "7", "8"]
  expect groups(svg, "edge").map(group => between(between(group, "<text", "/text"), ">", "<"))
    == ["a ends", "b starts", "b ends", "a starts", "c starts", "c ends"]
  expect groups(svg, "stop bystander").map(stop => name_in(stop)) == ["d"]
}

test "a ring's statements are quoted with their evidence" {
  svg = picture_of(story_from("- a; - b; a before b:p. 2; b before a:"))
  expect groups(svg, "statement").map(group => texts_in(group, "<text"))
    == [["line 3", "a before b: p. 2"], ["line 4", "b before a"]]
}

type LargeEpisode = Int where 0 <= it < 16

// These stories are too large for the model, but each is true of a timing that it was made from.
test "a larger story's sharp edges agree with how it really happened" (
  seed: u64,
  sayings: List<(LargeEpisode, Relation)>,
) {
  var rng = random.new(seed), truth = List<Span>()
  for _ in 0..16 {
    start = rng.below(12)
    truth.push(Span { start, end: start + 1 + rng.below(5) })
  }

  var story = story_from(List.filled_by(16, episode => "- e{episode}").join("; "))
  for (subject, relation) in sayings {
    for object in 0..16 {
      statement = Statement { subject, relation, object, source: :line(0), text: "" }
      if statement.holds(truth) { story.statements.push(statement) }
    }
  }

  // Relating most neighboring edges leaves some of them sharp.
  edges = List.filled_by(32, index => Edge.at_index(index)).sorted_by(edge => time_in(truth, edge))
  for i in 1..edges.size {
    (a, b) = (edges[i - 1], edges[i])
    if rng.below(16) == 0 { continue }
    relation = Relation.edges(
      a.side,
      if time_in(truth, a) == time_in(truth, b) { :same } else { :earlier },
      b.side,
    )
    story.statements.push(Statement {
      subject: a.episode,
      relation,
      object: b.episode,
      source: :line(0),
      text: "",
    })
  }

  bars = groups(picture_of(story), "bar")
  drawn = bars.map(bar => span_of(bar))
  expect story.allows(drawn)
  for edge in edges.filter(edge => bars[edge.episode].contains("firm {edge.side.name}")) {
    expect every other in edges {
      (time_in(drawn, edge) - time_in(drawn, other)).sign()
        == (time_in(truth, edge) - time_in(truth, other)).sign()
    }
  }
}

fn time_in(spans: [Span], edge: Edge) -> Int { spans[edge.episode].at(edge.side) }

// The rest of these tests read a generated story's picture back, and compare it with the model.

fn lines_starting(svg: Str, opening: Str) -> List<Text> {
  svg.lines().filter(line => line.starts_with(opening)).map(line => copy line)
}

// The words of each text element that begins with `opening`.
fn texts_in(group: Str, opening: Str) -> List<Text> {
  group.split_text(opening).list()[1..].map(rest => between(rest, ">", "<"))
}

test "the stops are numbered and captioned in telling order, and don't touch" (
  seed: u64,
  is_doubtful: Bool,
) {
  story = if is_doubtful { tales.doubtful(seed) } else { tales.possible(seed) }
  svg = picture_of(story)
  stops = groups(svg, "stop")
  expect stops.size == story.telling.size

  var right = 0
  for position, stop in story.telling {
    shown = stops[position]
    expect texts_in(shown, "<text class=\"name\"").join(" ") == story.names[stop.episode]
    expect texts_in(shown, "<text class=\"note\"").join(" ") == stop.note
    expect texts_in(shown, "<text class=\"number\"") == ["{position + 1}"]

    (x, radius) = (number(shown, "circle", "cx"), number(shown, "circle", "r"))
    expect shown.count(" x=\"{x}\"") == shown.count("<text")
    expect right < x - radius
    right = x + radius
  }

  expect right < number(svg, "svg", "width")
}

test "the words between two stops allow just what the story does" (seed: u64) {
  story = tales.possible(seed)
  known = deduce(story.names.size, story.statements)
  svg = picture_of(story)
  xs = groups(svg, "stop").map(stop => number(stop, "circle", "cx"))
  turns = lines_starting(svg, "<text class=\"turn")
  expect turns.size == xs.size - 1
  for position in 1..xs.size {
    [turn] = turns.filter(turn => xs[position - 1] < number(turn, "text", "x") < xs[position])
      else panic("there's one turn between two stops")
    wording.check_turn(story, known, position, between(turn, ">", "<"))
  }
}

test "each link ends on its stop's bar, at a badge with that stop's number" (seed: u64) {
  story = each(tales.possible(seed), tales.hiding(tales.possible(seed), seed))
  svg = picture_of(story)
  (stops, bars, badges) = (groups(svg, "stop"), groups(svg, "bar"), groups(svg, "badge"))
  links = lines_starting(svg, "<path class=\"link\"")
  linked = List
    .filled_by(stops.size, position => position)
    .filter(position => not story.hidden.has(story.telling[position].episode))
  expect links.size == linked.size and badges.size == linked.size
  for index, position in linked {
    stop = stops[position]
    foot = number(stop, "circle", "cy") + number(stop, "circle", "r")
    expect links[index].contains("\"M{number(stop, "circle", "cx")} {foot}C")
    [x, y] = between(links[index], "L", "\"").words().filter_map(word => word.to_int())
      else panic("a link ends at a point")

    reached = bars.filter(bar => {
      span_of(bar).start < x < span_of(bar).end and number(bar, "rect", "y") == y
    })

    expect reached.map(bar => name_in(bar)) == [story.names[story.telling[position].episode]]

    touched = badges.filter(badge => {
      radius = number(badge, "circle", "r")
      (number(badge, "circle", "cx") - x).abs() < 2 * radius
        and (number(badge, "circle", "cy") - y).abs() < radius
    })

    expect touched.map(badge => (number(badge, "text", "x"), texts_in(badge, "<text")))
      == [(x, ["{position + 1}"])]
  }
}

test "bars at one height certainly follow each other, at as few heights as that allows" (
  seed: u64,
) {
  story = tales.possible(seed)
  known = deduce(story.names.size, story.statements)
  svg = picture_of(story)
  bars = groups(svg, "bar")
  spans = bars.map(bar => span_of(bar))
  ys = bars.map(bar => number(bar, "rect", "y"))
  expect bars.map(bar => name_in(bar)) == story.names and story.allows(spans)
  for a, bar in bars {
    height = number(bar, "rect", "height")
    expect 0
      < spans[a].start
      < number(bar, "text", "x")
      < spans[a].end
      < number(svg, "svg", "width")
    expect ys[a] < number(bar, "text", "y") < ys[a] + height < number(svg, "svg", "height")
    for b in 0..bars.size {
      if a == b or (ys[a] - ys[b]).abs() > height or spans[b].start < spans[a].start { continue }
      expect ys[a] == ys[b] and known.is_no_later(end_of(a), start_of(b))
    }
  }

  episodes: List<Episode> = List.filled_by(bars.size, episode => episode)
  expect Set.of(ys).size == known.largest_crowd(episodes)
}

test "a settled edge has a cap on it, and any other fades" (seed: u64) {
  story = tales.possible(seed)
  known = deduce(story.names.size, story.statements)
  svg = picture_of(story)
  bars = groups(svg, "bar")
  edges = edges_of(story.names.size)
  for edge in edges {
    bar = bars[edge.episode]
    is_settled = edges.all(other => known.is_settled(edge, other))
    cap = "rect class=\"firm {edge.side.name}\""
    expect bar.contains(cap) == is_settled
    if is_settled {
      left = number(bar, cap, "x")
      covered = Span { start: left, end: left + number(bar, cap, "width") }
      expect covered.at(edge.side) == span_of(bar).at(edge.side)
      expect number(bar, cap, "y") == number(bar, "rect", "y")
    }

    fill = "id=\"{between(bar, "fill=\"url(#", ")")}\""
    expect bar.contains(fill) and svg.count(fill) == 1
    offset = if edge.side is :start { "0.00000" } else { "1.00000" }
    expect number(bar, "stop offset=\"{offset}\"", "stop-opacity") == Int(is_settled)
  }
}

test "a fade is wide enough to see, and reaches past no other edge" (seed: u64) {
  bars = groups(picture_of(tales.possible(seed)), "bar")
  xs = bars.map(bar => span_of(bar).start) + bars.map(bar => span_of(bar).end)
  for bar in bars {
    Span { start, end } = span_of(bar)
    [_, (from, 1), (to, 1), _] = bar.split_text("<stop").list()[1..].map(rest => {
      offset = between(rest, "offset=\"", "\"").to_float() else panic("it's a number")
      x = (F64(end - start) * offset).round().to_int() else panic("it's finite")
      (start + x, number("<stop{rest}", "stop", "stop-opacity"))
    }) else panic("a bar is solid between its two fades")

    expect start + 20 <= from <= to <= end - 20
    expect not xs.any(x => start < x < from or to < x < end)
  }
}

test "the legend says what a cap, a fade and a dotted line mean" {
  legend = between(picture_of(story_from("- a")), "<g transform", "</g>").lines()
  [gradient, cap, sharp, fade, soft, tie, same] =
    legend else panic("it has three signs and their words")
  expect cap.contains(`width="3"`)
    and sharp.contains(">sharp: its order with every edge is settled<")
  expect fade.contains("url(#{between(gradient, "<linearGradient id=\"", "\"")})")
    and soft.contains(">soft: one of several places")
  expect tie.contains(`class="tie"`) and same.contains(">certainly at the same moment<")
}

test "dotted lines join all the edges that must coincide, and no others" (seed: u64) {
  story = tales.possible(seed)
  known = deduce(story.names.size, story.statements)
  svg = picture_of(story)
  bars = groups(svg, "bar")
  spans = bars.map(bar => span_of(bar))
  edges = edges_of(story.names.size)
  ties = lines_starting(svg.cut_text("As it happened").0, "<line class=\"tie\"")
  joined = ties.map(tie => {
    expect number(tie, "line", "x1") == number(tie, "line", "x2")
    edges.filter(edge => {
      top = number(bars[edge.episode], "rect", "y")
      time_in(spans, edge) == number(tie, "line", "x1")
        and number(tie, "line", "y1") < top
        and top + number(bars[edge.episode], "rect", "height") < number(tie, "line", "y2")
    })
  })

  expect joined.all(group => group.size > 1)
  for index, a in edges {
    for b in edges[..index] {
      expect joined.count(group => group.has(a) and group.has(b)) == Int(known.must_coincide(a, b))
    }
  }
}

// Returns the two edges, and whether the first is allowed before the second, with it, and after it.
fn read_question(story: Story, question: Str) -> (Edge, Edge, (Bool, Bool, Bool)) {
  may_follow = question.contains(" or after ")
  choices = if may_follow { " before, when or after " } else { " before or when " }
  (a, some(b)) = question.trim_suffix("?").cut_text(choices) else panic("it offers choices")
  (edge_called(story, a), edge_called(story, b), (true, true, may_follow))
}

test "each question offers just the answers that fit, and all that's open is counted" (seed: u64) {
  story = tales.possible(seed)
  known = deduce(story.names.size, story.statements)
  svg = picture_of(story)
  asked = questions_in(svg).join(" ").split('?').filter(question => not question.is_empty())
  for question in asked {
    (a, b, offered) = read_question(story, question.trim())
    expect offered == known.orders(a, b)
  }

  // Edges that must coincide are counted as one.
  edges = edges_of(story.names.size)
  moments = edges.filter(a => edges.first_where(b => known.must_coincide(a, b)) == a)
  open = moments.sum(a => moments.count(b => not known.is_settled(a, b))) / 2
  expect asked.size == min(open, 8)
    and Set.of(asked.map(question => copy question.trim())).size == asked.size
  expect svg.contains("the only order that fits") == (open == 0)
  expect svg.contains(">8 of the {open} orders") == (open > 8)
}

// The part of the picture that follows the top of each circle's box.
fn conflict_boxes(svg: Str) -> List<Text> {
  svg.split_text("<rect class=\"conflict\"").list()[1..].map(box => copy box)
}

fn read_circle(story: Story, box: Str) -> ShownCircle {
  edges = groups(box, "edge").map(edge => edge_called(story, texts_in(edge, "<text").join(" ")))
  steps = groups(box, "step").map(step => texts_in(step, "<text"))
  expect steps.size == edges.size
  ShownCircle {
    heading: texts_in(box, "<text class=\"heading")[0].replace("&#39;", "'"),
    statements: groups(box, "statement").map(group => {
      texts = texts_in(group, "<text")
      (texts[0], texts[1..].join(" "))
    }),
    steps: List.filled_by(steps.size, i => ShownStep {
      from: edges[i],
      words: steps[i][0],
      to: edges[(i + 1) % edges.size],
      source: steps[i][1],
    }),
  }
}

test "the rings are real conflicts, and each step says what its line does" (seed: u64) {
  story = each(tales.doubtful(seed), tales.supposing(seed))
  svg = picture_of(story)
  circles = conflict_boxes(svg).map(box => read_circle(story, box))
  wording.check_conflicts(story, circles)
  expect groups(svg, "bar").size == if circles.is_empty() { story.names.size } else { 0 }

  involved = circles.flat_map(circle => circle.steps.map(step => step.from.episode))
  for position, stop in groups(svg, "stop") {
    is_dimmed = stop.starts_with("<g class=\"stop bystander\"")
    expect is_dimmed == not (circles.is_empty() or involved.has(story.telling[position].episode))
  }
}

test "a statement's words begin to the right of its label" (seed: u64) {
  for group in groups(picture_of(tales.supposing(seed)), "statement") {
    label_end = number(group, "text class", "x") + lettering.width(texts_in(group, "<text")[0], 13)
    expect label_end < number(group.cut_text("</text>").1 else "", "text", "x")
  }
}

// How far a point is from the top of the box's ring, clockwise, in radians.
fn bearing(box: Str, x: Int, y: Int) -> F64 {
  ring = "rect class=\"ring\""
  across = x - number(box, ring, "x") - number(box, ring, "width") / 2
  up = number(box, ring, "y") + number(box, ring, "height") / 2 - y
  angle = F64(across).atan2(F64(up))
  if angle < 0.0 { angle + tau } else { angle }
}

// `read_circle` goes by the order in the file, so this checks that the eye finds the same one.
test "on a ring, each step lies between its two edges, and points to the second" (seed: u64) {
  for box in conflict_boxes(picture_of(tales.doubtful(seed))) {
    var bearings = List<F64>()
    steps = groups(box, "step")
    for index, edge in groups(box, "edge") {
      bearings.push(bearing(box, number(edge, "circle", "cx"), number(edge, "circle", "cy")))

      step = steps[index]
      [x, y] = between(step, "translate(", ")").words().filter_map(word => word.to_int())
        else panic("an arrowhead is moved to a point")
      bearings.push(bearing(box, x, y))
      expect (number(step, "text", "x") - x).abs() < 50
        and (number(step, "text", "y") - y).abs() < 50

      // Before it's rotated, an arrowhead points right, which is clockwise at the ring's top.
      expect step.contains("d=\"M7 0L-6 -6V6z\"")
      degrees = between(step, "rotate(", ")").to_float() else panic("it's a number")
      expect (degrees.to_radians() - bearing(box, x, y)).cos() > 0.0
    }

    expect every i in 1..bearings.size { bearings[i - 1] < bearings[i] }
  }
}

// The baseline of each piece of text in a part of the picture.
fn baselines_in(part: Str) -> List<Int> {
  part.split_text("<text").list()[1..].map(rest => number("<text{rest}", "text", "y"))
}

test "a trial reading's changes are shown whole, between the title and all the rest" (seed: u64) {
  var story = tales.supposing(seed)
  story.title = "The Tide ".repeat(each(1, 20)).trim()
  evidence = each("p. 2", "the reef took him and ".repeat(30).trim(), "W".repeat(300))
  story.changes.push(:set_aside(Statement { ..tales.doubtful(seed).statements[0], text: evidence }))
  svg = picture_of(story)
  (above, some(rest)) = svg.cut_text("<rect class=\"trial\"") else panic("it has a box")
  (box, some(below)) = rest.cut_text("<text x=\"40\"") else panic("the reader's line follows")
  expect texts_in(box, "<text class=\"heading\"") == ["Trial reading"]
  expect between(above, "<title>", "</title>").ends_with("Tide (trial reading)")

  // A line may be broken inside a word that's too long for it.
  expect groups(box, "change").map(group => texts_in(group, "<text").join("").replace(" ", ""))
    == story.changes.map(change => report.change_words(change).replace(" ", ""))

  top = number(svg, "rect class=\"trial\"", "y")
  bottom = top + number(svg, "rect class=\"trial\"", "height")
  ys = [top] + baselines_in(box)
  expect every i in 1..ys.size { ys[i - 1] + 16 <= ys[i] < bottom }
  expect baselines_in(above).max() is some(y) and y + 8 < top < y + 40
  expect baselines_in("<text{below.cut_text("<g transform").0}").all(y => bottom + 16 <= y)
  for text in box.split_text("<text").list()[1..] {
    right = number("<text{text}", "text", "x") + lettering.width(between(text, ">", "<"), 13)
    expect right < min(number(svg, "svg", "width"), 1000) - margin
  }
}

test "a trial reading's lines stay in their box, even if each letter is as wide as a dash" {
  story = story_from("- a; - b; a before b: {"—".repeat(300)}")
  svg = picture_of(trial.reading(story, Set.of([story.statements[0].source]), []))
  [change] = groups(svg, "change") else panic("one line is set aside")
  expect change.count("—") == 300
  for text in change.split_text("<text").list()[1..] {
    right = number("<text{text}", "text", "x") + 13 * text.count("—")
    expect right < number(svg, "svg", "width") - margin
  }
}

test "the story as written isn't called a trial reading" (seed: u64) {
  expect not picture_of(tales.doubtful(seed)).lower_ascii().contains("trial reading")
}

// What each bar says by its name, its row, its caps and fades, and its edges' places among the
// rest.
fn bar_readings(svg: Str) -> List<Text> {
  bars = groups(svg, "bar")
  xs = bars.map(bar => span_of(bar).start) + bars.map(bar => span_of(bar).end)
  ys = bars.map(bar => number(bar, "rect", "y"))
  ties = lines_starting(svg.cut_text("As it happened").0, "<line class=\"tie\"")
  bars.map(bar => {
    edges = [(span_of(bar).start, "start", "0.00000"), (span_of(bar).end, "end", "1.00000")].map(
      ((x, side, offset)) => (
        xs.count(other => other < x),
        bar.contains("firm {side}"),
        number(bar, "stop offset=\"{offset}\"", "stop-opacity"),
        ties.count(tie => number(tie, "line", "x1") == x),
      )
    )

    "{name_in(bar)}, below {ys.count(y => y < number(bar, "rect", "y"))} bars: {edges}"
  })
}

test "the bars and the questions are as though the hidden episodes weren't there" (seed: u64) {
  story = tales.hiding(tales.possible(seed), seed)
  (svg, alone) = (picture_of(story), picture_of(deduction.shown_part(story)))
  expect bar_readings(svg) == bar_readings(alone)
  expect svg.count("class=\"tie\"") == alone.count("class=\"tie\"")
  expect texts_in(svg.cut_text("Left open").1 else "", "<t")
    == texts_in(alone.cut_text("Left open").1 else "", "<t")
}

test "no episode that a ring names is dimmed, whatever is hidden" (seed: u64) {
  story = tales.hiding(each(tales.doubtful(seed), tales.supposing(seed)), seed)
  svg = picture_of(story)
  steps = conflict_boxes(svg).flat_map(box => read_circle(story, box).steps)
  named = steps.map(step => copy story.names[step.from.episode])
  for stop in groups(svg, "stop bystander") {
    expect not named.has(texts_in(stop, "<text class=\"name\"").join(" "))
  }
}

test "hiding only dims stops on the reader's line, and changes nothing if there's a ring" (
  seed: u64,
) {
  whole = each(tales.possible(seed), tales.doubtful(seed), tales.supposing(seed))
  story = tales.hiding(whole, seed)
  (svg, plain) = (picture_of(story), picture_of(whole))
  if not conflict_boxes(plain).is_empty() {
    expect svg == plain
    return
  }

  (stops, plain_stops) = (groups(svg, "stop"), groups(plain, "stop"))
  expect stops.size == story.telling.size
  for position, stop in story.telling {
    // A narrower picture may break a caption's lines elsewhere.
    expect texts_in(stops[position], "<text").join(" ")
      == texts_in(plain_stops[position], "<text").join(" ")
    expect stops[position].contains("bystander") == story.hidden.has(stop.episode)
  }

  expect texts_in(svg, "<text class=\"turn") == texts_in(plain, "<text class=\"turn")
  expect conflict_boxes(svg).is_empty()
}

test "bars that lack an episode say which, and no other picture does" (seed: u64) {
  story = tales.hiding(each(tales.possible(seed), tales.supposing(seed)), seed)
  svg = picture_of(story)
  drawn = groups(svg, "bar").map(bar => name_in(bar))
  lacking = story.names.filter(name => not drawn.is_empty() and not drawn.has(name))
  expect groups(svg, "hidden-episode").map(group => texts_in(group, "<text").join(" ")) == lacking
  expect svg.count(">Hidden episodes<") == Int(not lacking.is_empty())
}

test "hidden names are shown whole, between the bars' legend and the questions" {
  name = each(
    "taxes",
    "the reef took him and ".repeat(30).trim(),
    "W".repeat(300),
    "—".repeat(300),
    "<b>",
  )
  story = Story { ..story_from("- {name}; - a; - b; - c"), hidden: Set.of([3, 0]) }
  svg = picture_of(story)
  hidden = groups(svg, "hidden-episode")
  expect hidden.map(group => texts_in(group, "<text").join("").replace(" ", ""))
    == [name.replace(" ", "").replace("<b>", "&lt;b&gt;"), "c"]

  legend = svg.cut_text("<g transform=\"translate(40 ").1 else panic("the bars have a legend")
  (some(legend_top), some(below)) =
    (legend.cut(')').0.to_int(), legend.cut_text("</g>").1) else panic("it's placed")
  expect texts_in(below, "<tspan class=\"heading\"") == ["Hidden episodes", "Left open"]

  ys = [legend_top + 16] + baselines_in(below) + [number(svg, "svg", "height")]
  expect ys[1] < ys[0] + 60 and every i in 1..ys.size { ys[i - 1] + 16 <= ys[i] }
  for text in hidden.join("").split_text("<text").list()[1..] {
    // No letter here is wider than the font's size.
    words = between(text, ">", "<")
    length = max(lettering.width(words, 13), 13 * (words.count("—") + words.count("W")))
    expect margin <= number("<text{text}", "text", "x") < 1000 - margin - length
  }
}

// What follows each `opening` in the picture, as far as `closing`.
fn all_between(svg: Str, opening: Str, closing: Str) -> List<Text> {
  svg.split_text(opening).list()[1..].map(rest => copy rest.cut_text(closing).0)
}

// A web page looks an id up in its first picture that has it, even if that one isn't displayed.
test "pictures that differ share no id, and each refers only to its own" (seed: u64) {
  story = tales.possible(seed)
  stories = [
    story,
    Story { ..story, title: "Tide" },
    Story { ..story, statements: [] },
    trial.reading(story, Set.of(story.statements.first_items(1).map(said => said.source)), []),
    tales.hiding(story, seed),
    tales.possible(~seed),
    tales.doubtful(seed),
  ]
  var taken = Set<Text>()
  for svg in Set.of(stories.map(other => picture_of(other))) {
    ids = all_between(svg, " id=\"", "\"")
    for id in ids { expect taken.add(id) }
    expect all_between(svg, "url(#", ")").all(id => ids.has(id)) and not svg.contains("href")
  }
}
