import math { tau }
import random
import ../deduction { deduce, edges_of }
import ../model { Saying, SmallEpisode }
import ../relations { Relation, Side, Span }
import ../samples { story_from }
import ../story { Edge, Episode, Statement, Stop, end_of, start_of }
import ../tales
import ../trial
import ../wording { edge_called }
import ./reading {
  attribute, bars_in, between, circles_in, conflicts_in, number, numbers, picture_of, point, select,
  stops_in, stretches, ties_in, words_in,
}

test "the reader's line keeps the telling order" (returns: List<SmallEpisode>, is_possible: Bool) {
  var story = story_from(
    if is_possible { "- a; - b; - c; - d; d before a" } else { "- a; - b; - c; - d; d before d" }
  )
  story.telling = returns.map(episode => Stop { episode }) + story.telling
  stops = stops_in(picture_of(story))
  expect stops.map(stop => stop.name) == story.telling.map(stop => story.names[stop.episode])
  expect every i in 1..stops.size { stops[i - 1].x < stops[i].x }
}

test "only a certain step back in time is marked as one" {
  svg = picture_of(story_from("- a; - b; - c; b before a"))
  expect svg.count(">starts earlier<") == 1 and svg.count(">earlier or later?<") == 1
}

test "a story's words can't become markup" {
  svg = picture_of(story_from("title: </title><script>; - <script>&\u{1}: \"<script>"))
  expect not svg.contains("<script") and not svg.contains("\u{1}")
  expect svg.contains("&lt;script&gt;&amp;")
}

test "a story's words aren't taken for an id" {
  svg = picture_of(story_from(`- a id="b" fill="url(#bar0)"`))
  expect bars_in(svg).map(bar => bar.name) == ["a id=&quot;b&quot; fill=&quot;url(#bar0)&quot;"]
}

test "the drawn bars satisfy every statement, and none covers another" (
  seed: u16,
  sayings: List<Saying>,
) {
  story = model.possible_story(seed, sayings)
  bars = bars_in(picture_of(story))
  expect bars.map(bar => bar.name) == story.names

  spans = bars.map(bar => bar.span)
  expect story.allows(spans)
  for i, bar in bars {
    for j in 0..i {
      expect (bar.top - bars[j].top).abs() > bar.height
        or spans[i].end <= spans[j].start
        or spans[j].end <= spans[i].start
    }
  }
}

test "an edge is drawn sharp just if no timing moves it" (seed: u16, sayings: List<Saying>) {
  story = model.possible_story(seed, sayings)
  allowed = model.timings_for(story.statements)
  bars = bars_in(picture_of(story))
  edges = List.filled_by(story.edge_count(), index => Edge.at_index(index))
  for edge in edges {
    is_settled = edges.all(other => {
      (before, tied, after) = model.orders_seen(allowed, edge, other)
      [before, tied, after].count(seen => seen) == 1
    })

    expect bars[edge.episode].is_sharp(edge.side) == is_settled
  }
}

test "each stop is linked to its own bar" (
  seed: u16,
  sayings: List<Saying>,
  returns: List<SmallEpisode>,
) {
  var story = model.possible_story(seed, sayings)
  story.telling = returns.map(episode => Stop { episode }) + story.telling
  svg = picture_of(story)
  links = select(svg, "path.link")
  expect links.size == story.telling.size

  bars = bars_in(svg)
  for position, stop in stops_in(svg) {
    bar = bars.first_where(bar => bar.name == stop.name) else panic("it has a bar")
    path = attribute(links[position], "path", "d")
    (x, y) = point(path.cut('L').1 else "")
    expect path.starts_with("M{stop.x} ")
    expect bar.span.start < x < bar.span.end and y == bar.top
  }
}

test "edges are tied only if they must coincide" {
  in_legend = 1
  expect picture_of(story_from("- a; - b; a within b")).count("class=\"tie\"") == in_legend
  expect picture_of(story_from("- a; - b; a coincides with b")).count("class=\"tie\"")
    == in_legend + 2
}

test "open orders are put as questions, and any that don't fit are counted" {
  expect words_in(picture_of(story_from("- a; - b; a before b")), "text.question").is_empty()

  overlapping = picture_of(story_from("- a; - b; a overlaps b; a ends no later than b ends"))
  expect words_in(overlapping, "text.question")
    == ["a starts before, when or after b starts?", "a ends before or when b ends?"]

  unrelated = picture_of(story_from("- a; - b; - c"))
  expect words_in(unrelated, "text.question").size == 8 and unrelated.contains("8 of the 12 orders")
}

test "an impossible story shows its circles, and no bars" {
  svg = picture_of(story_from("- a; - b; - c; - d; a before b; d after a; b before a; c meets c"))
  expect bars_in(svg).is_empty() and svg.count("class=\"ring\"") == 2
  expect select(svg, "g.statement").map(group => between(group, ">line ", "<")) == ["5", "7", "8"]
  expect select(svg, "g.edge").map(group => words_in(group)[0])
    == ["a ends", "b starts", "b ends", "a starts", "c starts", "c ends"]
  expect stops_in(svg).filter(stop => stop.is_dimmed).map(stop => stop.name) == ["d"]
}

test "a ring's statements are quoted with their evidence" {
  svg = picture_of(story_from("- a; - b; a before b:p. 2; b before a:"))
  expect select(svg, "g.statement").map(group => words_in(group))
    == [["line 3", "a before b: p. 2"], ["line 4", "b before a"]]
}

type LargeEpisode = Int where 0 <= it < 16

// These stories are too large for the model, but each is true of a timing that it was made from.
test "a larger story's sharp edges agree with how it really happened" (
  seed: u64,
  sayings: List<(LargeEpisode, Relation)>,
) {
  var rng = random.new(seed), truth = List<Span>()
  for _ in 0..16 {
    start = rng.below(12)
    truth.push(Span { start, end: start + 1 + rng.below(5) })
  }

  var story = story_from(List.filled_by(16, episode => "- e{episode}").join("; "))
  for (subject, relation) in sayings {
    for object in 0..16 {
      statement = Statement { subject, relation, object, source: :line(0), text: "" }
      if statement.holds(truth) { story.statements.push(statement) }
    }
  }

  // Relating most neighboring edges leaves some of them sharp.
  edges = List.filled_by(32, index => Edge.at_index(index)).sorted_by(edge => time_in(truth, edge))
  for i in 1..edges.size {
    (a, b) = (edges[i - 1], edges[i])
    if rng.below(16) == 0 { continue }
    relation = Relation.edges(
      a.side,
      if time_in(truth, a) == time_in(truth, b) { :same } else { :earlier },
      b.side,
    )
    story.statements.push(Statement {
      subject: a.episode,
      relation,
      object: b.episode,
      source: :line(0),
      text: "",
    })
  }

  bars = bars_in(picture_of(story))
  drawn = bars.map(bar => bar.span)
  expect story.allows(drawn)
  for edge in edges.filter(edge => bars[edge.episode].is_sharp(edge.side)) {
    expect every other in edges {
      (time_in(drawn, edge) - time_in(drawn, other)).sign()
        == (time_in(truth, edge) - time_in(truth, other)).sign()
    }
  }
}

fn time_in(spans: [Span], edge: Edge) -> Int { spans[edge.episode].at(edge.side) }

test "the stops are numbered and captioned in telling order, and don't touch" (
  seed: u64,
  is_doubtful: Bool,
) {
  story = if is_doubtful { tales.doubtful(seed) } else { tales.possible(seed) }
  svg = picture_of(story)
  stops = stops_in(svg)
  expect stops.size == story.telling.size

  var right = 0
  for position, stop in story.telling {
    shown = stops[position]
    expect shown.name == story.names[stop.episode]
    expect words_in(shown.markup, "text.note").join(" ") == stop.note
    expect words_in(shown.markup, "text.number") == ["{position + 1}"]
    expect select(shown.markup, "text").all(text => number(text, "text", "x") == shown.x)

    reach = number(shown.markup, "circle", "r")
    expect right < shown.x - reach
    right = shown.x + reach
  }

  expect right < number(svg, "svg", "width")
}

test "the words between two stops allow just what the story does" (seed: u64) {
  story = tales.possible(seed)
  known = deduce(story.names.size, story.statements)
  svg = picture_of(story)
  xs = stops_in(svg).map(stop => stop.x)
  turns = select(svg, "text.turn")
  expect turns.size == xs.size - 1
  for position in 1..xs.size {
    [turn] = turns.filter(turn => xs[position - 1] < number(turn, "text", "x") < xs[position])
      else panic("there's one turn between two stops")
    wording.check_turn(story, known, position, words_in(turn)[0])
  }
}

test "each link ends on its stop's bar, at a badge with that stop's number" (seed: u64) {
  story = each(tales.possible(seed), tales.hiding(tales.possible(seed), seed))
  svg = picture_of(story)
  (stops, bars, badges) = (stops_in(svg), bars_in(svg), select(svg, "g.badge"))
  links = select(svg, "path.link")
  linked = List
    .filled_by(stops.size, position => position)
    .filter(position => not story.hidden.has(story.telling[position].episode))
  expect links.size == linked.size and badges.size == linked.size
  for index, position in linked {
    stop = stops[position]
    foot = number(stop.markup, "circle", "cy") + number(stop.markup, "circle", "r")
    path = attribute(links[index], "path", "d")
    expect path.starts_with("M{stop.x} {foot}C")

    (x, y) = point(path.cut('L').1 else "")
    reached = bars.filter(bar => bar.span.start < x < bar.span.end and bar.top == y)
    expect reached.map(bar => bar.name) == [story.names[story.telling[position].episode]]

    touched = badges.filter(badge => {
      radius = number(badge, "circle", "r")
      (number(badge, "circle", "cx") - x).abs() < 2 * radius
        and (number(badge, "circle", "cy") - y).abs() < radius
    })

    expect touched.map(badge => (number(badge, "text", "x"), words_in(badge)))
      == [(x, ["{position + 1}"])]
  }
}

test "bars at one height certainly follow each other, at as few heights as that allows" (
  seed: u64,
) {
  story = tales.possible(seed)
  known = deduce(story.names.size, story.statements)
  svg = picture_of(story)
  bars = bars_in(svg)
  spans = bars.map(bar => bar.span)
  ys = bars.map(bar => bar.top)
  expect bars.map(bar => bar.name) == story.names and story.allows(spans)
  for a, bar in bars {
    (name_x, name_y) = (number(bar.markup, "text", "x"), number(bar.markup, "text", "y"))
    expect 0 < spans[a].start < name_x < spans[a].end < number(svg, "svg", "width")
    expect ys[a] < name_y < ys[a] + bar.height < number(svg, "svg", "height")
    for b in 0..bars.size {
      if a == b or (ys[a] - ys[b]).abs() > bar.height or spans[b].start < spans[a].start {
        continue
      }

      expect ys[a] == ys[b] and known.is_no_later(end_of(a), start_of(b))
    }
  }

  episodes: List<Episode> = List.filled_by(bars.size, episode => episode)
  expect Set.of(ys).size == known.largest_crowd(episodes)
}

test "a settled edge has a cap on it, and any other fades" (seed: u64) {
  story = tales.possible(seed)
  known = deduce(story.names.size, story.statements)
  svg = picture_of(story)
  bars = bars_in(svg)
  edges = edges_of(story.names.size)
  for edge in edges {
    bar = bars[edge.episode]
    expect bar.is_sharp(edge.side) == edges.all(other => known.is_settled(edge, other))
    if bar.cap(edge.side) is some(cap) {
      left = number(cap, "rect", "x")
      covered = Span { start: left, end: left + number(cap, "rect", "width") }
      expect covered.at(edge.side) == bar.span.at(edge.side)
      expect number(cap, "rect", "y") == bar.top
    }

    id = attribute(bar.markup, "linearGradient", "id")
    expect attribute(bar.markup, "rect", "fill") == "url(#{id})" and svg.count("id=\"{id}\"") == 1
  }
}

test "a fade is wide enough to see, and reaches past no other edge" (seed: u64) {
  bars = bars_in(picture_of(tales.possible(seed)))
  xs = bars.map(bar => bar.span.start) + bars.map(bar => bar.span.end)
  for bar in bars {
    Span { start, end } = bar.span
    [_, (from, 1), (to, 1), _] = bar.gradient().map(((offset, opacity)) => {
      x = (F64(end - start) * offset).round().to_int() else panic("it's finite")
      (start + x, opacity)
    }) else panic("a bar is solid between its two fades")

    expect start + 20 <= from <= to <= end - 20
    expect not xs.any(x => start < x < from or to < x < end)
  }
}

test "the legend says what a cap, a fade and a dotted line mean" {
  legend = between(picture_of(story_from("- a")), "<g transform", "</g>").lines()
  [gradient, cap, sharp, fade, soft, tie, same] =
    legend else panic("it has three signs and their words")
  expect cap.contains(`width="3"`)
    and sharp.contains(">sharp: its order with every edge is settled<")
  expect fade.contains("url(#{attribute(gradient, "linearGradient", "id")})")
    and soft.contains(">soft: one of several places")
  expect tie.contains(`class="tie"`) and same.contains(">certainly at the same moment<")
}

test "dotted lines join all the edges that must coincide, and no others" (seed: u64) {
  story = tales.possible(seed)
  known = deduce(story.names.size, story.statements)
  svg = picture_of(story)
  bars = bars_in(svg)
  spans = bars.map(bar => bar.span)
  edges = edges_of(story.names.size)
  ties = ties_in(svg)
  joined = ties.map(tie => {
    expect number(tie, "line", "x1") == number(tie, "line", "x2")
    edges.filter(edge => {
      bar = bars[edge.episode]
      time_in(spans, edge) == number(tie, "line", "x1")
        and number(tie, "line", "y1") < bar.top
        and bar.top + bar.height < number(tie, "line", "y2")
    })
  })

  expect joined.all(group => group.size > 1)
  for index, a in edges {
    for b in edges[..index] {
      expect joined.count(group => group.has(a) and group.has(b)) == Int(known.must_coincide(a, b))
    }
  }
}

// Returns the two edges, and whether the first is allowed before the second, with it, and after it.
fn read_question(story: Story, question: Str) -> (Edge, Edge, (Bool, Bool, Bool)) {
  may_follow = question.contains(" or after ")
  choices = if may_follow { " before, when or after " } else { " before or when " }
  (a, some(b)) = question.trim_suffix("?").cut_text(choices) else panic("it offers choices")
  (edge_called(story, a), edge_called(story, b), (true, true, may_follow))
}

test "each question offers just the answers that fit, and all that's open is counted" (seed: u64) {
  story = tales.possible(seed)
  known = deduce(story.names.size, story.statements)
  svg = picture_of(story)
  asked =
    words_in(svg, "text.question").join(" ").split('?').filter(question => not question.is_empty())
  for question in asked {
    (a, b, offered) = read_question(story, question.trim())
    expect offered == known.orders(a, b)
  }

  // Edges that must coincide are counted as one.
  edges = edges_of(story.names.size)
  moments = edges.filter(a => edges.first_where(b => known.must_coincide(a, b)) == a)
  open = moments.sum(a => moments.count(b => not known.is_settled(a, b))) / 2
  expect asked.size == min(open, 8)
    and Set.of(asked.map(question => copy question.trim())).size == asked.size
  expect svg.contains("the only order that fits") == (open == 0)
  expect svg.contains(">8 of the {open} orders") == (open > 8)
}

test "the rings are real conflicts, and each step says what its line does" (seed: u64) {
  story = each(tales.doubtful(seed), tales.supposing(seed))
  svg = picture_of(story)
  circles = circles_in(svg, story)
  wording.check_conflicts(story, circles)
  expect bars_in(svg).size == if circles.is_empty() { story.names.size } else { 0 }

  involved = circles.flat_map(circle => circle.steps.map(step => step.from.episode))
  for position, stop in stops_in(svg) {
    expect stop.is_dimmed
      == not (circles.is_empty() or involved.has(story.telling[position].episode))
  }
}

test "a statement's words begin to the right of its label" (seed: u64) {
  for group in select(picture_of(tales.supposing(seed)), "g.statement") {
    [label, first_line, ..] = select(group, "text") else panic("it has a label and words")
    label_end = number(label, "text", "x") + lettering.width(words_in(label)[0], 13)
    expect label_end < number(first_line, "text", "x")
  }
}

// How far a point is from the top of the box's ring, clockwise, in radians.
fn bearing(box: Str, x: Int, y: Int) -> F64 {
  across = x - number(box, "rect.ring", "x") - number(box, "rect.ring", "width") / 2
  up = number(box, "rect.ring", "y") + number(box, "rect.ring", "height") / 2 - y
  angle = F64(across).atan2(F64(up))
  if angle < 0.0 { angle + tau } else { angle }
}

// `circles_in` goes by the order in the file, so this checks that the eye finds the same one.
test "on a ring, each step lies between its two edges, and points to the second" (seed: u64) {
  for box in conflicts_in(picture_of(tales.doubtful(seed))) {
    var bearings = List<F64>()
    steps = select(box, "g.step")
    for index, edge in select(box, "g.edge") {
      bearings.push(bearing(box, number(edge, "circle", "cx"), number(edge, "circle", "cy")))

      step = steps[index]
      (x, y) = point(between(step, "translate(", ")"))
      bearings.push(bearing(box, x, y))
      expect (number(step, "text", "x") - x).abs() < 50
        and (number(step, "text", "y") - y).abs() < 50

      // Before it's rotated, an arrowhead points right, which is clockwise at the ring's top.
      expect step.contains("d=\"M7 0L-6 -6V6z\"")
      degrees = between(step, "rotate(", ")").to_float() else panic("it's a number")
      expect (degrees.to_radians() - bearing(box, x, y)).cos() > 0.0
    }

    expect every i in 1..bearings.size { bearings[i - 1] < bearings[i] }
  }
}

test "a trial reading's changes are shown whole, between the title and all the rest" (seed: u64) {
  var story = tales.supposing(seed)
  story.title = "The Tide ".repeat(each(1, 20)).trim()
  evidence = each("p. 2", "the reef took him and ".repeat(30).trim(), "W".repeat(300))
  story.changes.push(:set_aside(Statement { ..tales.doubtful(seed).statements[0], text: evidence }))
  svg = picture_of(story)
  (above, some(rest)) = svg.cut_text("<rect class=\"trial\"") else panic("it has a box")
  (box, some(below)) = rest.cut_text("<text x=\"40\"") else panic("the reader's line follows")
  expect words_in(box, "text.heading") == ["Trial reading"]
  expect between(above, "<title>", "</title>").ends_with("Tide (trial reading)")

  // A line may be broken inside a word that's too long for it.
  expect select(box, "g.change").map(group => words_in(group).join("").replace(" ", ""))
    == story.changes.map(change => report.change_words(change).replace(" ", ""))

  top = number(svg, "rect.trial", "y")
  bottom = top + number(svg, "rect.trial", "height")
  ys = [top] + numbers(box, "text", "y")
  expect every i in 1..ys.size { ys[i - 1] + 16 <= ys[i] < bottom }
  expect numbers(above, "text", "y").max() is some(y) and y + 8 < top < y + 40
  expect numbers("<text{below.cut_text("<g transform").0}", "text", "y").all(y => bottom + 16 <= y)
  for text in select(box, "text") {
    right = number(text, "text", "x") + lettering.width(words_in(text)[0], 13)
    expect right < min(number(svg, "svg", "width"), 1000) - margin
  }
}

test "a trial reading's lines stay in their box, even if each letter is as wide as a dash" {
  story = story_from("- a; - b; a before b: {"—".repeat(300)}")
  svg = picture_of(trial.reading(story, Set.of([story.statements[0].source]), []))
  [change] = select(svg, "g.change") else panic("one line is set aside")
  expect change.count("—") == 300
  for text in select(change, "text") {
    right = number(text, "text", "x") + 13 * text.count("—")
    expect right < number(svg, "svg", "width") - margin
  }
}

test "the story as written isn't called a trial reading" (seed: u64) {
  expect not picture_of(tales.doubtful(seed)).lower_ascii().contains("trial reading")
}

// What each bar says by its name, its row, its caps and fades, and its edges' places among the
// rest.
fn bar_readings(svg: Str) -> List<Text> {
  bars = bars_in(svg)
  xs = bars.map(bar => bar.span.start) + bars.map(bar => bar.span.end)
  ys = bars.map(bar => bar.top)
  ties = ties_in(svg)
  bars.map(bar => {
    edges = Side.all.map(
      side => (
        xs.count(x => x < bar.span.at(side)),
        bar.is_sharp(side),
        ties.count(tie => number(tie, "line", "x1") == bar.span.at(side)),
      )
    )

    "{bar.name}, below {ys.count(y => y < bar.top)} bars: {edges}"
  })
}

test "the bars and the questions are as though the hidden episodes weren't there" (seed: u64) {
  story = tales.hiding(tales.possible(seed), seed)
  (svg, alone) = (picture_of(story), picture_of(deduction.shown_part(story)))
  expect bar_readings(svg) == bar_readings(alone)
  expect svg.count("class=\"tie\"") == alone.count("class=\"tie\"")
  for tag in ["tspan", "text"] {
    expect words_in(between(svg, "Left open", "</svg>"), tag)
      == words_in(between(alone, "Left open", "</svg>"), tag)
  }
}

test "no episode that a ring names is dimmed, whatever is hidden" (seed: u64) {
  story = tales.hiding(each(tales.doubtful(seed), tales.supposing(seed)), seed)
  svg = picture_of(story)
  steps = circles_in(svg, story).flat_map(circle => circle.steps)
  named = steps.map(step => copy story.names[step.from.episode])
  expect not stops_in(svg).any(stop => stop.is_dimmed and named.has(stop.name))
}

test "hiding only dims stops on the reader's line, and changes nothing if there's a ring" (
  seed: u64,
) {
  whole = each(tales.possible(seed), tales.doubtful(seed), tales.supposing(seed))
  story = tales.hiding(whole, seed)
  (svg, plain) = (picture_of(story), picture_of(whole))
  if not conflicts_in(plain).is_empty() {
    expect svg == plain
    return
  }

  (stops, plain_stops) = (stops_in(svg), stops_in(plain))
  expect stops.size == story.telling.size
  for position, stop in story.telling {
    // A narrower picture may break a caption's lines elsewhere.
    expect words_in(stops[position].markup).join(" ")
      == words_in(plain_stops[position].markup).join(" ")
    expect stops[position].is_dimmed == story.hidden.has(stop.episode)
  }

  expect words_in(svg, "text.turn") == words_in(plain, "text.turn")
  expect conflicts_in(svg).is_empty()
}

test "bars that lack an episode say which, and no other picture does" (seed: u64) {
  story = tales.hiding(each(tales.possible(seed), tales.supposing(seed)), seed)
  svg = picture_of(story)
  drawn = bars_in(svg).map(bar => bar.name)
  lacking = story.names.filter(name => not drawn.is_empty() and not drawn.has(name))
  expect select(svg, "g.hidden-episode").map(group => words_in(group).join(" ")) == lacking
  expect svg.count(">Hidden episodes<") == Int(not lacking.is_empty())
}

test "hidden names are shown whole, between the bars' legend and the questions" {
  name = each(
    "taxes",
    "the reef took him and ".repeat(30).trim(),
    "W".repeat(300),
    "—".repeat(300),
    "<b>",
  )
  story = Story { ..story_from("- {name}; - a; - b; - c"), hidden: Set.of([3, 0]) }
  svg = picture_of(story)
  hidden = select(svg, "g.hidden-episode")
  expect hidden.map(group => words_in(group).join("").replace(" ", ""))
    == [name.replace(" ", "").replace("<b>", "&lt;b&gt;"), "c"]

  legend = svg.cut_text("<g transform=\"translate(40 ").1 else panic("the bars have a legend")
  (some(legend_top), some(below)) =
    (legend.cut(')').0.to_int(), legend.cut_text("</g>").1) else panic("it's placed")
  expect words_in(below, "tspan.heading") == ["Hidden episodes", "Left open"]

  ys = [legend_top + 16] + numbers(below, "text", "y") + [number(svg, "svg", "height")]
  expect ys[1] < ys[0] + 60 and every i in 1..ys.size { ys[i - 1] + 16 <= ys[i] }
  for text in select(hidden.join(""), "text") {
    // No letter here is wider than the font's size.
    words = words_in(text)[0]
    length = max(lettering.width(words, 13), 13 * (words.count("—") + words.count("W")))
    expect margin <= number(text, "text", "x") < 1000 - margin - length
  }
}

// A web page looks an id up in its first picture that has it, even if that one isn't displayed.
test "pictures that differ share no id, and each refers only to its own" (seed: u64) {
  story = tales.possible(seed)
  stories = [
    story,
    Story { ..story, title: "Tide" },
    Story { ..story, statements: [] },
    trial.reading(story, Set.of(story.statements.first_items(1).map(said => said.source)), []),
    tales.hiding(story, seed),
    tales.possible(~seed),
    tales.doubtful(seed),
  ]
  var taken = Set<Text>()
  for svg in Set.of(stories.map(other => picture_of(other))) {
    ids = stretches(svg, " id=\"").map(stretch => between(stretch, "\"", "\""))
    for id in ids { expect taken.add(id) }
    expect stretches(svg, "url(#").all(stretch => ids.has(between(stretch, "#", ")")))
    expect not svg.contains("href")
  }
}
