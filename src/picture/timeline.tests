import random
import ../deduction { deduce, edges_of }
import ../model { Saying, SmallEpisode }
import ../relations { Relation }
import ../samples { story_from }
import ../story { Edge, Statement, Stop }
import ../tales
import ./reading {
  attribute, bars_in, between, number, picture_of, point, select, stops_in, ties_in, words_in,
}

fn time_in(spans: [Span], edge: Edge) -> Int { spans[edge.episode].at(edge.side) }

// Bars and rows

test "the drawn bars satisfy every statement, and none covers another" (
  seed: u16,
  sayings: List<Saying>,
) {
  story = model.possible_story(seed, sayings)
  bars = bars_in(picture_of(story))
  expect bars.map(bar => bar.name) == story.names

  spans = bars.map(bar => bar.span)
  expect story.allows(spans)
  for i, bar in bars {
    for j in 0..i {
      expect (bar.top - bars[j].top).abs() > bar.height
        or spans[i].end <= spans[j].start
        or spans[j].end <= spans[i].start
    }
  }
}

test "bars at one height certainly follow each other, at as few heights as that allows" (
  seed: u64,
) {
  story = tales.possible(seed)
  known = deduce(story.names.size, story.statements)
  svg = picture_of(story)
  bars = bars_in(svg)
  spans = bars.map(bar => bar.span)
  ys = bars.map(bar => bar.top)
  expect bars.map(bar => bar.name) == story.names and story.allows(spans)
  for a, bar in bars {
    (name_x, name_y) = (number(bar.markup, "text", "x"), number(bar.markup, "text", "y"))
    expect 0 < spans[a].start < name_x < spans[a].end < number(svg, "svg", "width")
    expect ys[a] < name_y < ys[a] + bar.height < number(svg, "svg", "height")
    for b in 0..bars.size {
      if a == b or (ys[a] - ys[b]).abs() > bar.height or spans[b].start < spans[a].start {
        continue
      }

      expect ys[a] == ys[b] and known.is_no_later(end_of(a), start_of(b))
    }
  }

  episodes: List<Episode> = List.filled_by(bars.size, episode => episode)
  expect Set.of(ys).size == known.largest_crowd(episodes)
}

// Sharp and soft edges

test "an edge is drawn sharp just if no timing moves it" (seed: u16, sayings: List<Saying>) {
  story = model.possible_story(seed, sayings)
  allowed = model.timings_for(story.statements)
  bars = bars_in(picture_of(story))
  edges = List.filled_by(story.edge_count(), index => Edge.at_index(index))
  for edge in edges {
    is_settled = edges.all(other => {
      (before, tied, after) = model.orders_seen(allowed, edge, other)
      [before, tied, after].count(seen => seen) == 1
    })

    expect bars[edge.episode].is_sharp(edge.side) == is_settled
  }
}

type LargeEpisode = Int where 0 <= it < 16

// These stories are too large for the model, but each is true of a timing that it was made from.
test "a larger story's sharp edges agree with how it really happened" (
  seed: u64,
  sayings: List<(LargeEpisode, Relation)>,
) {
  var rng = random.new(seed), truth = List<Span>()
  for _ in 0..16 {
    start = rng.below(12)
    truth.push(Span { start, end: start + 1 + rng.below(5) })
  }

  var story = story_from(List.filled_by(16, episode => "- e{episode}").join("; "))
  for (subject, relation) in sayings {
    for object in 0..16 {
      statement = Statement { subject, relation, object, source: :line(0), text: "" }
      if statement.holds(truth) { story.statements.push(statement) }
    }
  }

  // Relating most neighboring edges leaves some of them sharp.
  edges = List.filled_by(32, index => Edge.at_index(index)).sorted_by(edge => time_in(truth, edge))
  for i in 1..edges.size {
    (a, b) = (edges[i - 1], edges[i])
    if rng.below(16) == 0 { continue }
    relation = Relation.edges(
      a.side,
      if time_in(truth, a) == time_in(truth, b) { :same } else { :earlier },
      b.side,
    )
    story.statements.push(Statement {
      subject: a.episode,
      relation,
      object: b.episode,
      source: :line(0),
      text: "",
    })
  }

  bars = bars_in(picture_of(story))
  drawn = bars.map(bar => bar.span)
  expect story.allows(drawn)
  for edge in edges.filter(edge => bars[edge.episode].is_sharp(edge.side)) {
    expect every other in edges {
      (time_in(drawn, edge) - time_in(drawn, other)).sign()
        == (time_in(truth, edge) - time_in(truth, other)).sign()
    }
  }
}

test "a settled edge has a cap on it, and any other fades" (seed: u64) {
  story = tales.possible(seed)
  known = deduce(story.names.size, story.statements)
  svg = picture_of(story)
  bars = bars_in(svg)
  edges = edges_of(story.names.size)
  for edge in edges {
    bar = bars[edge.episode]
    expect bar.is_sharp(edge.side) == edges.all(other => known.is_settled(edge, other))
    if bar.cap(edge.side) is some(cap) {
      left = number(cap, "rect", "x")
      covered = Span { start: left, end: left + number(cap, "rect", "width") }
      expect covered.at(edge.side) == bar.span.at(edge.side)
      expect number(cap, "rect", "y") == bar.top
    }

    id = attribute(bar.markup, "linearGradient", "id")
    expect attribute(bar.markup, "rect", "fill") == "url(#{id})" and svg.count("id=\"{id}\"") == 1
  }
}

test "a fade is wide enough to see, and reaches past no other edge" (seed: u64) {
  bars = bars_in(picture_of(tales.possible(seed)))
  xs = bars.map(bar => bar.span.start) + bars.map(bar => bar.span.end)
  for bar in bars {
    Span { start, end } = bar.span
    [_, (from, 1), (to, 1), _] = bar.gradient().map(((offset, opacity)) => {
      x = (F64(end - start) * offset).round().to_int() else panic("it's finite")
      (start + x, opacity)
    }) else panic("a bar is solid between its two fades")

    expect start + 20 <= from <= to <= end - 20
    expect not xs.any(x => start < x < from or to < x < end)
  }
}

// Links

test "each stop is linked to its own bar" (
  seed: u16,
  sayings: List<Saying>,
  returns: List<SmallEpisode>,
) {
  var story = model.possible_story(seed, sayings)
  story.telling = returns.map(episode => Stop { episode }) + story.telling
  svg = picture_of(story)
  links = select(svg, "path.link")
  expect links.size == story.telling.size

  bars = bars_in(svg)
  for position, stop in stops_in(svg) {
    bar = bars.first_where(bar => bar.name == stop.name) else panic("it has a bar")
    path = attribute(links[position], "path", "d")
    (x, y) = point(path.cut('L').1 else "")
    expect path.starts_with("M{stop.x} ")
    expect bar.span.start < x < bar.span.end and y == bar.top
  }
}

test "each link ends on its stop's bar, at a badge with that stop's number" (seed: u64) {
  story = each(tales.possible(seed), tales.hiding(tales.possible(seed), seed))
  svg = picture_of(story)
  (stops, bars, badges) = (stops_in(svg), bars_in(svg), select(svg, "g.badge"))
  links = select(svg, "path.link")
  linked = List
    .filled_by(stops.size, position => position)
    .filter(position => not story.hidden.has(story.telling[position].episode))
  expect links.size == linked.size and badges.size == linked.size
  for index, position in linked {
    stop = stops[position]
    foot = number(stop.markup, "circle", "cy") + number(stop.markup, "circle", "r")
    path = attribute(links[index], "path", "d")
    expect path.starts_with("M{stop.x} {foot}C")

    (x, y) = point(path.cut('L').1 else "")
    reached = bars.filter(bar => bar.span.start < x < bar.span.end and bar.top == y)
    expect reached.map(bar => bar.name) == [story.names[story.telling[position].episode]]

    touched = badges.filter(badge => {
      radius = number(badge, "circle", "r")
      (number(badge, "circle", "cx") - x).abs() < 2 * radius
        and (number(badge, "circle", "cy") - y).abs() < radius
    })

    expect touched.map(badge => (number(badge, "text", "x"), words_in(badge)))
      == [(x, ["{position + 1}"])]
  }
}

// Dotted lines, and the legend

test "edges are tied only if they must coincide" {
  in_legend = 1
  expect picture_of(story_from("- a; - b; a within b")).count("class=\"tie\"") == in_legend
  expect picture_of(story_from("- a; - b; a coincides with b")).count("class=\"tie\"")
    == in_legend + 2
}

test "dotted lines join all the edges that must coincide, and no others" (seed: u64) {
  story = tales.possible(seed)
  known = deduce(story.names.size, story.statements)
  svg = picture_of(story)
  bars = bars_in(svg)
  spans = bars.map(bar => bar.span)
  edges = edges_of(story.names.size)
  ties = ties_in(svg)
  joined = ties.map(tie => {
    expect number(tie, "line", "x1") == number(tie, "line", "x2")
    edges.filter(edge => {
      bar = bars[edge.episode]
      time_in(spans, edge) == number(tie, "line", "x1")
        and number(tie, "line", "y1") < bar.top
        and bar.top + bar.height < number(tie, "line", "y2")
    })
  })

  expect joined.all(group => group.size > 1)
  for index, a in edges {
    for b in edges[..index] {
      expect joined.count(group => group.has(a) and group.has(b)) == Int(known.must_coincide(a, b))
    }
  }
}

test "the legend says what a cap, a fade and a dotted line mean" {
  legend = between(picture_of(story_from("- a")), "<g transform", "</g>").lines()
  [gradient, cap, sharp, fade, soft, tie, same] =
    legend else panic("it has three signs and their words")
  expect cap.contains(`width="3"`)
    and sharp.contains(">sharp: its order with every edge is settled<")
  expect fade.contains("url(#{attribute(gradient, "linearGradient", "id")})")
    and soft.contains(">soft: one of several places")
  expect tie.contains(`class="tie"`) and same.contains(">certainly at the same moment<")
}
