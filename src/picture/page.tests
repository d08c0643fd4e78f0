// The parts that page.stet draws itself, and the picture as a whole. Each other part's tests are
// beside its own code.
import ../deduction
import ../relations { Side }
import ../samples { story_from }
import ../story { Statement }
import ../tales
import ../trial
import ./reading {
  bars_in, between, number, numbers, picture_of, select, stretches, ties_in, words_in,
}

// Markup and ids

test "a story's words can't become markup" {
  svg = picture_of(story_from("title: </title><script>; - <script>&\u{1}: \"<script>"))
  expect not svg.contains("<script") and not svg.contains("\u{1}")
  expect svg.contains("&lt;script&gt;&amp;")
}

test "a story's words aren't taken for an id" {
  svg = picture_of(story_from(`- a id="b" fill="url(#bar0)"`))
  expect bars_in(svg).map(bar => bar.name) == ["a id=&quot;b&quot; fill=&quot;url(#bar0)&quot;"]
}

// A web page looks an id up in its first picture that has it, even if that one isn't displayed.
test "pictures that differ share no id, and each refers only to its own" (seed: u64) {
  story = tales.possible(seed)
  stories = [
    story,
    Story { ..story, title: "Tide" },
    Story { ..story, statements: [] },
    trial.reading(story, Set.of(story.statements.first_items(1).map(said => said.source)), []),
    tales.hiding(story, seed),
    tales.possible(~seed),
    tales.doubtful(seed),
  ]
  var taken = Set<Text>()
  for svg in Set.of(stories.map(other => picture_of(other))) {
    ids = stretches(svg, " id=\"").map(stretch => between(stretch, "\"", "\""))
    for id in ids { expect taken.add(id) }
    expect stretches(svg, "url(#").all(stretch => ids.has(between(stretch, "#", ")")))
    expect not svg.contains("href")
  }
}

// A trial reading

test "a trial reading's changes are shown whole, between the title and all the rest" (seed: u64) {
  var story = tales.supposing(seed)
  story.title = "The Tide ".repeat(each(1, 20)).trim()
  evidence = each("p. 2", "the reef took him and ".repeat(30).trim(), "W".repeat(300))
  story.changes.push(:set_aside(Statement { ..tales.doubtful(seed).statements[0], text: evidence }))
  svg = picture_of(story)
  (above, some(rest)) = svg.cut_text("<rect class=\"trial\"") else panic("it has a box")
  (box, some(below)) = rest.cut_text("<text x=\"40\"") else panic("the reader's line follows")
  expect words_in(box, "text.heading") == ["Trial reading"]
  expect between(above, "<title>", "</title>").ends_with("Tide (trial reading)")

  // A line may be broken inside a word that's too long for it.
  expect select(box, "g.change").map(group => words_in(group).join("").replace(" ", ""))
    == story.changes.map(change => report.change_words(change).replace(" ", ""))

  top = number(svg, "rect.trial", "y")
  bottom = top + number(svg, "rect.trial", "height")
  ys = [top] + numbers(box, "text", "y")
  expect every i in 1..ys.size { ys[i - 1] + 16 <= ys[i] < bottom }
  expect numbers(above, "text", "y").max() is some(y) and y + 8 < top < y + 40
  expect numbers("<text{below.cut_text("<g transform").0}", "text", "y").all(y => bottom + 16 <= y)
  for text in select(box, "text") {
    right = number(text, "text", "x") + lettering.width(words_in(text)[0], 13)
    expect right < min(number(svg, "svg", "width"), 1000) - margin
  }
}

test "a trial reading's lines stay in their box, even if each letter is as wide as a dash" {
  story = story_from("- a; - b; a before b: {"—".repeat(300)}")
  svg = picture_of(trial.reading(story, Set.of([story.statements[0].source]), []))
  [change] = select(svg, "g.change") else panic("one line is set aside")
  expect change.count("—") == 300
  for text in select(change, "text") {
    right = number(text, "text", "x") + 13 * text.count("—")
    expect right < number(svg, "svg", "width") - margin
  }
}

test "the story as written isn't called a trial reading" (seed: u64) {
  expect not picture_of(tales.doubtful(seed)).lower_ascii().contains("trial reading")
}

// Hidden episodes

// What each bar says by its name, its row, its caps and fades, and its edges' places among the
// rest.
fn bar_readings(svg: Str) -> List<Text> {
  bars = bars_in(svg)
  xs = bars.map(bar => bar.span.start) + bars.map(bar => bar.span.end)
  ys = bars.map(bar => bar.top)
  ties = ties_in(svg)
  bars.map(bar => {
    edges = Side.all.map(
      side => (
        xs.count(x => x < bar.span.at(side)),
        bar.is_sharp(side),
        ties.count(tie => number(tie, "line", "x1") == bar.span.at(side)),
      )
    )

    "{bar.name}, below {ys.count(y => y < bar.top)} bars: {edges}"
  })
}

test "the bars and the open orders are as though the hidden episodes weren't there" (seed: u64) {
  story = tales.hiding(tales.possible(seed), seed)
  (svg, alone) = (picture_of(story), picture_of(deduction.shown_part(story)))
  expect bar_readings(svg) == bar_readings(alone)
  expect svg.count("class=\"tie\"") == alone.count("class=\"tie\"")
  for tag in ["tspan", "text"] {
    expect words_in(between(svg, "Left open", "</svg>"), tag)
      == words_in(between(alone, "Left open", "</svg>"), tag)
  }
}

test "bars that lack an episode say which, and no other picture does" (seed: u64) {
  story = tales.hiding(each(tales.possible(seed), tales.supposing(seed)), seed)
  svg = picture_of(story)
  drawn = bars_in(svg).map(bar => bar.name)
  lacking = story.names.filter(name => not drawn.is_empty() and not drawn.has(name))
  expect select(svg, "g.hidden-episode").map(group => words_in(group).join(" ")) == lacking
  expect svg.count(">Hidden episodes<") == Int(not lacking.is_empty())
}

test "hidden names are shown whole, between the bars' legend and the open orders" {
  name = each(
    "taxes",
    "the reef took him and ".repeat(30).trim(),
    "W".repeat(300),
    "—".repeat(300),
    "<b>",
  )
  story = Story { ..story_from("- {name}; - a; - b; - c"), hidden: Set.of([3, 0]) }
  svg = picture_of(story)
  hidden = select(svg, "g.hidden-episode")
  expect hidden.map(group => words_in(group).join("").replace(" ", ""))
    == [name.replace(" ", "").replace("<b>", "&lt;b&gt;"), "c"]

  legend = svg.cut_text("<g transform=\"translate(40 ").1 else panic("the bars have a legend")
  (some(legend_top), some(below)) =
    (legend.cut(')').0.to_int(), legend.cut_text("</g>").1) else panic("it's placed")
  expect words_in(below, "tspan.heading") == ["Hidden episodes", "Left open"]

  ys = [legend_top + 16] + numbers(below, "text", "y") + [number(svg, "svg", "height")]
  expect ys[1] < ys[0] + 60 and every i in 1..ys.size { ys[i - 1] + 16 <= ys[i] }
  for text in select(hidden.join(""), "text") {
    // No letter here is wider than the font's size.
    words = words_in(text)[0]
    length = max(lettering.width(words, 13), 13 * (words.count("—") + words.count("W")))
    expect margin <= number(text, "text", "x") < 1000 - margin - length
  }
}
