// How tests read a picture. They go by the finished SVG, and not by the layout behind it, so
// nothing here may come from the code that draws it. style.tests reads the style sheet.
import ../chronology
import ../relations { Side, Span }
import ../story { Story }
import ../wording { ShownCircle, ShownStep, edge_called }
import ./page

pub fn picture_of(story: Story) -> Text { page.draw(story, chronology.judge(story)) }

// These read any markup. A selector is a tag and the classes that it begins with, as in "g.stop".

pub fn between(text: Str, opening: Str, closing: Str) -> Text {
  (_, some(rest)) = text.cut_text(opening) else panic("the picture has what's looked for")
  rest.cut_text(closing).0
}

// The markup from each `opening` up to the next.
pub fn stretches(markup: Str, opening: Str) -> List<Text> {
  markup.split_text(opening).list()[1..].map(rest => "{opening}{rest}")
}

fn opening_of(selector: Str) -> Text {
  (tag, some(classes)) = selector.cut('.') else return "<{selector}"
  "<{tag} class=\"{classes.replace(".", " ")}"
}

// Each element that's selected, with all that's inside it.
pub fn select(markup: Str, selector: Str) -> List<Text> {
  stretches(markup, opening_of(selector)).map(stretch => {
    closing: Text = if stretch.cut('>').0.ends_with("/") {
      "/>"
    } else {
      "</{selector.cut('.').0}>"
    }

    (element, some(_)) = stretch.cut_text(closing) else panic("none is inside another of its kind")
    "{element}{closing}"
  })
}

// The words that each selected element begins with, still escaped.
pub fn words_in(markup: Str, selector: Str = "text") -> List<Text> {
  select(markup, selector).map(element => between(element, ">", "<"))
}

// Reads an attribute of the first element that's selected.
pub fn attribute(markup: Str, selector: Str, name: Str) -> Text {
  between(between(markup, opening_of(selector), ">"), " {name}=\"", "\"")
}

pub fn number(markup: Str, selector: Str, name: Str) -> Int {
  attribute(markup, selector, name).to_int() else panic("it's a number")
}

// Reads an attribute of each element that's selected.
pub fn numbers(markup: Str, selector: Str, name: Str) -> List<Int> {
  select(markup, selector).map(element => number(element, selector, name))
}

// Reads a point such as "40 120".
pub fn point(text: Str) -> (Int, Int) {
  [some(x), some(y)] = text.words().map(word => word.to_int()) else panic("it's a point")
  (x, y)
}

// The reader's line

pub data ShownStop { name: Text, x: Int, is_dimmed: Bool, markup: Text }

// The class `bystander` marks a dimmed stop.
pub fn stops_in(svg: Str) -> List<ShownStop> {
  select(svg, "g.stop").map(markup => ShownStop {
    name: words_in(markup, "text.name").join(" "),
    x: number(markup, "circle", "cx"),
    is_dimmed: markup.starts_with(opening_of("g.stop.bystander")),
    markup,
  })
}

// The bars

pub data ShownBar { name: Text, span: Span, top: Int, height: Int, markup: Text }

pub fn bars_in(svg: Str) -> List<ShownBar> {
  select(svg, "g.bar").map(markup => {
    start = number(markup, "rect", "x")
    ShownBar {
      name: words_in(markup, "text.name")[0],
      span: Span { start, end: start + number(markup, "rect", "width") },
      top: number(markup, "rect", "y"),
      height: number(markup, "rect", "height"),
      markup,
    }
  })
}

// The class `firm` marks the cap on a sharp edge.
pub fn ShownBar.cap(self, side: Side) -> Text? { select(@markup, "rect.firm.{side.name}").first() }

// How far along the bar each stop of its gradient is, from 0 to 1, and the opacity there.
pub fn ShownBar.gradient(self) -> List<(F64, Int)> {
  select(@markup, "stop").map(stop => {
    offset = attribute(stop, "stop", "offset").to_float() else panic("it's a number")
    (offset, number(stop, "stop", "stop-opacity"))
  })
}

// A sharp edge is solid and has a cap, and a soft one fades to nothing and has none. An edge that's
// neither fails the test.
pub fn ShownBar.is_sharp(self, side: Side) -> Bool {
  has_cap = @cap(side) is not none
  at_edge = if side is :start { 0.0 } else { 1.0 }
  expect @gradient().first_where(((offset, _)) => offset == at_edge) == (at_edge, Int(has_cap))
  has_cap
}

// The dotted lines among the bars, without the one in the legend.
pub fn ties_in(svg: Str) -> List<Text> { select(svg.cut_text("As it happened").0, "line.tie") }

// The rings

// The part of the picture that follows the top of each circle's box.
pub fn conflicts_in(svg: Str) -> List<Text> { stretches(svg, opening_of("rect.conflict")) }

pub fn circles_in(svg: Str, story: Story) -> List<ShownCircle> {
  conflicts_in(svg).map(box => {
    edges = select(box, "g.edge").map(edge => edge_called(story, words_in(edge).join(" ")))
    steps = select(box, "g.step").map(step => words_in(step))
    expect steps.size == edges.size
    ShownCircle {
      heading: words_in(box, "text.heading")[0].replace("&#39;", "'"),
      statements: select(box, "g.statement").map(statement => {
        words = words_in(statement)
        (words[0], words[1..].join(" "))
      }),
      steps: List.filled_by(steps.size, i => ShownStep {
        from: edges[i],
        words: steps[i][0],
        to: edges[(i + 1) % edges.size],
        source: steps[i][1],
      }),
    }
  })
}

// The whole picture

// Keeps the shapes that say what happened when, without the heights that a heading pushes down, or
// the hash that makes a picture's ids its own.
pub fn findings_in(svg: Str) -> List<Text> {
  drawn = svg.cut_text("As told").1 else panic("a picture has a reader's line")
  hash = between(drawn, " id=\"storytime-", "-")
  stretches(drawn.replace(hash, ""), "<").map(shape => {
    (tag, words) = shape.cut('>')
    ends = [" y", " cy", " d=", " transform"].filter_map(height => tag.find_bytes(height))
    "{tag[..ends.min() else tag.size]}>{words else ""}"
  })
}
