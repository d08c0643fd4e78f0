// An impossible circle, drawn as a ring of edges beside the statements that make it.
import markup
import math { pi }
import ../circles { Circle, Step }
import ../report
import ../story { Edge, Source, Story }
import ./canvas { Panel, margin }
import ./lettering

const list_width = 300
const label_width = 150
const radius = 130
const half_circle = pi * F64(radius)
const line_height = 15

// A ring is two half circles around `x` and `y`. A long circle pulls them apart by straight sides,
// which run `stretch` above and below the middle, so that it always fits the page's width.
type Ring { x: Int, y: Int, stretch: Int }

// A point on a ring, and the direction that's outward from it, clockwise from straight up.
type Spot { x: Int, y: Int, angle: F64 }

pub fn draw(story: Story, circle: Circle, top: Int, width: Int) -> Panel {
  labels = circle.steps.map(step => lettering.wrap(story.describe(step.link.from), 13, label_width))
  label_height =
    line_height * (labels.map(lines => lines.size).max() else panic("a circle has a step"))
  count = circle.steps.size
  stretch = max(0, (count * max(120, label_height + 30) - pixels(2.0 * half_circle)) / 4)
  half_height = radius + stretch
  box_top = top + 30
  ring = Ring {
    x: margin + list_width + 36 + label_width + radius,
    y: box_top + 44 + label_height + half_height,
    stretch,
  }

  var shapes: List<Html> = [
    "<rect class=\"ring\" x=\"{ring.x - radius}\" y=\"{ring.y - half_height}\" width=\"{2 * radius}\" height=\"{2 * half_height}\" rx=\"{radius}\"/>\n",
  ]
  for index, step in circle.steps {
    shapes.push(draw_edge(step.link.from, labels[index], ring.spot(F64(index) / F64(count))))
    shapes.push(draw_step(story, step, ring.spot((F64(index) + 0.5) / F64(count))))
  }

  list = draw_statements(story, circle, box_top)
  bottom = max(list.bottom, ring.y + half_height + label_height + 16) + 24
  drawing: Html = """
    <rect class="conflict" x="{margin}" y="{box_top}" width="{width - 2 * margin}" height="{bottom - box_top}" rx="10"/>
    {list.drawing}{shapes}
    """
  Panel { drawing, bottom }
}

fn draw_statements(story: Story, circle: Circle, top: Int) -> Panel {
  x = margin + 24
  var y = top + 62, drawing: Html = """
    <text class="heading alarm" x="{x}" y="{top + 36}">{report.conflict_heading(circle)}</text>
    <text class="remark" x="{x}" y="{top + 56}">Time would run in a circle.</text>

    """
  statements = circle.statements().map(index => story.statements[index])
  indent = statements.map(statement => room_for(statement.source)).max()
    else panic("a circle has a statement")
  for statement in statements {
    y += 10
    var lines: List<Html> = [
      "<text class=\"alarm\" x=\"{x}\" y=\"{y + 18}\">{statement.source.label()}</text>",
    ]
    for line in lettering.wrap(statement.text, 13, list_width - indent) {
      y += 18
      lines.push("<text x=\"{x + indent}\" y=\"{y}\">{line}</text>")
    }

    drawing.add("<g class=\"statement\">{lines}</g>\n")
  }

  Panel { drawing, bottom: y }
}

// The width of the column that a statement's label needs.
fn room_for(source: Source) -> Int {
  if source is :line(_) { 64 } else { lettering.width(source.label(), 13) + 8 }
}

// `part` is how far around the ring to go, from 0 to 1, clockwise from the top.
fn Ring.spot(self, part: F64) -> Spot {
  side = F64(2 * @stretch)
  from_top = min(part, 1.0 - part) * 2.0 * (half_circle + side)
  down_side = (from_top - half_circle / 2.0).clamp(0.0, side)
  turned = (from_top - down_side) / F64(radius)
  angle = if part <= 0.5 { turned } else { -turned }
  Spot {
    x: @x + pixels(F64(radius) * angle.sin()),
    y: @y - @stretch + pixels(down_side - F64(radius) * angle.cos()),
    angle,
  }
}

fn pixels(length: F64) -> Int { length.round().to_int() else panic("a ring is finite") }

// A dot on the ring, with its label outside.
fn draw_edge(edge: Edge, label: [Text], spot: Spot) -> Html {
  Spot { x, y, angle } = spot
  height = label.size * line_height
  (anchor, label_x, label_top) = if angle.sin() > 0.1 {
    ("start", x + 16, y - height / 2)
  } else if angle.sin() < -0.1 {
    ("end", x - 16, y - height / 2)
  } else {
    ("middle", x, if angle.cos() > 0.0 { y - 13 - height } else { y + 13 })
  }

  var lines = List<Html>()
  for index, line in label {
    lines.push("<text x=\"{label_x}\" y=\"{label_top + 12 + index * line_height}\">{line}</text>")
  }

  dot: Html = "<circle cx=\"{x}\" cy=\"{y}\" r=\"8\" fill=\"{canvas.ink(edge.episode)}\"/>"
  "<g class=\"edge\" text-anchor=\"{anchor}\">{dot}{lines}</g>\n"
}

// An arrowhead on the ring, with its reason inside.
fn draw_step(story: Story, step: Step, spot: Spot) -> Html {
  Spot { x, y, angle } = spot
  (text_x, text_y) = (x - pixels(46.0 * angle.sin()), y + pixels(32.0 * angle.cos()))
  shapes: List<Html> = [
    "<path class=\"alarm\" d=\"M7 0L-6 -6V6z\" transform=\"translate({x} {y}) rotate({angle.to_degrees().to_fixed(1)})\"/>",
    "<text x=\"{text_x}\" y=\"{text_y - 2}\">{report.step_words(step)}</text>",
    "<text class=\"alarm\" x=\"{text_x}\" y=\"{text_y + 11}\">{report.step_source(story, step)}</text>",
  ]
  "<g class=\"step\">{shapes}</g>\n"
}
