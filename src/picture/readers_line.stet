// The reader's line: a numbered stop for each episode, in the order of the telling.
import markup
import ../chronology { Chronology, Verdict }
import ../report
import ../story { Episode, Stop, Story }
import ./canvas { Panel, margin }
import ./lettering

const min_pitch = 116
const radius = 13
const line_height = 15

pub fn min_width(story: Story) -> Int { 2 * margin + min_pitch * story.telling.size }

// The middle of each stop.
pub fn stop_xs(story: Story, width: Int) -> List<Int> {
  proved require width >= min_width(story)

  // The stops run from left to right in telling order, inside the margins, and no two touch.
  claim result.size == story.telling.size
  claim every x in result { margin + radius <= x <= width - margin - radius }
  claim every second in 0..result.size {
    every first in 0..second { result[first] + 2 * radius < result[second] }
  }

  count = story.telling.size
  List.filled_by(
    count,
    position => margin + (width - 2 * margin) * (2 * position + 1) / (2 * count),
  )
}

pub fn draw(story: Story, verdict: Verdict, top: Int, width: Int) -> Panel {
  proved require width >= min_width(story)

  xs = stop_xs(story, width)
  count = story.telling.size
  captions = story.telling.map(stop => caption_of(story, stop, (width - 2 * margin) / count - 8))
  tallest = captions.map(caption => caption.size).max() else panic("a story has an episode")
  y = top + 76 + tallest * line_height

  var drawing =
    canvas.heading(top + 30, "As told", "the order in which the reader meets the episodes")
  drawing.add("""
    <line class="axis" x1="{margin}" y1="{y}" x2="{width - margin}" y2="{y}"/>

    """)
  for position, stop in story.telling {
    shapes = draw_stop(position, stop.episode, captions[position], xs[position], y)

    // The SVG's class `bystander` only means that a stop is dimmed, for either of the two reasons.
    class = if is_dimmed(story, verdict, stop.episode) { "stop bystander" } else { "stop" }
    drawing.add("<g class=\"{class}\">{shapes}</g>\n")
  }

  if verdict is :possible(chronology) { drawing.add(draw_turns(chronology, xs, y)) }

  Panel { drawing, bottom: y + radius }
}

// An episode is dimmed if it has no part in what's drawn below, which is either bars or circles.
fn is_dimmed(story: Story, verdict: Verdict, episode: Episode) -> Bool {
  match verdict {
    :possible(_) => not story.shows(episode)
    :impossible(circles) =>
      not circles.any(circle => circle.steps.any(step => step.link.from.episode == episode))
  }
}

type Style = name | note

// The note goes above the name, so that the names line up beside their stops.
fn caption_of(story: Story, stop: Stop, max_width: Int) -> List<(Style, Text)> {
  lettering.wrap(stop.note, 11, max_width).map(line => (Style.note, line))
    + lettering.wrap(story.names[stop.episode], 13, max_width).map(line => (Style.name, line))
}

fn draw_stop(position: Size, episode: Episode, caption: [(Style, Text)], x: Int, y: Int) -> Html {
  var lines = List<Html>()
  for index, (style, line) in caption {
    baseline = y - 10 - (caption.size - index) * line_height
    lines.push("<text class=\"{style}\" x=\"{x}\" y=\"{baseline}\">{line}</text>")
  }

  disc: Html = "<circle cx=\"{x}\" cy=\"{y}\" r=\"{radius}\" fill=\"{canvas.ink(episode)}\"/>"
  number: Html = "<text class=\"number\" x=\"{x}\" y=\"{y + 4}\">{position + 1}</text>"
  "{lines}{disc}{number}"
}

fn draw_turns(chronology: Chronology, xs: [Int], y: Int) -> Html {
  var drawing: Html = ""
  for position in 1..xs.size {
    x = (xs[position - 1] + xs[position]) / 2
    turn = chronology.turn_at(position)
    drawing.add(
      "<text class=\"turn {turn}\" x=\"{x}\" y=\"{y - 6}\">{report.turn_words(turn)}</text>\n"
    )
  }

  drawing
}
