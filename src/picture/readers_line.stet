// The reader's line: a numbered stop for each episode, in the order of the telling.
import markup
import ../chronology { Chronology, Verdict }
import ../report
import ../story { Episode, Stop, Story }
import ./canvas { Panel, margin }
import ./lettering

const min_pitch = 116
const radius = 13
const line_height = 15

pub fn min_width(story: Story) -> Int { 2 * margin + min_pitch * story.telling.size }

// The middle of a stop, when `count` of them share a picture's width.
pub fn stop_x(position: Size, count: Size, width: Int) -> Int {
  require position < count

  margin + (width - 2 * margin) * (2 * position + 1) / (2 * count)
}

pub proof fn stops_keep_their_order(first: Size, second: Size, count: Size, width: Int) {
  require first < second < count, width >= 2 * margin + min_pitch * count
  claim stop_x(first, count, width) + 2 * radius < stop_x(second, count, width)
}

pub fn draw(story: Story, verdict: Verdict, top: Int, width: Int) -> Panel {
  count = story.telling.size
  captions = story.telling.map(stop => caption_of(story, stop, (width - 2 * margin) / count - 8))
  tallest = captions.map(caption => caption.size).max() else panic("a story has an episode")
  y = top + 76 + tallest * line_height

  var drawing =
    canvas.heading(top + 30, "As told", "the order in which the reader meets the episodes")
  drawing.add("""
    <line class="axis" x1="{margin}" y1="{y}" x2="{width - margin}" y2="{y}"/>

    """)
  for position, stop in story.telling {
    shapes =
      draw_stop(position, stop.episode, captions[position], stop_x(position, count, width), y)
    class = if is_bystander(verdict, stop.episode) { "stop bystander" } else { "stop" }
    drawing.add("<g class=\"{class}\">{shapes}</g>\n")
  }

  if verdict is :possible(chronology) { drawing.add(draw_turns(chronology, y, width)) }

  Panel { drawing, bottom: y + radius }
}

// In an impossible story, the episodes that are on no circle are dimmed.
fn is_bystander(verdict: Verdict, episode: Episode) -> Bool {
  verdict is :impossible(circles)
    and not circles.any(circle => circle.steps.any(step => step.link.from.episode == episode))
}

type Style = name | note

// The note goes above the name, so that the names line up beside their stops.
fn caption_of(story: Story, stop: Stop, max_width: Int) -> List<(Style, Text)> {
  lettering.wrap(stop.note, 11, max_width).map(line => (Style.note, line))
    + lettering.wrap(story.names[stop.episode], 13, max_width).map(line => (Style.name, line))
}

fn draw_stop(position: Size, episode: Episode, caption: [(Style, Text)], x: Int, y: Int) -> Html {
  var lines = List<Html>()
  for index, (style, line) in caption {
    baseline = y - 10 - (caption.size - index) * line_height
    lines.push("<text class=\"{style}\" x=\"{x}\" y=\"{baseline}\">{line}</text>")
  }

  disc: Html = "<circle cx=\"{x}\" cy=\"{y}\" r=\"{radius}\" fill=\"{canvas.ink(episode)}\"/>"
  number: Html = "<text class=\"number\" x=\"{x}\" y=\"{y + 4}\">{position + 1}</text>"
  "{lines}{disc}{number}"
}

fn draw_turns(chronology: Chronology, y: Int, width: Int) -> Html {
  count = chronology.precedence.story.telling.size
  var drawing: Html = ""
  for position in 1..count {
    x = (stop_x(position - 1, count, width) + stop_x(position, count, width)) / 2
    turn = chronology.turn_at(position)
    drawing.add(
      "<text class=\"turn {turn}\" x=\"{x}\" y=\"{y - 6}\">{report.turn_words(turn)}</text>\n"
    )
  }

  drawing
}
