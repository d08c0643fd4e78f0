// The whole picture of a story, as an SVG file.
import markup
import ../chronology { Verdict }
import ../story { Story }
import ./canvas { Panel, margin }
import ./layout
import ./lettering
import ./questions
import ./readers_line
import ./timeline

const style: Html = embed "style.html"
const min_width = 1000

pub fn draw(story: Story, verdict: Verdict) -> Text {
  var width = max(min_width, readers_line.min_width(story))
  if verdict is :possible(chronology) { width = max(width, layout.min_width(chronology)) }

  title = draw_title(story, width)
  telling = readers_line.draw(story, verdict, title.bottom, width)
  var panels: List<Panel> = [title, telling]
  if verdict is :possible(chronology) {
    bars = timeline.draw(chronology, telling.bottom, width)
    panels += [bars, questions.draw(chronology, bars.bottom, width)]
  }

  frame(story, width, panels)
}

fn draw_title(story: Story, width: Int) -> Panel {
  var drawing: Html = "", y = 20
  for line in lettering.wrap(story.title else "", 30, width - 2 * margin) {
    y += 38
    drawing.add("<text class=\"title\" x=\"{margin}\" y=\"{y}\">{line}</text>\n")
  }

  Panel { drawing, bottom: y + 8 }
}

fn frame(story: Story, width: Int, panels: [Panel]) -> Text {
  height = panels[panels.size - 1].bottom + margin
  document: Html = """
    <svg xmlns="http://www.w3.org/2000/svg" width="{width}" height="{height}" viewBox="0 0 {width} {height}">
    <title>{story.title else "A story's chronology"}</title>
    {style}<rect width="{width}" height="{height}" fill="#fbf8f1"/>
    {panels.map(panel => panel.drawing)}</svg>

    """
  document.xml()
}
