// The whole picture of a story, as an SVG file.
import markup
import ../chronology { Verdict }
import ../story { Story }
import ./canvas { Panel, margin }
import ./layout
import ./lettering
import ./questions
import ./readers_line
import ./ring
import ./timeline

const style: Html = embed "style.html"
const min_width = 1000

pub fn draw(story: Story, verdict: Verdict) -> Text {
  proved require verdict.is_about(story)

  var width = max(min_width, readers_line.min_width(story))
  if verdict is :possible(chronology) { width = max(width, layout.min_width(chronology)) }

  var panels: List<Panel> = [draw_title(story, width)]
  panels.push(readers_line.draw(story, verdict, bottom_of(panels), width))
  match verdict {
    :possible(chronology) => {
      panels.push(timeline.draw(chronology, bottom_of(panels), width))
      panels.push(questions.draw(chronology, bottom_of(panels), width))
    }
    :impossible(circles) => for circle in circles {
      panels.push(ring.draw(story, circle, bottom_of(panels), width))
    }
  }

  frame(story, width, panels)
}

fn bottom_of(panels: [Panel]) -> Int { panels[panels.size - 1].bottom }

fn draw_title(story: Story, width: Int) -> Panel {
  var drawing: Html = "", y = 20
  for line in lettering.wrap(story.title else "", 30, width - 2 * margin) {
    y += 38
    drawing.add("<text class=\"title\" x=\"{margin}\" y=\"{y}\">{line}</text>\n")
  }

  Panel { drawing, bottom: y + 8 }
}

fn frame(story: Story, width: Int, panels: [Panel]) -> Text {
  height = bottom_of(panels) + margin
  document: Html = """
    <svg xmlns="http://www.w3.org/2000/svg" width="{width}" height="{height}" viewBox="0 0 {width} {height}">
    <title>{story.title else "A story's chronology"}</title>
    {style}<rect width="{width}" height="{height}" fill="#fbf8f1"/>
    {panels.map(panel => panel.drawing)}</svg>

    """
  document.xml()
}
