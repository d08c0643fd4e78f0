// The whole picture of a story, as an SVG file.
import markup
import xxh
import ../chronology { Verdict }
import ../report
import ../story { Story }
import ./canvas { Panel, margin }
import ./layout
import ./lettering
import ./open_orders
import ./readers_line
import ./ring
import ./timeline

const style: Html = embed "style.html"
const min_width = 1000

// A line of a change or a hidden name. It leaves room for letters that are wider than estimated.
const entry_width = 660

pub fn draw(story: Story, verdict: Verdict) -> Text {
  proved require verdict.is_about(story)

  var width = max(min_width, readers_line.min_width(story))
  if verdict is :possible(chronology) { width = max(width, layout.min_width(chronology)) }

  var panels: List<Panel> = [draw_title(story, width)]
  if not story.changes.is_empty() { panels.push(draw_trial(story, bottom_of(panels), width)) }
  panels.push(readers_line.draw(story, verdict, bottom_of(panels), width))
  match verdict {
    :possible(chronology) => {
      panels.push(timeline.draw(chronology, bottom_of(panels), width))
      if not story.hidden.is_empty() { panels.push(draw_hidden(story, bottom_of(panels))) }
      panels.push(open_orders.draw(chronology, bottom_of(panels), width))
    }
    :impossible(circles) => for circle in circles {
      panels.push(ring.draw(story, circle, bottom_of(panels), width))
    }
  }

  frame(story, width, panels)
}

fn bottom_of(panels: [Panel]) -> Int { panels[panels.size - 1].bottom }

fn draw_title(story: Story, width: Int) -> Panel {
  var drawing: Html = "", y = 20
  for line in lettering.wrap(story.title else "", 30, width - 2 * margin) {
    y += 38
    drawing.add("<text class=\"title\" x=\"{margin}\" y=\"{y}\">{line}</text>\n")
  }

  Panel { drawing, bottom: y + 8 }
}

// However wide the picture is, these lines keep to its left, so they can be read without scrolling.
fn draw_entries(class: Str, entries: [Text], x: Int, top: Int) -> Panel {
  var drawing: Html = "", y = top
  for entry in entries {
    var lines = List<Html>()
    for index, line in lettering.wrap(entry, 13, entry_width) {
      y += 20
      lines.push("<text x=\"{if index == 0 { x } else { x + 16 }}\" y=\"{y}\">{line}</text>")
    }

    drawing.add("<g class=\"{class}\">{lines}</g>\n")
  }

  Panel { drawing, bottom: y }
}

fn draw_trial(story: Story, top: Int, width: Int) -> Panel {
  (box_top, x) = (top + 14, margin + 24)
  changes = draw_entries(
    "change",
    story.changes.map(change => report.change_words(change)),
    x,
    box_top + 34,
  )
  bottom = changes.bottom + 18
  drawing: Html = """
    <rect class="trial" x="{margin}" y="{box_top}" width="{width - 2 * margin}" height="{bottom - box_top}" rx="10" fill="#fdf0c4" stroke="#7d5f00"/>
    <text class="heading" x="{x}" y="{box_top + 30}">{report.trial_heading}</text>
    {changes.drawing}
    """
  Panel { drawing, bottom }
}

fn draw_hidden(story: Story, top: Int) -> Panel {
  remark = "sharp edges and what's left open speak only of the bars that are shown"
  heading = canvas.heading(top + 42, report.hidden_heading, remark)
  names = draw_entries("hidden-episode", story.hidden_names(), margin, top + 46)
  Panel { drawing: "{heading}{names.drawing}", bottom: names.bottom }
}

fn frame(story: Story, width: Int, panels: [Panel]) -> Text {
  height = bottom_of(panels) + margin
  caveat: Text = if story.changes.is_empty() { "" } else { " (trial reading)" }
  document: Html = """
    <svg xmlns="http://www.w3.org/2000/svg" width="{width}" height="{height}" viewBox="0 0 {width} {height}" class="storytime">
    <title>{story.title else "A story's chronology"}{caveat}</title>
    {style}<rect width="{width}" height="{height}" fill="#fbf8f1"/>
    {panels.map(panel => panel.drawing)}</svg>

    """
  with_own_ids(document.xml())
}

// Pictures that are pasted into one web page share its ids, so each id begins with a hash of its
// picture. A story's words are left alone, since their quotation marks have been escaped.
fn with_own_ids(svg: Str) -> Text {
  prefix = "storytime-{xxh.xxh64(svg).hex(16)}-"
  svg.replace(` id="`, " id=\"{prefix}").replace(`="url(#`, "=\"url(#{prefix}")
}
