// The bars of a possible story, and the links that come down to them from the reader's line.
import markup
import ../chronology { Chronology }
import ../precedence { Precedence }
import ../relations { Side, Span }
import ../rows { always_precedes, is_packing }
import ../story { Episode, Story, end_of, start_of }
import ./canvas { Panel, margin }
import ./layout { Layout }
import ./readers_line

const bar_height = 34
const row_pitch = 54

// `top` is where the reader's line ends.
pub fn draw(chronology: Chronology, top: Int, width: Int) -> Panel {
  proved require width >= readers_line.min_width(chronology.story())

  story = chronology.story()
  stop_xs = readers_line.stop_xs(story, width)
  plan = layout.arrange(chronology, width, stop_xs)

  // A wider picture needs a taller fan of links, or they'd cross at too flat an angle to follow.
  fan_bottom = top + min(width / 7, 400)
  ys = bar_tops(story, plan, fan_bottom + 12)

  var links = List<Html>(), badges = List<Html>()
  for position, stop in story.telling {
    if not story.shows(stop.episode) { continue }

    (x, y, ink) = (plan.landings[position], ys[stop.episode], canvas.ink(stop.episode))
    links.push(draw_link(ink, (stop_xs[position], top), fan_bottom, (x, y)))
    badges.push(draw_badge(ink, position, x, y))
  }

  ties = draw_ties(chronology, plan, ys)
  bars = plan.bars.map((episode, bar) => draw_bar(chronology.precedence, episode, bar, ys[episode]))
  axis = draw_axis(fan_bottom + 12 + plan.rows.size * row_pitch, width)
  Panel { drawing: "{links}{ties}{bars}{badges}{axis.drawing}", bottom: axis.bottom }
}

spec fn are_level(a: Int, b: Int) -> Bool { a - bar_height <= b <= a + bar_height }

// The top of each episode's bar.
fn bar_tops(story: Story, plan: Layout, top: Int) -> Map<Episode, Int> {
  proved require story.can_show(plan.bars), is_packing(story, plan.rows)
  claim every episode: Episode { result.has(episode) == story.shows(episode) }

  // Two bars share any height only if one certainly follows the other, and then neither is covered.
  claim every a: Episode, b: Episode {
    if a != b and story.shows(a) and story.shows(b) and are_level(result[a], result[b]) {
      (always_precedes(story, a, b) or always_precedes(story, b, a))
        and (plan.bars[a].end <= plan.bars[b].start or plan.bars[b].end <= plan.bars[a].start)
    }
  }

  var tops = Map<Episode, Int>()
  for episode in 0..story.names.size {
    invariant every other: Episode { tops.has(other) == (other < episode and story.shows(other)) }
    invariant every other: Episode {
      if tops.has(other) {
        any index in 0..plan.rows.size {
          plan.rows[index].has(other) and tops[other] == top + index * row_pitch
        }
      }
    }

    if not story.shows(episode) { continue }

    index = plan.rows.find_where(row => row.has(episode)) else panic("every bar has a row")
    tops[episode] = top + index * row_pitch
  }

  tops
}

// Curves across as far down as `bend`, and then drops straight to the bar.
fn draw_link(ink: Str, from: (Int, Int), bend: Int, to: (Int, Int)) -> Html {
  middle = (from.1 + bend) / 2
  """
    <path class="link" stroke="{ink}" d="M{from.0} {from.1}C{from.0} {middle} {to.0} {middle} {to.0} {bend}L{to.0} {to.1}"/>

    """
}

fn draw_badge(ink: Str, position: Size, x: Int, y: Int) -> Html {
  """
    <g class="badge"><circle cx="{x}" cy="{y - 2}" r="9" fill="{ink}"/><text class="number" x="{x}" y="{y + 2}">{position + 1}</text></g>

    """
}

fn draw_bar(precedence: Precedence, episode: Episode, bar: Span, y: Int) -> Html {
  (ink, wash, length) = (canvas.ink(episode), canvas.wash(episode), bar.end - bar.start)
  is_start_sharp = precedence.is_sharp(start_of(episode))
  is_end_sharp = precedence.is_sharp(end_of(episode))

  fade = F64(layout.gap) / F64(length)
  stops: List<Html> = [
    gradient_stop(0.0, wash, is_solid: is_start_sharp),
    gradient_stop(fade, wash, is_solid: true),
    gradient_stop(1.0 - fade, wash, is_solid: true),
    gradient_stop(1.0, wash, is_solid: is_end_sharp),
  ]
  var shapes: List<Html> = [
    "<linearGradient id=\"bar{episode}\">{stops}</linearGradient>",
    "<rect x=\"{bar.start}\" y=\"{y}\" width=\"{length}\" height=\"{bar_height}\" fill=\"url(#bar{episode})\"/>",
  ]
  if is_start_sharp { shapes.push(draw_cap(:start, ink, bar.start, y)) }
  if is_end_sharp { shapes.push(draw_cap(:end, ink, bar.end, y)) }

  name = precedence.story.names[episode]
  shapes.push("<text class=\"name\" x=\"{bar.start + length / 2}\" y=\"{y + 23}\">{name}</text>")
  "<g class=\"bar\">{shapes}</g>\n"
}

fn gradient_stop(offset: F64, color: Str, is_solid: Bool) -> Html {
  opacity = if is_solid { 1 } else { 0 }
  "<stop offset=\"{offset.to_fixed(5)}\" stop-color=\"{color}\" stop-opacity=\"{opacity}\"/>"
}

// A cap marks a sharp edge, which the SVG's class calls `firm`. It lies inside its bar.
fn draw_cap(side: Side, ink: Str, x: Int, y: Int) -> Html {
  left = match side {
    :start => x
    :end => x - 3
  }

  "<rect class=\"firm {side}\" x=\"{left}\" y=\"{y}\" width=\"3\" height=\"{bar_height}\" fill=\"{ink}\"/>"
}

// Joins the edges that certainly coincide, which would be hard to see if they're soft or far apart.
fn draw_ties(chronology: Chronology, plan: Layout, ys: Map<Episode, Int>) -> List<Html> {
  var ties = List<Html>()
  for instant in chronology.instants {
    if instant.size == 1 { continue }

    x = plan.bars[instant[0].episode].at(instant[0].side)
    tops = instant.map(edge => ys[edge.episode]).sorted()
    (from, to) = (tops[0] - 6, tops[tops.size - 1] + bar_height + 6)
    ties.push("<line class=\"tie\" x1=\"{x}\" y1=\"{from}\" x2=\"{x}\" y2=\"{to}\"/>\n")
  }

  ties
}

const legend: Html = embed "legend.html"

fn draw_axis(y: Int, width: Int) -> Panel {
  heading = canvas.heading(
    y + 26,
    "As it happened",
    "time runs from left to right, and lengths mean nothing",
  )
  drawing: Html = """
    <path class="axis" d="M{margin} {y}H{width - margin}m-9 -5l9 5l-9 5"/>
    {heading}<g transform="translate({margin} {y + 42})">{legend}</g>

    """
  Panel { drawing, bottom: y + 58 }
}
