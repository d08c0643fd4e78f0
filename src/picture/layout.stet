// Where the bars go, and where the links from the reader's line land on them.
import ../chronology { Chronology, is_rising }
import ../relations { Span }
import ../rows
import ../story { Edge, Episode, Story, has_order_of }
import ./canvas { margin }
import ./lettering

// The least distance between two instants. A soft edge fades over this much of its own bar, so it
// never reaches past another edge.
pub const gap = 30

// Links come down in lanes of this width.
const lane_width = 20

// A hidden episode has no row or bar, and its stops have no landing.
pub data Layout {
  rows: List<List<Episode>>,
  bars: Map<Episode, Span>,  // The left and right of each episode's bar.
  landings: Map<Size, Int>,  // By position in the telling, the x at which a link meets its bar.
}

pub fn min_width(chronology: Chronology) -> Int {
  xs = tightest_xs(chronology)
  2 * margin + xs[xs.size - 1]
}

pub fn arrange(chronology: Chronology, width: Int, stop_xs: [Int]) -> Layout {
  // The bars, measured in pixels, satisfy every statement about them, and leave the hidden episodes
  // a way to satisfy the rest.
  claim chronology.story().can_show(result.bars)
  claim every said in chronology.story().statements { said.holds_of(result.bars) } by {
    chronology.story().shown_spans_fit(result.bars)
  }

  claim rows.is_packing(chronology.story(), result.rows)

  xs = spread(tightest_xs(chronology), width)
  bars = bars_at(chronology, xs)
  packed = rows.pack(chronology)
  landings = land_links(chronology.story(), packed, bars, width, stop_xs)
  Layout { rows: packed, bars, landings }
}

fn bars_at(chronology: Chronology, xs: [Int]) -> Map<Episode, Span> {
  proved require is_rising(xs)
  claim chronology.story().can_show(result)

  story = chronology.story()
  var bars = Map<Episode, Span>()
  for episode in 0..story.names.size {
    invariant every other: Episode { bars.has(other) == (other < episode and story.shows(other)) }
    invariant every edge: Edge {
      if bars.has(edge.episode) {
        place = chronology.spans[edge.episode].at(edge.side)
        0 <= place < xs.size and bars[edge.episode].at(edge.side) == xs[place]
      }
    }

    if story.shows(episode) {
      span = chronology.spans[episode]
      bars[episode] = Span { start: xs[span.start], end: xs[span.end] }
    }
  }

  prove every spans: List<Span> {
    if has_order_of(chronology.spans, spans) { has_order_of(bars, spans) }
  }

  bars
}

// Puts each instant as far left as it can go, while every bar has room for its name and its links.
fn tightest_xs(chronology: Chronology) -> List<Int> {
  claim is_rising(result)

  story = chronology.story()
  var xs = List<Int>()
  for instant in chronology.instants {
    var x = if xs.last() is some(previous) { previous + gap } else { 0 }
    for edge in instant {
      if edge.side is :end {
        x = max(x, xs[chronology.spans[edge.episode].start] + min_length(story, edge.episode))
      }
    }

    xs.push(x)
  }

  xs
}

fn min_length(story: Story, episode: Episode) -> Int {
  for_links = lane_width * (story.positions_of(episode).size + 2)
  max(lettering.width(story.names[episode], 13) + gap, for_links)
}

// Shares the spare width out between the instants.
fn spread(xs: [Int], width: Int) -> List<Int> {
  claim if is_rising(xs) { is_rising(result) }

  spare = Size(width - 2 * margin - xs[xs.size - 1])
  share = spare / (xs.size - 1)
  left = margin + spare % (xs.size - 1) / 2
  List.filled_by(xs.size, i => left + xs[i] + share * i)
}

// Gives each link a lane over its bar. It prefers one with no other link in it, then one behind few
// bars, and then one near its stop.
fn land_links(
  story: Story,
  packed: [List<Episode>],
  bars: Map<Episode, Span>,
  width: Int,
  stop_xs: [Int],
) -> Map<Size, Int> {
  var landings = Map<Size, Int>()
  var links_in = List.filled(width / lane_width, 0), bars_in = List.filled(width / lane_width, 0)
  for episode in packed.flat_map(row => row) {
    (first, last) = (bars[episode].start.ceil_div(lane_width), bars[episode].end / lane_width)
    var free = List.filled_by(last - first - 1, i => first + 1 + i), chosen = List<Int>()
    positions = story.positions_of(episode)
    for position in positions {
      best = free.find_min_by(
        lane => (links_in[lane], bars_in[lane], (lane * lane_width - stop_xs[position]).abs())
      ) else panic("a bar has a lane for each of its links")
      chosen.push(free.remove(best))
    }

    // Sorting keeps the links to one bar from crossing each other.
    for i, lane in chosen.sorted() {
      landings[positions[i]] = lane * lane_width
      links_in[lane] += 1
    }

    for lane in first - 1..=last + 1 { bars_in[lane] += 1 }
  }

  landings
}
