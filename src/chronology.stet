// Puts a story's beginnings and endings in one order that fits all of its statements.
import ./circles { Circle }
import ./precedence { Order, Precedence, has_timing, is_exact }
import ./relations { Span }
import ./story { Edge, Episode, Story, end_of, has_order_of, start_of, time_of }

// Edges that certainly happen together. Edges that only might are in different instants.
pub type Instant = List<Edge> where it.size > 0

// The instants and the spans leave out the hidden episodes, though the precedence knows them all.
pub type Chronology {
  pub readonly precedence: Precedence,
  pub readonly instants: List<Instant>,
  pub readonly spans: Map<Episode, Span>,  // For each episode, the indexes of its two instants.
}
  claim @precedence.story.can_show(@spans) and has_timing(@precedence.story)
  claim every instant in @instants { always_coincide(@precedence.story, instant) }
  claim every instant in @instants { are_shown(@precedence.story, instant) }

spec fn are_shown(story: Story, edges: [Edge]) -> Bool {
  every edge in edges { story.shows(edge.episode) }
}

spec fn always_coincide(story: Story, edges: [Edge]) -> Bool {
  every spans: List<Span> {
    if story.allows(spans) {
      every edge in edges { time_of(edge, spans) == time_of(edges[0], spans) }
    }
  }
}

pub spec fn is_rising(xs: [Int]) -> Bool {
  every j in 0..xs.size {
    every i in 0..j { xs[i] < xs[j] }
  }
}

pub type Verdict = possible(Chronology) | impossible(List<Circle>)

pub spec fn Verdict.is_about(self, story: Story) -> Bool {
  match self {
    :possible(chronology) => chronology.precedence.story == story
    :impossible(found) => found.size > 0 and every circle in found {
      circles.is_impossible(story, circle.steps) and circles.has_no_bystander(story, circle)
    }
  }
}

pub fn judge(story: Story) -> Verdict {
  claim result.is_about(story)

  conflicts = circles.find(story)
  if not conflicts.is_empty() { return :impossible(conflicts) }

  precedence = Precedence.of(story)
  whole = ordered_instants(precedence)
  timing = spans_in(whole, story)
  if not story.allows(timing) { panic("without a circle, the order fits every statement") }

  times =
    List.filled_by(whole.size, time => time).filter(time => story.shows(whole[time][0].episode))
  instants = times.map(time => shown_edges(story, whole[time]))
  :possible(Chronology { precedence, instants, spans: shown_spans(story, timing, times) })
}

// Orders every edge, with the shown ones as they'd be if no others were there. An instant's shown
// edges come first in it.
fn ordered_instants(precedence: Precedence) -> List<Instant> {
  claim every instant in result { always_coincide(precedence.story, instant) }

  all = List.filled_by(precedence.story.edge_count(), index => Edge.at_index(index))
  shown = all.filter(edge => precedence.story.shows(edge.episode))
  hidden = all.filter(edge => not precedence.story.shows(edge.episode))
  edges = shown + hidden
  var groups = List<((Int, Int), Instant)>()
  for edge in edges {
    invariant every group in groups { always_coincide(precedence.story, group.1) }

    together = edges.filter(other => precedence.order(edge, other) is :same)
    if together[0] != edge { continue }

    // In a tie, starts go first, so that unrelated episodes are drawn side by side and not in a
    // line. Only hidden instants can tie and yet have an order, which the hidden edges then give
    // them.
    tiebreak = if precedence.story.shows(edge.episode) {
      Int(edge.side is :end)
    } else {
      lateness(precedence, hidden, edge)
    }

    groups.push(((lateness(precedence, shown, edge), tiebreak), together))
  }

  groups.sort_by(((scores, _)) => scores)
  groups.map(((_, instant)) => instant)
}

// Counts those of the edges that are known to be behind this one, less those ahead. That never
// falls along a link between instants, and rises if either has one of the edges. It puts an
// uncertain edge in the middle of the places it could be.
fn lateness(precedence: Precedence, edges: [Edge], edge: Edge) -> Int {
  edges.sum(other => match precedence.order(edge, other) {
    :later | :no_earlier => 1
    :earlier | :no_later => -1
    :same | :unknown => 0
  })
}

fn spans_in(instants: [Instant], story: Story) -> List<Span> {
  claim every span in result {
    0 <= span.start <= instants.size and 0 <= span.end <= instants.size
  }

  var places = List.filled(story.edge_count(), 0)
  for place, instant in instants {
    for edge in instant { places[edge.index()] = place }
  }

  List.filled_by(story.names.size, episode => Span {
    start: places[start_of(episode).index()],
    end: places[end_of(episode).index()],
  })
}

fn shown_edges(story: Story, instant: Instant) -> Instant {
  proved require always_coincide(story, instant)
  claim always_coincide(story, result) and are_shown(story, result)

  instant.filter(edge => story.shows(edge.episode))
}

// Replaces each time of a shown episode with its index among the times that are shown.
fn shown_spans(story: Story, timing: [Span], times: [Int]) -> Map<Episode, Span> {
  proved require story.allows(timing), is_rising(times)
  claim story.can_show(result)

  var places = Map<Int, Size>()
  for place, time in times {
    invariant every key: Int {
      if places.has(key) { places[key] < times.size and times[places[key]] == key }
    }

    places[time] = place
  }

  var spans = Map<Episode, Span>()
  for episode, span in timing {
    invariant every other: Episode { spans.has(other) == (other < episode and story.shows(other)) }
    invariant every edge: Edge {
      if spans.has(edge.episode) {
        index = spans[edge.episode].at(edge.side)
        0 <= index < times.size and times[index] == time_of(edge, timing)
      }
    }

    if story.shows(episode) {
      spans[episode] = Span { start: places[span.start], end: places[span.end] }
    }
  }

  prove has_order_of(spans, timing)
  spans
}

// What's known of the order of the instants at two indexes.
pub fn Chronology.order(self, a: Size, b: Size) -> Order {
  claim is_exact(@precedence.story, @instants[a][0], @instants[b][0], result)

  @precedence.order(@instants[a][0], @instants[b][0])
}

// How the start of the episode at a position in the telling lies against that of the one before.
pub fn Chronology.turn_at(self, position: Size) -> Order {
  require position > 0
  claim is_exact(
    @precedence.story,
    start_of(@precedence.story.telling[position].episode),
    start_of(@precedence.story.telling[position - 1].episode),
    result,
  )

  telling = @precedence.story.telling
  @precedence.order(start_of(telling[position].episode), start_of(telling[position - 1].episode))
}
