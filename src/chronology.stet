// Puts a story's beginnings and endings in one order that fits all of its statements.
import ./circles { Circle }
import ./precedence { Order, Precedence, has_timing, is_exact }
import ./relations { Span }
import ./story { Edge, Episode, Story, end_of, has_order_of, start_of, time_of }

// Edges that certainly happen together. Edges that only might are in different instants.
pub type Instant = List<Edge> where it.size > 0

// The instants and the spans leave out the hidden episodes, though the precedence knows them all.
pub type Chronology {
  pub readonly precedence: Precedence,
  pub readonly instants: List<Instant>,
  pub readonly spans: Map<Episode, Span>,  // For each episode, the indexes of its two instants.
}
  claim @story().can_show(@spans) and has_timing(@story())
  claim every instant in @instants { always_coincide(@story(), instant) }
  claim every instant in @instants { are_shown(@story(), instant) }

pub fn Chronology.story(self) -> read Story { @precedence.story }

spec fn are_shown(story: Story, edges: [Edge]) -> Bool {
  every edge in edges { story.shows(edge.episode) }
}

spec fn always_coincide(story: Story, edges: [Edge]) -> Bool {
  every spans: List<Span> {
    if story.allows(spans) {
      every edge in edges { time_of(edge, spans) == time_of(edges[0], spans) }
    }
  }
}

pub spec fn is_rising(xs: [Int]) -> Bool {
  every j in 0..xs.size {
    every i in 0..j { xs[i] < xs[j] }
  }
}

pub type Verdict = possible(Chronology) | impossible(List<Circle>)

pub spec fn Verdict.is_about(self, story: Story) -> Bool {
  match self {
    :possible(chronology) => chronology.story() == story
    :impossible(found) => found.size > 0 and every circle in found {
      circles.is_impossible(story, circle.steps) and circles.has_no_innocent(story, circle)
    }
  }
}

// Hidden episodes are ordered along with the rest, and only then left out. So what's said of them
// still counts, and the shown edges are in an order that the whole story could have.
pub fn judge(story: Story) -> Verdict {
  claim result.is_about(story)

  conflicts = circles.find(story)
  if not conflicts.is_empty() { return :impossible(conflicts) }

  precedence = Precedence.of(story)
  instants = order_whole_story(precedence)
  timing = timing_of(story, instants)
  if not story.allows(timing) { panic("without a circle, the order fits every statement") }

  :possible(without_hidden(precedence, instants, timing))
}

// Orders every edge, hidden or not. The shown ones come out as they would with no others there.
fn order_whole_story(precedence: Precedence) -> List<Instant> {
  claim every instant in result { always_coincide(precedence.story, instant) }

  all = List.filled_by(precedence.story.edge_count(), index => Edge.at_index(index))
  shown = all.filter(edge => precedence.story.shows(edge.episode))
  hidden = all.filter(edge => not precedence.story.shows(edge.episode))

  // An instant is ranked by its first edge, and ties go by that edge's position in this list. The
  // shown edges are listed first, so an instant that has one is never placed by a hidden edge.
  edges = shown + hidden
  var ranked = List<(Rank, Instant)>()
  for edge in edges {
    invariant every entry in ranked { always_coincide(precedence.story, entry.1) }

    together = edges.filter(other => precedence.order(edge, other) is :same)
    if together[0] == edge {
      ranked.push((rank_of(precedence, edge, shown, hidden), together))
    }
  }

  ranked.sort_by(((rank, _)) => rank)
  ranked.map(((_, instant)) => instant)
}

// Where an instant goes. Each field only breaks the ties of those above it.
type Rank {
  // This puts two linked instants in order if either has a shown edge.
  lateness_among_shown: Int,

  // Starts go first, so that unrelated episodes are drawn side by side and not in a line.
  is_shown_end: Bool = false,

  // This puts two linked instants in order if both are wholly hidden. It's 0 for any other, so
  // hidden edges never reorder the shown ones.
  lateness_among_hidden: Int = 0,
}

Rank is Ordered

fn rank_of(precedence: Precedence, edge: Edge, shown: [Edge], hidden: [Edge]) -> Rank {
  lateness_among_shown = lateness(precedence, shown, edge)
  if precedence.story.shows(edge.episode) {
    Rank { lateness_among_shown, is_shown_end: edge.side is :end }
  } else {
    Rank { lateness_among_shown, lateness_among_hidden: lateness(precedence, hidden, edge) }
  }
}

// Counts those of the edges that are known to be behind this one, less those ahead. That never
// falls along a link between instants, and rises if either has one of the edges. It puts an
// uncertain edge in the middle of the places it could be.
fn lateness(precedence: Precedence, edges: [Edge], edge: Edge) -> Int {
  edges.sum(other => match precedence.order(edge, other) {
    :later | :no_earlier => 1
    :earlier | :no_later => -1
    :same | :unknown => 0
  })
}

// Each edge's time is the index of its instant.
fn timing_of(story: Story, instants: [Instant]) -> List<Span> {
  claim every span in result {
    0 <= span.start <= instants.size and 0 <= span.end <= instants.size
  }

  var times_by_edge = List.filled(story.edge_count(), 0)
  for time, instant in instants {
    for edge in instant { times_by_edge[edge.index()] = time }
  }

  List.filled_by(story.names.size, episode => Span {
    start: times_by_edge[start_of(episode).index()],
    end: times_by_edge[end_of(episode).index()],
  })
}

// Takes the whole story's instants and timing, and drops the hidden edges and any instant that had
// no others. What's left keeps its order, so the whole timing still shows that it could happen.
fn without_hidden(take precedence: Precedence, instants: [Instant], timing: [Span]) -> Chronology {
  proved require precedence.story.allows(timing), has_timing(precedence.story)
  proved require every instant in instants { always_coincide(precedence.story, instant) }
  claim result.story() == (old precedence).story

  story = precedence.story
  shown_times = List
    .filled_by(instants.size, time => time)
    .filter(time => instants[time].any(edge => story.shows(edge.episode)))
  shown_instants = shown_times.map(time => shown_edges(story, instants[time]))
  spans = shown_spans(story, timing, shown_times)
  Chronology { precedence, instants: shown_instants, spans }
}

fn shown_edges(story: Story, instant: Instant) -> Instant {
  proved require always_coincide(story, instant)
  claim always_coincide(story, result) and are_shown(story, result)

  instant.filter(edge => story.shows(edge.episode))
}

// Replaces each time of a shown episode with its place, which is its index in `shown_times`.
fn shown_spans(story: Story, timing: [Span], shown_times: [Int]) -> Map<Episode, Span> {
  proved require story.allows(timing), is_rising(shown_times)
  claim story.can_show(result)

  var places_by_time = Map<Int, Size>()
  for place, time in shown_times {
    invariant every key: Int {
      if places_by_time.has(key) {
        places_by_time[key] < shown_times.size and shown_times[places_by_time[key]] == key
      }
    }

    places_by_time[time] = place
  }

  var spans = Map<Episode, Span>()
  for episode, span in timing {
    invariant every other: Episode { spans.has(other) == (other < episode and story.shows(other)) }
    invariant every edge: Edge {
      if spans.has(edge.episode) {
        index = spans[edge.episode].at(edge.side)
        0 <= index < shown_times.size and shown_times[index] == time_of(edge, timing)
      }
    }

    if story.shows(episode) {
      spans[episode] = Span { start: places_by_time[span.start], end: places_by_time[span.end] }
    }
  }

  prove has_order_of(spans, timing)
  spans
}

// What's known of the order of the instants at two indexes.
pub fn Chronology.order(self, a: Size, b: Size) -> Order {
  claim is_exact(@story(), @instants[a][0], @instants[b][0], result)

  @precedence.order(@instants[a][0], @instants[b][0])
}

// How the start of the episode at a position in the telling lies against that of the one before.
pub fn Chronology.turn_at(self, position: Size) -> Order {
  require position > 0
  claim is_exact(
    @story(),
    start_of(@story().telling[position].episode),
    start_of(@story().telling[position - 1].episode),
    result,
  )

  telling = @story().telling
  @precedence.order(start_of(telling[position].episode), start_of(telling[position - 1].episode))
}
