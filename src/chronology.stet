// Puts a story's beginnings and endings in one order that fits all of its statements.
import ./circles { Circle }
import ./precedence { Order, Precedence, has_timing, is_exact, is_small_timing }
import ./relations { Span }
import ./story { Edge, Story, end_of, start_of, time_of }

// Edges that certainly happen together. Edges that only might are in different instants.
pub type Instant = List<Edge> where it.size > 0

pub type Chronology {
  pub readonly precedence: Precedence,
  pub readonly instants: List<Instant>,
  pub readonly spans: List<Span>,  // For each episode, the indexes of its two instants.
}
  claim @precedence.story.allows(@spans) and has_timing(@precedence.story)
  claim every instant in @instants { always_coincide(@precedence.story, instant) }

spec fn always_coincide(story: Story, edges: [Edge]) -> Bool {
  every spans: List<Span> {
    if story.allows(spans) {
      every edge in edges { time_of(edge, spans) == time_of(edges[0], spans) }
    }
  }
}

pub type Verdict = possible(Chronology) | impossible(List<Circle>)

pub spec fn Verdict.is_about(self, story: Story) -> Bool {
  match self {
    :possible(chronology) => chronology.precedence.story == story
    :impossible(found) => found.size > 0 and every circle in found {
      circles.is_impossible(story, circle.steps) and circles.has_no_bystander(story, circle)
    }
  }
}

pub fn judge(story: Story) -> Verdict {
  claim result.is_about(story)

  conflicts = circles.find(story)
  if not conflicts.is_empty() { return :impossible(conflicts) }

  precedence = Precedence.of(story)
  instants = ordered_instants(precedence)
  spans = spans_in(instants, story)
  if not story.allows(spans) { panic("without a circle, the order fits every statement") }
  prove is_small_timing(story, spans)
  :possible(Chronology { precedence, instants, spans })
}

fn ordered_instants(precedence: Precedence) -> List<Instant> {
  claim every instant in result { always_coincide(precedence.story, instant) }

  edges = List.filled_by(precedence.story.edge_count(), index => Edge.at_index(index))
  var groups = List<(Int, Instant)>()
  for edge in edges {
    invariant every group in groups { always_coincide(precedence.story, group.1) }

    together = edges.filter(other => precedence.order(edge, other) is :same)
    if together[0] == edge { groups.push((lateness(precedence, edges, edge), together)) }
  }

  // In a tie, starts go first, so that unrelated episodes are drawn side by side and not in a line.
  groups.sort_by(((score, instant)) => (score, instant[0].side is :end))
  groups.map(((_, instant)) => instant)
}

// Counts the edges that are known to be behind this one, less those ahead. That rises along every
// link between instants, and puts an uncertain edge in the middle of the places it could be.
fn lateness(precedence: Precedence, edges: [Edge], edge: Edge) -> Int {
  edges.sum(other => match precedence.order(edge, other) {
    :later | :no_earlier => 1
    :earlier | :no_later => -1
    :same | :unknown => 0
  })
}

fn spans_in(instants: [Instant], story: Story) -> List<Span> {
  var places = List.filled(story.edge_count(), 0)
  for place, instant in instants {
    for edge in instant { places[edge.index()] = place }
  }

  List.filled_by(story.names.size, episode => Span {
    start: places[start_of(episode).index()],
    end: places[end_of(episode).index()],
  })
}

// What's known of the order of the instants at two indexes.
pub fn Chronology.order(self, a: Size, b: Size) -> Order {
  claim is_exact(@precedence.story, @instants[a][0], @instants[b][0], result)

  @precedence.order(@instants[a][0], @instants[b][0])
}

// How the start of the episode at a position in the telling lies against that of the one before.
pub fn Chronology.turn_at(self, position: Size) -> Order {
  require position > 0
  claim is_exact(
    @precedence.story,
    start_of(@precedence.story.telling[position].episode),
    start_of(@precedence.story.telling[position - 1].episode),
    result,
  )

  telling = @precedence.story.telling
  @precedence.order(start_of(telling[position].episode), start_of(telling[position - 1].episode))
}
