// A slow way to answer questions about stories that are too large to try every timing. It learns
// what a statement says from `Relation.holds` alone, and shares no links or searches with the code.
import ./model { Saying }
import ./relations { Comparison, Side, Span }
import ./story { Edge, Episode, Statement, Stop, Story, end_of, start_of }

// What's known of one edge against another, from the weakest to the strongest.
type Bound = free | no_later | earlier

pub type Deduction { bounds: List<List<Bound>> }

pub fn edges_of(episode_count: Size) -> List<Edge> {
  var edges = List<Edge>()
  for episode in 0..episode_count {
    for side in Side.all { edges.push(Edge { episode, side }) }
  }

  edges
}

fn slot(edge: Edge) -> Int { 2 * edge.episode + Int(edge.side) }

pub fn deduce(episode_count: Size, statements: [Statement]) -> Deduction {
  count = 2 * episode_count
  var known = Deduction { bounds: List.filled(count, List.filled(count, Bound.free)) }
  for a in 0..count { known.tighten(a, a, :no_later) }
  for start in 0..count by 2 { known.tighten(start, start + 1, :earlier) }
  for statement in statements { known.learn(statement) }

  // This is the Floyd-Warshall algorithm.
  for via in 0..count {
    for a in 0..count {
      for b in 0..count {
        (first, second) = (known.bounds[a][via], known.bounds[via][b])
        if first is not :free and second is not :free {
          known.tighten(a, b, first)
          known.tighten(a, b, second)
        }
      }
    }
  }

  known
}

fn Deduction.tighten(edit self, a: Int, b: Int, bound: Bound) {
  if Int(bound) > Int(@bounds[a][b]) { @bounds[a][b] = bound }
}

// Tries the statement on every way that its two episodes could lie, and keeps what they all share.
fn Deduction.learn(edit self, statement: Statement) {
  var spans = List<Span>()
  for start in 0..4 {
    for end in start + 1..4 { spans.push(Span { start, end }) }
  }

  placings = spans.flat_map(a => spans.map(b => (a, b))).filter(((a, b)) => {
    statement.relation.holds(a, b) and (statement.subject != statement.object or a == b)
  })

  for left in Side.all {
    for right in Side.all {
      a = slot(Edge { episode: statement.subject, side: left })
      b = slot(Edge { episode: statement.object, side: right })
      leads = placings.map(((subject, object)) => object.at(right) - subject.at(left))
      if leads.all(lead => lead >= 0) { @tighten(a, b, :no_later) }
      if leads.all(lead => lead > 0) { @tighten(a, b, :earlier) }
      if leads.all(lead => lead <= 0) { @tighten(b, a, :no_later) }
      if leads.all(lead => lead < 0) { @tighten(b, a, :earlier) }
    }
  }
}

pub fn Deduction.is_possible(self) -> Bool {
  every a in 0..@bounds.size { @bounds[a][a] is not :earlier }
}

// Whether `a` can be before `b`, at the same time, and after it, in a possible story.
pub fn Deduction.orders(self, a: Edge, b: Edge) -> (Bool, Bool, Bool) {
  (forward, back) = (@bounds[slot(a)][slot(b)], @bounds[slot(b)][slot(a)])
  (back is :free, forward is not :earlier and back is not :earlier, forward is :free)
}

pub fn Deduction.is_settled(self, a: Edge, b: Edge) -> Bool {
  (before, tied, after) = @orders(a, b)
  [before, tied, after].count(is_allowed => is_allowed) == 1
}

pub fn Deduction.must_coincide(self, a: Edge, b: Edge) -> Bool {
  @orders(a, b) == (false, true, false)
}

pub fn Deduction.is_no_later(self, a: Edge, b: Edge) -> Bool { not @orders(a, b).2 }

// Whether the question has this answer however these statements, which are possible, are timed.
pub fn forces(
  episode_count: Size,
  statements: [Statement],
  question: Statement,
  is_true: Bool,
) -> Bool {
  with_it = deduce(episode_count, statements + [question])

  // What's certainly true already adds nothing to what's known.
  if is_true {
    with_it.bounds == deduce(episode_count, statements).bounds
  } else {
    not with_it.is_possible()
  }
}

// The size of the largest group of these episodes in which no two could share a row.
pub fn Deduction.largest_crowd(self, episodes: [Episode]) -> Int {
  first = episodes.first() else return 0
  rivals = episodes[1..].filter(other => {
    not @is_no_later(end_of(first), start_of(other))
      and not @is_no_later(end_of(other), start_of(first))
  })

  max(1 + @largest_crowd(rivals), @largest_crowd(episodes[1..]))
}

// A possible story as though its hidden episodes weren't there. It has no stop or name for them,
// and states outright all that follows about the rest.
pub fn shown_part(story: Story) -> Story {
  known = deduce(story.names.size, story.statements)
  kept = story.episodes().filter(episode => not story.hidden.has(episode))
  var statements = List<Statement>()
  for a in edges_of(kept.size) {
    for b in edges_of(kept.size) {
      (_, may_tie, may_follow) =
        known.orders(Edge { ..a, episode: kept[a.episode] }, Edge { ..b, episode: kept[b.episode] })
      if may_follow { continue }

      comparison: Comparison = if may_tie { :no_later } else { :earlier }
      statements.push(Statement {
        subject: a.episode,
        relation: :edges(a.side, comparison, b.side),
        object: b.episode,
        source: :line(statements.size + 1),
        text: "",
      })
    }
  }

  Story {
    title: story.title,
    names: kept.map(episode => copy story.names[episode]),
    telling: story.telling.filter_map(stop => Stop {
      ..stop,
      episode: try kept.find(stop.episode),
    }),
    statements,
  }
}

test "deduction finds the same stories possible as trying every timing" (sayings: List<Saying>) {
  statements = model.story_of(sayings).statements
  for count in 0..=min(statements.size, 8) {
    expect deduce(4, statements[..count]).is_possible() == model.is_possible(statements[..count])
  }
}

test "deduction allows the same orders as trying every timing" (seed: u16, sayings: List<Saying>) {
  statements = model.possible_story(seed, sayings).statements
  allowed = model.timings_for(statements)
  known = deduce(4, statements)
  expect known.is_possible()
  for a in edges_of(4) {
    for b in edges_of(4) {
      expect known.orders(a, b) == model.orders_seen(allowed, a, b)
    }
  }
}

test "deduction forces the same answers as trying every timing" (
  seed: u16,
  sayings: List<Saying>,
  asked: List<Saying>,
) {
  statements = model.possible_story(seed, sayings).statements
  allowed = model.timings_for(statements)
  for question in model.story_of(asked.first_items(8)).statements {
    for is_true in [true, false] {
      expect forces(4, statements, question, is_true)
        == allowed.all(spans => question.holds(spans) == is_true)
    }
  }
}
