// A story as its writer gave it, and its statements broken down into links between edges.
import ./relations { Comparison, Relation, Side, Span }

// An index into a story's names.
pub type Episode = Size

// One place on the page where the reader meets an episode.
pub data Stop { episode: Episode, note: Text = "" }

// Where a statement was given. Each kind is numbered from 1.
pub type Source = line(Int) | supposition(Int) | question(Int)

pub fn Source.label(self) -> Text {
  match self {
    :line(number) => "line {number}"
    :supposition(number) => "supposition {number}"
    :question(number) => "question {number}"
  }
}

pub data Statement {
  subject: Episode,
  relation: Relation,
  object: Episode,
  source: Source,
  text: Text,  // as it's quoted, with any evidence
}

pub fn Statement.citation(self) -> Text { "{@source.label()}: {@text}" }

// One way in which a trial reading differs from the story as written.
pub type Change = set_aside(Statement) | supposed(Statement)

pub data Story {
  title: Text?,
  names: List<Text>,
  telling: List<Stop>,
  statements: List<Statement>,
  changes: List<Change> = [],  // Only a trial reading has any, and `statements` reflects them.
  // These get no edges or bars, but what's said of them still counts.
  hidden: Set<Episode> = Set(),
}

pub fn Story.shows(self, episode: Episode) -> Bool {
  episode < @names.size and not @hidden.has(episode)
}

pub fn Story.episodes(self) -> List<Episode> { List.filled_by(@names.size, episode => episode) }

pub fn Story.shown_episodes(self) -> List<Episode> {
  claim every episode: Episode { result.has(episode) == @shows(episode) }

  @episodes().filter(episode => @shows(episode))
}

// In the order that they were first listed.
pub fn Story.hidden_names(self) -> List<Text> {
  // Every episode is either shown or named here.
  claim every episode, name in @names { @shows(episode) or result.has(name) }
  claim every name in result {
    any episode in 0..@names.size { @names[episode] == name and not @shows(episode) }
  }

  @episodes().filter(episode => not @shows(episode)).map(episode => copy @names[episode])
}

// The beginning or the ending of an episode.
pub data Edge { episode: Episode, side: Side }

// Says that `from` is before `to`, or if it isn't strict, that it's no later.
pub data Link { from: Edge, to: Edge, is_strict: Bool }

pub fn start_of(episode: Episode) -> Edge { Edge { episode, side: :start } }
pub fn end_of(episode: Episode) -> Edge { Edge { episode, side: :end } }

// A story's edges are numbered from 0, for use in lists, sets and graphs.
pub fn Edge.index(self) -> Size {
  2 * @episode + if @side is :start { 0 } else { 1 }
}

pub fn Edge.at_index(index: Size) -> Edge {
  if index % 2 == 0 { start_of(index / 2) } else { end_of(index / 2) }
}

pub fn Story.edge_count(self) -> Size { 2 * @names.size }

pub fn Story.describe(self, edge: Edge) -> Text { "{@names[edge.episode]} {edge.side.verb}" }

// Where an episode comes in the telling.
pub fn Story.positions_of(self, episode: Episode) -> List<Size> {
  var positions = List<Size>()
  for position, stop in @telling {
    if stop.episode == episode { positions.push(position) }
  }

  positions
}

pub fn Statement.holds(self, spans: [Span]) -> Bool {
  @subject < spans.size
    and @object < spans.size
    and @relation.holds(spans[@subject], spans[@object])
}

// Whether these spans, one for each episode, are a way that the story could have happened.
pub fn Story.allows(self, spans: [Span]) -> Bool {
  spans.size == @names.size
    and spans.all(span => span.start < span.end)
    and @statements.all(statement => statement.holds(spans))
}

pub fn Statement.names(self, episode: Episode) -> Bool { episode == @subject or episode == @object }

pub spec fn time_of(edge: Edge, spans: [Span]) -> Int {
  if edge.episode < spans.size { spans[edge.episode].at(edge.side) } else { 0 }
}

// Whether each two edges of the shown spans are in the same order as they are in a whole timing.
pub spec fn has_order_of(shown: Map<Episode, Span>, spans: [Span]) -> Bool {
  every a: Edge, b: Edge {
    if shown.has(a.episode) and shown.has(b.episode) {
      (shown[a.episode].at(a.side) < shown[b.episode].at(b.side))
        == (time_of(a, spans) < time_of(b, spans))
    }
  }
}

// Whether there's a span for just the episodes that are shown, in an order that they have in some
// way that the whole story could have happened.
pub spec fn Story.can_show(self, shown: Map<Episode, Span>) -> Bool {
  (every episode: Episode { shown.has(episode) == @shows(episode) })
    and any spans: List<Span> { @allows(spans) and has_order_of(shown, spans) }
}

// Whether the statement is true of these spans, if both of its episodes have one.
pub spec fn Statement.holds_of(self, shown: Map<Episode, Span>) -> Bool {
  if shown.has(@subject) and shown.has(@object) { @relation.holds(shown[@subject], shown[@object]) }
}

// A relation only compares edges, so it's true of any spans that are in the same order.
pub proof fn Story.shown_spans_fit(self, shown: Map<Episode, Span>) {
  require @can_show(shown)
  claim every said in @statements { said.holds_of(shown) }

  prove every spans: List<Span>, said: Statement {
    if has_order_of(shown, spans) and said.holds(spans) { said.holds_of(shown) }
  } by {
    prove every left: Side, right: Side {
      if shown.has(said.subject) and shown.has(said.object) {
        (a, b) =
          (Edge { episode: said.subject, side: left }, Edge { episode: said.object, side: right })
        (shown[said.subject].at(left) < shown[said.object].at(right))
            == (time_of(a, spans) < time_of(b, spans))
          and (shown[said.subject].at(left) > shown[said.object].at(right))
            == (time_of(a, spans) > time_of(b, spans))
      }
    }
  }
}

pub spec fn keeps(spans: [Span], link: Link) -> Bool {
  if link.is_strict {
    time_of(link.from, spans) < time_of(link.to, spans)
  } else {
    time_of(link.from, spans) <= time_of(link.to, spans)
  }
}

// This is `keeps`, for the checks that run.
pub fn Link.is_kept(self, spans: [Span]) -> Bool {
  claim result == keeps(spans, self)

  (from, to) = (spans[@from.episode].at(@from.side), spans[@to.episode].at(@to.side))
  if @is_strict { from < to } else { from <= to }
}

// The link that's kept just if this one isn't.
pub fn Link.denied(self) -> Link { Link { from: @to, to: @from, is_strict: not @is_strict } }

fn earlier(from: Edge, to: Edge) -> Link { Link { from, to, is_strict: true } }
fn no_later(from: Edge, to: Edge) -> Link { Link { from, to, is_strict: false } }

// Every episode starts before it ends, without anyone saying so.
pub fn duration_link(episode: Episode) -> Link { earlier(start_of(episode), end_of(episode)) }

fn compare(a: Edge, comparison: Comparison, b: Edge) -> List<Link> {
  match comparison {
    :earlier => [earlier(a, b)]
    :no_later => [no_later(a, b)]
    :same => [no_later(a, b), no_later(b, a)]
    :no_earlier => [no_later(b, a)]
    :later => [earlier(b, a)]
  }
}

spec fn Statement.is_about(self, edge: Edge) -> Bool {
  edge.episode == @subject or edge.episode == @object
}

pub fn Statement.links(self) -> List<Link> {
  // The links say all that the statement does, and nothing more.
  claim every spans: List<Span> {
    if @subject < spans.size and @object < spans.size {
      @holds(spans) == every link in result { keeps(spans, link) }
    }
  }

  claim every link in result { @is_about(link.from) and @is_about(link.to) }

  (a_start, a_end) = (start_of(@subject), end_of(@subject))
  (b_start, b_end) = (start_of(@object), end_of(@object))
  match @relation {
    :before => [earlier(a_end, b_start)]
    :after => [earlier(b_end, a_start)]
    :meets => compare(a_end, :same, b_start)
    :during => [earlier(b_start, a_start), earlier(a_end, b_end)]
    :contains => [earlier(a_start, b_start), earlier(b_end, a_end)]
    :within => [no_later(b_start, a_start), no_later(a_end, b_end)]
    :overlaps => [earlier(a_start, b_end), earlier(b_start, a_end)]
    :coincides => compare(a_start, :same, b_start) + compare(a_end, :same, b_end)
    :edge_during(side) => {
      edge = Edge { episode: @subject, side }
      [earlier(b_start, edge), earlier(edge, b_end)]
    }
    :edges(left, comparison, right) => compare(
      Edge { episode: @subject, side: left },
      comparison,
      Edge { episode: @object, side: right },
    )
  }
}

pub spec fn Story.names_its_episodes(self) -> Bool {
  every statement in @statements {
    statement.subject < @names.size and statement.object < @names.size
  }
}

// Whether a timing fits the story just if it keeps these links.
pub spec fn Story.amounts_to(self, links: [Link]) -> Bool {
  if @names_its_episodes() {
    (every link in links {
      link.from.episode < @names.size and link.to.episode < @names.size
    })
      and every spans: List<Span> {
        if spans.size == @names.size {
          @allows(spans) == every link in links { keeps(spans, link) }
        }
      }
  }
}

pub fn Story.links(self) -> List<Link> {
  claim @amounts_to(result)
  claim every spans: List<Span> {
    if @allows(spans) {
      every link in result { keeps(spans, link) }
    }
  }

  var links = List.filled_by(@names.size, episode => duration_link(episode))
  for statement in @statements { links.append(statement.links()) }

  links
}
