// Why an order that's left open can really go each way. Start from one timing that fits, and delay
// an edge along with all that has to follow it. No link is broken, so the new timing fits too.
part of precedence

// `Edge.index`, with no limit on its size.
spec fn index_of(edge: Edge) -> Int {
  2 * edge.episode + if edge.side is :start { 0 } else { 1 }
}

// Is 2 for an edge that must be after the origin, 1 for one that can't be before it, or else 0.
spec fn Followers.rank(self, edge: Edge) -> Int {
  if @later.has(index_of(edge)) { 2 } else if @no_earlier.has(index_of(edge)) { 1 } else { 0 }
}

// The least rank that a link hands on from an edge of this rank.
spec fn handed_on(rank: Int, link: Link) -> Int {
  if rank > 0 and link.is_strict { 2 } else { rank }
}

// The search didn't stop short at any of these links.
spec fn Followers.is_closed(self, links: [Link]) -> Bool {
  every link in links { @rank(link.to) >= handed_on(@rank(link.from), link) }
}

// The search has given the edge this rank, or has a chain waiting that will.
spec fn is_due(found: Followers, chains: [Link], edge: Edge, rank: Int) -> Bool {
  found.rank(edge) >= rank
    or any chain in chains { chain.to == edge and handed_on(1, chain) >= rank }
}

// Edges of rank 1 meet at one moment after all the old times, and those of rank 2 come after that.
spec fn delayed_time(spans: [Span], a: Followers, b: Followers, edge: Edge) -> Int {
  claim 0 <= result <= 2 * max_time + 2

  time = time_of(edge, spans).clamp(0, max_time)
  match max(a.rank(edge), b.rank(edge)) {
    0 => time
    1 => max_time + 1
    else => max_time + 2 + time
  }
}

spec fn delayed(spans: [Span], a: Followers, b: Followers, count: Size) -> [Span] {
  claim result.size == count
  claim every edge: Edge {
    if edge.episode < count { time_of(edge, result) == delayed_time(spans, a, b, edge) }
  }

  if count == 0 { return [] }
  last = Span {
    start: delayed_time(spans, a, b, start_of(count - 1)),
    end: delayed_time(spans, a, b, end_of(count - 1)),
  }

  delayed(spans, a, b, count - 1) + [last]
}

proof fn delay_fits(story: Story, links: [Link], spans: [Span], a: Followers, b: Followers) {
  require is_small_timing(story, spans), story.amounts_to(links)
  require a.is_closed(links), b.is_closed(links)
  claim story.allows(delayed(spans, a, b, story.names.size))
}

proof fn Precedence.open_orders_happen(self, a: Edge, b: Edge) {
  require a.episode < @story.names.size, b.episode < @story.names.size
  require has_timing(@story)
  claim if @followers[index_of(a)].rank(b) == 0 { can_be_before(@story, b, a) }
  claim if @followers[index_of(a)].rank(b) < 2 and @followers[index_of(b)].rank(a) < 2 {
    can_coincide(@story, a, b)
  }

  after_a = @followers[index_of(a)]
  after_b = @followers[index_of(b)]
  prove every spans: List<Span> {
    if is_small_timing(@story, spans) {
      (if after_a.rank(b) == 0 { can_be_before(@story, b, a) })
        and (if after_a.rank(b) < 2 and after_b.rank(a) < 2 { can_coincide(@story, a, b) })
    }
  } by {
    prove Edge.at_index(index_of(a)) == a and Edge.at_index(index_of(b)) == b
    prove after_a.rank(a) == 1 and after_b.rank(b) == 1
    delay_fits(@story, @links, spans, after_a, after_a)
    delay_fits(@story, @links, spans, after_a, after_b)
    name_witness(@story, delayed(spans, after_a, after_a, @story.names.size), b, a)
    name_witness(@story, delayed(spans, after_a, after_b, @story.names.size), a, b)
  }
}

// Names the timing that `can_be_before` and `can_coincide` ask for.
proof fn name_witness(story: Story, spans: List<Span>, a: Edge, b: Edge) {
  require story.allows(spans)
  claim if time_of(a, spans) < time_of(b, spans) { can_be_before(story, a, b) }
  claim if time_of(a, spans) == time_of(b, spans) { can_coincide(story, a, b) }
}
