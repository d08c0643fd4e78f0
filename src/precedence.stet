// What a story's statements settle about the order of each two edges, and what they leave open.
part proofs/precedence

import bitset { BitSet }
import ./relations { Span }
import ./story { Edge, Link, Story, end_of, keeps, start_of, time_of }

// The last three each leave more than one order open.
pub table Order | is_settled: Bool {
  earlier       | true
  same          | true
  later         | true
  no_later      | false
  no_earlier    | false
  unknown       | false
}

pub spec fn is_true_of(order: Order, a: Int, b: Int) -> Bool {
  match order {
    :earlier => a < b
    :same => a == b
    :later => a > b
    :no_later => a <= b
    :no_earlier => a >= b
    :unknown => true
  }
}

spec fn can_be_before(story: Story, a: Edge, b: Edge) -> Bool {
  any spans: List<Span> {
    story.allows(spans) and time_of(a, spans) < time_of(b, spans)
  }
}

spec fn can_coincide(story: Story, a: Edge, b: Edge) -> Bool {
  any spans: List<Span> {
    story.allows(spans) and time_of(a, spans) == time_of(b, spans)
  }
}

// Whether the order allows `a` before `b`, with it or after it just if some timing that fits does.
pub spec fn is_exact(story: Story, a: Edge, b: Edge, order: Order) -> Bool {
  is_true_of(order, 0, 1) == can_be_before(story, a, b)
    and is_true_of(order, 0, 0) == can_coincide(story, a, b)
    and is_true_of(order, 1, 0) == can_be_before(story, b, a)
}

// Any index into a list is below this, and it leaves the proofs room to move a time later.
const max_time = 1 << 56

pub spec fn is_small_timing(story: Story, spans: [Span]) -> Bool {
  story.allows(spans) and every span in spans { 0 <= span.start and span.end <= max_time }
}

pub spec fn has_timing(story: Story) -> Bool {
  any spans: List<Span> { is_small_timing(story, spans) }
}

// The indexes of the edges that can't be before some edge, and of those that must be after it.
type Followers { no_earlier: BitSet, later: BitSet }

// `links` is kept only so that the claims can say that every one of them was followed.
pub type Precedence { pub readonly story: Story, links: List<Link>, followers: List<Followers> }
  claim @story.amounts_to(@links) and @followers.size == 2 * @story.names.size
  claim every index, followers in @followers {
    followers.rank(Edge.at_index(index)) > 0 and followers.is_closed(@links)
  }
  claim every index, followers in @followers { follow(@story, Edge.at_index(index), followers) }

pub fn Precedence.of(take story: Story) -> Precedence {
  claim result.story == old story

  links = story.links()
  var outgoing = List.filled(story.edge_count(), List<Link>())
  for done, link in links {
    invariant every i in 0..done {
      index_of(links[i].from) < outgoing.size and outgoing[index_of(links[i].from)].has(links[i])
    }

    outgoing[link.from.index()].push(link)
  }

  var followers = List<Followers>()
  for index in 0..story.edge_count() {
    invariant followers.size == index

    followers.push(followers_of(story, outgoing, Edge.at_index(index)))
  }

  Precedence { story, links, followers }
}

pub fn Precedence.order(self, a: Edge, b: Edge) -> Order {
  // The answer is true of every way that the story could have happened.
  claim every spans: List<Span> {
    if @story.allows(spans) { is_true_of(result, time_of(a, spans), time_of(b, spans)) }
  }

  // If the story could have happened, whatever the answer leaves open could have too.
  claim if has_timing(@story) { is_exact(@story, a, b, result) } by {
    @open_orders_happen(a, b)
    @open_orders_happen(b, a)
  }

  after_a = @followers[a.index()]
  after_b = @followers[b.index()]
  if after_a.later.has(b.index()) { return :earlier }
  if after_b.later.has(a.index()) { return :later }
  match (after_a.no_earlier.has(b.index()), after_b.no_earlier.has(a.index())) {
    (true, true) => :same
    (true, false) => :no_later
    (false, true) => :no_earlier
    (false, false) => :unknown
  }
}

// Whether an edge keeps its order with every edge that's shown, however the story happened.
pub spec fn never_moves(story: Story, edge: Edge) -> Bool {
  every one: List<Span>, another: List<Span>, other: Edge {
    if story.allows(one) and story.allows(another) and story.shows(other.episode) {
      (time_of(edge, one) - time_of(other, one)).sign()
        == (time_of(edge, another) - time_of(other, another)).sign()
    }
  }
}

// An edge is sharp if its order with every shown edge is settled, and otherwise it's soft.
pub fn Precedence.is_sharp(self, edge: Edge) -> Bool {
  claim if result { never_moves(@story, edge) }
  claim if has_timing(@story) and never_moves(@story, edge) { result }

  every episode in 0..@story.names.size {
    (@order(edge, start_of(episode)).is_settled and @order(edge, end_of(episode)).is_settled)
      or not @story.shows(episode)
  }
}

spec fn implies(story: Story, link: Link) -> Bool {
  every spans: List<Span> {
    if story.allows(spans) { keeps(spans, link) }
  }
}

spec fn follow(story: Story, from: Edge, followers: Followers) -> Bool {
  every index: Size {
    (if followers.no_earlier.has(index) {
      implies(story, Link { from, to: Edge.at_index(index), is_strict: false })
    })
      and (if followers.later.has(index) {
        implies(story, Link { from, to: Edge.at_index(index), is_strict: true })
      })
  }
}

// Follows every chain of links from `origin`. A chain is strict if any of its links is, so an edge
// may be visited twice: once as no earlier, and once as later.
fn followers_of(story: Story, outgoing: [List<Link>], origin: Edge) -> Followers {
  proved require every index, links in outgoing {
    every link in links { link.from == Edge.at_index(index) and implies(story, link) }
  }

  claim follow(story, origin, result)
  claim result.rank(origin) > 0 and every links in outgoing { result.is_closed(links) }

  var found = Followers { no_earlier: BitSet.new(), later: BitSet.new() }
  var chains: List<Link> = [Link { from: origin, to: origin, is_strict: false }]
  while chains.pop() is some(chain) {
    invariant every pending in chains { pending.from == origin and implies(story, pending) }
    invariant is_due(found, chains, origin, 1)
    invariant every links in outgoing {
      every link in links {
        is_due(found, chains, link.to, handed_on(found.rank(link.from), link))
      }
    }

    index = chain.to.index()
    is_new = found.no_earlier.add(index)
    is_newly_later = chain.is_strict and found.later.add(index)
    if not (is_new or is_newly_later) { continue }

    spec waiting = chains
    for done, link in outgoing[index] {
      invariant chains.size == waiting.size + done
      invariant every i in 0..waiting.size { chains[i] == waiting[i] }
      invariant every i in 0..done {
        chains[waiting.size + i] == Link {
          from: origin,
          to: outgoing[index][i].to,
          is_strict: chain.is_strict or outgoing[index][i].is_strict,
        }
      }

      chains.push(Link { from: origin, to: link.to, is_strict: chain.is_strict or link.is_strict })
    }
  }

  found
}
