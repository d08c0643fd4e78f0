// Small generated stories, and a slow way to answer questions about them: try every timing.
import ./relations { Relation, Span }
import ./story { Edge, Statement, Stop, Story }

const episode_count = 4

pub type SmallEpisode = Int where 0 <= it < episode_count
pub data Saying { subject: SmallEpisode, relation: Relation, object: SmallEpisode }

// Every order that the edges of four episodes can be in, ties included.
const timings: List<List<Span>> = all_timings()

expect timings.size == 23_917  // This is sequence A055203 in the OEIS.

fn all_timings() -> List<List<Span>> {
  var found: List<List<Span>> = [[]]
  for placed in 0..episode_count {
    var longer = Set<List<Span>>()
    for spans in found {
      // Tripling leaves room for both of the new edges between any two old ones.
      spread = spans.map(span => Span { start: 3 * span.start, end: 3 * span.end })
      for start in -2..6 * placed {
        for end in start + 1..6 * placed { longer.add(ranked(spread + [Span { start, end }])) }
      }
    }

    found = longer.keys()
  }

  found
}

fn ranked(spans: [Span]) -> List<Span> {
  var times = (spans.map(span => span.start) + spans.map(span => span.end)).sorted()
  times.dedup()
  spans.map(span => Span {
    start: times.count(time => time < span.start),
    end: times.count(time => time < span.end),
  })
}

pub fn timings_for(statements: [Statement]) -> List<List<Span>> {
  timings.filter(spans => statements.all(statement => statement.holds(spans)))
}

pub fn is_possible(statements: [Statement]) -> Bool {
  timings.any(spans => statements.all(statement => statement.holds(spans)))
}

pub fn story_of(sayings: [Saying]) -> Story {
  Story {
    title: none,
    names: ["a", "b", "c", "d"],
    telling: List.filled_by(episode_count, episode => Stop { episode }),
    statements: List.filled_by(sayings.size, index => {
      Saying { subject, relation, object } = sayings[index]
      Statement { subject, relation, object, source: :line(index + 1), text: "saying {index + 1}" }
    }),
  }
}

// Most long lists of sayings conflict. This points each one at a pair of episodes that it's true
// of, in a timing that the seed picks.
pub fn possible_story(seed: u16, sayings: [Saying]) -> Story {
  spans = timings[Int(seed) * 7919 % timings.size]
  story_of(sayings.filter_map(saying => {
    for shift in 0..episode_count * episode_count {
      subject = (saying.subject + shift / episode_count) % episode_count
      object = (saying.object + shift) % episode_count
      if subject != object and saying.relation.holds(spans[subject], spans[object]) {
        return Saying { subject, relation: saying.relation, object }
      }
    }

    none
  }))
}

// Whether `a` is ever before `b`, at the same time, and after it, in these timings.
pub fn orders_seen(allowed: [List<Span>], a: Edge, b: Edge) -> (Bool, Bool, Bool) {
  (
    allowed.any(spans => spans[a.episode].at(a.side) < spans[b.episode].at(b.side)),
    allowed.any(spans => spans[a.episode].at(a.side) == spans[b.episode].at(b.side)),
    allowed.any(spans => spans[a.episode].at(a.side) > spans[b.episode].at(b.side)),
  )
}
