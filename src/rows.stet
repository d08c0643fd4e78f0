// Packs the episodes into rows. A row reads as a sequence, so two episodes share one only if the
// statements put one after the other, and not just because their bars would fit.
import graph
import ./chronology { Chronology }
import ./relations { Span }
import ./story { Edge, Episode, Story, end_of, start_of, time_of }

// Whether `first` is over by the time that `second` starts, however the story happened.
pub spec fn always_precedes(story: Story, first: Episode, second: Episode) -> Bool {
  every spans: List<Span> {
    if story.allows(spans) {
      time_of(end_of(first), spans) <= time_of(start_of(second), spans)
    }
  }
}

spec fn is_sequence(story: Story, row: [Episode]) -> Bool {
  every j in 0..row.size {
    every i in 0..j { always_precedes(story, row[i], row[j]) }
  }
}

// Just the episodes that are shown have a row, and any two in one row are certainly in that order.
pub spec fn is_packing(story: Story, rows: [List<Episode>]) -> Bool {
  (every row in rows { is_sequence(story, row) }) and every episode in 0..story.names.size {
    story.shows(episode) == any row in rows { row.has(episode) }
  }
}

// Returns as few rows as that allows, each with its episodes from left to right.
pub fn pack(chronology: Chronology) -> List<List<Episode>> {
  claim is_packing(chronology.story(), result)

  story = chronology.story()
  spans = chronology.spans
  episodes = story.shown_episodes()
  by_start = episodes.sorted_by(episode => spans[episode].start)

  // Each ending that's paired with the next beginning in its row saves a row, so the largest
  // matching gives the fewest rows (Dilworth's theorem).
  var pairs = List<(Int, Int)>()
  for first in by_start {
    for second in by_start {
      if is_over_by(chronology, first, second) {
        pairs.push((end_of(first).index(), start_of(second).index()))
      }
    }
  }

  network = graph.Network.undirected(story.edge_count(), pairs)
    else panic("a network has room for the pairs")
  partners = network.maximum_matching()

  var rows = List<List<Episode>>()
  for leftmost in by_start {
    invariant every row in rows { is_sequence(story, row) }

    if partners[start_of(leftmost).index()] is none {
      rows.push(row_from(chronology, leftmost, partners))
    }
  }

  // Links come down from the reader's line, so long bars go underneath, where they hide none.
  rows.sort_by(row => {
    lengths = row.map(episode => spans[episode].end - spans[episode].start)
    lengths.max() else panic("a row has an episode")
  })

  if rows.flat_map(row => row).sorted() != episodes {
    panic("a matching puts each episode in one row")
  }

  prove every episode: Episode {
    rows.flat_map(row => row).has(episode) == episodes.has(episode)
  }

  prove every episode: Episode {
    episodes.has(episode) == any row in rows { row.has(episode) }
  }

  rows
}

fn is_over_by(chronology: Chronology, first: Episode, second: Episode) -> Bool {
  claim if result { always_precedes(chronology.story(), first, second) }

  chronology.precedence.order(end_of(first), start_of(second)) is :earlier | :same | :no_later
}

// The library doesn't claim that a matching keeps to the pairs it was given, so each is checked.
fn row_from(chronology: Chronology, leftmost: Episode, partners: [u32?]) -> List<Episode> {
  claim is_sequence(chronology.story(), result)

  var row: List<Episode> = [leftmost]
  while partners[end_of(row[row.size - 1]).index()] is some(partner) {
    next = Edge.at_index(partner).episode
    if not is_over_by(chronology, row[row.size - 1], next) {
      panic("a matching keeps to the pairs")
    }

    row.push(next)
  }

  row
}
