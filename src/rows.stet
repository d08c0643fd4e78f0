// Packs the episodes into rows. A row reads as a sequence, so two episodes share one only if the
// statements put one after the other, and not just because their bars would fit.
import graph
import ./chronology { Chronology }
import ./relations { Span }
import ./story { Edge, Episode, end_of, start_of, time_of }

// Returns as few rows as that allows, each with its episodes from left to right.
pub fn pack(chronology: Chronology) -> List<List<Episode>> {
  spans = chronology.spans
  episodes: List<Episode> = List.filled_by(spans.size, episode => episode)
  by_start = episodes.sorted_by(episode => spans[episode].start)

  // Each ending that's paired with the next beginning in its row saves a row, so the largest
  // matching gives the fewest rows (Dilworth's theorem).
  var pairs = List<(Int, Int)>()
  for first in by_start {
    for second in by_start {
      if is_over_by(chronology, first, second) {
        pairs.push((end_of(first).index(), start_of(second).index()))
      }
    }
  }

  network = graph.Network.undirected(chronology.precedence.story.edge_count(), pairs)
    else panic("a network has room for the pairs")
  partners = network.maximum_matching()

  var rows = List<List<Episode>>()
  for leftmost in by_start {
    if partners[start_of(leftmost).index()] is none { rows.push(row_from(leftmost, partners)) }
  }

  // Links come down from the reader's line, so long bars go underneath, where they hide none.
  rows.sort_by(row => row.map(episode => spans[episode].end - spans[episode].start).max() else 0)
  rows
}

fn is_over_by(chronology: Chronology, first: Episode, second: Episode) -> Bool {
  claim every spans: List<Span> {
    if result and chronology.precedence.story.allows(spans) {
      time_of(end_of(first), spans) <= time_of(start_of(second), spans)
    }
  }

  chronology.precedence.order(end_of(first), start_of(second)) is :earlier | :same | :no_later
}

fn row_from(leftmost: Episode, partners: [u32?]) -> List<Episode> {
  var row: List<Episode> = [leftmost]
  while partners[end_of(row[row.size - 1]).index()] is some(next) {
    row.push(Edge.at_index(next).episode)
  }

  row
}
