import ./model { Saying }
import ./samples { chronology_of, story_from }

fn places_in(lines: Str) -> List<(Int, Int)> {
  chronology_of(story_from(lines)).spans.map(span => (span.start, span.end))
}

test "the order comes from the statements, and not from the telling" {
  expect places_in("- a; - b; - c; b before a; c during b") == [(4, 5), (0, 3), (1, 2)]
  expect places_in("- a; - b; a starts when b ends") == [(1, 2), (0, 1)]
}

test "unrelated episodes lie side by side" { expect places_in("- a; - b") == [(0, 2), (1, 3)] }

test "edges that only might coincide are kept apart" {
  expect places_in("- a; - b; a within b") == [(1, 2), (0, 3)]
}

test "a story gets a chronology just if some timing fits it" (sayings: List<Saying>) {
  story = model.story_of(sayings.filter(saying => saying.subject != saying.object))
  expect (judge(story) is :possible(_)) == model.is_possible(story.statements)
}

test "edges share an instant, or are firm, just if they always are" (
  seed: u16,
  sayings: List<Saying>,
) {
  story = model.possible_story(seed, sayings)
  allowed = model.timings_for(story.statements)
  chronology = chronology_of(story)
  edges = chronology.instants.flat_map(instant => instant)
  expect edges.size == 8 and Set.of(edges).size == 8
  for instant in chronology.instants {
    for edge in instant {
      var is_firm = true
      for other in edges {
        (before, tied, after) = model.orders_seen(allowed, edge, other)
        expect instant.has(other) == not (before or after)
        if [before, tied, after].count(seen => seen) > 1 { is_firm = false }
      }

      expect chronology.precedence.is_firm(edge) == is_firm
    }
  }
}
