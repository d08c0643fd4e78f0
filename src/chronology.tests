import ./deduction
import ./model { Saying }
import ./samples { chronology_of, story_from }
import ./tales

fn places_in(lines: Str) -> List<(Int, Int)> {
  chronology_of(story_from(lines)).spans.map((_, span) => (span.start, span.end))
}

test "the order comes from the statements, and not from the telling" {
  expect places_in("- a; - b; - c; b before a; c during b") == [(4, 5), (0, 3), (1, 2)]
  expect places_in("- a; - b; a starts when b ends") == [(1, 2), (0, 1)]
}

test "unrelated episodes lie side by side" { expect places_in("- a; - b") == [(0, 2), (1, 3)] }

test "edges that only might coincide are kept apart" {
  expect places_in("- a; - b; a within b") == [(1, 2), (0, 3)]
}

test "a story gets a chronology just if some timing fits it" (sayings: List<Saying>) {
  story = model.story_of(sayings.filter(saying => saying.subject != saying.object))
  expect (judge(story) is :possible(_)) == model.is_possible(story.statements)
}

test "edges share an instant, or are sharp, just if they always are" (
  seed: u16,
  sayings: List<Saying>,
) {
  story = model.possible_story(seed, sayings)
  allowed = model.timings_for(story.statements)
  chronology = chronology_of(story)
  edges = chronology.instants.flat_map(instant => instant)
  expect edges.size == 8 and Set.of(edges).size == 8
  for instant in chronology.instants {
    for edge in instant {
      var is_sharp = true
      for other in edges {
        (before, tied, after) = model.orders_seen(allowed, edge, other)
        expect instant.has(other) == not (before or after)
        if [before, tied, after].count(seen => seen) > 1 { is_sharp = false }
      }

      expect chronology.precedence.is_sharp(edge) == is_sharp
    }
  }
}

test "hidden episodes that only each other put in order still fit" {
  story = story_from("- a; - b; - c; - d; d before c; c meets b")
  chronology = chronology_of(Story { ..story, hidden: Set.of([Episode(1), 2, 3]) })
  expect chronology.instants == [[start_of(0)], [end_of(0)]]
  expect chronology.spans == Map.of_pairs([(Episode(0), Span { start: 0, end: 1 })])
}

test "the shown edges are in the order that they'd have with no others there" (seed: u64) {
  story = tales.hiding(tales.possible(seed), seed)
  alone = deduction.shown_part(story)
  (found, wanted) = (chronology_of(story), chronology_of(alone))
  expect found.spans.values() == wanted.spans.values()
  expect found.instants.map(instant => instant.map(edge => story.describe(edge)))
    == wanted.instants.map(instant => instant.map(edge => alone.describe(edge)))
}
