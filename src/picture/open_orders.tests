import ../deduction { deduce, edges_of }
import ../samples { story_from }
import ../story { Edge, Story }
import ../tales
import ../wording { edge_called }
import ./reading { picture_of, words_in }

test "open orders are listed, and any that don't fit are counted" {
  expect words_in(picture_of(story_from("- a; - b; a before b")), "text.question").is_empty()

  overlapping = picture_of(story_from("- a; - b; a overlaps b; a ends no later than b ends"))
  expect words_in(overlapping, "text.question")
    == ["a starts before, when or after b starts?", "a ends before or when b ends?"]

  unrelated = picture_of(story_from("- a; - b; - c"))
  expect words_in(unrelated, "text.question").size == 8 and unrelated.contains("8 of the 12 orders")
}

// Returns the two edges, and whether the first is allowed before the second, with it, and after it.
fn read_open_order(story: Story, words: Str) -> (Edge, Edge, (Bool, Bool, Bool)) {
  may_follow = words.contains(" or after ")
  choices = if may_follow { " before, when or after " } else { " before or when " }
  (a, some(b)) = words.trim_suffix("?").cut_text(choices) else panic("it offers choices")
  (edge_called(story, a), edge_called(story, b), (true, true, may_follow))
}

test "each open order offers just the choices that fit, and all that's open is counted" (
  seed: u64,
) {
  story = tales.possible(seed)
  known = deduce(story.names.size, story.statements)
  svg = picture_of(story)
  listed = words_in(svg, "text.question").join(" ").split('?').filter(words => not words.is_empty())
  for words in listed {
    (a, b, offered) = read_open_order(story, words.trim())
    expect offered == known.orders(a, b)
  }

  // Edges that must coincide are counted as one.
  edges = edges_of(story.names.size)
  moments = edges.filter(a => edges.first_where(b => known.must_coincide(a, b)) == a)
  open = moments.sum(a => moments.count(b => not known.is_settled(a, b))) / 2
  expect listed.size == min(open, 8)
    and Set.of(listed.map(words => copy words.trim())).size == listed.size
  expect svg.contains("the only order that fits") == (open == 0)
  expect svg.contains(">8 of the {open} orders") == (open > 8)
}
