import ./deduction
import ./model { Saying }
import ./parser
import ./story { end_of, start_of }
import ./tales

fn precedence_of(statements: Str) -> Precedence {
  Precedence.of(parser.parse("- a\n- b\n- c\n{statements.replace(", ", "\n")}"))
}

test "an order follows through other episodes" {
  expect precedence_of("a during b, b meets c").order(end_of(0), start_of(2)) == :earlier
  expect precedence_of("a within b, b meets c").order(end_of(0), start_of(2)) == :no_later
  expect precedence_of("a meets b, b starts when c").order(end_of(0), start_of(2)) == :same
}

test "two episodes before a third are in no order, and nor are the starts of an overlap" {
  expect precedence_of("a before c, b before c").order(end_of(0), start_of(1)) == :unknown
  expect precedence_of("a overlaps b").order(start_of(0), start_of(1)) == :unknown
}

table possibilities(order: Order) -> (Bool, Bool, Bool) {
  :earlier    => (true, false, false)
  :same       => (false, true, false)
  :later      => (false, false, true)
  :no_later   => (true, true, false)
  :no_earlier => (false, true, true)
  :unknown    => (true, true, true)
}

test "an order allows exactly what some timing does" (seed: u16, sayings: List<Saying>) {
  story = model.possible_story(seed, sayings)
  allowed = model.timings_for(story.statements)
  precedence = Precedence.of(story)
  edges = List.filled_by(story.edge_count(), index => Edge.at_index(index))
  for a in edges {
    for b in edges {
      expect possibilities(precedence.order(a, b)) == model.orders_seen(allowed, a, b)
    }
  }
}

test "in a larger story, an order allows exactly what can be deduced" (seed: u64) {
  story = tales.possible(seed)
  known = deduction.deduce(story.names.size, story.statements)
  precedence = Precedence.of(story)
  edges = deduction.edges_of(story.names.size)
  for a in edges {
    for b in edges {
      expect possibilities(precedence.order(a, b)) == known.orders(a, b)
    }

    expect precedence.is_sharp(a) == edges.all(b => known.is_settled(a, b))
  }
}

test "a hidden episode softens no edge, and changes no order" (seed: u64) {
  story = tales.hiding(tales.possible(seed), seed)
  known = deduction.deduce(story.names.size, story.statements)
  precedence = Precedence.of(story)
  edges = deduction.edges_of(story.names.size)
  for a in edges {
    expect edges.all(b => possibilities(precedence.order(a, b)) == known.orders(a, b))
    expect precedence.is_sharp(a)
      == edges.all(b => story.hidden.has(b.episode) or known.is_settled(a, b))
  }
}
