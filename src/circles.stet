// Finds the circles of statements that make a story impossible.
import graph
import ./relations { Span }
import ./story { Link, Story, duration_link, end_of, keeps, start_of, time_of }

// A link, and the index of the statement that it's from. An episode's own duration has none, and
// nor does a link that's only assumed.
pub data Step { link: Link, statement: Size? }

// Each step leads to the next and the last to the first, so some edge would be before itself.
pub data Circle { steps: List<Step> }

spec fn Circle.blames(self, index: Size) -> Bool {
  any step in @steps { step.statement == index }
}

// The indexes of the circle's statements, in the order that they were written.
pub fn Circle.statements(self) -> List<Size> {
  claim every index: Size { result.has(index) == @blames(index) }

  Set.of(@steps.filter_map(step => step.statement)).keys().sorted()
}

// Returns circles that share no statement, and without which the rest of the story is possible.
pub fn find(story: Story) -> List<Circle> {
  // However the episodes are timed, each circle names a statement that's false.
  claim every circle in result { is_impossible(story, circle.steps) }
  claim every circle in result { has_no_innocent(story, circle) }
  claim every j in 0..result.size {
    every i in 0..j { share_nothing(result[i], result[j]) }
  }

  claim is_possible_without(story, result)

  var circles = List<Circle>()
  var remaining: List<Size> = List.filled_by(story.statements.size, index => index)
  while find_among(story, remaining, []) is some(found) {
    invariant every index in 0..story.statements.size {
      remaining.has(index) or any done in circles { done.blames(index) }
    }

    invariant every done in circles {
      every index in remaining { not done.blames(index) }
    }

    circle = without_innocents(story, found)
    if not is_circle(story, circle.steps, []) { panic("the search only returns circles") }
    blamed = Set.of(circle.statements())
    remaining.retain(index => not blamed.has(index))
    circles.push(circle)
  }

  circles
}

// Returns some of these statements that leave no way to keep the assumed links, if there's no way
// with all of them.
pub fn rule_out(story: Story, statements: [Size], assumed: [Link]) -> List<Size>? {
  claim if result is some(blamed) {
    (every index in blamed { statements.has(index) }) and not can_all_hold(story, blamed, assumed)
  } else {
    can_all_hold(story, statements, assumed)
  }

  circle = try find_among(story, statements, assumed)
  if not is_circle(story, circle.steps, assumed) { panic("the search only returns circles") }
  circle.statements()
}

// Looks for a circle that uses only these statements and the assumed links.
fn find_among(story: Story, statements: [Size], assumed: [Link]) -> Circle? {
  claim if result is some(circle) {
    every index: Size {
      if circle.blames(index) { statements.has(index) }
    }
  } else {
    can_all_hold(story, statements, assumed)
  }

  var steps = statements.flat_map(index => {
    story.statements[index].links().map(link => Step { link, statement: index })
  })

  for episode in 0..story.names.size {
    steps.push(Step { link: duration_link(episode), statement: none })
  }

  for link in assumed { steps.push(Step { link, statement: none }) }

  arrows: List<(Int, Int)> = steps.map(step => (step.link.from.index(), step.link.to.index()))
  network = graph.Network.from_edges(story.edge_count(), arrows)
    else panic("statements only name the story's episodes")
  component = network.graph.strongly_connected_components().labels
  first = steps.first_where(step => {
    step.link.is_strict and component[step.link.from.index()] == component[step.link.to.index()]
  }) else {
    if not fits(story, statements, assumed, timing_from(story, component)) {
      panic("without a circle, the components' order fits")
    }

    return none
  }

  costs = List.filled(steps.size, u32(1))
  way_back = network.shortest_path(first.link.to.index(), first.link.from.index(), costs)
    else panic("a component is connected")
  Circle { steps: [first] + way_back.edges.map(index => steps[index]) }
}

// A component's number is greater than that of any which it leads to.
fn timing_from(story: Story, component: [u32]) -> List<Span> {
  List.filled_by(story.names.size, episode => Span {
    start: -Int(component[start_of(episode).index()]),
    end: -Int(component[end_of(episode).index()]),
  })
}

fn fits(story: Story, statements: [Size], assumed: [Link], spans: List<Span>) -> Bool {
  claim if result { can_all_hold(story, statements, assumed) }

  spans.size == story.names.size
    and spans.all(span => span.start < span.end)
    and statements.all(index => story.statements[index].holds(spans))
    and assumed.all(link => link.is_kept(spans))
}

// Shrinks a circle until it needs every one of its statements. The first one found may not, since a
// statement's other link can cut across it.
fn without_innocents(story: Story, take circle: Circle) -> Circle {
  claim has_no_innocent(story, result)
  claim every index: Size {
    if result.blames(index) { (old circle).blames(index) }
  }

  suspects = circle.statements()
  var blamed = suspects
  for done, suspect in suspects {
    invariant every index: Size { blamed.has(index) == circle.blames(index) }
    invariant every index in blamed { suspects.has(index) }
    invariant every i in 0..done {
      if circle.blames(suspects[i]) { can_spare(story, circle, suspects[i]) }
    }

    if blamed.has(suspect)
        and find_among(story, blamed.filter(index => index != suspect), []) is some(smaller) {
      circle = smaller
      blamed = circle.statements()
    }
  }

  circle
}

fn Step.is_from(self, story: Story, assumed: [Link]) -> Bool {
  if @statement is some(index) {
    index < story.statements.size and story.statements[index].links().has(@link)
  } else {
    assumed.has(@link)
      or (@link.from.episode < story.names.size and @link == duration_link(@link.from.episode))
  }
}

pub spec fn is_timing(story: Story, spans: [Span]) -> Bool {
  spans.size == story.names.size and every span in spans { span.start < span.end }
}

pub spec fn holds_in(spans: [Span], story: Story, index: Size) -> Bool {
  index < story.statements.size and story.statements[index].holds(spans)
}

spec fn is_true_in(spans: [Span], story: Story, step: Step) -> Bool {
  index = step.statement else return true
  holds_in(spans, story, index)
}

pub spec fn is_impossible(story: Story, steps: [Step]) -> Bool {
  every spans: List<Span> {
    if is_timing(story, spans) {
      any step in steps { not is_true_in(spans, story, step) }
    }
  }
}

pub spec fn can_all_hold(story: Story, statements: [Size], assumed: [Link]) -> Bool {
  any spans: List<Span> {
    is_timing(story, spans)
      and (every index in statements { holds_in(spans, story, index) })
      and every link in assumed { keeps(spans, link) }
  }
}

// Whether the circle's other statements could all be true if this one were dropped.
spec fn can_spare(story: Story, circle: Circle, spared: Size) -> Bool {
  any spans: List<Span> {
    is_timing(story, spans) and every index: Size {
      if circle.blames(index) and index != spared { holds_in(spans, story, index) }
    }
  }
}

// A statement is innocent if the circle's others conflict without it.
pub spec fn has_no_innocent(story: Story, circle: Circle) -> Bool {
  every index: Size {
    if circle.blames(index) { can_spare(story, circle, index) }
  }
}

spec fn share_nothing(a: Circle, b: Circle) -> Bool {
  every index: Size { not (a.blames(index) and b.blames(index)) }
}

spec fn is_possible_without(story: Story, circles: [Circle]) -> Bool {
  any spans: List<Span> {
    is_timing(story, spans) and every index in 0..story.statements.size {
      holds_in(spans, story, index) or any circle in circles { circle.blames(index) }
    }
  }
}

fn is_circle(story: Story, steps: [Step], assumed: [Link]) -> Bool {
  claim every spans: List<Span> {
    if result and is_timing(story, spans) and every link in assumed { keeps(spans, link) } {
      any step in steps { not is_true_in(spans, story, step) }
    }
  }

  if not steps.any(step => step.link.is_strict) { return false }
  if not steps.all(step => step.is_from(story, assumed)) { return false }
  if steps[steps.size - 1].link.to != steps[0].link.from { return false }
  if not every i in 1..steps.size { steps[i - 1].link.to == steps[i].link.from } { return false }

  prove every spans: List<Span> {
    any step in steps { not keeps(spans, step.link) }
  } by {
    time_moves_forward(spans, steps, steps.size - 1)
  }

  true
}

proof fn time_moves_forward(spans: [Span], steps: [Step], last: Int) {
  require 0 <= last < steps.size
  require every i in 1..steps.size { steps[i - 1].link.to == steps[i].link.from }
  claim if every step in steps { keeps(spans, step.link) } {
    time_of(steps[0].link.from, spans) <= time_of(steps[last].link.to, spans)
      and if any i in 0..=last { steps[i].link.is_strict } {
        time_of(steps[0].link.from, spans) < time_of(steps[last].link.to, spans)
      }
  }

  if last > 0 { time_moves_forward(spans, steps, last - 1) }
}
