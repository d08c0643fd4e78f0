// Answers a question about a possible story, and finds the statements that force the answer.
import ./chronology { Chronology }
import ./circles { is_timing, holds_in }
import ./precedence { Order, is_exact }
import ./relations { Span }
import ./story { Edge, Link, Statement, Story, end_of, keeps, start_of }

// What's known of one edge against another.
pub data Fact { left: Edge, order: Order, right: Edge }

// A reason is the indexes of some statements, in the order that they were written.
pub type Answer = forced(is_true: Bool, reason: List<Size>) | open(known: List<Fact>)

// Whether the question has this answer in every timing that fits these statements.
spec fn forces(story: Story, statements: [Size], question: Statement, is_true: Bool) -> Bool {
  every spans: List<Span> {
    if is_timing(story, spans) and every index in statements { holds_in(spans, story, index) } {
      question.holds(spans) == is_true
    }
  }
}

// Whether the question could have the other answer if this one of the statements were dropped.
spec fn needs(
  story: Story,
  statements: [Size],
  dropped: Size,
  question: Statement,
  is_true: Bool,
) -> Bool {
  any spans: List<Span> {
    is_timing(story, spans) and question.holds(spans) != is_true and every index in statements {
      if index != dropped { holds_in(spans, story, index) }
    }
  }
}

spec fn can_be(story: Story, question: Statement, is_true: Bool) -> Bool {
  any spans: List<Span> { story.allows(spans) and question.holds(spans) == is_true }
}

pub fn answer(chronology: Chronology, question: Statement) -> Answer {
  require question.subject < chronology.story().names.size
  require question.object < chronology.story().names.size

  spec story = chronology.story()

  // The story never rules out the answer that's given, or allows the opposite one.
  claim if result is :forced(is_true, _) {
    can_be(story, question, is_true) and not can_be(story, question, not is_true)
  } else {
    can_be(story, question, true) and can_be(story, question, false)
  }

  // The statements that are cited force it by themselves, and none can be spared.
  claim if result is :forced(is_true, reason) {
    forces(story, reason, question, is_true) and every index in reason {
      index < story.statements.size and needs(story, reason, index, question, is_true)
    }
  }

  claim if result is :open(known) {
    every fact in known { is_exact(story, fact.left, fact.right, fact.order) }
  }

  story = chronology.story()
  if reason_for(story, question, is_true: true) is some(reason) { return :forced(true, reason) }
  if reason_for(story, question, is_true: false) is some(reason) { return :forced(false, reason) }

  (a, b) = (question.subject, question.object)
  pairs = [
    (start_of(a), start_of(b)),
    (start_of(a), end_of(b)),
    (end_of(a), start_of(b)),
    (end_of(a), end_of(b)),
  ]
  :open(pairs.map(((left, right)) => Fact {
    left,
    order: chronology.precedence.order(left, right),
    right,
  }))
}

fn reason_for(story: Story, question: Statement, is_true: Bool) -> List<Size>? {
  require question.subject < story.names.size, question.object < story.names.size
  claim if result is some(reason) {
    forces(story, reason, question, is_true) and every index in reason {
      index < story.statements.size and needs(story, reason, index, question, is_true)
    }
  } else {
    can_be(story, question, not is_true)
  }

  all: List<Size> = List.filled_by(story.statements.size, index => index)
  found = try enough_among(story, all, question, is_true)

  // By itself, a statement says nothing about an episode that it doesn't name.
  for index, said in story.statements {
    if said.names(question.subject)
        and said.names(question.object)
        and enough_among(story, [index], question, is_true) is some(single) {
      return without_spares(story, single, question, is_true)
    }
  }

  without_spares(story, found, question, is_true)
}

// Returns some of these statements that force the answer, if all of them together do.
fn enough_among(
  story: Story,
  statements: [Size],
  question: Statement,
  is_true: Bool,
) -> List<Size>? {
  require question.subject < story.names.size, question.object < story.names.size
  claim if result is some(enough) {
    forces(story, enough, question, is_true) and every index in enough { statements.has(index) }
  } else {
    not forces(story, statements, question, is_true)
  }

  var enough = List<Size>()
  exceptions = ways_to_be(question, not is_true)
  for done, links in exceptions {
    invariant every index in enough { statements.has(index) }
    invariant every i in 0..done { not circles.can_all_hold(story, enough, exceptions[i]) }

    enough.append(try circles.rule_out(story, statements, links))
  }

  Set.of(enough).keys().sorted()
}

// The question has this answer just if all the links in one of these lists are kept.
fn ways_to_be(question: Statement, is_true: Bool) -> List<List<Link>> {
  claim every spans: List<Span> {
    if question.subject < spans.size and question.object < spans.size {
      (question.holds(spans) == is_true) == any links in result {
        every link in links { keeps(spans, link) }
      }
    }
  }

  if is_true { [question.links()] } else { question.links().map(link => [link.denied()]) }
}

fn without_spares(
  story: Story,
  suspects: [Size],
  question: Statement,
  is_true: Bool,
) -> List<Size> {
  require question.subject < story.names.size, question.object < story.names.size
  proved require forces(story, suspects, question, is_true)
  claim forces(story, result, question, is_true)
  claim every index in result {
    suspects.has(index) and needs(story, result, index, question, is_true)
  }

  var reason = copy suspects
  for done, suspect in suspects {
    invariant every i in 0..done {
      if reason.has(suspects[i]) { needs(story, reason, suspects[i], question, is_true) }
    }

    if reason.has(suspect)
        and enough_among(story, reason.filter(index => index != suspect), question, is_true)
          is some(fewer) {
      reason = fewer
    }
  }

  reason
}
