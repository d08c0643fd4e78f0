// What a writer can say about two episodes, and what it means.

pub table Side | verb: Str {
  start        | "starts"
  end          | "ends"
}

pub table Comparison | words: Str {
  earlier            | "before"
  no_later           | "no later than"
  same               | "when"
  no_earlier         | "no earlier than"
  later              | "after"
}

pub type Relation =
  | before
  | after
  | meets
  | during
  | contains
  | within
  | overlaps
  | coincides
  | edge_during(Side)              // as in "A starts during B"
  | edges(Side, Comparison, Side)  // as in "A starts when B ends"

// When an episode happens, in any unit: only the order of the numbers matters.
pub data Span { start: Int, end: Int }

pub fn Span.at(self, side: Side) -> Int {
  match side {
    :start => @start
    :end => @end
  }
}

fn Comparison.holds(self, a: Int, b: Int) -> Bool {
  match self {
    :earlier => a < b
    :no_later => a <= b
    :same => a == b
    :no_earlier => a >= b
    :later => a > b
  }
}

// This is the definition that the claims about bars, conflicts and certainty all go back to.
pub fn Relation.holds(self, a: Span, b: Span) -> Bool {
  match self {
    :before => a.end < b.start
    :after => a.start > b.end
    :meets => a.end == b.start
    :during => b.start < a.start and a.end < b.end
    :contains => a.start < b.start and b.end < a.end
    :within => b.start <= a.start and a.end <= b.end
    :overlaps => a.start < b.end and b.start < a.end
    :coincides => a == b
    :edge_during(side) => b.start < a.at(side) < b.end
    :edges(left, comparison, right) => comparison.holds(a.at(left), b.at(right))
  }
}
