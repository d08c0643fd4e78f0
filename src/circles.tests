import ./deduction
import ./model { Saying }
import ./parser
import ./story { Source, Statement }
import ./tales

fn blamed_in(statements: Str) -> List<List<Text>> {
  story = parser.parse("- a\n- b\n- c\n- d\n{statements.replace(", ", "\n")}")
  find(story).map(circle => circle.statements().map(index => story.statements[index].text))
}

test "a circle is isolated from the statements around it" {
  expect blamed_in("d before a, a before b, b before c, d overlaps d, c before a")
    == [["a before b", "b before c", "c before a"]]
}

test "separate circles are all found" {
  expect blamed_in("a during b, c meets d, b during a, d meets c")
    == [["a during b", "b during a"], ["c meets d", "d meets c"]]
}

test "one statement can be a circle" {
  statement = each("a before a", "a during a", "a ends when a starts")
  expect blamed_in(statement) == [[statement]]
}

test "a circle of ties is possible" {
  expect blamed_in("a within b, b within c, c within a").is_empty()
}

test "a statement on the first circle found is let off if the others conflict without it" {
  expect blamed_in("a starts before a ends, a meets b, b meets a") == [["a meets b", "b meets a"]]
}

fn check_circles(story: Story, is_possible: fn([Statement]) -> Bool) {
  var blamed = List<Source>()
  for circle in find(story) {
    statements = circle.statements().map(index => story.statements[index])
    expect not is_possible(statements)
    for spared in statements {
      expect is_possible(statements.filter(statement => statement != spared))
      expect not blamed.has(spared.source)
      blamed.push(spared.source)
    }
  }

  expect is_possible(story.statements.filter(statement => not blamed.has(statement.source)))
}

test "each circle conflicts and needs all its statements, and the rest are possible" (
  sayings: List<Saying>,
) {
  check_circles(model.story_of(sayings), model.is_possible)

  // Sayings about one episode mostly conflict by themselves, and would crowd out longer circles.
  about_pairs = sayings.filter(saying => saying.subject != saying.object)
  check_circles(model.story_of(about_pairs), model.is_possible)
}

test "in a larger story too, each circle needs all its statements" (seed: u64) {
  story = tales.doubtful(seed)
  check_circles(story, statements => deduction.deduce(story.names.size, statements).is_possible())
}

test "the larger stories have long circles, several circles and none" {
  found = List.filled_by(100, seed => find(tales.doubtful(u64(seed))))
  expect found.count(circles => circles.any(circle => circle.statements().size >= 5)) >= 5
  expect found.count(circles => circles.size > 1) >= 5
  expect found.count(circles => circles.is_empty()) >= 5
}
