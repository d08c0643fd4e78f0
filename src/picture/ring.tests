import math { tau }
import ../samples { story_from }
import ../tales
import ../wording
import ./reading {
  bars_in, between, circles_in, conflicts_in, number, picture_of, point, select, stops_in, words_in,
}

test "an impossible story shows its circles, and no bars" {
  svg = picture_of(story_from("- a; - b; - c; - d; a before b; d after a; b before a; c meets c"))
  expect bars_in(svg).is_empty() and svg.count("class=\"ring\"") == 2
  expect select(svg, "g.statement").map(group => between(group, ">line ", "<")) == ["5", "7", "8"]
  expect select(svg, "g.edge").map(group => words_in(group)[0])
    == ["a ends", "b starts", "b ends", "a starts", "c starts", "c ends"]
  expect stops_in(svg).filter(stop => stop.is_dimmed).map(stop => stop.name) == ["d"]
}

test "the rings are real conflicts, and each step says what its line does" (seed: u64) {
  story = each(tales.doubtful(seed), tales.supposing(seed))
  svg = picture_of(story)
  circles = circles_in(svg, story)
  wording.check_conflicts(story, circles)
  expect bars_in(svg).size == if circles.is_empty() { story.names.size } else { 0 }

  involved = circles.flat_map(circle => circle.steps.map(step => step.from.episode))
  for position, stop in stops_in(svg) {
    expect stop.is_dimmed
      == not (circles.is_empty() or involved.has(story.telling[position].episode))
  }
}

test "a ring's statements are quoted with their evidence" {
  svg = picture_of(story_from("- a; - b; a before b:p. 2; b before a:"))
  expect select(svg, "g.statement").map(group => words_in(group))
    == [["line 3", "a before b: p. 2"], ["line 4", "b before a"]]
}

test "a statement's words begin to the right of its label" (seed: u64) {
  for group in select(picture_of(tales.supposing(seed)), "g.statement") {
    [label, first_line, ..] = select(group, "text") else panic("it has a label and words")
    label_end = number(label, "text", "x") + lettering.width(words_in(label)[0], 13)
    expect label_end < number(first_line, "text", "x")
  }
}

// How far a point is from the top of the box's ring, clockwise, in radians.
fn bearing(box: Str, x: Int, y: Int) -> F64 {
  across = x - number(box, "rect.ring", "x") - number(box, "rect.ring", "width") / 2
  up = number(box, "rect.ring", "y") + number(box, "rect.ring", "height") / 2 - y
  angle = F64(across).atan2(F64(up))
  if angle < 0.0 { angle + tau } else { angle }
}

// `circles_in` goes by the order in the file, so this checks that the eye finds the same one.
test "on a ring, each step lies between its two edges, and points to the second" (seed: u64) {
  for box in conflicts_in(picture_of(tales.doubtful(seed))) {
    var bearings = List<F64>()
    steps = select(box, "g.step")
    for index, edge in select(box, "g.edge") {
      bearings.push(bearing(box, number(edge, "circle", "cx"), number(edge, "circle", "cy")))

      step = steps[index]
      (x, y) = point(between(step, "translate(", ")"))
      bearings.push(bearing(box, x, y))
      expect (number(step, "text", "x") - x).abs() < 50
        and (number(step, "text", "y") - y).abs() < 50

      // Before it's rotated, an arrowhead points right, which is clockwise at the ring's top.
      expect step.contains("d=\"M7 0L-6 -6V6z\"")
      degrees = between(step, "rotate(", ")").to_float() else panic("it's a number")
      expect (degrees.to_radians() - bearing(box, x, y)).cos() > 0.0
    }

    expect every i in 1..bearings.size { bearings[i - 1] < bearings[i] }
  }
}
