// Lists the orders that are left open, which are why some edges are soft. The SVG's class for these
// lines is `question`, but they have nothing to do with --ask.
import ../chronology { Chronology }
import ./canvas { Panel, margin }
import ./lettering

// The report has them all.
const max_shown = 8

pub fn draw(chronology: Chronology, top: Int, width: Int) -> Panel {
  (shown, count) = open_pairs(chronology)
  remark: Text = if count == 0 {
    "nothing: this is the only order that fits"
  } else if count == shown.size {
    "what the statements don't settle"
  } else {
    "{shown.size} of the {count.with_commas()} orders that the statements don't settle"
  }

  var drawing = canvas.heading(top + 42, "Left open", remark), y = top + 46
  for (a, b) in shown {
    for line in lettering.wrap(describe_order(chronology, a, b), 13, width - 2 * margin) {
      y += 20
      drawing.add("<text class=\"question\" x=\"{margin}\" y=\"{y}\">{line}</text>\n")
    }
  }

  Panel { drawing, bottom: y }
}

// The open pairs of instants that are drawn closest together, and how many are open in all.
fn open_pairs(chronology: Chronology) -> (List<(Int, Int)>, Int) {
  var closest = List<(Int, Int)>(), count = 0
  for distance in 1..chronology.instants.size {
    for a in 0..chronology.instants.size - distance {
      if chronology.order(a, a + distance).is_settled { continue }
      count += 1
      if closest.size < max_shown { closest.push((a, a + distance)) }
    }
  }

  (closest.sorted(), count)
}

// `a` is drawn before `b`, so that's always one of the choices.
fn describe_order(chronology: Chronology, a: Size, b: Size) -> Text {
  story = chronology.story()
  choices = if chronology.order(a, b) is :no_later {
    "before or when"
  } else {
    "before, when or after"
  }

  "{story.describe(chronology.instants[a][0])} {choices} {story.describe(chronology.instants[b][0])}?"
}
