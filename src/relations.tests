// The thirteen ways that a span can lie against 10..20, each with a letter.
const placings: List<(Text, Int, Int)> = [
  ("b", 1, 5),
  ("m", 1, 10),
  ("o", 1, 15),
  ("F", 1, 20),
  ("D", 1, 25),
  ("s", 10, 15),
  ("e", 10, 20),
  ("S", 10, 25),
  ("d", 12, 15),
  ("f", 12, 20),
  ("O", 12, 25),
  ("M", 20, 25),
  ("B", 22, 25),
]

fn accepted(relation: Relation) -> Text {
  var letters = ""
  for (letter, start, end) in placings {
    if relation.holds(Span { start, end }, Span { start: 10, end: 20 }) { letters += letter }
  }

  letters
}

test "each relation accepts just the placings that its words describe" {
  expect accepted(:before) == "b"
  expect accepted(:after) == "B"
  expect accepted(:meets) == "m"
  expect accepted(:during) == "d"
  expect accepted(:contains) == "D"
  expect accepted(:within) == "sedf"
  expect accepted(:overlaps) == "oFDseSdfO"
  expect accepted(:coincides) == "e"
  expect accepted(:edge_during(:start)) == "dfO"
  expect accepted(:edge_during(:end)) == "osd"
  expect accepted(:edges(:start, :same, :start)) == "seS"
  expect accepted(:edges(:start, :same, :end)) == "M"
  expect accepted(:edges(:start, :earlier, :start)) == "bmoFD"
  expect accepted(:edges(:end, :later, :end)) == "DSOMB"
  expect accepted(:edges(:end, :no_later, :start)) == "bm"
  expect accepted(:edges(:start, :no_earlier, :end)) == "MB"
}
