import ./chronology
import ./samples { story_from }

fn report_on(lines: Str) -> Text {
  story = story_from(lines)
  write(story, chronology.judge(story))
}

test "a settled story has one order" {
  expect report_on("title: Tide; - wake: in the rain; - storm; storm meets wake") == """
    Tide

    Telling order
      1. wake: in the rain
      2. storm (starts earlier)

    Story order: the only one that fits
      [1]   storm starts
      [2]   wake starts = storm ends
      [3]   wake ends

    """
}

test "every open order is named" {
  expect report_on("- a; - b; - c; - d; a before c; b before c; d within c") == """
    Telling order
      1. a
      2. b (earlier or later?)
      3. c (starts later)
      4. d (starts no earlier)

    Story order: one of several that fit, with ? on whatever is left open
      [1] ? a starts (in any order with [2, 4])
      [2] ? b starts (in any order with [1, 3])
      [3] ? a ends (in any order with [2, 4])
      [4] ? b ends (in any order with [1, 3])
      [5] ? c starts (may coincide with [6])
      [6] ? d starts (may coincide with [5])
      [7] ? d ends (may coincide with [8])
      [8] ? c ends (may coincide with [7])

    """
}

test "a conflict is explained in place of an order" {
  expect report_on("- a; - b; - c; a before b; c after a; b within a") == """
    Telling order
      1. a
      2. b
      3. c

    These two statements can't both be true
      line 4: a before b
      line 6: b within a
    because time would run in a circle:
      a ends before b starts (line 4)
      b starts before b ends (it takes time)
      b ends no later than a ends (line 6)

    """
}

test "runs of places are shortened" { expect labels([0, 2, 3, 4, 6, 7]) == "[1, 3-5, 7-8]" }

test "a name can't send codes to the terminal" {
  expect not report_on("title: \u{1b}[2J; - \u{1b}[2J").contains("\u{1b}")
}
