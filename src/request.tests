import ./samples { story_from }

fn faults_in(request: Request) -> List<Text> {
  story = story_from("title: Tide; - a; - a starts; - b; # why; ; a before b; b meets b")
  _ = request.apply(story) catch faulty { return faulty.messages }
  []
}

test "only a statement's line can be set aside, and one that's given twice counts once" {
  number = each("-1", "0", "1", "2", "5", "6", "9", "99999999999999999999")
  expect faults_in(Request { without: ["7", number, "8", "07", number] })
    == ["without {number}: that line isn't a statement"]
}

test "every faulty option is reported" {
  request = Request {
    without: ["7,8", "3"],
    suppositions: ["a before duel: p. 4", "b before a", "a ends when b", "a starts during b"],
    questions: ["a before b", "a or b?"],
    is_picture_only: true,
  }

  expect faults_in(request) == [
    "--ask can't be used with --svg -, which prints only the picture",
    "without 7,8: expected one line's number",
    "without 3: that line isn't a statement",
    "supposition 1: no episode is named \"duel\"",
    "supposition 3: end this statement with \"starts\" or \"ends\", to say which you mean",
    "supposition 4: this can be read in more than one way, so rename one of its episodes",
    "question 2: expected an episode, as in \"- storm\", or a statement, as in \"storm before wreck\"",
  ]
}
