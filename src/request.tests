import ./samples { story_from }

fn faults_in(request: Request) -> List<Text> {
  story = story_from("title: Tide; - a; - a starts; - b; # why; ; a before b; b meets b")
  _ = request.apply(story) catch faulty { return faulty.messages }
  []
}

test "only a statement's line can be set aside, and one that's given twice counts once" {
  number = each("-1", "0", "1", "2", "5", "6", "9", "99999999999999999999")
  expect faults_in(Request { without: ["7", number, "8", "07", number] })
    == ["without {number}: that line isn't a statement"]
}

test "every faulty option is reported" {
  request = Request {
    without: ["7,8", "3"],
    suppositions: ["a before duel: p. 4", "b before a", "a ends when b", "a starts during b"],
    questions: ["a before b", "a or b?"],
    hidden: ["b", "B", "duel", "a", "a starts", "duel"],
    is_picture_only: true,
  }

  expect faults_in(request) == [
    "--ask can't be used with --svg -, which prints only the picture",
    "without 7,8: expected one line's number",
    "without 3: that line isn't a statement",
    "supposition 1: no episode is named \"duel\"",
    "supposition 3: end this statement with \"starts\" or \"ends\", to say which you mean",
    "supposition 4: this can be read in more than one way, so rename one of its episodes",
    "question 2: expected an episode, as in \"- storm\", or a statement, as in \"storm before wreck\"",
    "hide 3: no episode is named \"duel\"",
    "hide 6: no episode is named \"duel\"",
    "--hide leaves no episode to show",
  ]
}

test "a name to hide is matched as in a statement, and makes no trial reading" {
  story = story_from("- the 10:30 train; - Mr. Maße’s café; - wake; wake after the 10:30 train")
  (name, episode) = each(
    ("The 10:30 train.", 0),
    ("mr MASSE's cafe\u{301}", 1),
    (" Mr.\u{a0}Maße‘s \t café...\n", 1),
  )
  expect Request { hidden: [name, name] }.apply(story).story
    == Story { ..story, hidden: Set.of([Episode(episode)]) }
  expect Request { questions: ["{name.trim()} before wake"] }.apply(story).questions[0].subject
    == episode
}

test "only a whole name, on one line, can be hidden" {
  expect faults_in(Request {
    hidden: ["", "starts", " The  Duel.", "a: a note", "- a", "a\nstarts"],
  })
    == [
      "hide 1: no episode is named \"\"",
      "hide 2: no episode is named \"starts\"",
      "hide 3: no episode is named \"The Duel\"",
      "hide 4: no episode is named \"a: a note\"",
      "hide 5: no episode is named \"- a\"",
      "hide 6: this has an unusual line break in it, so use a plain new line or a space",
    ]
}
