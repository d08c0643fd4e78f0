// What can be wrong with a line of a story, or with an option that's read like one.

pub type Problem =
  | unusual_line_break
  | second_title
  | unnamed_episode
  | reserved_name(Text)
  | dashed_statement
  | no_phrase
  | unknown_episode(Text)
  | missing_edge
  | ambiguous

pub fn Problem.message(self) -> Text {
  match self {
    :unusual_line_break =>
      "this has an unusual line break in it, so use a plain new line or a space"
    :second_title => "the story already has a title"
    :unnamed_episode => "this episode has no name"
    :reserved_name(name) => "a name can't begin with # or -, as \"{name}\" does"
    :dashed_statement => "this reads as a statement, so drop its dash or rename the episode"
    :no_phrase =>
      "expected an episode, as in \"- storm\", or a statement, as in \"storm before wreck\""
    :unknown_episode(name) => "no episode is named \"{name}\""
    :missing_edge => "end this statement with \"starts\" or \"ends\", to say which you mean"
    :ambiguous => "this can be read in more than one way, so rename one of its episodes"
  }
}
