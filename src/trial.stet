// A rival reading of a story, with some of its statements set aside and others supposed.
import ./story { Change, Source, Statement, Story }

pub fn reading(story: Story, without: Set<Source>, suppositions: [Statement]) -> Story {
  // It's the story that the writer would get by deleting those lines and adding these at the end.
  claim result.title == story.title
    and result.names == story.names
    and result.telling == story.telling
  claim result.statements
    == story.statements.filter(said => not without.has(said.source)) + suppositions

  // No statement comes or goes without a change that says so.
  claim every said in story.statements {
    result.statements.has(said) or result.changes.has(:set_aside(said))
  }

  claim every said in result.statements {
    story.statements.has(said) or result.changes.has(:supposed(said))
  }

  kept = story.statements.filter(said => not without.has(said.source))
  set_aside = story.statements.filter(said => without.has(said.source))
  Story {
    ..story,
    statements: kept + suppositions,
    changes: set_aside.map(said => Change.set_aside(said))
      + suppositions.map(said => Change.supposed(said)),
  }
}
