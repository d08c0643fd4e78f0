import ../model { Saying, SmallEpisode }
import ../samples { chronology_of, story_from }
import ../story { Stop }

test "each bar has room for its name and its links" (
  seed: u16,
  sayings: List<Saying>,
  returns: List<SmallEpisode>,
  name: Text,
  spare: u8,
) {
  var story = model.possible_story(seed, sayings)
  story.names[0] = name
  story.telling += returns.map(episode => Stop { episode })
  chronology = chronology_of(story)
  width = min_width(chronology) + spare
  layout = arrange(chronology, width, List.filled(story.telling.size, 0))
  for episode, bar in layout.bars {
    expect margin <= bar.start and bar.end <= width - margin
    expect bar.end - bar.start > lettering.width(story.names[episode], 13)

    xs = [bar.start]
      + story.positions_of(episode).map(position => layout.landings[position])
      + [bar.end]
    expect every i in 1..xs.size { xs[i] - xs[i - 1] >= lane_width }
  }
}

test "a link goes around a bar that's in its way" {
  layout = arrange(chronology_of(story_from("- a; - b; b during a")), 1000, [500, 500])
  expect not (layout.bars[1].start <= layout.landings[0] <= layout.bars[1].end)
  expect layout.landings[1] == 500
}
