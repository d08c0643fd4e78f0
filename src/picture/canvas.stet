// What the parts of the picture share. All lengths are in pixels.
import markup
import ../story { Episode }

pub const margin = 40

// A horizontal band of the picture. The next one is drawn from its `bottom`.
pub data Panel { drawing: Html, bottom: Int }

const palette: List<(Text, Text)> = [
  ("#1f5f8b", "#a9d0ea"),
  ("#a34a12", "#f6c49f"),
  ("#3d6b21", "#bfdda3"),
  ("#63429a", "#cfbdee"),
  ("#7d5f00", "#f1da86"),
  ("#a02c5a", "#f4b6cd"),
  ("#0f6b66", "#a0dcd4"),
  ("#6d4a35", "#dcc3ad"),
  ("#3a4aa3", "#bac4f2"),
  ("#a5322a", "#f5b5ab"),
  ("#4d5a63", "#c5d0d6"),
]

// An episode's dark color, for lines and lettering, and its light one, for its bar.
pub fn ink(episode: Episode) -> Str { palette[episode % palette.size].0 }
pub fn wash(episode: Episode) -> Str { palette[episode % palette.size].1 }

pub fn heading(y: Int, title: Str, remark: Str) -> Html {
  """
    <text x="{margin}" y="{y}"><tspan class="heading">{title}</tspan><tspan class="remark" dx="10">{remark}</tspan></text>

    """
}
