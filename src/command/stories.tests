// The stories that the command's tests share.

pub const alibi: [u8] = embed "../../stories/alibi.story"
pub const emily: [u8] = embed "../../stories/emily.story"
pub const keeper: [u8] = embed "../../stories/keeper.story"
pub const letter: [u8] = embed "../../stories/letter.story"

// Every test's machine has this in the file `tale`.
pub const tale = "- wake\n- storm\nstorm before wake\n"

// This is impossible, unless one of its statements is set aside.
pub const dinner = """
  - dinner
  - walk
  - shot
  dinner before walk: the maid, at 10:30
  walk before shot
  shot during dinner: the Colonel

  """

// This has evidence, and leaves one order open.
pub const reef = """
  title: The Keeper
  - the wake
  - the storm
  - Tom’s wreck
  - the letter
  Tom’s wreck during the storm: p. 2, "the reef took him"
  the letter starts when Tom’s wreck ends:p. 5
  the storm before the wake:
  the letter before the wake: p. 9

  """

// No statement mentions the rumor.
pub const rumor = "- truce\n- war\n- siege\n- rumor\nwar meets truce\nsiege within war\n"
