# Story Time Without Dates

`storytime` works out what happened when in a tale full of flashbacks. It's for a writer, or a workshop that's arguing about a draft. You list the episodes in the order that they're told, and say what you know, such as `the wreck during the storm`. It prints the order in which they happened, says what you've left open, and can draw it all. If your statements can't all be true, it shows you which ones conflict.

## A first story

This is stories/letter.story.

    title: The Last Letter

    # Episodes begin with a dash, in telling order. A note may follow a colon.
    - the wake: Mara stands by her father's coffin
    - the storm
    - the wreck
    - the letter
    - the wake: she sits with him until morning

    # Every other line is a statement, and has no dash.
    the wreck during the storm: p. 2, "the reef took him"
    the letter starts when the wreck ends
    the storm before the wake
    the letter before the wake

Build the program with `stet build -o tmp/storytime`, and give it the story.

    $ tmp/storytime stories/letter.story
    The Last Letter

    Telling order
      1. the wake: Mara stands by her father's coffin
      2. the storm (starts earlier)
      3. the wreck (starts later)
      4. the letter (starts later)
      5. the wake: she sits with him until morning (starts later)

    Story order: one of several that fit, with ? on whatever is left open
      [1]   the storm starts
      [2]   the wreck starts
      [3]   the wreck ends = the letter starts
      [4] ? the storm ends (in any order with [5])
      [5] ? the letter ends (in any order with [4])
      [6]   the wake starts
      [7]   the wake ends

The **telling order** is your list of episodes. Each line says how its episode's start lies against that of the line before, so "starts earlier" is a flashback.

The **story order** is what happened, from first to last. It's made of *edges*, which are the starts and ends of episodes.

- A number in brackets, such as `[4]`, names a moment in the story order, so that another line can refer to it. `[2, 4-7]` means 2, and 4 to 7.
- `=` joins edges that certainly happen at the same moment.
- `?` marks a moment whose order you've left open, and the end of its line says with which others. "In any order with" means before, together or after. "May coincide with" means as listed, or else together.

So this story leaves one thing open: whether the letter was finished before the storm was over. Add the line `the letter during the storm`, and the story order becomes "the only one that fits".

## Drawing it

Add `--svg` to save a picture as well, and open that in a browser.

    tmp/storytime stories/letter.story --svg tmp/letter.svg

- The **reader's line** has a numbered stop for each episode that you listed. Between two stops, it says how the second's start lies against the first's. A link joins each stop to its episode's **bar**.
- A **sharp edge** has the same order with every other edge that's shown, however the story happened. A **soft edge** doesn't, and is drawn at one place where it could be. So an episode that no statement mentions softens every edge, since it could fall anywhere. The report lists every order that's open.
- Bars in one **row** certainly follow each other, and a **dotted line** joins edges that certainly coincide. Lengths mean nothing.

stories/keeper.story is a longer story to try.

## Writing a story

A story is a text file, with an episode, a statement, a comment or the title on each line. List an episode again when the telling returns to it. Every episode takes some time, so it starts before it ends. These are the statements that you can make about two episodes, A and B.

| Statement | Meaning |
|-|-|
| `A before B`, `B after A` | A ends, and some time later B starts |
| `A meets B` | A ends just as B starts |
| `A during B`, `B contains A` | A starts after B starts, and ends before B ends |
| `A within B` | The same, but they may start or end together |
| `A overlaps B` | They share some time. Either may start first, or contain the other |
| `A coincides with B` | They start together and end together |
| `A starts during B`, `A ends during B` | That edge of A is after B starts and before B ends |
| `A starts when B` | They start together |
| `A starts when B ends` | Any two edges: `starts` or `ends` on each side, and between them `when`, `before`, `after`, `no later than` or `no earlier than` |

You can also write `begins` for `starts`, `overlaps with`, and `is` or `happens` in front of a plain `before`, `after`, `during` or `within`.

An episode may end with a note, and a statement with its evidence, such as a quotation or a page. Put either after a colon. They change no meaning, and evidence is shown wherever its statement is quoted. Case doesn't matter in a name or a statement, and nor do full stops at the ends of words.

## When statements conflict

If your statements can't all be true, there's no story order. The report gives the ones that go in a circle instead, and those no longer conflict among themselves if you drop any one of them. The picture draws each circle as a **ring**, in place of the bars. This is how the report on stories/alibi.story ends.

    These 4 statements can't all be true
      line 12: the blackout during the card game
      line 13: the shot during the blackout
      line 14: the walk starts when the card game ends
      line 15: the walk before the shot
    because time would run in a circle:
      the blackout ends before the card game ends (line 12)
      the card game ends no later than the walk starts (line 14)
      the walk starts before the walk ends (it takes time)
      the walk ends before the shot starts (line 15)
      the shot starts before the shot ends (it takes time)
      the shot ends before the blackout ends (line 13)

## Settling an argument

Did the quarrel come before the wreck, and where does the text say so? Put the question as a statement, in any of its wordings.

    $ tmp/storytime stories/keeper.story --ask "the quarrel before the wreck"
    The Keeper's Daughter

    Question 1: the quarrel before the wreck
    Yes, because of
      line 20: the wreck during the dark lamp: p. 7, "no light showed him the reef"
      line 22: the quarrel before the dark lamp: p. 6, by Father's account

But what if Father lied? Set his line aside, and suppose something else, without editing the story.

    $ tmp/storytime stories/keeper.story --ask "the quarrel before the wreck" \
        --without 22 --suppose "the quarrel during the dark lamp"
    The Keeper's Daughter

    Trial reading
      without line 22: the quarrel before the dark lamp: p. 6, by Father's account
      supposition 1: the quarrel during the dark lamp

    Question 1: the quarrel before the wreck
    Open, and this is what's known
      the quarrel starts in any order with the wreck starts
      the quarrel starts in any order with the wreck ends
      the quarrel ends in any order with the wreck starts
      the quarrel ends in any order with the wreck ends

So the case rests on his word. All three options may be repeated.

- **`--ask`** prints its answers in place of the telling order and the story order. The answer is yes if it's true however the story happened, no if it can't be true, and otherwise open. The statements cited force a yes or a no by themselves, with none to spare. If single statements would do, it's the first of them, and if none is needed, it says "in any story". An impossible story answers nothing, and gets its usual report. Questions don't affect each other or the picture, and can't be used with `--svg -`.
- **`--without`** sets aside the statement on a line, and **`--suppose`** adds one, as if at the story's end. The report, the answers, the picture and the exit code all follow that reading. The report and the picture both begin, after any title, with "Trial reading" and what was changed.

## Hiding an episode

One loosely placed episode blurs all of its neighbors. In stories/emily.story, little says when the taxes were remitted, so it leaves the smell and Homer's return soft at both ends. Hide that episode for a clean handout, without editing the story.

    $ tmp/storytime stories/emily.story --hide "taxes remitted" --svg tmp/emily.svg
    A Rose for Emily

    Telling order
      1. the funeral
      2. taxes remitted: the Colonel's tale (starts earlier)
      3. the smell (earlier or later?)
      4. father's death (starts earlier)
      5. Homer's return (starts later)
      6. the funeral (starts later)

    Hidden episodes
      taxes remitted

    Story order: the only one that fits
      [1]   father's death starts
      [2]   father's death ends
      [3]   Homer's return starts
      [4]   Homer's return ends
      [5]   the smell starts
      [6]   the smell ends
      [7]   the funeral starts
      [8]   the funeral ends

`--hide` may be repeated, and used with any other option. The name is matched as in a statement.

- A hidden episode has no edges in the story order, and no bar. It gives the others no `?`, soft edge or open order. Its stops stay, and in the picture they're dimmed and have no link.
- The hidden episodes are named just before the story order, and under the bars.
- What you said about a hidden episode still counts. If A is before it and B is after it, A is still before B. Answers are the same as without `--hide`, and so are an impossible story's report and picture. It makes no trial reading.
- An unknown name is a faulty option, and so is hiding every episode.

## How sure it is

The proofs cover what the program works out: orders, circles, answers and positions in the picture. Reading your text and options is only tested, and so is writing the results as words and shapes. Below, a *timing* is one way that the story could have happened, with a time for every edge.

These things are **proved**, for a story of any size:
- The order of two edges is exact. "Before", "together" or "after" is allowed just if some timing has it. So no open order is taken as settled, and no settled one as open. That includes whether a stop starts earlier or later than the one before.
- An edge counts as sharp just if its order with every shown edge is settled. So a hidden episode softens none.
- Edges that are put at one moment coincide in every timing.
- The story order has no edge of a hidden episode. Every episode either has a bar or is in the list of hidden names.
- A trial reading keeps the story's episodes and telling. It has your statements in order, less those set aside, and then the suppositions. Its list of changes has every statement that came or went.
- The reader's line has a place for each stop. The places run from left to right without touching, inside the margins.

Other things are **checked on every run**, before anything is shown. The program stops if a check fails, and these are proved of whatever passes:
- The bars agree with every statement about them. Their edges are in the order of some timing of the whole story, hidden episodes included.
- Just the episodes that are shown have a row. Two bars share a row only if one certainly follows the other, and no bar covers another.
- A circle's statements can't all be true, but if you drop any one, the others can. No two circles share a statement, and the story is possible without all of the circles' statements.
- A question is answered yes or no just if the statements force that. Those that are cited force it by themselves, and don't if you drop any one. What an open answer says of two edges is exact.

It's **partly proved** that `--svg` doesn't replace a file of yours, unless it's empty or begins with `<svg `.
- It's proved that the program looks at the file before it saves, and saves no other file.
- It makes an exception for a stream, such as /dev/stdout. That it never mistakes an ordinary file for a stream is only tested.
- It looks before it works the story out, so it can't protect a file that another program writes in between.

The rest is **only tested**:
- Each kind of statement means what the table above says. The proofs rest on this.
- The checks never fail, so every story gets either an order or a circle, and every question about a possible story gets an answer.
- The report's story order has every edge that's shown, in the same order as the bars.
- Each stop is drawn at its own place, in telling order.
- No fewer rows would do, and all the edges that must coincide are grouped together.
- An answer cites statements in the order that they were written. If single statements would do, it cites the first. An open answer compares the right four pairs of edges.
- A question or a supposition reads as it would on a line of the story. Generated trial readings give the same report, exit code and bars as the edited story.
- With `--hide`, the story order, rows, sharp and soft edges and open orders are what you'd get by deleting the hidden episodes, and writing out every order that followed through them. The telling, the answers, the conflicts and an impossible story's picture don't change, and no episode on a ring is dimmed.
- Generated stories are written in all the wordings above, and have to read back line for line. A line with two readings has to be refused, and so does a statement with a dash. Invisible marks, scattered through a story and its options, have to change nothing.
- Tests read the report's telling order, story order, open orders, circles, answers, hidden names and a trial reading's changes back from its words.
- Tests read the picture's stops, links, bars, rows, sharp and soft edges, dotted lines, open orders, rings, hidden names and a trial reading's changes back from the finished SVG.
- The picture's style sheet hides no sharp or soft edge, link or dotted line, and leaves the hidden names and a trial reading's changes legible.
- Chromium prints pictures of several shapes, and its pages have to hold all of each. It also has to draw a picture among others just as it does alone, and keep the hidden names in a page that hides `.hidden`. No other browser is tried, and the test is skipped if Chromium is missing.
- Saving the picture never replaces a story, even one that begins with `<svg `, and does replace an earlier picture.

The tests compare with two slow models. One tries all 23,917 ways to time four episodes. The other deduces what follows in stories of up to fourteen, and is itself tested against the first. The widths of the picture's text are estimates.

## Fine print

### Running it

With no file, the program reads standard input. `--svg -` prints only the picture, in place of the report. It exits with 0 for a possible story, 1 for an impossible one, 2 for input that it can't read, and 3 for output that it can't write.

If the story has mistakes, only those are reported, even on a line that's set aside. Otherwise every faulty option is. Either way, nothing else is printed or saved, and the exit code is 2.

There's no limit on a story's size, but time and memory grow roughly with its square. A thousand episodes take about a tenth of a second, and five thousand took up to 7 seconds and 700 MB. An answer that cites 2,000 statements took under a second.

### Which files `--svg` replaces

`--svg` replaces an existing file only if it's empty or its first bytes are `<svg `, as in the program's own pictures, and never if it reads as a story. Any other file, even an SVG that begins with `<?xml`, is left as it was. Then nothing is printed but a message, and the exit code is 2. A second `--svg` is refused in the same way, before any file is read.

### Names, notes and colons

The first colon that doesn't have a digit (0 to 9) directly on both sides ends the name and begins the note, with or without a space. So `the 10:30 train` is a name. Later colons belong to the note. A statement's evidence begins by the same rule. A title's colon needs no space either.

An episode's line is refused if its name, without its note, reads as a statement with a listed episode on each side, whether those are listed above it or below. So `- Mara meets Tom` is a fair name, unless both `Mara` and `Tom` are episodes. Then you have to rename one of the three.

### Pasted text

The apostrophes `’`, `‘` and `ʼ` (U+02BC) match `'`, the quotation marks `“` and `”` match `"`, and `…` counts as three full stops. A name is shown as it was first listed, and a statement as it was written.

Pasted text often carries invisible marks. A story, a question, a supposition and a name to hide are read as though these weren't there, and they're never shown: U+00AD, U+061C, U+200B, U+200E, U+200F, U+202A to U+202E, U+2060, U+2066 to U+2069, and U+FEFF.

Other look-alikes stay different, so they can still turn a return into a new episode. That includes the joiners U+200C and U+200D, and the wide colon `：` begins no note.

### Printing or pasting the picture

Printed from a browser, the picture shrinks in proportion to the paper's width, and a tall one runs on to more pages. A story with many stops comes out small, so try wider paper or landscape.

You can paste any number of pictures into one web page, and each looks as it does alone. The same input always gives the same bytes. So if you paste the very same picture twice, both use the first one's bars, and Chromium paints neither's while the page hides the first.

A page's other styles can alter a pasted picture, and the picture's styles can alter the page, since it uses common class names such as `title`, `note` and `link`. Showing it with `<img>` is safe from both. The page then decides its size on paper, so let it shrink:

    <img src="keeper.svg" alt="The Keeper's Daughter" style="max-width: 100%">
