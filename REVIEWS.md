# Reviews

## 2027-01-09, of 5a9f18f

**No bug found.**

### What was tried
- 12,000 random stories of up to nine episodes, about 2,000 of them impossible, through the built program and against a model written for this review. They used every wording, odd names (`A & <B>`, `the night before`, `the 10:30 train`, `title`), returns, ties, and mixes of `--hide`, `--without` and `--suppose`. The turns, story order, hidden names, circles, answers, reasons, bars, caps and rows all agreed.
- Text that resembles a statement, a title or markup, control characters, a stray byte order mark, lone CRs, empty and repeated options, and the program piped into itself. Each SVG was well formed.
- `--svg` onto prose, the story, a folder, a dangling link, `/dev/stdin`, `/dev/fd/3` and paths such as `nope/../file`, and the report onto a full disk.
- Stories of 5,000 episodes in seven shapes, 44,850 statements, 22,350 conflicting ones, and 10,000 stops. None took over 5 s or about 720 MB.
- Three pictures in Chromium: hiding in a trial reading, three rings, and long, Hebrew and Cyrillic names.

### For the owner to decide
Each of these was seen. None is counted as a bug, and the documents name the first four.

1. **A dashed line that's nearly a statement becomes an episode, with no warning.** With `- storm`, `- wreck` and `storm before wreck`, the line `- wreck starts before storm` is listed as a third episode, and the exit code is 0. The conflict that the writer meant is missed. `- storm before wreck (p. 2)` becomes an episode too. Should such lines be refused?
2. **`--svg` replaces any file that begins with `<svg `.** A drawing that the program didn't make was replaced without a word. So a handout that's been touched up by hand would be lost too.
3. **A file that appears during a long run is replaced.** Prose that was written to the `--svg` path one second into a run of 5,000 episodes was lost. For a short story there's next to no time for this.
4. **A hidden episode is dimmed even if it's on a circle** (the open question in NOTES.md). With `stories/alibi.story --hide "the shot"`, its stop looks like one that has no part in the conflict, while the ring names it. Nothing in that picture says that it was hidden.
5. **Names that look the same can be two episodes.** `- storm`, and then `- storm` with a zero-width space (U+200B) after it, as pasted text can have, give two episodes and no warning. So do `- the “accident”` and `- the "accident"`, though curly and straight apostrophes match. The second is then unplaced, and softens every edge. Also, a right-to-left mark (U+200F) in a Hebrew name is printed in the report as `�`.
6. **Refusing to overwrite a huge text file is slow.** `--svg` onto a 500 MB CSV file took 25 s and 1.8 GB to say that it isn't a picture. Onto 3 GB of zero bytes it took 59 s and 21 GB. It's refused correctly, and takes a slip of the hand.
7. **`--svg /dev/stdout` doesn't always just add to a file,** as NOTES.md has it. After the shell's `1<>notes.txt`, it writes over the start of that file, as any printing would.

## 2027-01-09, second review, of 320167b

**No bug found.** The code is the same as for the review above, so this one looked elsewhere.

### What was tried
- 4,000 random stories of 15 to 60 episodes, 842 of them impossible, against a new model. The circles, answers, reasons, bars, caps, fades and fewest rows all agreed. With `--hide`, the story order was the same as after deleting those episodes and writing out what followed through them.
- 400 pictures of bars and rings, measured in Chromium, with long names, notes and evidence, in capitals, German and Russian. No text was cut off, overlapped other text or outgrew its bar. The font was Liberation Sans, and there was none for Chinese or Japanese.
- Printing a picture, and putting two in one web page.
- `--svg` onto prose through hard links, chains of links, `/proc/self/cwd` and a folder's descriptor, and with a name of 255 bytes. The prose was never lost. Also named pipes, 60 saves of one file at once, and a save that's cut short, which kept the old picture.
- Misspelled and unquoted options, odd numbers for `--without`, arguments that aren't UTF-8, a story in UTF-16, a story given twice over, and closed streams.
- Trees, random partial orders, one long circle and random conflicts, of 3,000 episodes each, and 300,000 words or more on one line. None took over 3 s. Thirty questions that each cite about 3,000 statements took 20 s in all.

### For the owner to decide
Each of these was seen, and none is counted as a bug. The seven above still stand.

8. **Pasted into one web page, a second picture loses its soft edges.** Take `- wake`, `- storm`, `- dream` and `wake before storm`. Draw it with `--hide dream`, and again with `--without 4` as well, and paste the text of both SVGs into one HTML page. All four edges of the second should be soft, but they're drawn square, with no fade, though also with no cap. And if the page has the common style `.hidden { display: none }`, nothing is named under "Hidden episodes". Both pictures are right when they're shown by `<img>`. Should rules 3 and 13 hold for a pasted picture?
9. **A printed handout loses its right side, from ten stops up.** Chromium, printing the picture of stories/keeper.story to PDF with its default settings, makes one page that holds 1,112 of the 1,472 pixels. Stops 10 to 12 and the bar of the relighting are cut off. A story of nine stops with short names fitted. Should the picture shrink to fit the paper?
10. **A statement in a note isn't used, and there's no warning.** With `- storm`, `- wreck: before storm` and `storm before wreck`, the exit code is 0, and the report says `wreck: before storm (starts later)`. That follows the rule for notes, but a writer may think that they've stated it.
11. **More ways for a return to become a new episode,** as in point 5. After `- the wake`, the line `- the wake：she sits`, with the wide colon of a Chinese or Japanese keyboard, is another episode, and softens every edge. `wait…` and `wait...` are two as well, and so are `Homerʼs return` (U+02BC) and `Homer's return`.
12. **A second `--svg` silently cancels the first.** `--svg a.svg --svg b.svg` saves only b.svg, with exit code 0. So an old picture in a.svg stays, and can pass for the new one.
