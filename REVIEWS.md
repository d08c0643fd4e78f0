# Reviews

## 2027-01-09, of 5a9f18f

**No bug found.**

### What was tried
- 12,000 random stories of up to nine episodes, about 2,000 of them impossible, through the built program and against a model written for this review. They used every wording, odd names (`A & <B>`, `the night before`, `the 10:30 train`, `title`), returns, ties, and mixes of `--hide`, `--without` and `--suppose`. The turns, story order, hidden names, circles, answers, reasons, bars, caps and rows all agreed.
- Text that resembles a statement, a title or markup, control characters, a stray byte order mark, lone CRs, empty and repeated options, and the program piped into itself. Each SVG was well formed.
- `--svg` onto prose, the story, a folder, a dangling link, `/dev/stdin`, `/dev/fd/3` and paths such as `nope/../file`, and the report onto a full disk.
- Stories of 5,000 episodes in seven shapes, 44,850 statements, 22,350 conflicting ones, and 10,000 stops. None took over 5 s or about 720 MB.
- Three pictures in Chromium: hiding in a trial reading, three rings, and long, Hebrew and Cyrillic names.

### For the owner to decide
Each of these was seen. None is counted as a bug, and the documents name the first four.

1. **A dashed line that's nearly a statement becomes an episode, with no warning.** With `- storm`, `- wreck` and `storm before wreck`, the line `- wreck starts before storm` is listed as a third episode, and the exit code is 0. The conflict that the writer meant is missed. `- storm before wreck (p. 2)` becomes an episode too. Should such lines be refused?
2. **`--svg` replaces any file that begins with `<svg `.** A drawing that the program didn't make was replaced without a word. So a handout that's been touched up by hand would be lost too.
3. **A file that appears during a long run is replaced.** Prose that was written to the `--svg` path one second into a run of 5,000 episodes was lost. For a short story there's next to no time for this.
4. **A hidden episode is dimmed even if it's on a circle** (the open question in NOTES.md). With `stories/alibi.story --hide "the shot"`, its stop looks like one that has no part in the conflict, while the ring names it. Nothing in that picture says that it was hidden.
5. **Names that look the same can be two episodes.** `- storm`, and then `- storm` with a zero-width space (U+200B) after it, as pasted text can have, give two episodes and no warning. So do `- the “accident”` and `- the "accident"`, though curly and straight apostrophes match. The second is then unplaced, and softens every edge. Also, a right-to-left mark (U+200F) in a Hebrew name is printed in the report as `�`.
6. **Refusing to overwrite a huge text file is slow.** `--svg` onto a 500 MB CSV file took 25 s and 1.8 GB to say that it isn't a picture. Onto 3 GB of zero bytes it took 59 s and 21 GB. It's refused correctly, and takes a slip of the hand.
7. **`--svg /dev/stdout` doesn't always just add to a file,** as NOTES.md has it. After the shell's `1<>notes.txt`, it writes over the start of that file, as any printing would.
