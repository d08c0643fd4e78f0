# Notes

## Open questions about the spec
None.

## Rules that must always hold
1. The bars that I'm shown agree with every statement that I wrote.
2. If my statements can't all be true, I get no bars. I'm shown statements of mine that really do conflict, with no innocent one among them, and no episode on their circle is dimmed.
3. An order that my statements leave open is never shown as certain, whether by a sharp edge, by two bars in one row or in words. One that they settle is never shown as open, and a hidden episode never blurs the ones that I'm shown.
4. The reader's line has my episodes in exactly the order that I listed them, each linked to its own bar unless I hid it.
5. No bar covers another, and there are no more rows than rule 3 needs.
6. No line of my story is skipped or guessed at, and one that reads as a statement about my episodes never silently becomes an episode. If a line can't be read in exactly one way, I'm told which it is.
7. The invisible marks that README.md lists never change a report, a picture or an exit code.
8. Saving a picture never destroys a file of mine that isn't a picture.
9. I'm told yes or no just when my statements force it, and the statements cited force it by themselves, with none to spare.
10. A trial reading gives the orders and conflicts that editing my story would, and nothing printed or drawn from it can pass for the story as written.
11. A story order or a set of bars that lacks an episode always says which.
12. A picture keeps all of its stops, soft edges and hidden names, on paper or beside another picture.

In a trial reading, "my statements" are those that aren't set aside, and the suppositions. They always include those about a hidden episode.

## Other rules

### The story
- A story needs at least one episode, and has at most one title.
- A name can't begin with `#` or `-`, and a comment takes a whole line.
- A line ends with LF or CR LF. One with any other line break among its words (a lone CR, a vertical tab, a form feed, U+0085, U+2028 or U+2029) is refused, even if it's a comment.
- Case follows Unicode's default rules. So `Maße` and `Masse` are one name, and the Turkish `IŞIK` and `ışık` are two.
- A statement may come above the episodes that it names.
- A dashed line that's only nearly a statement, such as `- storm befor wreck` or `- storm ends when wreck`, is an episode.
- A name that's refused because it reads as a statement counts as listed when the other lines are checked.
- `A ends when B` and the like are refused, since they don't say which edge of B is meant.

### The report and the picture
- The telling order is never evidence of what happened first. It only breaks ties in where soft edges are drawn.
- An episode that the telling returns to has one bar. Its color goes by where it's first listed, whatever is hidden.
- Mending one circle may bring another to light.
- An impossible story's picture has the reader's line, with the episodes that are on no circle dimmed.
- The picture lists at most eight of the open orders, those whose edges are closest in the drawn order, and says how many there are.
- In the picture of a trial reading, the SVG's own title, which a browser shows on its tab, ends with "(trial reading)".

### The options
- A question, a supposition or a name to hide is one line. One with any line break among its words, even a plain one, is refused. So is a question or a supposition that's blank, a comment, a title or an episode.
- `--hide` takes a name alone, so one with a note after it is an unknown name. An unknown name is reported each time that it's given.
- Faulty options are reported in this order: `--ask` with `--svg -`, the lines to set aside, the suppositions, the questions, and the episodes to hide, each as given, and last that none is left to show. A `--without` that isn't a number is reported among them.
- Invisible marks are ignored in `--without`'s number. They count in a file's name, and in an option's own name.
- The file that `--svg` names is checked before the story and the other options are read for mistakes. One that can't be read exits with 3, and so does one that can't be written, unless it reads as a story.
- `--svg /dev/stdout` prints both the picture and the report, even into a file that isn't a picture. They go where any printing would: at the file's end after the shell's `>>`, and over its start after `1<>`. Through a link of your own to /dev/stdout, such a file is left alone, with exit code 3.
