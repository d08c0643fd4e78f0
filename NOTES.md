# Notes

## Open questions about the spec
None.

## Rules that must always hold
1. The bars that I'm shown agree with every statement that I wrote.
2. If my statements can't all be true, I get no bars. I'm shown statements of mine that really do conflict, with no innocent one among them.
3. An order that my statements leave open is never shown as certain: not by a sharp edge, not by two bars in one row, and not in words.
4. An order that my statements settle isn't shown as open.
5. The reader's line has my episodes in exactly the order that I listed them, each linked to its own bar unless I hid it.
6. No bar covers another, and there are no more rows than rule 3 needs.
7. No line of my story is skipped or guessed at. If it can't be read in exactly one way, I'm told which line it is.
8. Saving a picture never destroys a file of mine that isn't a picture.
9. A line that reads as a statement about my episodes is either used as one or refused. It never silently becomes an episode.
10. I'm told yes or no just when my statements force it, and the statements cited force it by themselves, with none to spare.
11. A trial reading gives the orders and conflicts that editing my story would, and nothing printed or drawn from it can pass for the story as written.
12. A hidden episode never blurs the ones that I'm shown.
13. A story order or a set of bars that lacks an episode always says which.
14. A picture keeps all of its stops, soft edges and hidden names, on paper or beside another picture.
15. The invisible marks that README.md lists never change a report, a picture or an exit code.
16. An episode that's on a circle that I'm shown is never dimmed.

In a trial reading, "my statements" are those that aren't set aside, and the suppositions. They always include those about a hidden episode, so an order that follows through one stays settled.

## Other rules
- Every episode takes some time: it starts before it ends.
- `before` and `during` are strict: `before` leaves a gap, and `during` shares neither edge. `meets`, `within` and `no later than` say the other things.
- `overlaps` gives no order. It only says that the two share some time.
- When the order of two edges that are shown is open, both are soft. So an episode that no statement mentions softens every edge in the story, since it could fall anywhere, unless it's hidden.
- The telling may return to an episode. It has one bar, and a stop on the reader's line for each time that it's listed.
- The telling order is never evidence of what happened first. It only breaks ties in where soft edges are drawn.
- A name can't begin with `#` or `-`, and a comment takes a whole line.
- A line ends with LF or CR LF. One with any other line break among its words (a lone CR, a vertical tab, a form feed, U+0085, U+2028 or U+2029) is refused, even if it's a comment.
- Case follows Unicode's default rules. So `Maße` and `Masse` are one name, and the Turkish `IŞIK` and `ışık` are two.
- A statement may come above the episodes that it names. A name may contain a phrase's words, unless a statement then has two readings, or the name itself reads as one.
- A dashed line that's only nearly a statement, such as `- storm befor wreck` or `- storm ends when wreck`, is an episode.
- A name that's refused because it reads as a statement still counts as listed, when the other lines are checked.
- `A ends when B` and the like are refused, since they don't say which edge of B is meant.
- A story needs at least one episode, and has at most one title.
- The circles that are shown share no statement, and the story is possible without all of their statements. So mending one circle may bring another to light.
- An impossible story still gets its reader's line, with the episodes that are on no circle dimmed.
- The picture asks at most eight of the open questions, those whose edges are closest in the drawn order, and says how many there are.
- A question or a supposition is one line. One with any line break among its words, even a plain one, is refused, and so is one that's blank, a comment, a title or an episode.
- Faulty options are reported in this order: `--ask` with `--svg -`, the lines to set aside, the suppositions, the questions, and the episodes to hide, each as given, and last that none is left to show. A `--without` that isn't a number is reported among them.
- `--hide` takes a name alone. One with a note after it is an unknown name, and one with a line break among its words is refused, as a question is. An unknown name is reported each time that it's given.
- Invisible marks are ignored in `--without`'s number too. They still count in a file's name, and in an option's own name.
- Hiding an episode doesn't change the colors of the others.
- In the picture of a trial reading, the SVG's own title, which a browser shows on its tab, ends with "(trial reading)".
- The file that `--svg` names is checked before the story and the other options are read for mistakes. One that can't be read exits with 3, and so does one that can't be written, unless it reads as a story.
- `--svg /dev/stdout` prints both the picture and the report, even into a file that isn't a picture, since that only adds to it. Through a link of your own to /dev/stdout, such a file is left alone, with exit code 3.
