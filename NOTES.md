# Notes

## Open questions about the spec
- **Does "before" allow one episode to end just as the next starts?** Taken as no: there's a gap. Likewise "during" shares neither edge. `meets`, `within` and `no later than` say the other things.
- **Does "overlaps" say which episode starts first?** Taken as no. It only says that the two share some time, as in everyday speech, so that no order is invented.
- **When the order of two edges is open, which is softened?** Both. So an episode that no statement mentions softens every edge in the story, since it could fall anywhere.
- **May the telling return to an episode?** Taken as yes. It has one bar, and a stop on the reader's line for each time that it's listed.

## Rules that must always hold
1. The bars that I'm shown agree with every statement that I wrote.
2. If my statements can't all be true, I get no bars. I'm shown statements of mine that really do conflict, with no innocent one among them.
3. An order that my statements leave open is never shown as certain: not by a sharp edge, not by two bars in one row, and not in words.
4. An order that my statements settle isn't shown as open.
5. The reader's line has my episodes in exactly the order that I listed them, each linked to its own bar.
6. No bar covers another, and there are no more rows than rule 3 needs.
7. No line of my story is skipped or guessed at. If it can't be read in exactly one way, I'm told which line it is.

## Other rules
- Every episode takes some time: it starts before it ends.
