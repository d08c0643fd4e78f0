# Story Time Without Dates

`storytime` works out what happened when in a tale full of flashbacks. You list the episodes in the order that they're told, and say what you know, such as `the wreck during the storm`. It prints the order of their beginnings and endings, and can draw them as bars, linked to the order on the page. Edges whose order you left open are drawn soft. If your statements can't all be true, it shows the ones that go in a circle instead.

## Running it

    stet build -o tmp/storytime
    tmp/storytime stories/keeper.story                       # prints the report
    tmp/storytime stories/keeper.story --svg tmp/keeper.svg  # saves the picture too
    tmp/storytime stories/alibi.story --svg - > tmp/alibi.svg  # prints only the picture, here of a conflict

With no file, it reads standard input. It exits with 0 for a possible story, 1 for an impossible one, 2 for input that it can't read, and 3 for output that it can't write.

## Writing a story

    title: The Keeper's Daughter

    # Episodes begin with a dash, in telling order. A note may follow a colon.
    - the wake: Mara stands by her father's coffin
    - the storm
    - the wreck
    - the letter
    - the wake: she sits with him until morning

    # Every other line is a statement.
    the wreck during the storm
    the letter starts when the wreck ends
    the storm before the wake
    the letter before the wake

This story returns to the wake, and leaves one thing open: whether the letter was finished before the storm was over. Case and full stops at the ends of words don't matter.

| Statement | Meaning |
|-|-|
| `A before B`, `B after A` | A ends, and some time later B starts |
| `A meets B` | A ends just as B starts |
| `A during B`, `B contains A` | A starts after B starts, and ends before B ends |
| `A within B` | The same, but they may start or end together |
| `A overlaps B` | They share some time. Either may start first, or contain the other |
| `A coincides with B` | They start together and end together |
| `A starts during B`, `A ends during B` | That edge of A is after B starts and before B ends |
| `A starts when B` | They start together |
| `A starts when B ends` | Any two edges: `starts` or `ends` on each side, and between them `when`, `before`, `after`, `no later than` or `no earlier than` |

You can also write `begins` for `starts`, `overlaps with`, and `is` or `happens` in front of a plain `before`, `after`, `during` or `within`.

## Reading the picture

- The **reader's line** has a numbered stop for each episode that you listed. Between two stops, it says how the second's start lies against the first's.
- A **sharp edge** has the same order with every other edge, however the story happened. A **soft edge** doesn't, and is drawn at one place where it could be. The report lists every order that's open.
- Bars in one **row** certainly follow each other, and a **dotted line** joins edges that certainly coincide. Lengths mean nothing.
- A **ring** is an impossible circle. Its statements no longer conflict among themselves if you drop any one of them.

## How sure it is

Proved, of the statements as they were read:
- When the program finds the order of two edges to be settled, it holds in every timing that fits the statements. An edge that it finds to be sharp can't change places with any other.
- Breaking a statement down into comparisons of edges neither adds nor loses anything.
- Turning the order into pixels keeps every statement true.
- The formula that places the reader's stops puts each to the right of the one before.

Checked on every run, before anything is shown:
- The order that's chosen satisfies every statement.
- Each circle is closed and is made of your statements. It's proved that no timing satisfies a circle that passes this check.

Only tested, mostly against all 23,917 ways to time four episodes:
- Each relation's definition, on which the proofs rest, matches the table above.
- Every story gets either an order or a circle, and a circle has no needless statement.
- No settled order is shown as open.
- Each row is in a certain order, and no fewer rows would do.
- Reading the text, and writing the report and the SVG. The tests read the bars, edges, stops and links back from the finished SVG.

There's no limit on a story's size, but time and memory grow roughly with its square. A thousand episodes take about a tenth of a second, and five thousand took up to 7 seconds and 700 MB.
