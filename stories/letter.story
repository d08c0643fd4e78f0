title: The Last Letter

# Episodes begin with a dash, in telling order. A note may follow a colon.
- the wake: Mara stands by her father's coffin
- the storm
- the wreck
- the letter
- the wake: she sits with him until morning

# Every other line is a statement, and has no dash.
the wreck during the storm: p. 2, "the reef took him"
the letter starts when the wreck ends
the storm before the wake
the letter before the wake
