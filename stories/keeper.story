title: The Keeper's Daughter

# The episodes, in the order that the reader meets them.
- the wake: Mara stands by her father's coffin
- the ferry: she crosses to the island
- childhood: summers in the lamp room
- the storm: the night nobody speaks of
- the logbook: she finds a page torn out
- the quarrel: Father and Tom on the stairs
- the dark lamp: the light goes out
- the wreck: Tom's boat strikes the reef
- the city years: she never writes home
- the letter: Father confesses, and doesn't post it
- the wake: she sits with him until morning
- the relighting: she climbs the tower

# What the text tells us.
the storm during childhood
the dark lamp during the storm
the wreck during the dark lamp: p. 7, "no light showed him the reef"
the quarrel during childhood
the quarrel before the dark lamp: p. 6, by Father's account
the city years starts when childhood ends
the letter after the storm
the letter before the ferry
the ferry starts when the city years ends
the ferry before the wake
the logbook during the wake
the relighting starts when the wake ends
