title: The Colonel's Alibi

- the inquest: the Colonel gives his account
- the dinner: eight sit down, and seven get up
- the blackout: every lamp in the house fails
- the card game: he swears he never left the table
- the shot: heard from the boathouse
- the walk: the maid sees him on the lawn
- the arrest

the dinner before the card game
the blackout during the card game
the shot during the blackout
the walk starts when the card game ends
the walk before the shot
the shot before the inquest
the arrest after the inquest
