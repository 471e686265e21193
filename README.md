# Washing Up Afterward

The guests have gone, and each of the twelve dishes in the sink remembers a moment of your dinner
party. Pick one to get its scene. The narrator introduces people as you meet them, steps back with
"had", and treats a scene as a mystery or an explanation according to what you've washed so far.

Build it with `stet build`, which writes tmp/main.

    tmp/main                   # a new evening
    tmp/main 7                 # evening 7, which is always the same party
    tmp/main 7 --order 5,10,1  # just the story that washing those dishes tells

Type a dish's number or part of its name, such as `cracked glass`. `any` takes whatever comes to
hand, `look` shows the sink, and `quit` leaves the rest to soak. For the full effect, wash the same
evening twice, in different orders.

An evening weaves together four of the twelve plots in src/plots/, with its own guests, menu, weather
and timing. To write another, see src/plot.stet and src/script.stet. The tests proofread it.

## What's proved
- A dish that's in the sink is never refused, and one that has been washed is never told again.
- Washing doesn't change the record of what happened at the party.
- When the narrator asks what to call a guest, it gets an introduction the first time, and the bare
  name every time after that.
- The choice between "earlier" and "later", and the minutes between the two scenes, match the timeline.
- For a guest's habit, the weather and the neighbors, the narrator only chooses "again", "still",
  "already", "not yet", "stopped" or "not for the last time" when that's true of the timeline and of
  a scene that you've read.
- Given which of a plot's scenes you've read, the narrator chooses to wonder until the secret is told,
  and never after. The secret answers just the scenes that came ahead of it, and takes back a wrong
  guess just when both of the plot's other scenes did.

## What's only tested or checked
Those proofs are about the narrator's choices. Passing it the right scenes, and turning its choices
into sentences, are only tested, by reading the prose of generated evenings in random orders. That
includes the "had", the lead-ins ("Half an hour later, with the soup still on the table"), and that a
scene shows the same people and events in any order. Making an evening, the endings and the commands
are only tested too.

It's checked as the program runs that nobody is "he" or "she" before being introduced. No test can
tell whether a plot's wording hints too broadly at its secret, so that has only been read.
