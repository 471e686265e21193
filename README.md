# Washing Up Afterward

The guests have gone, and each of the twelve dishes in the sink remembers a moment of your dinner
party. Pick one to get its scene. The narrator introduces people as you meet them, steps back with
"had", and treats a scene as a mystery or an explanation according to what you've washed so far.

Build it with `stet build`, which writes tmp/main.

    tmp/main                   # a new evening
    tmp/main 7                 # evening 7, which is always the same party
    tmp/main 7 --order 5,10,1  # just the story that washing those dishes tells

Type a dish's number or part of its name, such as `cracked glass`. `any` takes whatever comes to
hand, `look` shows the sink, and `quit` leaves the rest to soak. For the full effect, wash the same
evening twice, in different orders. To look before you wash, follow the evening or take stock:

    look at 3    see who a dirty dish remembers, and when, without washing it
    look spoon   the same, for each dirty dish that the words fit
    later        wash the dirty dish that happened soonest after the last scene
    earlier      or the one that happened most recently before it
    later Gus    the same, among the scenes that name a guest you've met
    rack         list the washed dishes by time, with the questions that are still open
    who          recall each guest you've met, and the dishes that remember them
    who is Gus   or just one of them

Looking names only the guests that the story has introduced, and counts the rest:

    The sugar bowl remembers Lorcan and two guests you haven't come across,
    at 10:10.

An evening weaves together four of the twelve plots in src/plots/, with its own guests, menu, weather
and timing. To write another, see src/plot.stet and src/script.stet. The tests proofread it.

## What's proved
These hold for any evening and any order. They don't rule out a crash.

- A dish that's in the sink is never refused, and one that has been washed is never told again.
- Washing doesn't change the record of what happened at the party. A dish's scene is written from its
  own script, and each blank for a name, a food or a plot's detail gets the same one in any order.
- When the narrator asks what to call a guest, it gets their name and description the first time in
  the story, and the bare name every time after that.
- A scene's lead-in has "earlier" if it came before the dish that was washed last, and "later" if it
  came after, and goes by the true number of minutes between them. The narrator asks for a script's
  "had" wording just when the scene came before that one.
- For a guest's habit, the weather and the neighbors, the narrator only chooses "again", "still",
  "already", "not yet", "stopped" or "not for the last time" when that's true of the timeline and of
  a dish that you've washed.
- The narrator asks for a script's knowing wording just when you've washed that plot's secret. It
  chooses to wonder until the secret is told, and never after. The secret answers just the scenes that
  came ahead of it, and takes back a wrong guess just when both of the plot's other scenes did.
- The narrator chooses a surprise just when a secret explains a scene that you've read, and goes by
  the true number of mysteries solved before it.
- A plot's afterword is only written once all three of its dishes have been washed.
- `later` and `earlier` wash a dirty dish that lies that way from the scene told last, never pass over
  one that fits, and only wash nothing if none does. Which guests a scene names is only tested.
- A line that's read as `rack`, `who`, `look` or `look at` changes nothing, not even what `any` will
  pick. Nor does any other line that washes nothing and doesn't end the story.
- Looking at a dish picks out just those of its scene's guests that you've met, each once and by their
  own name, and counts the rest. Its time is the one that the scene's lead-in goes by. Which guests a
  scene names, and in what order, is only tested.
- The rack's entries are just the washed dishes, by time. A dish is explained only by its own secret's
  dish, once that's washed. Until then it has the first remark that was made when it was washed.
- The guests for `who` are just those you've met, and the dishes for each are washed ones, by time.
- A name is recognized just when it's that of a guest you've met. All other names get the same reply,
  so it can't tell an unmet guest from a stranger.

The story's proofs start at `Narrator.wash` and `Narrator.epilogue`, and the compiler checks that
nothing else fills in a script. They stop at the narrator's choices, and take the evening as they find
it. The commands' proofs start once a line has been read, and stop at what a reply is to list.

## What's only tested
- **Turning the choices into sentences:** reading a script's marks, the words for each choice, the
  rest of a lead-in ("Half an hour", "with the soup still on the table"), and putting the paragraphs
  together. So it's tested, and not proved, that the printed words keep a secret. The story is
  compared word for word with a plain narrator's, in src/model.tests, for generated evenings and
  orders, and for every plot in every order of its own dishes. Other tests read the prose as a reader
  would, and hold its words about time against the timeline.
- **Making an evening,** including that the sink has each scene once and no two at the same time, and
  that a scene which has to begin or end its course does. So is looking up a dish's script, its cast
  and a guest's pronouns.
- **Reading a line, the menu, the printing and the ending's summary,** and that a finished plot does
  get its afterword.
- **The words of `rack` and `who`,** including the times, the order of the guests, and that a dish's
  first remark is its question. They're compared with the plain narrator's, as are the dishes that
  `later` and `earlier` pick. Another test reads the replies for any dish, guest or remark that the
  story hasn't printed.
- **The words of `look at`,** and which dishes it answers for. The words are compared with the plain
  narrator's. Another test looks at each dish and then washes it, and holds the reply to the names in
  the printed scene, the names printed before it, and the time in the rack.
- **The plots' scripts.** Both tenses have the same verb, and no pair of wordings changes a name or a
  speech. Every scene names a guest. No script has its own "earlier", "again" or "still", or speaks
  of a guest who may not have been introduced.

It's also checked as the program runs that nobody is "he" or "she" before being introduced.

## What has only been read
- That a vague wording and a knowing one, such as "something small" and "the ring", describe the same
  event. A test fails if a pair isn't on the list in src/themes.tests of those that have been read, but
  it can't tell whether the list is right.
- That a plot's wording doesn't hint too broadly at its secret, and that its scenes and remarks agree
  with each other.
- That every scene which has to begin or end its course is marked that way.
