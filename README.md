# Washing Up Afterward

The guests have gone, and each of the twelve dishes in the sink remembers a moment of your dinner
party. Pick one to get its scene. The narrator introduces people as you meet them, steps back with
"had", and treats a scene as a mystery or an explanation according to what you've washed so far.

Build it with `stet build`, which writes tmp/main.

    tmp/main                   # a new evening
    tmp/main 7                 # evening 7, which is always the same party
    tmp/main 7 --order 5,10,1  # just the story that washing those dishes tells

Type a dish's number, part of its name or both, such as `cracked glass`, `3 ladle` or `ladle (3)`.
`any` takes whatever comes to hand, `look` shows the sink, and `quit` leaves the rest to soak. For the
full effect, wash the same evening twice, in different orders. To look before you wash, follow the
evening or take stock:

    look at 3    see who a dirty dish remembers, and when, without washing it
    look spoon   the same, for each dirty dish that the words fit
    later        wash the dirty dish that happened soonest after the last scene
    earlier      or the one that happened most recently before it
    later Gus    the same, among the scenes that name a guest you've met
    rack         list the washed dishes by time, with the questions that are still open
    who          recall each guest you've met, and the dishes that remember them
    who is Gus   or just one of them

Washing can't be undone, so it takes a number or a whole word of the name, other than `of` and `dish`.
If you type `late`, you get "If you mean the untouched plate, type 7." But a stray word that is whole,
such as `cold`, still washes its dish.

Looking names only the guests that the story has introduced, and counts the rest:

    The sugar bowl remembers Lorcan and two guests you haven't come across,
    at 10:10.

An evening weaves together four of the twelve plots in src/plots/, with its own guests, menu, weather
and timing. To write another, see src/plot.stet and src/script.stet. The tests proofread it.

## What's proved
These hold for any evening and any order. They don't rule out a crash.

**The story.** What's proved is what the narrator chooses to say, given the evening. Making the evening
and turning those choices into sentences are only tested.

- The narrator will tell any dish that's still in the sink, and never tells one twice.
- Washing doesn't change what happened at the party. A dish's scene always comes from the same script,
  with the same guests, food and details.
- A guest gets their name and description the first time that the story names them, and just the name
  after that.
- A scene opens with "earlier" if it happened before the scene told last, and with "later" if it
  happened after, going by the true minutes between them. It steps back with "had" just when it's
  "earlier".
- Of a guest's habit, the weather or the neighbors, the narrator says "again", "still", "already", "not
  yet", "stopped" or "not for the last time" only when it's true, measured from a scene you've read.
- Of the weather or the neighbors, a true "still" is left out just when the last that you heard was
  that it had stopped or not yet begun, in a scene that happened before this one.
- A plot's scenes are vague, and the narrator wonders about them, until you wash the dish with its
  secret. From then on they're told knowingly, and the wondering stops.
- A secret explains just those of its plot's scenes that you've already read. The narrator takes back
  a wrong guess just when you've read both.
- The narrator is surprised just when a secret explains a scene you've read, and picks the reaction by
  how many mysteries you've solved before.
- You never get a plot's closing paragraph unless you've washed all three of its dishes.

**The commands.** What's proved is how each one works out its answer. It's only tested that the line you
type runs the right command, for the right dish, guest or direction, and prints that answer. Which
guests a scene names, and in what order, is only tested too.

- A line picks a dirty dish by number or name only if it has that dish's number, or a whole word of its
  name other than `of` and `dish`. Splitting the line into words and reading a number are only tested,
  and so is that such a line does wash the dish.
- `later` and `earlier` wash a dirty dish that lies that way from the scene told last. They never pass
  over one that fits, and wash nothing only if none does.
- A line that's taken as `rack`, `who`, `look` or `look at` changes nothing, not even what `any` will
  pick. Nor does any other line, unless it washes a dish or ends the story.
- `look at` names just those of a scene's guests that you've met, each once, and counts the rest. It
  gives the time that the story goes by.
- `rack` lists just the washed dishes, by time. A dish is explained only by the dish with its plot's
  secret, once you've washed that. Until then it keeps the narrator's first remark about it.
- `who` recalls just the guests you've met, and lists each one's dishes by time. That it leaves out the
  dirty dishes is only tested.
- A name is recognized just when it belongs to a guest you've met. All other names get the same reply,
  so you can't tell an unmet guest from a stranger.

In the code, the story's proofs start at `Narrator.wash` and `Narrator.epilogue`, and the compiler
checks that nothing else fills in a script.

## What's only tested
- **Turning the choices into sentences:** reading a script's marks, the words for each choice, the
  rest of a scene's opening ("Half an hour", "with the soup still on the table"), and assembling the
  paragraphs. So it's tested, and not proved, that the printed words keep a secret. The story is
  compared word for word with a plain narrator's, in src/model.tests, for generated evenings and
  orders, and for every plot in every order of its own dishes. Other tests read the prose as a reader
  would, and hold its words about time against the timeline.
- **Making an evening,** including that the sink has each scene once and no two at the same time, and
  that a scene which has to begin or end its course does. So is looking up a dish's script, its cast
  and a guest's pronouns.
- **Reading a line and running its command, the menu, the printing and the ending's summary,** and
  that a finished plot does get its closing paragraph. One test types back each dish as the sink and
  "Which one" show it, and another ends the commands with runs of question marks and punctuation.
- **The words of `rack` and `who`,** including the times, the order of the guests, and that a dish's
  first remark is its question. They're compared with the plain narrator's, as are the dishes that
  `later` and `earlier` pick. Another test reads the replies for any dish, guest or remark that the
  story hasn't printed.
- **The words of `look at`,** and which dishes it answers for. The words are compared with the plain
  narrator's. Another test looks at each dish and then washes it, and holds the reply to the names in
  the printed scene, the names printed before it, and the time in the rack.
- **The plots' scripts.** Both tenses have the same verb, and no pair of wordings changes a name or a
  speech. Every scene names a guest. No script has its own "earlier", "again" or "still", or speaks
  of a guest who may not have been introduced. No remark or closing paragraph has a phrase like "the cat
  on the chair" unless the reader must have heard of the chair.

It's also checked as the program runs that nobody is "he" or "she" before being introduced.

## What has only been read
- That a vague wording and a knowing one, such as "something small" and "the ring", describe the same
  event. A test fails if a pair isn't on the list in src/themes.tests of those that have been read, but
  it can't tell whether the list is right.
- That a plot's wording doesn't hint too broadly at its secret, and that its scenes and remarks agree
  with each other, and take nothing else for granted that the reader may not have seen.
- That every scene which has to begin or end its course is marked that way.
