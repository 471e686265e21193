# Washing Up Afterward

This is a short story that you read in a terminal, by washing the dishes. The guests have gone, and
each of the twelve dishes in the sink remembers a moment of your dinner party. You pick a dish, and the
narrator tells its scene.

The party is the same whatever order you choose, but the telling isn't. The narrator introduces people
as you meet them, steps back with "had", and treats a scene as a mystery or an explanation according to
what you've washed so far. For the full effect, wash the same evening twice, in different orders.

## An example
Build the program with `stet build`, which writes tmp/main. Run `tmp/main 7` for evening 7, and type
`3`, `look at the sugar bowl`, `ice tray` and `quit`, each on its own line. This does the same:

    printf '3\nlook at the sugar bowl\nice tray\nquit\n' | tmp/main 7

After an opening paragraph, the program shows the sink.

```text
    In the sink:
     1 sugar bowl             2 serving spoon          3 ladle
     4 gravy boat             5 dented roasting pan    6 twisted ice tray
     7 untouched plate        8 stranded soup bowl     9 cracked glass
    10 pair of soup spoons   11 chewed teaspoon       12 brandy tumbler
```

`3` washes the ladle, which leaves you with a question.

```text
The ladle has been used for something more exact than serving.

At twenty past eleven, as the party was breaking up, Lorcan, a vet who talks
to people in the same voice, accepted the leftover borscht to take home, and
asked if you could spare a second jar. Winifred, your cousin on the loud
side of the family, did the ladling, crouching to get the levels even. There
was one spoonful over. "You have it." "No, you." Lorcan pushed up his
sleeves. Then the happiest couple you know carried a jar each to the door,
very carefully.

They have one refrigerator. Why two jars?
```

`look at the sugar bowl` washes nothing. It names the guests you've met, and counts the rest.

```text
    The sugar bowl remembers Lorcan and two guests you haven't come across,
    at 10:10.
```

`ice tray` steps back in time, and answers the question.

```text
The ice tray is empty and slightly twisted. It took two people a long time
to fetch that ice.

More than three hours earlier, over drinks, Lorcan had gone to the kitchen
for ice. Winifred had come along to go over the story. They were the couple
that you measured all other couples against, and they had been living apart
since Easter. "One last dinner," said Winifred, "and then we'll tell
people." Lorcan pushed up his sleeves, not for the last time, and asked
which side they usually sat on. They practiced a hand on a shoulder until it
looked like nothing at all.

You stop scrubbing. Oh, you think. Oh. The two jars were going to two
addresses.
```

`quit` leaves the rest to soak.

## How to wash an evening
Each evening has its own guests, menu, weather and timing, and weaves together four of twelve plots.
A plot has three dishes. One of them remembers a secret, and the other two are puzzling without it.

    tmp/main                   # a new evening
    tmp/main 7                 # evening 7, which is always the same party
    tmp/main 7 --order 5,10,1  # just the story that washing those dishes tells

| Type | What it does |
|-|-|
| `3`, `ladle`, `3 ladle` or `ladle (3)` | Washes that dish. |
| `any` | Washes whatever comes to hand. |
| `later` | Washes the dirty dish that happened soonest after the last scene. |
| `earlier` | Washes the one that happened most recently before it. |
| `later Gus` or `earlier Gus` | Does the same, among the scenes that name a guest you've met. |
| `look` | Shows the sink. |
| `look at 3` | Says who a dirty dish remembers, and when, without washing it. |
| `look spoon` | Does the same for each dirty dish that the words fit. |
| `rack` | Lists the washed dishes by time, with the questions that are still open. |
| `who` | Recalls each guest you've met, and the dishes that remember them. |
| `who is Gus` | Recalls just one of them. |
| `help` | Repeats the instructions. |
| `quit` | Ends the story, and leaves the rest to soak. |

Washing can't be undone, so it takes a number or a whole word of the name, other than `of` and `dish`.
If you type `late` in evening 7, you get "If you mean the untouched plate, type 7." But a stray word
that is whole, such as `cold` in evening 0, still washes its dish.

## What's proved
The compiler proves these for any evening and any order. They don't rule out a crash.

### The story
What's proved is what the narrator chooses to say, given the evening. Making the evening and turning
those choices into sentences are only tested.

**Scenes and guests**
- The narrator will tell any dish that's still in the sink, and never tells one twice.
- Washing doesn't change what happened at the party. A dish's scene always comes from the same script,
  with the same guests, food and details.
- A guest gets their name and description the first time that the story names them, and just the name
  after that.

**Words about time**
- A scene opens with "earlier" if it happened before the scene told last, and with "later" if it
  happened after, going by the true minutes between them. It steps back with "had" just when it's
  "earlier".
- Of a guest's habit, the weather or the neighbors, the narrator says "again", "still", "already", "not
  yet", "stopped" or "not for the last time" only when it's true, measured from a scene you've read.
- Of the weather or the neighbors, a true "still" is left out just when the last that you heard of it
  was that it had stopped or not yet begun, in a scene that happened before this one.

**Mysteries and explanations**
- A plot's scenes are vague, and the narrator wonders about them, until you wash the dish with its
  secret. From then on they're told knowingly, and the wondering stops.
- A secret explains just those of its plot's scenes that you've already read. The narrator takes back
  a wrong guess just when you've read both.
- The narrator is surprised just when a secret explains a scene you've read, and picks the reaction by
  how many mysteries you've solved before.
- You never get a plot's closing paragraph unless you've washed all three of its dishes.

### The commands
What's proved is how each one works out its answer. It's only tested that the line you type runs the
right command, for the right dish, guest or direction, and prints that answer.

**Washing**
- A line picks a dirty dish by number or name only if it has that dish's number, or a whole word of its
  name other than `of` and `dish`. That such a line does wash the dish is only tested.
- `later` and `earlier` wash a dirty dish that lies that way from the scene told last. They never pass
  over one that fits, and wash nothing only if none does.

**Asking and looking**
- A line that's taken as `rack`, `who`, `look` or `look at` changes nothing, not even what `any` will
  pick. Nor does any other line, unless it washes a dish or ends the story.
- `look at` names just those of a scene's guests that you've met, each once, and counts the rest. It
  gives the time that the story goes by.
- `rack` lists just the washed dishes, by time. A dish is explained only by the dish with its plot's
  secret, once you've washed that. Until then it keeps the narrator's first remark about it.
- `who` recalls just the guests you've met, and lists each one's dishes by time. That it leaves out the
  dirty dishes is only tested.
- A name is recognized just when it belongs to a guest you've met. All other names get the same reply,
  so you can't tell an unmet guest from a stranger.

## What's only tested
Many of the tests compare the program with a slow, plain narrator, which is in src/model.tests.

**Making an evening**
- The sink has each scene once, and no two at the same time. A scene that has to begin or end its
  course does.
- The right script is looked up for a dish, and the right pronouns for a guest. So are the guests that
  a scene names, in the order that it does.

**Turning the narrator's choices into sentences**
- This covers reading a script's marks, the words for each choice, the rest of a scene's opening ("Half
  an hour", "with the soup still on the table"), and assembling the paragraphs. So it's tested, and not
  proved, that the printed words keep a secret.
- The story is the plain narrator's, word for word, for generated evenings and orders, and for every
  plot in every order of its own dishes.
- The words about time, read from the prose as a reader would, agree with the timeline.
- The ending's summary fits the washing, and a finished plot does get its closing paragraph.

**Reading a line**
- A line is split into words, a number is read, and the right command is run.
- Each dish can be typed back as the sink and "Which one" show it.
- A command that can be a question means the same with any run of question marks and punctuation.

**The replies**
- The sink shows the dirty dishes, and replies fit the screen.
- The words of `rack`, `who` and `look at` are the plain narrator's, as are the dishes that `later` and
  `earlier` pick. That covers the times, the order of the guests, and that a dish's first remark is
  its question.
- `rack` and `who` have no dish, guest or remark that the story hasn't printed.
- `look at` answers for the right dishes. Its reply agrees with the names in the scene that's then
  printed, the names printed before it, and the time in the rack.

**The plots' scripts**
- Both tenses have the same verb, and no pair of wordings changes a name or a speech.
- Every scene names a guest, and no script speaks of one who may not have been introduced.
- No script has its own "earlier", "again" or "still".
- No remark or closing paragraph has a phrase like "the cat on the chair" unless the reader must have
  heard of the chair.

It's also checked as the program runs that nobody is "he" or "she" before being introduced.

## What has only been read
- A vague wording and a knowing one, such as "something small" and "the ring", describe the same event.
  A test fails if a pair isn't on the list in src/themes.tests of those that have been read, but it
  can't tell whether the list is right.
- A plot's wording doesn't hint too broadly at its secret. Its scenes and remarks agree with each
  other, and take nothing else for granted that the reader may not have seen.
- Every scene that has to begin or end its course is marked that way.

## For the next programmer
SPEC.md is the brief, and NOTES.md has the rules. To check a change, run `stet prove --thorough` and
then `stet test --thorough --scripts`.

| Job | Modules in src/ |
|-|-|
| Reading a line | `request` lists the commands, and `naming` finds the dishes that some words mean. |
| Running a command | `session` does, with `follow`, `glimpse` and `stock`. |
| What happened | `evening` makes the party, from `guests`, `themes`, `motifs` and `clock`. |
| Telling it | `narrator` does, with `suspense`, `motifs` and `ending`. `told` says what has been read. |
| Printing | `story` assembles the story, `replies` words the rest, and `page` lays both out. |

The story's proofs start at `Narrator.wash` and `Narrator.epilogue`, and the compiler checks that
nothing else fills in a script. The plots are in src/plots/. To write another, see src/plot.stet and
src/script.stet. The tests proofread it.
