# Notes

## Open questions
- Is `sink` one of the forms of `look` that should ignore question marks? It shows the sink too, but for
  now only a line that begins with `look` counts, so `sink?` gets "nothing like that".
- "Which one" ends with a question mark, as in "or the chewed teaspoon (11)?". For now that isn't part
  of the dish in rule 14, so if it's copied too, the line washes nothing, like `3?`. Should it wash?

## Rules that must always hold
1. The same things happened at the party, whatever order I wash the dishes in.
2. When the narrator says earlier, later, again, still, already or not yet, it's true of the evening.
3. I'm introduced to each guest exactly once, and before anything else is said of them. What `who`
   says is a reminder, and doesn't count as an introduction.
4. Each dish tells its scene once, and any dish in the sink can be washed next.
5. The narrator steps back with "had" when a scene came before the last one, and only then.
6. A scene is a mystery until I've washed the dish that explains it. The narrator never gives that
   secret away first, and never explains a scene that I haven't read.
7. `rack` and `who` never tell me of a dish I haven't washed, a guest I haven't met or a secret I
   haven't read, and no reply tells an unmet guest from a stranger.
8. Asking changes nothing. The story, and what `any` picks, are the same whatever I ask in between.
9. `later` and `earlier` go the way that they say, and never pass over a dirty dish that fits.
10. Looking washes nothing. The story, and what `any` picks, are the same whatever I look at.
11. What looking says of a dish is true of the scene that it tells when I wash it.
12. Part of a word, `of` or `dish` is never enough to wash a dish.
13. "Still" is always true of the evening, and never seems to contradict what I last heard.
14. A dish typed as the sink or "Which one" shows it, with its number, always means that dish.

## Other rules that a reader would notice
- The reader is the host, who cooked and so missed things that the dishes saw.
- "Earlier", "later" and "had" are measured from the scene that was told just before, and not from the
  latest moment that has been told. So are the commands `earlier` and `later`.
- Plots and guests are drawn separately, so a guest with no room for dinner can bite on the ring in
  the dessert (`12 --order 2,12`), and a neighbor can borrow a bus fare (`25 --order 5`).
- A flashback has "had" in its opening sentences, and then relaxes into the simple past. Any scene
  may have a "had" for background, as in "The rain had stopped", which isn't a step back.
- "Again", "still", "already", "not yet" and "not for the last time" refer only to scenes that have
  been read. A habit that was first shown in an unread scene gets no "again", and a lull in weather
  that the reader hasn't heard of isn't mentioned.
- "Still" is left out, as in "The snow was falling.", just when the last thing that the story said of
  that weather or noise was that it had ended or not yet begun, in a scene that happened before this
  one. Scenes told since that say nothing of it make no difference.
- Once a plot's secret is known, its other scenes name what they'd have been vague about, such as
  "the ring" for "something small". What people do and say stays the same.
- The narrator is surprised only by a secret that explains a scene you've read, and each surprise in
  an evening is milder than the last. A secret that comes first gets a hint of what's to come.
- A scene in which the dessert or the coffee arrives is the first of its course, and one in which
  guests go home is the last of the evening.
- Every sink has a cracked glass and an untouched plate, though not always for the same reasons.
- A dish keeps its number until it's washed, and the numbers say nothing about the timeline.
- A typed word fits a dish if it's a word of its name, or three or more letters from the start or the
  end of one. So `spoon` fits the soup spoons and the teaspoon.
- One dish's number, bare or in parentheses, means that dish if every other word fits it or is `dish`,
  in any order, for washing and looking alike. Two numbers, even the same one twice, or a number with a
  word that doesn't fit get "There's nothing like that in the sink."
- Without a number, words that fit one dirty dish wash it only if one of them is a whole word of its
  name, other than `of` and `dish`. Otherwise they get "If you mean the untouched plate, type 7." Part
  of a word is enough for looking, and for "is in the rack".
- Words that fit several dirty dishes get a question, and wash nothing. After `look` or `look at` they
  get a reply for each, in the order of their numbers.
- Looking at a dirty dish names the guests you've met, in the order that its scene first names them.
  Any others come last, as "a guest", "two guests" or "three guests you haven't come across".
- If only washed dishes fit, looking says that the first of them is in the rack, as washing does.
- `look at` alone, `look sink` and `look at the sink` show the sink. Anything else after `look` that
  isn't a dish gets "There's nothing like that in the sink.", even if it's a command.
- `later` and `earlier` do just what typing the dish's number would. With nothing washed, they take the
  evening's first scene and its last. If no dish fits, they say so and wash nothing.
- A dish remembers a guest if its scene names them. The narrator's remarks afterward don't count.
- `rack` lists the washed dishes by time. A secret's dish has just its time and name. Any other is
  explained once its secret's dish is washed, and until then has the narrator's question under it,
  word for word and without any wrong guess.
- `who` takes the guests in the order that they were met, and each one's dishes by time.
- After `who`, `who is`, `later` or `earlier`, a name is the whole name of a guest who has been met, in
  any case. Any other words there get "You haven't come across anybody of that name." `rack` followed
  by other words isn't a command.
- Those four commands, and any line that begins with `look`, ignore all question marks at the end,
  whatever spaces, ignored punctuation or small words come between them. No other line does, so `?`
  gives the instructions, and `ladle?`, `3?`, `ladle (3)?` and `sink?` get "nothing like that".
- `any` follows from the evening's number, so the same lines always give the same story.
- The end of the input is the same as `quit`. Stopping early gives an ending that names the unsolved
  dishes, and tells no secrets. It says that you have no questions only if no plot is half told.
- The story's last paragraph belongs to the last plot whose three dishes were all washed, if any.
- `--order` refuses a repeated or unknown dish with exit code 2, before it prints anything.
- Nothing is saved. Adding a plot, a name or a recipe changes which party a number gives.
