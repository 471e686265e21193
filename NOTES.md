# Notes

## Rules that must always hold
These are in the reader's words.

1. The same things happened at the party, whatever order I wash the dishes in.
2. When the narrator says earlier, later, again, still, already or not yet, it's true of the evening,
   and "still" never seems to contradict what I last heard.
3. I'm introduced to each guest exactly once, and before anything else is said of them. What `who`
   says is a reminder, and doesn't count as an introduction.
4. Each dish tells its scene once, and any dish in the sink can be washed next.
5. The narrator steps back with "had" when a scene came before the last one, and only then.
6. A scene is a mystery until I've washed the dish that explains it. The narrator never gives that
   secret away first, and never explains a scene that I haven't read.
7. `rack` and `who` never tell me of a dish I haven't washed, a guest I haven't met or a secret I
   haven't read, and no reply tells an unmet guest from a stranger.
8. Asking and looking wash nothing. The story, and what `any` picks, are the same whatever I ask or
   look at in between.
9. `later` and `earlier` go the way that they say, and never pass over a dirty dish that fits.
10. What looking says of a dish is true of the scene that it tells when I wash it.
11. Part of a word, `of` or `dish` is never enough to wash a dish. But a dish typed as the sink or
    "Which one" shows it, with its number, always means that dish.

## Other rules that a reader would notice

### The evening
- The reader is the host, who cooked and so missed things that the dishes saw.
- Plots and guests are drawn separately, so a guest with no room for dinner can bite on the ring in
  the dessert (`12 --order 2,12`), and a neighbor can borrow a bus fare (`25 --order 5`).
- A scene in which the dessert or the coffee arrives is the first of its course, and one in which
  guests go home is the last of the evening.
- Every sink has a cracked glass and an untouched plate, though not always for the same reasons.
- A dish keeps its number until it's washed, and the numbers say nothing about the timeline.
- Nothing is saved. Adding a plot, a name or a recipe changes which party a number gives.

### The telling
- A flashback has "had" in its opening sentences, and then relaxes into the simple past. Any scene
  may have a "had" for background, as in "The rain had stopped", which isn't a step back.
- A lull in weather or noise that the reader hasn't heard of isn't mentioned.
- Once a plot's secret is known, its other scenes name what they'd have been vague about, but what
  people do and say stays the same.
- Each surprise in an evening is milder than the last. A secret that comes before its plot's other
  scenes gets a hint of what's to come.

### Picking a dish
- A typed word fits a dish if it's a word of its name, or three or more letters from the start or the
  end of one, so `spoon` fits the soup spoons and the teaspoon. One number, bare or in parentheses,
  means its dish if every other word fits it or is `dish`, in any order. Two numbers, even the same one
  twice, mean no dish. Words with no number mean the dirty dishes that they all fit, or else the first
  such dish in the rack. Then:

  | The words mean | Typed alone | After `look` or `look at` |
  |-|-|-|
  | a dirty dish, with its number or a whole word other than `of` and `dish` | wash it | a reply for it |
  | a dirty dish, with less than that | "If you mean the untouched plate, type 7." | a reply for it |
  | several dirty dishes | "Which one" | a reply for each, by number |
  | a washed dish | "is in the rack" | the same |
  | no dish | "nothing like that" | the same, even if the words are a command |

### The other commands
- `look at` alone, `look sink` and `look at the sink` show the sink.
- Looking at a dirty dish names the guests you've met, in the order that its scene first names them.
  Any others come last, as "a guest", "two guests" or "three guests you haven't come across".
- `later` and `earlier` do just what typing the dish's number would. With nothing washed, they take the
  evening's first scene and its last. If no dish fits, they say so and wash nothing.
- A dish remembers a guest if its scene names them. The narrator's remarks afterward don't count.
- In `rack`, a secret's dish has just its time and name. A dish that isn't explained yet has the
  narrator's question under it, word for word and without any wrong guess.
- `who` takes the guests in the order that they were met.
- After `who`, `who is`, `later` or `earlier`, a name is the whole name of a guest who has been met, in
  any case. Any other words there get "You haven't come across anybody of that name." `rack` followed
  by other words isn't a command.
- `who`, `later`, `earlier`, `rack` and any line that begins with `look` ignore all question marks at
  the end, whatever spaces, ignored punctuation or small words come between them. No other line does,
  so `?` gives the instructions, and `ladle?`, `3?`, `sink?` and `the chewed teaspoon (11)?` get
  "nothing like that". The question mark that ends "Which one" isn't part of the dish in rule 11.
- `any` follows from the evening's number, so the same lines always give the same story.
- `--order` refuses a repeated or unknown dish with exit code 2, before it prints anything.

### The ending
- The end of the input is the same as `quit`. Stopping early gives an ending that names the unsolved
  dishes, and tells no secrets. It says that you have no questions only if no plot is half told.
- The story's last paragraph belongs to the last plot whose three dishes were all washed, if any.
