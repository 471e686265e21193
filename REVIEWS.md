# Reviews

## 2027-01-07, after `look at` was added
**No bug found.**

### What was tried
- Evenings 0 to 1999, which have all 81 combinations of plots. Each was washed in three random orders,
  one of them cut short, with `look at`, `rack`, `who` and nonsense in between, and then by `later`
  alone and by `earlier` alone. A separate checker read the printed words. Each guest was introduced
  once, where first named, and no reply named one early. Looking agreed with the scene that followed,
  lead-ins agreed with the times, and the story was the one that `--order` prints.
- Reading all twelve plots for a secret told early, a remark about an unread scene, and scenes that
  can't share an evening.
- Odd lines and arguments, the largest evening number, a 20 MB line (a second), 100,000 commands, input
  that's closed or is a folder, output to a full disk, and the program piped into itself.
- The given cases. Those in ticket.jsonl and turns.jsonl match exactly. The seven in examples.jsonl
  differ only by the sentence that the ticket adds to the instructions.

### For the owner to decide
NOTES.md allows the first four, and nothing rules out the fifth. The first three were seen in evening 7.

1. **Looking doesn't name guests you haven't met.** As the first line, `look at the ladle` gets "The
   ladle remembers two guests you haven't come across, at 11:20." The ticket's example is "The ladle
   remembers Lorcan and Winifred, at 11:20." So looking says least before the first wash. Naming them
   would break the rule that an introduction comes first. This is the open question in NOTES.md.
2. **A slip of one letter can wash a dish for good.** `late`, typed for `later`, washes the untouched
   plate, because it's the end of "plate". Every sink has that plate, and washing can't be undone.
3. **A question mark hides a dish.** `look at the ladle?` gets "There's nothing like that in the sink."
   with the ladle in plain view, though `rack?` and `who?` work.
4. **Plots and guests don't always fit.** In `12 --order 2,12`, the guest who has no room for dinner
   bites on the ring in the dessert. In `25 --order 5`, a neighbor borrows the bus fare home.
5. **Nor do plots and neighbors.** In `40 --order 8`, a stain on the kitchen ceiling calls for a new
   roof, and in the same scene "Upstairs, somebody was practicing the piano."

## 2027-01-07, a second look
**One small bug found.** It washes nothing and loses nothing.

### Bug: question marks at the end aren't ignored if a space or a `!` comes between them
- **Input:** in evening 7, `1`, which introduces Felix, and then `who is Felix?!?` or `who is Felix? ?`.
- **Right answer:** the reminder of Felix, as for `who is Felix?!` and `who is Felix???`. NOTES.md says
  that `who`, `rack`, `later` and `earlier` "ignore question marks at the end".
- **What it did:** "You haven't come across anybody of that name.", just after introducing him.
  `later Felix?!?` and `earlier Felix?!?` get that too. `who?!?`, `rack?!?`, `later?!?` and `rack ? ?`
  get "There's nothing like that in the sink."

### What was tried
- 1,500 other evenings, 500 of them with huge numbers, which have all 81 combinations of plots. Each was
  washed in six random orders, three of them cut short. A separate checker read what the last review's
  didn't: "again", "still", "already", "not yet", "stopped" and "not for the last time", held against
  what other orders show of the same evening; speeches and gestures across orders; `rack` and `who`
  after every dish but the twelfth; following a guest; and the endings. All agreed.
- Each dish's whole name typed twice, which washes only that dish. A dish's number shows no lean toward
  early or late.
- A real terminal: Ctrl-D at and within a line, Ctrl-C, Ctrl-S, stopping and resuming, pasted lines,
  non-blocking streams, and a reader who's away for five minutes. Also a pager that stalls for two
  minutes, which lost no output.
- Reading the plots for what a remark takes for granted in each order, and with each detail and menu.

### For the owner to decide
These are new, and the five above still stand. NOTES.md allows the first two, and nothing rules out the
others.

1. **"Still" can follow straight after "stopped".** In `2489 --order 4,3,1,2`, the third scene has "The
   snow had stopped", and the fourth, an hour and a half later, has "The snow was still falling". That's
   true of the second scene, which comes between them in time, but it reads as a contradiction. It
   happened 26 times in the 9,000 stories.
2. **Everyday words wash a dish for good,** as `late` does. In evening 0, `wash a dish` and `but` each
   wash the waxy butter dish. In evening 7, `of` washes the pair of soup spoons.
3. **A dish copied from the screen isn't found.** In evening 7, `3 ladle`, as the menu has it, gets
   "There's nothing like that in the sink." So do `ladle (3)`, `dish 3` and `look at dish 3`.
4. **The last paragraph can speak of a cat that the reader hasn't seen there.** `2001 --order 4,6,5`
   ends with "the gray cat on the chair", though nothing before it has put a cat on a chair.
