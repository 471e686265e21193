# Reviews

## 2027-01-07, after `look at` was added
**No bug found.**

### What was tried
- Evenings 0 to 1999, which have all 81 combinations of plots. Each was washed in three random orders,
  one of them cut short, with `look at`, `rack`, `who` and nonsense in between, and then by `later`
  alone and by `earlier` alone. A separate checker read the printed words. Each guest was introduced
  once, where first named, and no reply named one early. Looking agreed with the scene that followed,
  lead-ins agreed with the times, and the story was the one that `--order` prints.
- Reading all twelve plots for a secret told early, a remark about an unread scene, and scenes that
  can't share an evening.
- Odd lines and arguments, the largest evening number, a 20 MB line (a second), 100,000 commands, input
  that's closed or is a folder, output to a full disk, and the program piped into itself.
- The given cases. Those in ticket.jsonl and turns.jsonl match exactly. The seven in examples.jsonl
  differ only by the sentence that the ticket adds to the instructions.

### For the owner to decide
NOTES.md allows the first four, and nothing rules out the fifth. The first three were seen in evening 7.

1. **Looking doesn't name guests you haven't met.** As the first line, `look at the ladle` gets "The
   ladle remembers two guests you haven't come across, at 11:20." The ticket's example is "The ladle
   remembers Lorcan and Winifred, at 11:20." So looking says least before the first wash. Naming them
   would break the rule that an introduction comes first. This is the open question in NOTES.md.
2. **A slip of one letter can wash a dish for good.** `late`, typed for `later`, washes the untouched
   plate, because it's the end of "plate". Every sink has that plate, and washing can't be undone.
3. **A question mark hides a dish.** `look at the ladle?` gets "There's nothing like that in the sink."
   with the ladle in plain view, though `rack?` and `who?` work.
4. **Plots and guests don't always fit.** In `12 --order 2,12`, the guest who has no room for dinner
   bites on the ring in the dessert. In `25 --order 5`, a neighbor borrows the bus fare home.
5. **Nor do plots and neighbors.** In `40 --order 8`, a stain on the kitchen ceiling calls for a new
   roof, and in the same scene "Upstairs, somebody was practicing the piano."
