# Reviews

## 2027-01-06, of fe86173

**No bug was found.**

### What was tried

- A separate model of README.md's rules, on 1,500 random files with batches, isolations, gone
  dishes, same-day events, deep lines and shuffled labels. All 9,000 reports matched it, apart from
  line wrapping, which it didn't model: the tree and the shelf, with and without `--from`.
- 4,500 damaged files. Each gave a report, or else only mistakes with a line and a column.
- The edges of dates, batch sizes and ranges, cycles through a batch, names such as `--help`, `iso`
  and `B-2`, labels inside comments, odd Unicode, byte-order marks and line endings.
- `--from` with a batch, a range, a gone dish, a near miss, an empty name and control characters.
- A file that's empty, doubled, cut short, linked or replaced while in use, a slow named pipe, a
  full disk, closed streams, and the program's own output as its input.
- A million dishes, 500,000 generations, 200,000 cycles, 20,000 full ranges and a 20 MB line. Each
  took under 2 s.

### For the owner to decide

None of these breaks a written rule, but each could hurt a grower.

1. **A tree from one dish can hide all signs of trouble nearby.** Take `>A 2026-01-01 iso`,
   `A>B 2026-01-02 x6`, and findings in B.1 to B.5. `--from B.6` prints a plain row and `1 not
   flagged`. The whole tree shows the five bad batch mates, and `--shelf` says to watch B.6. Since
   `--from` is for checking a culture before it's used, should its tree show the watch too?
2. **A tree from one dish can flag it and leave out the evidence.** `--from D.2 examples/oyster.txt`
   prints `SUSPECT (finding 1 in D.1)`, but not that finding's date, line or note. Adding `--shelf`
   prints them. This is the first open question in NOTES.md. Should the tree print them too?
3. **The batch mates of a contaminated isolation or founder aren't watched.** Take `>A 2026-01-01`,
   `A>B 2026-01-02 x3 iso`, and findings in B.1 and B.2. The shelf puts B.3 under plain `Not
   flagged`, though the other two dishes from that sitting went bad. Should it be watched?
4. **A gone date in the future takes a dish off the shelf now.** With `>A 2026-01-01`,
   `!A 2026-01-05` and `~A 2062-01-06`, the shelf is empty. So a `~` label that's written ahead of
   time hides a contaminated dish that's still there. Should such a date be refused?
5. **`--from` needs memory for the whole file's flags,** as README.md says. With 20,000 dishes and
   2,000 findings in one family, a report of one row took 0.7 s and 815 MB. Will files get so large?
