# Reviews

The owner has since decided cases 1 to 8 below. README.md and NOTES.md say what holds today.

## 2027-01-06, of fe86173

**No bug was found.**

### What was tried

- A separate model of README.md's rules, on 1,500 random files with batches, isolations, gone
  dishes, same-day events, deep lines and shuffled labels. All 9,000 reports matched it, apart from
  line wrapping, which it didn't model: the tree and the shelf, with and without `--from`.
- 4,500 damaged files. Each gave a report, or else only mistakes with a line and a column.
- The edges of dates, batch sizes and ranges, cycles through a batch, names such as `--help`, `iso`
  and `B-2`, labels inside comments, odd Unicode, byte-order marks and line endings.
- `--from` with a batch, a range, a gone dish, a near miss, an empty name and control characters.
- A file that's empty, doubled, cut short, linked or replaced while in use, a slow named pipe, a
  full disk, closed streams, and the program's own output as its input.
- A million dishes, 500,000 generations, 200,000 cycles, 20,000 full ranges and a 20 MB line. Each
  took under 2 s.

### For the owner to decide

None of these breaks a written rule, but each could hurt a grower.

1. **A tree from one dish can hide all signs of trouble nearby.** Take `>A 2026-01-01 iso`,
   `A>B 2026-01-02 x6`, and findings in B.1 to B.5. `--from B.6` prints a plain row and `1 not
   flagged`. The whole tree shows the five bad batch mates, and `--shelf` says to watch B.6. Since
   `--from` is for checking a culture before it's used, should its tree show the watch too?
2. **A tree from one dish can flag it and leave out the evidence.** `--from D.2 examples/oyster.txt`
   prints `SUSPECT (finding 1 in D.1)`, but not that finding's date, line or note. Adding `--shelf`
   prints them. This is the first open question in NOTES.md. Should the tree print them too?
3. **The batch mates of a contaminated isolation or founder aren't watched.** Take `>A 2026-01-01`,
   `A>B 2026-01-02 x3 iso`, and findings in B.1 and B.2. The shelf puts B.3 under plain `Not
   flagged`, though the other two dishes from that sitting went bad. Should it be watched?
4. **A gone date in the future takes a dish off the shelf now.** With `>A 2026-01-01`,
   `!A 2026-01-05` and `~A 2062-01-06`, the shelf is empty. So a `~` label that's written ahead of
   time hides a contaminated dish that's still there. Should such a date be refused?
5. **`--from` needs memory for the whole file's flags,** as README.md says. With 20,000 dishes and
   2,000 findings in one family, a report of one row took 0.7 s and 815 MB. Will files get so large?

## 2027-01-06, of 3688363

**No bug was found.** The code is the same as above, so this review looked where that one didn't.

### What was tried

- The whole wording and order of the mistakes, against a separate model, on 12,000 small files that
  mix cycles, duplicates, missing dishes, bad dates and overlapping ranges. All matched.
- Line wrapping and continued sections, on 1,000 families with names of up to 90 characters or so.
  Each drawn tree read back to its labels' parents, and each `Suspect` list matched the rows.
- Rules 9 and 10 of NOTES.md, against builds of d6ff88b and 86fdb3b. Those families' reports were
  the same, byte for byte.
- Input and readers that stall for over two minutes, on terminals and on blocking and non-blocking
  pipes. Also signals, a terminal that hangs up, and a limit on the output file's size.
- Reports of 2.3 GB and 4.7 GB, which ran to their totals in 11 s and 22 s. Half a million mistakes,
  findings on one dish, founders or isolations each took under 2 s.
- Signs and overflow in numbers, UTF-16 and Latin-1, `A->B`, joined files, odd file names, and forms
  of the options such as `--from=A` and `--shelf=false`.

### For the owner to decide

None of these breaks a written rule. The five above are still open.

6. **Joining two files can lose a finding without warning.** Say that one ends in
   `>B 2026-01-01 # oyster`, with no line break, and the next begins with `!B 2026-01-05`. Given
   `cat` of the two, the finding is part of the comment, so B is `not flagged` and the exit code is
   0. The command takes only one file, so `cat` is how a grower would join them. Should it take
   several, or warn of a label at the end of a comment?
7. **Failed isolations cast no doubt on the dish that they came from.** Take `>A 2026-01-01 iso`,
   `A>B 2026-01-02 x6 iso`, and findings in B.1 to B.5. The shelf puts A under plain `Not flagged`.
   Without the second `iso`, it would be watched. This is the parent's side of question 3, and
   README.md names the gap. Should A be watched?
8. **Running out of memory gives exit code 102,** which README.md doesn't list. With 20,000 dishes
   and 6,000 findings in one family, the tree needs 6.9 GB. Held to 500 MB, it printed no report,
   and said `The program ran out of memory`, with a stack trace. Should README.md list that code?
