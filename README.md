# lineage

Reads a file of culture transfer labels, prints the family tree, and shows which dishes each
contamination finding puts under suspicion. With `--shelf`, it lists the dishes that are left
instead. With `--from DISH`, either report covers just that dish and its descendants.

    stet build
    tmp/main examples/oyster.txt    # With no file, it reads standard input.

That file holds:

```
# Blue oyster, from a spore print
>OY    2026-01-04
OY>A   2026-01-20 x2
A.2>B  2026-02-01 iso
B>C    2026-02-14 x2
C.1>D  2026-03-01 x2
D.2>E  2026-03-12 iso
D.2>F  2026-03-12
!D.1   2026-03-09  # green mold at the rim
```

and the command prints:

```
OY  2026-01-04
├─ A.1  2026-01-20
└─ A.2  2026-01-20
   └─ B  2026-02-01  clean isolation
      ├─ C.1  2026-02-14  SUSPECT (finding 1 in D.1)
      │  ├─ D.1  2026-03-01  CONTAMINATED (finding 1)
      │  └─ D.2  2026-03-01  SUSPECT (finding 1 in D.1)
      │     ├─ E  2026-03-12  clean isolation
      │     └─ F  2026-03-12  SUSPECT (finding 1 in D.1)
      └─ C.2  2026-02-14

Finding 1 (line 9): D.1 was found contaminated on 2026-03-09
  Note: green mold at the rim
  Reaches back to: C.1, made from the clean isolation B
  Suspect: C.1, D.2, F
  Stops at clean isolations: E

10 dishes: 1 contaminated, 3 suspect, 6 not flagged
```

A branch that's more than ten generations deep is continued in a section of its own. A dish that's
gone stays in the tree, and its row has `gone` and the date before any flags:

    C.1  2026-02-14  gone 2026-03-01  SUSPECT (finding 1 in D.1)

Findings aren't grouped: each dish lists every finding that reaches it. So output and memory grow
with dishes times findings. In one family with no isolations, 2,000 dishes and 200 findings print
12 MB, and 20,000 dishes and 2,000 findings print 1.3 GB and need 2 GB of memory. Watches grow the
same way, on the shelf and in a tree from one dish. `--from` works out the flags of the whole file,
and prints whole sections, so even a report of one row can be large.

## The notation

Write one label on each line, in any order.

| Label | Meaning |
|-|-|
| `>OY 2026-01-04` | OY is a founder: it has no parent in this file. |
| `OY>A 2026-01-20` | A was transferred from OY on that day. |
| `A>B 2026-02-01 x3` | Three dishes were made at once: B.1, B.2 and B.3. The size is x1 to x999. |
| `B.2>C 2026-02-14 iso` | C is a clean isolation. With a batch size too, each of the dishes is one. |
| `!B.1 2026-02-20 # green mold` | B.1 was found contaminated on that day. |
| `~B.1 2026-03-01` | B.1 is gone: it was thrown out or used up that day. |
| `~B.2-5 2026-03-01` | B.2, B.3, B.4 and B.5 are gone. |

- A name is made of A-Z, a-z, 0-9, `-` and `_`. Case matters, and each name is made only once.
- Only a `~` label can have a range. Its numbers are 1 to 999, without leading zeros, and the first
  is no greater than the second. `~B2-5` has no dot, so it names one dish.
- `x003` is a batch of 3, and a year can be any four digits.
- `#` begins a comment, which runs to the end of its line, whatever it holds. A finding's comment is
  printed as its note, and no other is printed.
- The file is UTF-8 text, with no control characters other than tabs and line endings. Nor can it
  have Unicode's line and paragraph separators, its marks of text direction (such as U+200F), or the
  private codes U+10FE80 to U+10FEFF. That goes for comments too.

## Joining files

**Don't join files with `cat`: it can lose a finding without warning.** If one file ends in
`>B 2026-01-01 # oyster` with no line break, and the next begins with `!B 2026-01-05`, that finding
becomes part of the comment, and B isn't flagged. The joined text can't show what was meant.

This command ends each file with a line break, and gives no report if one of them is missing:

    awk 1 examples/oyster.txt examples/gone.txt > tmp/joined.txt && tmp/main --shelf tmp/joined.txt

The line numbers in the report are the joined file's. A byte-order mark at the start of a later file
is refused as a malformed label.

## What is flagged

From the dish that was found, suspicion reaches back through the transfers made after the last clean
isolation, or to the founder if there was none. That isolation isn't flagged, and nor are its other
branches, however many of its transfers are contaminated. Suspicion then reaches forward to those
transfers' descendants, and stops at any newer clean isolation, whether that was made before or
after the finding. If an isolation is itself found contaminated, suspicion only goes forward from it.

"After" and "newer" go by ancestry and not by the calendar, so events of the same day are never
ambiguous. A dish can be made, transferred from and found contaminated on one day. A dish that's
made from a suspect one after the finding is suspect too.

Each dish of a batch is its own transfer, so a finding reaches batch mates only through their
parent.

A dish's being gone never changes a flag. Suspicion passes through it both ways, and its findings
still count.

"Not flagged" means that no finding reaches a dish, and not that it's clean.

## The shelf

`--shelf` prints the dishes that aren't gone, instead of the tree. The input, the mistakes and the
exit codes are the same. Add these labels, from examples/gone.txt, to the file above:

```
~OY    2026-01-20
~A.2   2026-02-10  # used for grain
~C.1   2026-03-01
~D.1-2 2026-03-12
~B     2026-03-20
```

and `tmp/main --shelf FILE` prints:

```
Suspect
  F  2026-03-12  SUSPECT (finding 1 in D.1)

Not flagged, but watch
  C.2  2026-02-14  watch (finding 1 in D.1)

Not flagged
  A.1  2026-01-20
  E  2026-03-12  clean isolation

Finding 1 (line 9): D.1 was found contaminated on 2026-03-09
  Note: green mold at the rim

4 dishes on the shelf: 0 contaminated, 1 suspect, 3 not flagged
```

Each dish goes under the first heading that fits, of `Contaminated`, `Suspect`, `Not flagged, but
watch` and `Not flagged`. Empty groups are left out. The rows are the tree's, in its order: a dish,
its descendants, and then its next sibling. After them come the findings that a row names, and the
totals. An empty shelf has only the totals.

Dates are never compared with today's, so a `~` label takes its dish off the shelf whatever its
date.

A dish's *last isolation* is itself if it's a clean isolation, or else its nearest ancestor that is
one, if any. Its *start* is its last isolation, or its founder if it has none. An unflagged dish is
watched for a finding just if its start is one of these:

- the contaminated dish's start;
- the start of the contaminated dish's parent;
- a batch mate of the contaminated dish, meaning a dish made by the same label.

The contaminated dish may be gone. The watched dish's row ends with each such finding, once and by
number. So when five of a batch of six are contaminated, the sixth and their parent are flagged or
watched, even if the batch was declared clean. A watch isn't a flag: the totals count a watched dish
as not flagged, and the tree shows a watch only with `--from`.

## One dish and its descendants

`--from DISH` reports on that dish and all of its descendants, past clean isolations too. These are
the *covered* dishes. `tmp/main --from D.2 examples/oyster.txt` prints:

```
D.2  2026-03-01  SUSPECT (finding 1 in D.1)
├─ E  2026-03-12  clean isolation
└─ F  2026-03-12  SUSPECT (finding 1 in D.1)

Finding 1 (line 9): D.1 was found contaminated on 2026-03-09
  Note: green mold at the rim
  Reaches back to: C.1, made from the clean isolation B
  Suspect: C.1, D.2, F
  Stops at clean isolations: E

3 dishes: 0 contaminated, 2 suspect, 1 not flagged
```

The dish's row is at the margin, and a section's ten generations are counted from there. Flags and
watches still come from the whole file. Under the tree is each finding that a row names, in a flag
or a watch, whichever dish it's in, and no other. Each is there once, by number, with the section
that it has in the whole tree. The totals count the covered dishes.

The row of a watched dish, gone or not, ends as it would on the shelf, with all that it's watched
for. So `--from C.2` on that file begins:

    C.2  2026-02-14  watch (finding 1 in D.1)

With `--shelf` too, in either order, the shelf has the covered dishes that aren't gone. Under it are
all the findings that its rows name, whichever dish they're in.

The dish may be gone. Its name has to be just as the tree prints it, so a batch's name or a range
isn't a dish. Any other name gives `lineage: no dish is named B` on standard error, and exit code 2.
A file with a mistake anywhere is refused first.

## Mistakes

Each of these is reported with a line and a column, and once for a label, even if it has a range:

- A `malformed label`, a `missing parent`, `circular ancestry` or a `duplicate name`.
- `missing dish`: a finding or a `~` label names a dish that isn't made.
- `impossible date`: a label is dated before the dish that it names was made, or a transfer is dated
  after its parent was gone. The same day is fine. A finding may be dated after its dish was gone,
  since results can come late.
- `already gone`: an earlier line says that the dish is gone. The message gives the first such line,
  which is the only one that counts.

Nothing is guessed, and no tree or shelf is printed, since part of one could make a suspect dish
look safe.

    $ printf '>A 2026-01-04 x3\nA>B 2026-01-20\n' | tmp/main
    <stdin>:2:1: missing parent: no dish is named A, and line 1 makes A.1 to A.3
    lineage: 1 problem, so no tree was printed

## Exit codes

| Code | Meaning |
|-|-|
| 0 | The report was printed, with or without findings, or `--help` was. |
| 1 | The labels have mistakes. |
| 2 | An argument is wrong, `--from` names no dish, or the file can't be read. |
| 3 | The report couldn't be written. |
| 101 | `--help` couldn't be written, as to a full disk. A crash from a bug gives this code too. |
| 102 | Memory ran out. If the system kills the command first, the shell gives 137 instead. |
| 141 | The reader of a pipe left early, as `head` does, and the command stopped quietly. |

## What's proved, and what's tested

The proofs cover what the program works out: the family tree, the flags, the shelf's groups and the
totals. **That the printed report shows those answers is only tested.** That includes whether each
row and finding is printed, what it says, where it stands, and that `--from` leaves the others out.
Nor do the proofs rule out a crash, or running out of memory or time.

**Proved,** about reading the file:

- No line is skipped. Each that has more than blanks and a comment gives a label or a mistake.
  Whether it gives the right one, and at which column, is only tested.

**Proved,** about the labels, once they're read:

- A file is refused if it has any of the mistakes above, and no other file is.
- Each mistake, other than a cycle, is listed at its line and column. It's only tested that a cycle
  is listed, that a `~` label with several mistakes has each listed, and that nothing else is.
- The family tree has each dish that the labels make, once, and no other. Each has its label's
  parent, date and isolation mark.
- A dish is gone just if a `~` label names it, by itself or in a range, and it has that label's
  date.
- The findings are just the file's, in its order, each with its dish, date, line and note.

**Proved,** about the flags:

- A dish is flagged by exactly the findings that reach it, as "What is flagged" describes.
- A dish that was found contaminated is flagged by that finding, even if it was declared clean.
- A transfer from a flagged dish has all of that dish's flags, unless it's a clean isolation.
- A flagged dish's parent has all of its flags, unless one of the two is a clean isolation.
- No finding flags a dish in another family, or on the other side of a clean isolation.
- Dates never change a flag, and nor does a dish's being gone.
- A finding's "Reaches back to" is the oldest dish that it reaches. Its "Suspect" list has exactly
  the other dishes that it flags. Its "Stops at clean isolations" list has exactly the isolations
  made from a dish that it flags.

**Proved,** about which dishes a report covers:

- With `--from`, that dish and its descendants are covered, and no other dish is. Without it, every
  dish is.
- Drawing the tree visits each covered dish once, and no other. That each visit prints the dish's
  row is only tested.
- The findings under the tree are exactly those that a covered dish is flagged by or watched for,
  each once, in order of number.
- The tree's totals count each covered dish once, as contaminated, suspect or not flagged, and no
  other dish.
- `--from` changes no dish's flags, what it's watched for, or its heading on the shelf.

**Proved,** about the shelf:

- Each covered dish that isn't gone is listed once, under the first heading that fits, and no other
  dish is listed.
- A flagged dish is under `Contaminated` or `Suspect`, and no other dish is.
- An unflagged dish is watched for exactly the findings that "The shelf" describes.
- No parent or batch mate of a contaminated dish is under plain `Not flagged`.
- If a transfer from an isolation is contaminated, neither the isolation nor its other transfers are
  under plain `Not flagged`. A transfer here means one that isn't itself an isolation.
- The findings under the shelf are exactly those that a listed dish is flagged by or watched for,
  each once, in order of number.
- The totals count each listed dish once, as contaminated, suspect or not flagged.

**Proved,** about the command:

- If the file is refused, it exits with 1 and prints nothing on standard output. It sends a line to
  standard error for each mistake that was listed.
- If the file is accepted, but has no dish with the name that `--from` gives, it exits with 2 and
  prints nothing on standard output.
- Any other accepted file gives exit code 0, unless writing the output fails.
- If a run that asks for a report exits with 0, it read its input to the end. It also printed all of
  the text that it made for that report, and nothing else.

**Checked on every run:** the finished tree has no cycle, and each parent and each finding's dish is
in it. Only a batch's dishes have a dot in their names.

**Only tested,** besides what's named above:

- How the options are read, and that the input is the file that was named.
- The order of the tree's rows, the shelf's rows, the mistakes and a row's findings.
- That no row names a finding twice, and no finding's list names a dish twice.
- The wording of the error messages.
- The command that joins files, and the exit codes 101 and 141. Code 102 was only checked by hand.
- That the tree without `--from` is as it was before that option, and for a file with no `~` label,
  as it was before those.

The tests have a slow model, in src/model_*.tests, with its own reader, list of mistakes and
reports. On generated and damaged files, the program has to give the model's tree and shelf byte for
byte, or else just the model's mistakes, by kind, line and column. Generated families are also tried
with `--from`. The rest of each error message has only fixed examples. The built program is run on
files of 200,000 dishes.
