# lineage

This command is for mushroom growers and microbiologists, who keep a culture alive by transferring
a bit of it from dish to dish. When one dish is found contaminated, it tells you which others are
under suspicion, and why, so that you can decide what to throw out.

You keep a text file with a short label for each transfer and each finding of contamination. The
command reads it, and prints either the family tree or a list of the dishes that are still on your
shelf.

## A first run

Run `stet build` in this folder, which makes the command `tmp/main`. Give that a file of labels. If
you name no file, it reads standard input.

```console
$ cat examples/oyster.txt
# Blue oyster, from a spore print
>OY    2026-01-04
OY>A   2026-01-20 x2
A.2>B  2026-02-01 iso
B>C    2026-02-14 x2
C.1>D  2026-03-01 x2
D.2>E  2026-03-12 iso
D.2>F  2026-03-12
!D.1   2026-03-09  # green mold at the rim
$ tmp/main examples/oyster.txt
OY  2026-01-04
├─ A.1  2026-01-20
└─ A.2  2026-01-20
   └─ B  2026-02-01  clean isolation
      ├─ C.1  2026-02-14  SUSPECT (finding 1 in D.1)
      │  ├─ D.1  2026-03-01  CONTAMINATED (finding 1)
      │  └─ D.2  2026-03-01  SUSPECT (finding 1 in D.1)
      │     ├─ E  2026-03-12  clean isolation
      │     └─ F  2026-03-12  SUSPECT (finding 1 in D.1)
      └─ C.2  2026-02-14

Finding 1 (line 9): D.1 was found contaminated on 2026-03-09
  Note: green mold at the rim
  Reaches back to: C.1, made from the clean isolation B
  Suspect: C.1, D.2, F
  Stops at clean isolations: E

10 dishes: 1 contaminated, 3 suspect, 6 not flagged
```

`CONTAMINATED` and `SUSPECT` are *flags*, and each names the finding that caused it. A *clean
isolation* is a transfer that you declare free of anything that its ancestors carried. A branch
that's more than ten generations deep is continued in a section of its own.

## The notation

Write one label on each line, in any order.

| Label | Meaning |
|-|-|
| `>OY 2026-01-04` | OY is a *founder*: it has no parent in this file. |
| `OY>A 2026-01-20` | A was transferred from OY on that day. |
| `A>B 2026-02-01 x3` | B.1, B.2 and B.3 were made at once, and are *batch mates*. |
| `B.2>C 2026-02-14 iso` | C is a clean isolation. With a batch size too, each of the dishes is one. |
| `!B.1 2026-02-20 # green mold` | B.1 was found contaminated on that day. |
| `~B.1 2026-03-01` | B.1 is *gone*: it was thrown out or used up that day. |
| `~B.2-5 2026-03-01` | B.2, B.3, B.4 and B.5 are gone. |

- A name is made of A-Z, a-z, 0-9, `-` and `_`. Case matters, and each name is made only once.
- Only a `~` label can have a range. Its numbers are 1 to 999, without leading zeros, and the first
  is no greater than the second. `~B2-5` has no dot, so it names one dish.
- A batch's size is `x1` to `x999`, and `x003` is the same as `x3`. A year can be any four digits.
- `#` begins a comment, which runs to the end of its line, whatever it holds. A finding's comment is
  printed as its note, and no other is printed.
- The file is UTF-8 text, with no control characters other than tabs and line endings. Nor can it
  have Unicode's line and paragraph separators, its marks of text direction (such as U+200F), or the
  private codes U+10FE80 to U+10FEFF. That goes for comments too.

## What is flagged

From the dish that was found, suspicion reaches back through the transfers made after the last clean
isolation, or to the founder if there was none. That isolation isn't flagged, and nor are its other
branches, however many of its transfers are contaminated. Suspicion then reaches forward to the
descendants of the dishes that it reached, and stops at any newer clean isolation. If an isolation
is itself found contaminated, suspicion only goes forward from it.

"After" and "newer" go by ancestry and not by the calendar, so a dish can be made, transferred from
and found contaminated on one day. A dish that's made from a suspect one after the finding is
suspect too, and a clean isolation stops a finding whether it was made before or after it.

Each dish of a batch is its own transfer, so a finding reaches batch mates only through their
parent.

A dish that's gone stays in the tree, and its row has `gone` and the date before any flags. Being
gone never changes a flag: suspicion passes through the dish both ways, and its findings still
count.

"Not flagged" means that no finding reaches a dish, and not that it's clean.

## What is watched

A *watch* is a milder warning, for a dish that isn't flagged but is close to a contaminated one. It
goes by the dish's *start*, which is the first clean isolation or founder that you meet on going
back through its ancestry, beginning with the dish itself. An unflagged dish is watched for a
finding just if its start is one of these:

- the contaminated dish's start;
- the start of the contaminated dish's parent;
- a batch mate of the contaminated dish.

So when five of a batch of six are contaminated, the sixth and their parent are flagged or watched,
even if the batch was declared clean, and even if the five are gone.

A watched dish's row ends with each such finding, once and by number. The shelf shows watches, and
so does a tree from one dish, but the whole tree doesn't. The totals count a watched dish as not
flagged.

## The shelf

`--shelf` lists the dishes that aren't gone, instead of the tree. This example adds some `~` labels
to the oyster's file. Read "Joining files" below before you join your own.

```console
$ cat examples/gone.txt
~OY    2026-01-20
~A.2   2026-02-10  # used for grain
~C.1   2026-03-01
~D.1-2 2026-03-12
~B     2026-03-20
$ awk 1 examples/oyster.txt examples/gone.txt > tmp/joined.txt && tmp/main --shelf tmp/joined.txt
Suspect
  F  2026-03-12  SUSPECT (finding 1 in D.1)

Not flagged, but watch
  C.2  2026-02-14  watch (finding 1 in D.1)

Not flagged
  A.1  2026-01-20
  E  2026-03-12  clean isolation

Finding 1 (line 9): D.1 was found contaminated on 2026-03-09
  Note: green mold at the rim

4 dishes on the shelf: 0 contaminated, 1 suspect, 3 not flagged
```

Each dish goes under the first heading that fits, of `Contaminated`, `Suspect`, `Not flagged, but
watch` and `Not flagged`. Empty groups are left out. The rows are the tree's, in its order: a dish,
its descendants, and then its next sibling. After them come the findings that a row names, and the
totals. An empty shelf has only the totals.

Dates are never compared with today's, so a `~` label takes its dish off the shelf whatever its
date.

## One dish and its descendants

`--from DISH` reports on that dish and all of its descendants, past clean isolations too. These are
the *covered* dishes, and the totals count only them. Use it to check a culture before you transfer
from it.

```console
$ tmp/main --from D.2 examples/oyster.txt
D.2  2026-03-01  SUSPECT (finding 1 in D.1)
├─ E  2026-03-12  clean isolation
└─ F  2026-03-12  SUSPECT (finding 1 in D.1)

Finding 1 (line 9): D.1 was found contaminated on 2026-03-09
  Note: green mold at the rim
  Reaches back to: C.1, made from the clean isolation B
  Suspect: C.1, D.2, F
  Stops at clean isolations: E

3 dishes: 0 contaminated, 2 suspect, 1 not flagged
$ tmp/main --from C.2 examples/oyster.txt | head -n 1
C.2  2026-02-14  watch (finding 1 in D.1)
```

The dish's row is at the margin, and a section's ten generations are counted from there. Flags and
watches come from the whole file, and a dish that's gone shows its watch too. Under the tree is each
finding that a row names, whichever dish it's in, and no other. Each is there once, by number, with
the section that it has in the whole tree.

With `--shelf` too, in either order, the shelf has the covered dishes that aren't gone. Under it are
all the findings that its rows name, whichever dish they're in.

The dish may be gone. Its name has to be just as the tree prints it, so a batch's name or a range
isn't a dish. Any other name gives a message such as `lineage: no dish is named C` on standard
error, and exit code 2. A file with a mistake anywhere is refused first.

## Joining files

**Don't join files with `cat`: it can lose a finding without warning.** If one file ends in
`>B 2026-01-01 # oyster` with no line break, and the next begins with `!B 2026-01-05`, that finding
becomes part of the comment, and B isn't flagged. The joined text can't show what was meant.

This command ends each file with a line break, and gives no report if one of them is missing:

    awk 1 examples/oyster.txt examples/gone.txt > tmp/joined.txt && tmp/main --shelf tmp/joined.txt

The line numbers in the report are the joined file's. A byte-order mark at the start of a later file
is refused as a malformed label.

## Mistakes

Each of these is reported with a line and a column, and once for a label, even if it has a range:

- A `malformed label`, a `missing parent`, `circular ancestry` or a `duplicate name`.
- `missing dish`: a finding or a `~` label names a dish that isn't made.
- `impossible date`: a label is dated before the dish that it names was made, or a transfer is dated
  after its parent was gone. The same day is fine. A finding may be dated after its dish was gone,
  since results can come late.
- `already gone`: an earlier line says that the dish is gone. The message gives the first such line,
  which is the only one that counts.

Nothing is guessed, and no tree or shelf is printed, since part of one could make a suspect dish
look safe.

```console
$ printf '>A 2026-01-04 x3\nA>B 2026-01-20\n' | tmp/main
<stdin>:2:1: missing parent: no dish is named A, and line 1 makes A.1 to A.3
lineage: 1 problem, so no tree was printed
```

## Exit codes

| Code | Meaning |
|-|-|
| 0 | The report was printed, with or without findings, or `--help` was. |
| 1 | The labels have mistakes. |
| 2 | An argument is wrong, `--from` names no dish, or the file can't be read. |
| 3 | The report couldn't be written. |
| 101 | `--help` couldn't be written, as to a full disk. A crash from a bug gives this code too. |
| 102 | Memory ran out. If the system kills the command first, the shell gives 137 instead. |
| 141 | The reader of a pipe left early, as `head` does, and the command stopped quietly. |

## Limits

Findings aren't grouped: each dish lists every finding that reaches it. So output and memory grow
with dishes times findings. In one family with no isolations, 2,000 dishes and 200 findings print
12 MB, and 20,000 dishes and 2,000 findings print 1.3 GB and need 2 GB of memory. Watches grow the
same way, on the shelf and in a tree from one dish. `--from` needs the memory for the whole file's
flags, and prints whole sections, so even a report of one row can be large.

## What's proved, and what's tested

The proofs cover what the program works out, for every input. **That the printed report shows those
answers is only tested:** which rows and findings it prints or leaves out, their wording and order,
and that no row or list names anything twice. Nor do the proofs rule out a crash, or running out of
memory or time. Each statement below is proved, unless it says that it's only tested.

- **Reading.** Each line with more than blanks and a comment gives a label or a mistake. Whether it
  gives the right one, and at which column, is only tested. The rest begins from the labels as read.
- **Mistakes.** A file is refused just if its labels have a mistake, and each mistake other than
  circular ancestry is listed at its line and column. It's only tested that circular ancestry is
  listed, that all of one `~` label's mistakes are, and that nothing else is. So are the messages'
  wording and order.
- **The family.** It has just the labels' dishes, once each, with their parents, dates, isolation
  marks and gone dates. It has just the labels' findings, in order, with their lines and notes.
- **Flags and watches.** A dish is flagged by, or watched for, exactly the findings that the rules
  above give. So a contaminated dish is always flagged, no flag crosses a clean isolation or enters
  another family, and neither dates nor being gone changes a flag. Each finding's "Reaches back to",
  "Suspect" and "Stops at clean isolations" have exactly the dishes that the rule gives.
- **The reports.** Drawing the tree visits each covered dish once, and no other. The shelf has just
  the covered dishes that aren't gone, each once, under the first heading that fits, and no parent
  or batch mate of a contaminated dish is under plain `Not flagged`. Each report counts its dishes
  once, as contaminated, suspect or not flagged. It has just the findings that they're flagged by or
  watched for, once each and by number. `--from` narrows the covered dishes from all to just one and
  its descendants, and changes no flag, watch or heading.
- **The command.** A refused file gives exit code 1 and a message for each listed mistake, and an
  unknown name after `--from` gives 2. Neither prints anything on standard output. Any other input
  that was read gives 0, unless writing fails. If a run that asks for a report exits with 0, the
  input was read to its end, and all of the report's text was printed, and nothing else. How the
  options are read, and that the input is the named file, are only tested. So are the command that
  joins files, and exit codes 101 and 141. Code 102 was only checked by hand.

Every run also checks that the finished tree has no circular ancestry, that each parent and each
finding's dish is in it, and that only a batch's dishes have a dot in their names.

The tests compare the program with a slow model that shares no code with it, in src/model_*.tests.
On generated and damaged files, it has to give the model's tree and shelf byte for byte, or else the
model's mistakes by kind, line and column. Generated families are also tried with `--from`. The rest
of each error message has only fixed examples. The built program is run on this page's examples, and
on files of 200,000 dishes.

To check all of this, run `stet prove --thorough` and then `stet test --thorough --scripts`.
