# lineage

Reads a file of culture transfer labels, prints the family tree, and shows which dishes each
contamination finding puts under suspicion.

    stet build
    tmp/main examples/oyster.txt    # With no file, it reads standard input.

That file holds:

```
# Blue oyster, from a spore print
>OY    2026-01-04
OY>A   2026-01-20 x2
A.2>B  2026-02-01 iso
B>C    2026-02-14 x2
C.1>D  2026-03-01 x2
D.2>E  2026-03-12 iso
D.2>F  2026-03-12
!D.1   2026-03-09  # green mold at the rim
```

and the command prints:

```
OY  2026-01-04
├─ A.1  2026-01-20
└─ A.2  2026-01-20
   └─ B  2026-02-01  clean isolation
      ├─ C.1  2026-02-14  SUSPECT (finding 1 in D.1)
      │  ├─ D.1  2026-03-01  CONTAMINATED (finding 1)
      │  └─ D.2  2026-03-01  SUSPECT (finding 1 in D.1)
      │     ├─ E  2026-03-12  clean isolation
      │     └─ F  2026-03-12  SUSPECT (finding 1 in D.1)
      └─ C.2  2026-02-14

Finding 1 (line 9): D.1 was found contaminated on 2026-03-09
  Note: green mold at the rim
  Reaches back to: C.1, made from the clean isolation B
  Suspect: C.1, D.2, F
  Stops at clean isolations: E

10 dishes: 1 contaminated, 3 suspect, 6 not flagged
```

A branch that's more than ten generations deep is continued in a section of its own.

## The notation

Write one label on each line, in any order.

| Label | Meaning |
|-|-|
| `>OY 2026-01-04` | OY is a founder: it has no parent in this file. |
| `OY>A 2026-01-20` | A was transferred from OY on that day. |
| `A>B 2026-02-01 x3` | Three dishes were made at once: B.1, B.2 and B.3. The size is x1 to x999. |
| `B.2>C 2026-02-14 iso` | C is a clean isolation. With a batch size too, each of the dishes is one. |
| `!B.1 2026-02-20 # green mold` | B.1 was found contaminated on that day. |
| `~B.1 2026-03-01` | B.1 is gone: it was thrown out or used up that day. |
| `~B.2-5 2026-03-01` | B.2, B.3, B.4 and B.5 are gone. |

- A name is made of A-Z, a-z, 0-9, `-` and `_`. Case matters, and each name is made only once.
- Only a `~` label can have a range. Its numbers are 1 to 999, without leading zeros, and the first
  is no greater than the second. `~B2-5` has no dot, so it names one dish.
- `#` begins a comment. A finding's comment is printed as its note, and no other is printed.
- The file is UTF-8 text, with no control characters other than tabs and line endings. Nor can it
  have Unicode's line and paragraph separators, its marks of text direction (such as U+200F), or the
  private codes U+10FE80 to U+10FEFF. That goes for comments too.

## What is flagged

From the dish that was found, suspicion reaches back through the transfers made after the last clean
isolation, or to the founder if there was none. That isolation isn't flagged, and nor are its other
branches. Suspicion then reaches forward to those transfers' descendants, and stops at any newer
clean isolation. If an isolation is itself found contaminated, suspicion only goes forward from it.

"After" and "newer" go by ancestry and not by the calendar, so events of the same day are never
ambiguous. A dish can be made, transferred from and found contaminated on one day. A dish that's
made from a suspect one after the finding is suspect too.

"Not flagged" means that no finding reaches a dish, and not that it's clean. NOTES.md has the places
where the spec could be read another way.

## Mistakes

Each of these is reported with a line and a column, and once for a label, even if it has a range:

- A `malformed label`, a `missing parent`, `circular ancestry` or a `duplicate name`.
- `missing dish`: a finding or a `~` label names a dish that isn't made.
- `impossible date`: a label is dated before the dish that it names was made, or a transfer is dated
  after its parent was gone. The same day is fine. A finding may be dated after its dish was gone,
  since results can come late.
- `already gone`: an earlier line says that the dish is gone. Only the first such line counts.

Nothing is guessed, and no tree is printed, since part of a tree could make a suspect dish look safe.

    $ printf '>A 2026-01-04 x3\nA>B 2026-01-20\n' | tmp/main
    <stdin>:2:1: missing parent: no dish is named A, and line 1 makes A.1 to A.3
    lineage: 1 problem, so no tree was printed

The exit code is 0 if the tree was printed, with or without findings, 1 for mistakes in the labels,
2 for a wrong argument or a file that can't be read, and 3 if the tree couldn't be written. But if
the reader of a pipe leaves early, as with `| head`, the command stops quietly with 141.

## What's proved, and what's tested

**Proved,** of the reading of any file:

- No line is skipped. Each that has more than blanks and a comment gives a label or a mistake.
  Whether it gives the right one, and at which column, is only tested.

**Proved,** of any labels, as they were read:

- They are refused if there's a malformed line, a duplicate name, a missing parent, a finding in a
  missing dish, an impossible date or circular ancestry. No others are refused.
- Each of those mistakes, other than a cycle, has a problem listed at its line and column. That a
  cycle is listed at all, where it is, and that nothing else is listed, are only tested.
- If they're accepted, the tree has each dish that they make, once, and no other. Each has its
  label's parent, date and isolation mark.
- The tree has just their findings, in their order, each with its dish, date, line and note.

**Proved,** of the flags that are worked out for any tree and any findings:

- A dish is flagged by exactly the findings that reach it under the rule above.
- A dish that was found contaminated is flagged by that finding, even if it was declared clean.
- An ordinary transfer from a flagged dish has all of that dish's flags.
- A flagged dish's parent has all of its flags, unless one of the two is a clean isolation.
- No finding flags a dish in another family, or on the other side of a clean isolation.
- Dates never change a flag.
- The dish that's chosen for a finding's "Reaches back to" is the one where the rule stops going
  back. Those for "Suspect" are exactly the other dishes that it flags, and those for "Stops at clean
  isolations" are exactly the isolations made from a dish that it flags.
- The totals count each dish once, as contaminated, suspect or not flagged.

**Proved,** of the command:

- If the labels are refused, it exits with 1 and prints nothing on standard output. It sends a line
  to standard error for each problem that was listed.
- If they're accepted, it exits with 0, unless writing the output fails.
- If its arguments ask for a tree and it exits with 0, it has read its input to the end. It has
  printed all of the text that it made of that input, and nothing else. That the input is the file
  that was named is only tested.

The proofs don't rule out a crash, or running out of memory or time.

**Checked on every run:** the finished tree has no cycle, and each parent and each finding's dish is
in it. No label makes a name that has a dot.

**Only tested:** what each label is read as, the order of siblings and of mistakes, that no flag or
list names anything twice, and all that turns the tree, the flags, the lists, the totals and the
mistakes into text. The tests have a slow model, in src/model_*.tests, with its own reader, list of
mistakes and report. On generated and damaged files, the program has to give the model's report byte
for byte, or else just the model's mistakes, by kind, line and column. The rest of each message has
only fixed examples. The built program is run on files of 200,000 dishes.
