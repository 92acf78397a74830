# Notes

## Open questions about the spec

1. **Is the last clean isolation itself a suspect?** The spec reaches back "only through transfers
   made after" it, so the program says no. The trace ends on the dish just below the isolation, and
   the isolation and its other branches aren't flagged. An isolation could still have picked
   something up by itself, so each finding names the isolation that ended its trace.
2. **Is a batch one transfer, or one for each dish?** The program takes it as one for each dish. A
   finding reaches a dish's batch mates only through their parent, so it doesn't reach them if the
   parent is a clean isolation, or if the batch is one.
3. **"Newer" than what?** The program stops at every clean isolation below a suspect dish, whether
   it was made before or after the finding's date, since it's declared free of anything that its
   ancestors carried.

## Rules that must always hold

1. Every dish that a finding puts under suspicion is flagged, and no other dish is.
2. A clean isolation holds both ways: no finding on one side of it flags a dish on the other.
3. A dish that was found contaminated is always flagged, even if it was declared clean.
4. Every flag names the finding that caused it.
5. The tree shows every dish once, under the parent that its label names.
6. A malformed label, a missing parent or circular ancestry is reported with its location. Nothing
   is guessed, and no tree is printed from a file that has a mistake.

## Other rules

- Siblings, and founders, are listed by date. Those of one day are in the order of the file.
- Findings are numbered in the order of the file. A dish can have several, and each counts.
- A finding's lists name each dish before its descendants, and those before its next sibling.
- Mistakes are reported together, by line and then by column. A cycle is reported once, on the first
  of its lines, and a duplicate name on each label after the first that makes it.
- A malformed or duplicate label makes no dish, so a label that names a dish which only it would
  have made is reported too.
