# Notes

## Open questions about the spec

1. **Is the last clean isolation itself a suspect?** The spec reaches back "only through transfers
   made after" it, so the program says no. The trace ends on the dish just below the isolation, and
   the isolation and its other branches aren't flagged. An isolation could still have picked
   something up by itself, so each finding names the isolation that ended its trace. Even if two of
   its three transfers are found contaminated, it and the third aren't flagged. The other reading
   would flag both at the first finding.
2. **Is a batch one transfer, or one for each dish?** The program takes it as one for each dish. A
   finding reaches a dish's batch mates only through their parent, so it doesn't reach them if the
   parent is a clean isolation, or if the batch is one. So in README.md's example C.1 is suspect and
   C.2 isn't. The other reading would flag C.2 and its descendants too.
3. **"Newer" than what?** The program stops at every clean isolation below a suspect dish, whether
   it was made before or after the finding's date, since it's declared free of anything that its
   ancestors carried. The other reading would flag an isolation that was made before the finding.
4. **Should many findings in one family be grouped?** Each dish lists every finding that reaches it,
   and each finding every dish, so the output and the memory grow with dishes times findings. With
   no isolations, 2,000 dishes and 200 findings print 12 MB. 20,000 and 2,000, a file of 37 KB,
   print 1.3 GB and need 2 GB of memory. Findings that reach the same dishes could be listed once,
   as a group, but a flag would then name the group and not the finding.
5. **Should unlikely numbers be refused?** `x003` is read as a batch of 3, whose dishes are B.1 to
   B.3 and not B.001 to B.003. Any year from 0000 to 9999 is accepted. Refusing those would catch
   some slips, but needs a range of years from the owner.

## Rules that must always hold

1. Every dish that a finding puts under suspicion is flagged, and no other dish is.
2. A clean isolation holds both ways: no finding on one side of it flags a dish on the other.
3. A dish that was found contaminated is always flagged, even if it was declared clean.
4. Every flag names the finding that caused it.
5. The tree shows every dish once, under the parent that its label names.
6. A malformed label, a missing parent or circular ancestry is reported with its location. Nothing
   is guessed, and no tree is printed from a file that has a mistake.

## Other rules

- Siblings, and founders, are listed by date. Those of one day are in the order of the file.
- Findings are numbered in the order of the file. A dish can have several, and each counts.
- A finding's lists name each dish before its descendants, and those before its next sibling.
- Mistakes are reported together, by line and then by column. A cycle is reported once, on the first
  of its lines, and a duplicate name on each label after the first that makes it.
- Columns count characters from 1, and a tab is one character.
- A malformed or duplicate label makes no dish, so a label that names a dish which only it would
  have made is reported too.
