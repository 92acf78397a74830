# Notes

## Open questions about the spec

None.

## Rules that must always hold

1. Every dish that a finding puts under suspicion is flagged, and no other dish is. A dish that was
   found contaminated is always flagged, even if it was declared clean.
2. A clean isolation holds both ways: no finding on one side of it flags a dish on the other.
3. A dish's being gone never changes a flag: suspicion passes through it both ways, and its findings
   still count.
4. Every flag names the finding that caused it, and every finding that a report's rows name is
   printed below them, once.
5. The tree shows every dish once, under the parent that its label names.
6. The shelf lists every dish that isn't gone, once, with just the flags that the tree gives it, and
   no other dish.
7. An unflagged batch mate or parent of a contaminated dish is never under plain `Not flagged`.
8. `--from` narrows either report to just one dish and all of its descendants, and the tree has that
   dish at the margin. It never changes a dish's flags, what it's watched for, or a finding's
   number. Those come from the whole file.
9. A malformed label, a missing parent or circular ancestry is reported with its location. Nothing
   is guessed, and no tree or shelf is printed from a file that has a mistake.

## Other rules

These are the builder's choices, which neither SPEC.md nor README.md gives.

The order of a report:

- Siblings, and founders, are listed by date. Those of one day are in the order of the file.
- Findings are numbered in the order of the file. A dish can have several, and each counts.
- A finding's lists name each dish before its descendants, and those before its next sibling.

Mistakes:

- Mistakes are reported together, by line and then by column. A cycle is reported once, on the first
  of its lines, and a duplicate name on each label after the first that makes it.
- Columns count characters from 1, and a tab is one character.
- A malformed or duplicate label makes no dish, so a label that names a dish which only it would
  have made is reported too.
- One `~` label's mistakes come in the order `missing dish`, `impossible date`, `already gone`. For
  a range, each message names the lowest-numbered dish that has that mistake.
- A dish that isn't made is only reported as missing, however many `~` labels name it.
- The first `~` label that names a dish counts even if it has a mistake, unless it's malformed. So a
  later one is `already gone`, and transfers from the dish are checked against the first one's date.
- `~B` doesn't stand for the whole of a batch B. It's a missing dish, as `!B` is.

The command line:

- The argument after `--from` is always the name, since a dish's name can begin with `-`. If the
  option is given twice, the last one counts.
- `no dish is named` escapes a name's control characters, other than tabs, line breaks and color
  codes, and any bytes that aren't UTF-8.
