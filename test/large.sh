#!/bin/sh
# Runs the built program, $PROGRAM, on files that are far deeper and wider than any real one.
set -e

awk 'BEGIN {
  print ">D0 2026-01-01"
  for (i = 1; i < 200000; i++) print "D" i - 1 ">D" i " 2026-01-01" (i == 50000 ? " iso" : "")
  print "!D199999 2026-01-01"
}' > deep
"$PROGRAM" deep > out
test "$(tail -n 1 out)" = '200,000 dishes: 1 contaminated, 149,998 suspect, 50,001 not flagged'
test "$(grep -c 'SUSPECT (finding 1 in D199999)$' out)" = 149998

{ cat deep; awk 'BEGIN { for (i = 1; i < 200000; i += 2) print "~D" i " 2026-01-01" }'; } > halved
"$PROGRAM" --shelf halved > shelf
totals='0 contaminated, 74,999 suspect, 25,001 not flagged'
test "$(tail -n 1 shelf)" = "100,000 dishes on the shelf: $totals"
test "$(grep watch shelf | tail -n +2)" \
  = '  D50000  2026-01-01  clean isolation  watch (finding 1 in D199999)'

"$PROGRAM" --from D40000 deep > part
test "$(head -n 1 part)" = 'D40000  2026-01-01'
test "$(tail -n 1 part)" = '160,000 dishes: 1 contaminated, 149,998 suspect, 10,001 not flagged'
test "$(grep -c '  2026-01-01' part)" = 160000
"$PROGRAM" --from D100001 --shelf halved > part
totals='0 contaminated, 49,999 suspect, 0 not flagged'
test "$(tail -n 1 part)" = "49,999 dishes on the shelf: $totals"

# A pipe hands the file over in pieces, and the finding is in the last of them.
cat deep | "$PROGRAM" > piped
cmp out piped

# This report is more than a pipe holds, so head leaves while it's still being written.
{ code=0; "$PROGRAM" deep 2> err || code=$?; echo "$code" > code; } | head -n 1 > /dev/null
test "$(cat code)" = 141
test ! -s err

awk 'BEGIN {
  print ">R 2026-01-01"
  for (i = 0; i < 200; i++) {
    print "R>D" i " 2026-01-01 x999 iso"
    for (n = 1; n <= 500; n++) print "!D" i "." n " 2026-01-02"
  }
}' > wide
"$PROGRAM" wide > out
test "$(tail -n 1 out)" = '199,801 dishes: 100,000 contaminated, 0 suspect, 99,801 not flagged'

# Half of each batch of isolations is contaminated, and only its last dish is left.
{ cat wide; awk 'BEGIN { for (i = 0; i < 200; i++) print "~D" i ".1-998 2026-01-02" }'; } > thinned
"$PROGRAM" --shelf thinned > out
test "$(tail -n 1 out)" = '201 dishes on the shelf: 0 contaminated, 0 suspect, 201 not flagged'
test "$(grep -c '  watch (' out)" = 201
grep -q '^  R  2026-01-01  watch (finding 1 in D0.1, .*, finding 100000 in D199.500)$' out
grep -q '^  D1.999  .*  watch (finding 501 in D1.1, .*, finding 1000 in D1.500)$' out

# All the findings share one isolation, which is gone with most of its transfers. Only the one dish
# that's left should cost a list of them.
awk 'BEGIN {
  print ">R 2026-01-01 iso\n~R 2026-01-01\nR>Left 2026-01-01"
  for (i = 0; i < 200; i++) {
    print "R>D" i " 2026-01-01 x999\n~D" i ".1-999 2026-01-02"
    for (n = 1; n <= 500; n++) print "!D" i "." n " 2026-01-02"
  }
}' > cleared
"$PROGRAM" --shelf cleared > out
test "$(tail -n 1 out)" = '1 dish on the shelf: 0 contaminated, 0 suspect, 1 not flagged'
grep -q '^  Left  2026-01-01  watch (finding 1 in D0.1, .*, finding 100000 in D199.500)$' out
test "$(grep -c '^Finding' out)" = 100000
"$PROGRAM" --from Left cleared > out
grep -q '^Left  2026-01-01  watch (finding 1 in D0.1, .*, finding 100000 in D199.500)$' out
test "$(grep -c '^  Reaches back to' out)" = 100000

awk 'BEGIN { for (i = 0; i < 200000; i++) print "D" (i + 1) % 200000 ">D" i " 2026-01-01" }' > cycle
code=0
"$PROGRAM" cycle > out 2> err || code=$?
test "$code" = 1
test ! -s out
grep -q '^cycle:1:4: circular ancestry: D0 (line 1) comes from D1 (line 2) ' err
test "$(tail -n 1 err)" = 'lineage: 1 problem, so no tree was printed'
