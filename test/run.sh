#!/bin/sh
# Tests the output and exit codes of the built program, $PROGRAM. It runs in an empty folder.
set -e
set -u

# Runs a command, saves what it prints in the files out and err, and checks its exit code.
expect_exit() {
  expected_code=$1
  shift
  code=0
  "$@" > out 2> err || code=$?
  if [ "$code" != "$expected_code" ]; then
    echo "$*: expected exit code $expected_code, but got $code: $(cat err)"
    exit 1
  fi
}

expect_text() {
  grep -qF -- "$2" "$1" || { echo "expected '$2' in $1, but got: $(cat "$1")"; exit 1; }
}

printf '>A 2026-01-04\nA>B 2026-01-05\n!B 2026-01-06\n' > labels
expect_exit 0 "$PROGRAM" labels
expect_text out 'A  2026-01-04  SUSPECT (finding 1 in B)'
expect_exit 0 "$PROGRAM" < labels
expect_text out '└─ B  2026-01-05  CONTAMINATED (finding 1)'
expect_exit 0 "$PROGRAM" --shelf labels
expect_text out '2 dishes on the shelf: 1 contaminated, 1 suspect, 0 not flagged'
expect_exit 0 "$PROGRAM" --from B labels
expect_text out '1 dish: 1 contaminated, 0 suspect, 0 not flagged'
expect_exit 2 "$PROGRAM" --from C labels
expect_text err 'lineage: no dish is named C'

if [ -w /dev/full ]; then
  expect_exit 3 sh -c '"$PROGRAM" --shelf labels > /dev/full'
  expect_exit 3 sh -c '"$PROGRAM" labels > /dev/full'
  expect_text err 'the output is incomplete'
fi

printf '>A 2026-01-04\nA>B 2026-02-30\n' > malformed
expect_exit 1 "$PROGRAM" malformed
expect_text err 'malformed:2:5: malformed label'

expect_exit 2 "$PROGRAM" missing
expect_text err 'no such file or folder'

expect_exit 0 "$PROGRAM" --help
expect_text out usage
expect_text out "--shelf"
expect_text out "list the dishes that aren't gone"
expect_text out "--from DISH"
expect_text out "and its descendants"
