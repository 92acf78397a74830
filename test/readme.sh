#!/bin/sh
# Holds the built program, $PROGRAM, to what README.md tells a script's author.
set -e
set -u

project=$(dirname "$0")/..

# The command for joining files is run just as it's shown, on copies of the examples.
join_command=$(sed -n '/^## Joining files/,/^## /s/^    //p' "$project/README.md")
test -n "$join_command" || { echo 'README.md has no command that joins files'; exit 1; }
mkdir examples tmp
cp "$project"/examples/*.txt examples
ln -s "$PROGRAM" tmp/main
sh -c "$join_command" > out
test "$(tail -n 1 out)" = '4 dishes on the shelf: 0 contaminated, 1 suspect, 3 not flagged'

printf '>B 2026-01-01 # oyster' > examples/oyster.txt
printf '!B 2026-01-05\n' > examples/gone.txt
sh -c "$join_command" > out
grep -q '^  B  2026-01-01  CONTAMINATED (finding 1)$' out
