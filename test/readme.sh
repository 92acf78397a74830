#!/bin/sh
# Holds the built program, $PROGRAM, to what README.md shows and says.
set -e
set -u

project=$(dirname "$0")/..
mkdir examples tmp
cp "$project"/examples/*.txt examples
ln -s "$PROGRAM" tmp/main

# Each command that follows a $ prints just what's shown below it.
sed -n '/^```console$/,/^```$/p' "$project/README.md" | grep -v '^```' > shown
sed -n 's/^\$ //p' shown | while IFS= read -r command; do
  printf '$ %s\n' "$command"
  sh -c "$command" < /dev/null 2>&1 || true  # One example is of a file that's refused.
done > printed
diff shown printed

# The command for joining files is run just as it's shown.
join_command=$(sed -n '/^## Joining files/,/^## /s/^    //p' "$project/README.md")
test -n "$join_command" || { echo 'README.md has no command that joins files'; exit 1; }
sh -c "$join_command" > out
test "$(tail -n 1 out)" = '4 dishes on the shelf: 0 contaminated, 1 suspect, 3 not flagged'

# However one file ends, the next one's first label counts.
for ending in '' ' ' ' #' ' # oyster' '\n# oyster' '\n ' '\r' ' # oyster\r' '\r\n' '\n' '\n\n'; do
  for label in '!B 2026-01-05' '~B 2026-01-05' 'B>C 2026-01-05' '>C 2026-01-05'; do
    printf '>B 2026-01-01%b' "$ending" > examples/oyster.txt
    printf '%s' "$label" > examples/gone.txt
    sh -c "$join_command" | sed 's/(line [0-9]*)//' > out
    printf '>B 2026-01-01\n%s\n' "$label" | "$PROGRAM" --shelf | sed 's/(line [0-9]*)//' > expected
    cmp out expected || { echo "'$label' was lost after '$ending'"; exit 1; }
  done
done

# There's no report on just the files that could be read.
rm examples/gone.txt
if sh -c "$join_command" > out 2> err; then echo 'a missing file was passed over'; exit 1; fi
test ! -s out

expect_listed() {
  grep -q "^| $1 |" "$project/README.md" || { echo "README.md lacks exit code $1: $2"; exit 1; }
}

# A test can't limit memory reliably, so that code was checked by hand.
expect_listed 102 'memory ran out'

if [ -w /dev/full ]; then
  code=0
  "$PROGRAM" --help > /dev/full 2> err || code=$?
  test "$code" = 101
  expect_listed 101 '--help to a full disk'
fi

# Every kind of run ends with a listed code, even with its streams closed or full.
printf '>A 2026-01-04\n' > good
printf '>A\n' > bad
for streams in '' '<&-' '>&-' '2>&-' '> /dev/full' '2> /dev/full' '> /dev/full 2>&1'; do
  case $streams in */dev/full*) [ -w /dev/full ] || continue ;; esac
  for arguments in '' good '--shelf good' '--from A good' '--from B good' bad none . --help -x; do
    code=0
    sh -c "exec \"\$PROGRAM\" $arguments $streams" < good > out 2> err || code=$?
    expect_listed "$code" "$arguments $streams"
  done
done
