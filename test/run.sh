#!/bin/sh
# Runs the built program, $PROGRAM, on the example that README.md shows.
set -eu

examples=$(dirname "$0")/../examples
"$PROGRAM" --reach 12 "$examples/waltz.txt" > out 2> err
printf '\n' | cat "$examples/waltz.abc" - | diff - out
printf '\n' | cat "$examples/waltz.report.txt" - | diff - err

"$PROGRAM" --reach 12 --out scores "$examples/waltz.txt"
diff "$examples/waltz.abc" scores/waltz.abc
diff "$examples/waltz.report.txt" scores/waltz.report.txt

# A recording isn't overwritten, even when it's named through a link.
cp "$examples/waltz.txt" scores/waltz.abc
ln -s scores/waltz.abc waltz.txt
code=0
"$PROGRAM" --reach 12 --out scores waltz.txt || code=$?
test "$code" = 2
diff "$examples/waltz.txt" scores/waltz.abc

# A report that can't be printed is lost output, as a score would be.
code=0
"$PROGRAM" --reach 12 "$examples/waltz.txt" > out 2> /dev/full || code=$?
test "$code" = 3
