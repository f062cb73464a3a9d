#!/bin/sh
# Runs the built program, $PROGRAM, on the example that README.md shows.
set -eu

examples=$(dirname "$0")/../examples
"$PROGRAM" --reach 12 "$examples/waltz.txt" > out 2> err
printf '\n' | cat "$examples/waltz.abc" - | diff - out
printf '\n' | cat "$examples/waltz.report.txt" - | diff - err
