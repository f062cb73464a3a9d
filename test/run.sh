#!/bin/sh
# Runs the built program, $PROGRAM, on the example that README.md shows.
set -eu

examples=$(dirname "$0")/../examples
"$PROGRAM" --reach 12 "$examples/waltz.txt" > out 2> err
printf '\n' | cat "$examples/waltz.abc" - | diff - out
printf '\n' | cat "$examples/waltz.report.txt" - | diff - err

"$PROGRAM" --reach 12 --out scores "$examples/waltz.txt"
diff "$examples/waltz.abc" scores/waltz.abc
diff "$examples/waltz.report.txt" scores/waltz.report.txt

# A recording isn't overwritten, even when it's named through a link.
cp "$examples/waltz.txt" scores/waltz.abc
ln -s scores/waltz.abc waltz.txt
code=0
"$PROGRAM" --reach 12 --out scores waltz.txt || code=$?
test "$code" = 2
diff "$examples/waltz.txt" scores/waltz.abc

# A report that can't be printed is lost output, as a score would be.
code=0
"$PROGRAM" --reach 12 "$examples/waltz.txt" > out 2> /dev/full || code=$?
test "$code" = 3

# Scores keep their recordings' names, even in Big5. These are 音階 and 左手.
for name in "$(printf '\255\265\266\245')" "$(printf '\245\252\244\342')"; do
  cp "$examples/waltz.txt" "$name.txt"
  "$PROGRAM" --reach 12 --out big5 "$name.txt"
  diff "$examples/waltz.abc" "big5/$name.abc"
done
