#!/bin/sh
# Runs the built program, $PROGRAM, on a whole library, and on the longest recordings.
set -eu

# Prints a recording of this many beats, with triplets over a quarter-note bass.
record() {
  awk -v beats="$1" 'BEGIN {
    print "tempo: 100\nmeter: 4/4"
    for (step = 0; step < 3 * beats; step++) {
      time = 200 * step + step % 7 * 3
      if (step % 3 == 0) print time, "down C3"
      print time, "down", 72 + step % 5
      print time + 180, "up", 72 + step % 5
      if (step % 3 == 2) print time + 180, "up C3"
    }
  }'
}

mkdir library
record 64 > exercise.txt
for number in $(seq 500); do cp exercise.txt "library/$number.txt"; done
"$PROGRAM" --reach 12 --out scores library/*.txt > out
test "$(grep -c ': 16 measures from 256 key presses: 256 written, 0 dropped.$' out)" = 500
test "$(ls scores | wc -l)" -eq 1000

record 24000 > four_hours.txt
"$PROGRAM" --reach 12 --out scores four_hours.txt > out
grep -qx 'four_hours: 6,000 measures from 96,000 key presses: 96000 written, 0 dropped.' out
test "$(grep -o '(3' scores/four_hours.abc | wc -l)" -eq 24000

"$PROGRAM" --reach 12 --hands left --out scores four_hours.txt > out
grep -q ' 72,000 chords are too wide. Hands: 96000 stated, 0 guessed.$' out
test "$(grep -o '"^reach"' scores/four_hours.abc | wc -l)" -eq 72000

# The whole bass is soft.
sed 's/down C3$/& 12/' four_hours.txt > brushed.txt
"$PROGRAM" --reach 12 --soft 20 --out scores brushed.txt > out
grep -qx 'brushed: 6,000 measures from 96,000 key presses: 72000 written, 24000 dropped.' out
test "$(grep -c ': C3 was touched at velocity 12, ' scores/brushed.report.txt)" -eq 24000

# For four hours, each key that's marked for the left hand bounces into the right hand's plan.
awk 'BEGIN {
  print "tempo: 60\nmeter: 4/4"
  for (beat = 0; beat < 14400; beat++) {
    key = 72 + beat % 5
    print 1000 * beat, "down", key, "left"
    print 1000 * beat + 45, "up", key
    print 1000 * beat + 50, "down", key
    print 1000 * beat + 980, "up", key
  }
}' > bounces.txt
"$PROGRAM" --reach 12 --hands right --out scores bounces.txt > out
grep -q ': 14400 written, 14400 dropped. Hands: 14400 stated, 0 guessed.$' out
test "$(grep -c '^.V:RH1. z8 | z8 | z8 | z8 |' scores/bounces.abc)" -eq 900
test "$(grep -o '[A-Ga-g]2' scores/bounces.abc | wc -l)" -eq 14400

# Here each bounce that's handed back makes the next one look like the right hand's. Guessing again
# for each would take many minutes.
awk 'BEGIN {
  print "0 down 60 left\n42 up 60\n45 down 60 right\n1500 up 60"
  for (beat = 1; beat <= 14400; beat++) {
    time = 1000 * beat
    print time + 179, "down", 65 - beat % 2, "left"
    print time + 1060, "up", 65 - beat % 2
    print time + 586, "down", 55 - beat % 2, "left"
    print time + 628, "up", 55 - beat % 2
    print time + 634, "down", 55 - beat % 2
    print time + 1803, "up", 55 - beat % 2
  }
}' | sort -n > chain.txt
printf 'tempo: 60\nmeter: 4/4\n' >> chain.txt
timeout 60 "$PROGRAM" --reach 12 --out scores chain.txt > out
grep -q '^chain: 3,601 measures from 43,202 key presses: .* Hands: 28801 stated, ' out

# For four hours, the hands strike one key in turn, in thirty-seconds, and each press bounces.
awk 'BEGIN {
  print "tempo: 60\nmeter: 4/4"
  for (step = 0; step < 115200; step++) {
    hand = step % 2 ? "left" : "right"
    print 125 * step, "down C4", hand
    print 125 * step + 42, "up C4"
    print 125 * step + 50, "down C4", hand
    print 125 * step + 100, "up C4"
  }
}' > drill.txt
timeout 60 "$PROGRAM" --reach 12 --out scores drill.txt > out
grep -q '^drill: 3,600 measures from 230,400 key presses: 115200 written, 115200 dropped. ' out

printf 'tempo: 120\nmeter: 4/4\n0 down C4\n86400000 up C4\n' > day.txt
"$PROGRAM" --reach 12 --out scores day.txt > out
grep -qx 'day: 43,200 measures from 1 key press: 1 written, 0 dropped.' out

# These 5 million measures don't fit in memory, and the next recording is converted all the same.
printf 'tempo: 600\nmeter: 1/8\nclick: dotted-half\n0 down C4\n86400000 up C4\n' > endless.txt
code=0
STET_MEMORY=64M "$PROGRAM" --reach 12 --out scores endless.txt exercise.txt > out 2> err || code=$?
test "$code" = 1
grep -qx 'notate: endless.txt: its conversion was stopped: the work ran out of memory' err
echo 'exercise: 16 measures from 256 key presses: 256 written, 0 dropped.' | diff - out
test ! -e scores/endless.abc

# A file that's too big to read, such as a video among the recordings, doesn't end the run either.
# It's sparse, so it takes no room on the disk.
truncate -s 200M lesson.mov
code=0
STET_MEMORY=64M "$PROGRAM" --reach 12 --out scores lesson.mov exercise.txt > out 2> err || code=$?
test "$code" = 1
grep -qx 'notate: lesson.mov: its conversion was stopped: the work ran out of memory' err
echo 'exercise: 16 measures from 256 key presses: 256 written, 0 dropped.' | diff - out
