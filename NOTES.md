# Notes

## Rules that must always hold
1. Every voice fills each measure exactly.
2. Each key press becomes one note or tied group at the same pitch, or is listed as dropped.
3. No chord in one hand exceeds the teacher's reach without being flagged.
4. Every large timing shift and discarded pedaling is in the report. Each release that's listed is measured from when that note's key last came up.
5. A press is a slip just when it's briefer than `--slip` or has a velocity below `--soft`, but a key that's still down when the recording stops never is. Every slip is in the report once, with its line number, and with its milliseconds if it's brief or else its velocity. It's no part of a chord or a bounce, and doesn't sway the hands or the rhythm.
6. Every note with a stated hand is written on that hand's staff, however wide or crossed the result. Rules 1 to 3 hold whatever is stated.
7. A key that's struck again after both 100 ms and a thirty-second is never taken for a bounce, whichever hands play it. For this, a key in a chord may count at the chord's time.
8. A note is never written as held into a later note of its hand that was struck after its key came up, or in the same millisecond.
9. Keys that make a chord in one hand start together, whatever the other hand plays, unless a bounce takes one out of it. A chord that's rolled through both hands is never written as a triplet just because one hand's keys fall on a triplet's place.
10. None of the recordings given to a run is overwritten, and one exercise's score never replaces another's in the same run.

## Other rules
These add to what SPEC.md and README.md say.

### Reading a recording
- A recording is refused if it has a time past 24 hours (which stops a mistyped time from making an endless score), an event out of order, a key that a piano lacks, a tempo outside 1 to 600, or a meter other than 1 to 32 beats over 2, 4 or 8.
- A key with no release ends at its next press, even a slip, which counts as its release. A release with no press is ignored. The report lists both.
- A key that's still down ends with the recording's last event, counting slips but not `hands` events. If its hand starts no later note in the score, it's then lengthened to the end of that measure, unless it ends on a bar line. The report lists it as still down, and gives it no release shift.
- A second `pedal down` while the pedal is down is ignored. The pedal never lengthens a note.

### Hands
- While a stated key is down, a chord may be guessed to be shared between crossed hands. Otherwise, if both hands share a chord, the left has its lower keys.
- If the recording stops within 120 ms of the last note, a hand with a key still down may be guessed to be free for that note. So over a held G3, the last note of D4 C4 B3 goes to the left hand unless it's marked.

### Where notes start
- Each hand has its own division of each beat, down to thirty-seconds or triplet sixteenths. A triplet never spans two beats.
- A beat of exact triplets is written on its places whatever comes before or after. A key counts at the time of its chord or roll, even if the key alone is on such a place. A note that's early for the next beat, and is written there, doesn't count.
- A hand's keys make a chord if each comes within 45 ms of the one before, and all are down together. A roll through both hands is gathered in the same way, and a key that's still down at the end counts as held in it. It isn't a roll if it would leave out part of either hand's own chord.
- A bounce's note has the start and the line number of its first press, the hand and the length of the longest, and the release of the last.
  - Within one hand's 70 ms, the hands and rhythms are worked out as if the key had been held through both presses. Two presses with no stated hand count as one hand's. If just one is stated, it goes by the guess for the other, which is a second note if it's the other hand's and falls on a different moment.
  - The first press with a stated hand gives the note its hand instead. If the presses were in different hands, the note is written as though that press had been held through them all, as nearly as its hand's rhythm allows.
  - If the usual rhythms would break rule 7 anywhere in a recording, it's fitted again, so that no press moves past the halfway point to its key's next or previous one. That leaves out presses that are close enough to be a bounce.

### Where notes end
- Small gaps and legato overlaps are closed. A detached note becomes a short note and a rest, with no staccato dot.
- The limit of 80 ms on an overlap goes key by key, by the times as played, and so does rule 8. So the other keys of a chord keep their lengths, and a third that overlaps the next sixteenth by 70 and 90 ms becomes two voices.
- A chord that's let go raggedly ends together. But a key keeps its own length if it comes up about half a counted beat before the others, or a quarter of their length, or as the hand strikes its next note.

### The score and the report
- A hand has at most two voices. The second appears only if it's needed, and has invisible rests in its empty measures.
- Measure 1 is the one with the first note, so a count-in is left out and a pickup is filled with rests. A recording with no notes gives one measure of rests.
- A hand that plays only on the other hand's side of middle C takes the other's clef.
- A shift is rounded to whole milliseconds before it's compared with a limit, and a half rounds toward late. The limits on a release are the same either way, and in every meter.

### Saving
- If a recording is refused, its earlier score stays.
- `--out` saves nothing, and exits with 2, if two recordings have the same name apart from folder, extension and case, or if a saved file would replace one of them. It does the same if a file would be replaced while the disk can't say which file a recording is, as when its folder is off limits.
