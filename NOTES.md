# Notes

## Rules that must always hold
1. Every voice fills each measure exactly.
2. Each key press becomes one note or tied group at the same pitch, or is listed as dropped.
3. No chord in one hand exceeds the teacher's reach without being flagged.
4. Every large timing shift, discarded pedaling and slip is in the report. Each release that's listed is measured from when that note's key last came up.
5. None of the recordings given to a run is overwritten, and one exercise's score never replaces another's in the same run.
6. A key that's still down when the recording stops is never dropped as a slip, however brief or soft it is. So a soft one is written, and the report lists it as still down.
7. Every note with a stated hand is written on that hand's staff, however wide or crossed the result. Rules 1 to 3 hold whatever is stated.
8. Every press that's dropped only for being soft is in the report, with its line number and its velocity.
9. A press with no velocity, or with one at or above `--soft`, is never dropped for being soft. So without `--soft`, none is.
10. A key that's struck again after both 100 ms and a thirty-second is never taken for a bounce, whichever hands play it. For this, a key in a chord may count at the chord's time.
11. A note is never written as held into a later note of its hand that was struck after its key came up, or in the same millisecond.
12. A chord that's rolled through both hands is never written as a triplet just because one hand's keys fall on a triplet's place. What counts as such a roll is given below.
13. Keys that make a chord in one hand start together, whatever the other hand plays, unless a bounce takes one out of it, as README.md describes.

## Other rules
- Recordings are text, so a MIDI file has to be converted first. Scores are ABC.
- A held note counts toward the reach. So a "chord" is all that one hand has down at once in the written score, in any voice.
- By default, a slip is under 40 ms and a large shift is from 60 ms.
- A press that's softer than `--soft` is a slip, however long it lasts. If it's brief too, it's listed once, with its milliseconds.
- A slip is no part of a chord, and doesn't sway the hands or the rhythm. Its lines are still events, so it ends an earlier press of its key that has no release, and may be the recording's last event.
- The tempo, meter and key hold for the whole exercise.
- A recording is refused if it has a time past 24 hours (which stops a mistyped time from making an endless score), an event out of order, a key that a piano lacks, a tempo outside 1 to 600, or a meter other than 1 to 32 beats over 2, 4 or 8.
- A key with no release ends at its next press, which counts as its release. A release with no press is ignored. The report lists both.
- A key that's still down ends with the recording's last event, not counting `hands` events. If its hand starts no later note in the score, it's then lengthened to the end of that measure, unless it ends on a bar line. The report lists it, and gives it no release shift.
- A second `pedal down` while the pedal is down is ignored. The pedal never lengthens a note.
- Presses with no stated hand are guessed, with the stated ones taken as given. A slip is dropped even if its hand is stated.
- A mark is for its press alone. So if the other press of a bounced key is guessed to be the other hand's, and that hand's rhythm puts it on a different moment, it's a second note, on the other staff.
- While a stated key is down, a chord may be guessed to be shared between crossed hands. Otherwise, if both hands share a chord, the left has its lower keys.
- If the recording stops within 120 ms of the last note, a hand with a key still down may be guessed to be free for that note. So over a held G3, the last note of D4 C4 B3 goes to the left hand unless it's marked.
- A hand's keys make a chord if each comes within 45 ms of the one before, and all are down together. A chord is placed by the average time of its keys, even if it's rolled.
- A chord may be rolled through both hands in the same way. If that takes over 45 ms, and all of its keys are then held for over 120 ms, both hands go by the whole chord's average time, unless that would leave out part of either hand's own chord. In a roll, a key that's still down at the end counts as held. Keys aren't a roll if a short note takes the first of them.
- In a meter over 2 or 4, a hand that's exactly on a beat takes the whole of such a roll there. For that, each of its keys in the roll has to be within a fortieth of a quarter note of the beat, and each other key that it strikes in that beat as near to the place of a triplet eighth.
- Each hand has its own division of each beat, down to thirty-seconds or triplet sixteenths. A beat is the meter's lower number, also in 6/8 and 2/2, and a triplet never spans two beats.
- In a meter over 2 or 4, if all of a hand's notes in a beat are played within a fortieth of a quarter note of the places of triplet eighths, they're written on those places, whatever comes before or after. A key in its hand's chord counts at the chord's time, even if the key alone is on such a place. Every key of a roll counts at the time that the roll goes by, and a note that's early for the next beat, and is written there, doesn't count. A bounce can still move such a note, as README.md describes.
- If one hand strikes a key again less than 70 ms after its previous press, that's a bounce at any tempo. It's on the first press's moment, and the hands and rhythms are worked out as if the key had been held through both. Two presses with no stated hand count as one hand's. If just one is stated, it goes by the guess for the other.
- A key that's struck more than once on one written moment has bounced too. It becomes one note, and the later presses are listed as dropped. The note has the start and the line number of the first press, the hand and the length of the longest, and the release of the last. A slip is no part of it.
- If any of those presses has a stated hand, the first such press gives the note its hand instead, and the note counts as stated. It has the length of the longest, as nearly as that hand's rhythm allows: if the presses were in different hands, it's written as though the stated press had been held through them all.
- If the usual rhythms would break rule 10 anywhere in a recording, it's fitted again, so that no press moves past the halfway point to its key's next or previous one. That leaves out presses that are close enough to be a bounce.
- Small gaps and legato overlaps are closed. A detached note becomes a short note and a rest, with no staccato dot.
- A key that comes up after the first key of its hand's next written note or chord goes down, but by no more than 80 ms as played, always ends where that note starts. This goes key by key, so the other keys of its chord keep their lengths, and a third that overlaps the next sixteenth by 70 and 90 ms becomes two voices.
- A chord that's let go raggedly ends together. But a key keeps its own length if it comes up about half a counted beat before the others, or a quarter of their length, or as the hand strikes its next note. Rule 11 goes key by key too.
- A shift is rounded to whole milliseconds before it's compared with a limit, and a half rounds toward late.
- A release is a large shift if it moves, either way, by at least `--shift`, and also by at least the smaller of a quarter of the written note and a dotted sixteenth. This holds in every meter.
- A hand has at most two voices. The second appears only if it's needed, and has invisible rests in its empty measures.
- Measure 1 is the one with the first note, so a count-in is left out and a pickup is filled with rests. A recording with no notes gives one measure of rests.
- A hand that plays only on the other hand's side of middle C takes the other's clef.
- `--out` replaces an earlier run's files. If a recording is refused, its earlier score stays.
- `--out` never passes over a file that it's given, even one of its own reports.
- `--out` saves nothing, and exits with 2, if two recordings have the same name apart from folder, extension and case, or if a saved file would replace one of them. It does the same if a file would be replaced while the disk can't say which file a recording is, as when its folder is off limits.
