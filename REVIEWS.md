# Reviews

## 2027-01-08, after `--soft`
Two bugs, both in the written rhythm. Every run below has `--reach 12` and exits with 0.

### Bug 1: a line that's played one key at a time is written as two overlapping voices
    tempo: 120
    meter: 4/4
    0 down C5
    365 up C5
    375 down E5
    590 up E5
    595 down D5
    1980 up D5

**Right:** `[V:RH1] c3/2e/2 d6 |]`, in one voice. E5 comes up 5 ms before D5 goes down, so no two keys are ever down together. NOTES.md says that small gaps are closed, and that a second voice appears only if it's needed. The program does write this if E5 comes up at 580 or at 600.

**Seen:** E5 is tied over the beat and held against D5, and the melody changes voice. The report says that E5 "was released 160 ms early".

    [V:RH1] c3/2e/2- ez z4 |]
    [V:RH2] z2 d6 |]

With `hands: right` and F6 for D5, the score also has a `"^reach"` flag, and the summary says "1 chord is too wide", for keys that were never down together. A gap of 0 ms does the same. Of 1,032 random one-key-at-a-time melodies of four measures, with each note up to 60 ms out, 18 got such an overlap. None of 2,968 did with up to 40 ms.

### Bug 2: a staccato note in one hand splits the other hand's rolled chord
    tempo: 120
    meter: 4/4
    480 down C3
    515 down E4
    545 up C3
    555 down G4
    595 down C5
    635 down E5
    1980 up E4
    1980 up G4
    1980 up C5
    1980 up E5

**Right:** `[V:RH1] z2 [EGce]6 |]`. The right hand's four keys come 40 ms apart and are all down together, so by NOTES.md they make one chord, placed by their average time. The program does write this if C3 comes up at 560.

**Seen:** two voices that start a sixteenth apart. It's the same with `hands: split C4`.

    [V:RH1] z2 z/2[G-c-e-]3/2 [Gce]4 |]
    [V:RH2] z2 E6 |]

### For the owner to decide
README.md or NOTES.md allows each of these, but it could hurt. They're in 4/4 at tempo 60, unless another is given.
- **A wide chord can go unflagged if the recording stops while it's held.** With `hands: left`, and just `0 down C2`, `1000 down G2` and `2000 down E3`, all three keys are down at the end, over 16 semitones. C2 and G2 are written to end where E3 starts, and nothing is flagged. With releases at 3980, it is.
- **A brush whose release was lost becomes a long note.** This is NOTES.md's open question. In the ticket's first case, without `1070 up F5` and with G5 held to 7980, F5 at velocity 12 is held for seven beats despite `--soft 20`, and the melody moves to the second voice. The report lists F5 as still down.
- **A brush can lengthen a key that's still down.** `0 down C5 70` alone is one measure. Add `9000 down D5 5` and `9100 up D5`, and with `--soft 20` D5 is dropped, but C5 lasts three measures. The ticket says that a soft press doesn't sway the rhythm.
- **`--soft` can drop the held half of a bounce.** If C5 is down from 0 to 45 at velocity 70, and from 50 to 3980 at velocity 10, `--soft 20` turns the whole note into an eighth. The report lists the drop.
- **At a brisk tempo a bounce is written as two notes, and isn't reported.** At tempo 120, C5 from 0 to 42 and from 50 to 1980 gives `c/4c3/2-c/4- c6`.
- **A change of pedal within one millisecond can lose a pedaling.** `0 pedal down`, `1000 pedal down`, `1000 pedal up` and `3000 pedal up` are reported as one pedaling of 1000 ms and a stray release. Keys in that order are read as two presses.
- **Bounces between stated hands can be slow,** as README.md says. Repeat these each second: C#4 `left` from 67 to 108, C#4 `right` from 119 to 436, and C4 `right` from 915 to 1221. 2,000 repeats take 9 s, and 4,000 take 36 s. No real exercise is likely to do this.

### What else was tried
- 12,000 random recordings, over many meters, keys, tempos and stated hands, read back by a new ABC reader. Measures were full, every press was written or listed, and flags matched the written notes. Deleting the slips, soft or brief, never changed a score in which every key came up.
- Known rhythms, played exactly. The common ones came back as they were. A double dot may become a single one, and a beat with just some of its triplet sixteenths or thirty-seconds is often simplified.
- `--out` through links, onto a recording, and with names that look alike or aren't UTF-8. No recording was overwritten. A folder that's a link to `.` is refused with 3.
- Wrong values of `--soft`, odd titles, CR LF, two recordings in one file, pipes, a score given as a recording, and a full disk for standard output.
- A day of 575,000 presses (8 s), half an hour with no releases (2 s), and 20,000 presses in one millisecond.

## 2027-01-08, a second look at the same code
Two more bugs, both in playing that's exactly in time and passes between the hands. Every run below has `--reach 12` and exits with 0. The two bugs above are still open.

### Bug 3: a key that the hands strike in turn loses notes, which are taken for bounces
    tempo: 60
    meter: 4/4
    333 down C4 right
    655 up C4
    667 down C4 left
    990 up C4

**Right:** two notes, `(3zCz` in the right hand and `(3:2:2z2C` in the left. These are the second and third notes of a triplet, a third of a second apart, and each is held for over 300 ms. No owner would call that a bounce. With both marked `right`, the program writes both, as `(3zCC`.

**Seen:** one note, at a time when neither was played. The report says that the other "was struck again too soon to be written twice".

    [V:RH1] zC z2 z4 |]
    [V:LH1] z8 |]

A repeated-note drill does the same. At tempo 60, strike C4 32 times, every 125 ms from 0, for 100 ms each, marked `right` and `left` in turn. That's one measure of thirty-seconds, and it's written so if all are marked `right`. The program drops 7 of the 32, and writes the left hand in triplets, running into a second measure.

### Bug 4: an exact triplet is written as a straight eighth, where a hand has just one of its notes
    tempo: 60
    meter: 4/4
    0 down C3
    320 up C3
    333 down G3
    655 up G3
    667 down E5
    990 up E5

**Right:** `[V:RH1] (3:2:2z2e z2 z4 |]`. This is a broken chord in triplets, shared between the hands, with each note within 1 ms of its place. SPEC.md has the command choose straight or triplet divisions, and with `--hands right` it does write `(3C,G,e`.

**Seen:** E5 comes in on the half beat, in the middle of G3, and the report says that it "was played 167 ms late". It's the same with `--hands "split C4"`, and on every beat if the figure is repeated. At tempo 180 the score is just as wrong, and no shift is listed.

    [V:RH1] ze z2 z4 |]
    [V:LH1] (3C,G,z z2 z4 |]

It happens when a hand's only note in a beat is the triplet's second or third, and that hand has none on the next beat. So it also spoils these:
- **Quarter-note triplets before a rest, in one hand.** C5 from 0 to 655, D5 from 667 to 1320 and E5 from 1333 to 1990 give `(3:2:2c2d- de z4`, with three different lengths.
- **Keys that the hands strike in the same millisecond.** If C3 is struck with the last note of the right hand's triplet and then held, it's written on the half beat, before that note.

### For the owner to decide
README.md or NOTES.md allows each of these, but it could hurt. They're in 4/4 at tempo 60.
- **A repeated note is lost if its key's earlier release is logged just after it,** as a MIDI file with overlapping notes could give. `0 down C5`, `1000 down C5`, `1005 up C5` and `1990 up C5` make one quarter note. The second is listed as a slip of 5 ms.
- **A slow legato tune can change staff.** In C4 D4 E4 F4 G4 F4 E4 D4, as quarters that each overlap the next by 125 ms, the first and last notes go to the left hand. With 120 ms, all are the right's.
- **A grace note becomes a second voice.** D5 from 945 to 995 and C5 from 1000 to 1990 are written as starting together. The report says that D5 "was released 505 ms early", but not that it came first.
- **A last chord is split if the recording stops at its first release.** `0 down C5`, `5 down E5`, `10 down G5` and `1980 up C5` give a half note under two whole notes.
- **`--out` replaces a score that was corrected by hand,** without a word.

### What else was tried
- Scales, five-finger drills, Hanon, a waltz bass, an Alberti bass, arpeggios, and three against two and four, with the hands guessed. The rhythms and hands were sensible, except that an Alberti bass moves to the right hand when the melody rests, and a held arpeggio in thirty-seconds or sextuplets is bunched into chords.
- Every choice of a beat's sixteenths and triplet eighths, played exactly. Only those of bug 4 were moved.
- 10,500 series of block chords with ragged releases, none of which split into two voices, and 6,000 uneven series of one repeated key in one hand, none of which lost a note.
- 15,000 random recordings full of bounces and stated hands. None panicked or hung, and no score changed when events in one millisecond were shuffled, or when the whole recording began a minute later. Naming a later measure's downbeat changed about 1 in 100. In the four such scores that were read, a release on the very edge of rounding went the other way.
- Each way to spell `--out`, Chinese and very long names, and a score's path that's a link or a folder. Also 5,000 recordings in one run (9 s), four runs into one folder at once, and a run that was killed. No score or report was cut short or mixed up.
