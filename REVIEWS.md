# Reviews

## 2027-01-08, after `--soft`
Two bugs, both in the written rhythm. Every run below has `--reach 12` and exits with 0.

### Bug 1: a line that's played one key at a time is written as two overlapping voices
    tempo: 120
    meter: 4/4
    0 down C5
    365 up C5
    375 down E5
    590 up E5
    595 down D5
    1980 up D5

**Right:** `[V:RH1] c3/2e/2 d6 |]`, in one voice. E5 comes up 5 ms before D5 goes down, so no two keys are ever down together. NOTES.md says that small gaps are closed, and that a second voice appears only if it's needed. The program does write this if E5 comes up at 580 or at 600.

**Seen:** E5 is tied over the beat and held against D5, and the melody changes voice. The report says that E5 "was released 160 ms early".

    [V:RH1] c3/2e/2- ez z4 |]
    [V:RH2] z2 d6 |]

With `hands: right` and F6 for D5, the score also has a `"^reach"` flag, and the summary says "1 chord is too wide", for keys that were never down together. A gap of 0 ms does the same. Of 1,032 random one-key-at-a-time melodies of four measures, with each note up to 60 ms out, 18 got such an overlap. None of 2,968 did with up to 40 ms.

### Bug 2: a staccato note in one hand splits the other hand's rolled chord
    tempo: 120
    meter: 4/4
    480 down C3
    515 down E4
    545 up C3
    555 down G4
    595 down C5
    635 down E5
    1980 up E4
    1980 up G4
    1980 up C5
    1980 up E5

**Right:** `[V:RH1] z2 [EGce]6 |]`. The right hand's four keys come 40 ms apart and are all down together, so by NOTES.md they make one chord, placed by their average time. The program does write this if C3 comes up at 560.

**Seen:** two voices that start a sixteenth apart. It's the same with `hands: split C4`.

    [V:RH1] z2 z/2[G-c-e-]3/2 [Gce]4 |]
    [V:RH2] z2 E6 |]

### For the owner to decide
README.md or NOTES.md allows each of these, but it could hurt. They're in 4/4 at tempo 60, unless another is given.
- **A wide chord can go unflagged if the recording stops while it's held.** With `hands: left`, and just `0 down C2`, `1000 down G2` and `2000 down E3`, all three keys are down at the end, over 16 semitones. C2 and G2 are written to end where E3 starts, and nothing is flagged. With releases at 3980, it is.
- **A brush whose release was lost becomes a long note.** This is NOTES.md's open question. In the ticket's first case, without `1070 up F5` and with G5 held to 7980, F5 at velocity 12 is held for seven beats despite `--soft 20`, and the melody moves to the second voice. The report lists F5 as still down.
- **A brush can lengthen a key that's still down.** `0 down C5 70` alone is one measure. Add `9000 down D5 5` and `9100 up D5`, and with `--soft 20` D5 is dropped, but C5 lasts three measures. The ticket says that a soft press doesn't sway the rhythm.
- **`--soft` can drop the held half of a bounce.** If C5 is down from 0 to 45 at velocity 70, and from 50 to 3980 at velocity 10, `--soft 20` turns the whole note into an eighth. The report lists the drop.
- **At a brisk tempo a bounce is written as two notes, and isn't reported.** At tempo 120, C5 from 0 to 42 and from 50 to 1980 gives `c/4c3/2-c/4- c6`.
- **A change of pedal within one millisecond can lose a pedaling.** `0 pedal down`, `1000 pedal down`, `1000 pedal up` and `3000 pedal up` are reported as one pedaling of 1000 ms and a stray release. Keys in that order are read as two presses.
- **Bounces between stated hands can be slow,** as README.md says. Repeat these each second: C#4 `left` from 67 to 108, C#4 `right` from 119 to 436, and C4 `right` from 915 to 1221. 2,000 repeats take 9 s, and 4,000 take 36 s. No real exercise is likely to do this.

### What else was tried
- 12,000 random recordings, over many meters, keys, tempos and stated hands, read back by a new ABC reader. Measures were full, every press was written or listed, and flags matched the written notes. Deleting the slips, soft or brief, never changed a score in which every key came up.
- Known rhythms, played exactly. The common ones came back as they were. A double dot may become a single one, and a beat with just some of its triplet sixteenths or thirty-seconds is often simplified.
- `--out` through links, onto a recording, and with names that look alike or aren't UTF-8. No recording was overwritten. A folder that's a link to `.` is refused with 3.
- Wrong values of `--soft`, odd titles, CR LF, two recordings in one file, pipes, a score given as a recording, and a full disk for standard output.
- A day of 575,000 presses (8 s), half an hour with no releases (2 s), and 20,000 presses in one millisecond.
