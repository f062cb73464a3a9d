# notate

notate turns a piano teacher's recorded exercises into written music for her students. A recording is a list of the keys that she pressed and released against a metronome. The program chooses a straight or triplet division for each beat, gathers chords, assigns hands, and adds rests and ties.

Each recording gives a score and a report. The score is ABC text, which notation libraries such as abcjs draw. The report lists what was removed on the way, such as pedaling, uneven timing and keys that were touched by accident, which are called slips.

## Running it
From the top of this project, build the program, and convert the example for a hand that can reach an octave:

    stet release -o out/notate
    out/notate --reach 12 examples/waltz.txt

That prints the score on standard output and the report on standard error, as shown [below](#what-comes-out). To save them instead, name a folder:

    out/notate --reach 12 --out tmp/scores examples/waltz.txt

That saves waltz.abc and waltz.report.txt in tmp/scores, and prints a line of summary:

    waltz: 3 measures from 17 key presses: 16 written, 1 dropped. 1 chord is too wide.

You can give it as many recordings as you like, and these options:

| Option | Meaning |
|-|-|
| `--reach SEMITONES` | The widest chord for one hand. An octave is 12. This is required. |
| `--out FOLDER` | Where to save the scores and reports. |
| `--slip MS` | A touch shorter than this is dropped as a slip, but never a key that's still down when the recording stops. The default is 40. |
| `--soft VELOCITY` | A press with a lower velocity than this, such as a brushed key, is dropped as a slip however long it lasts. That never drops a press with no velocity, or a key that's still down when the recording stops. It's a whole number from 1 to 127. The default is 1, which drops nothing. |
| `--shift MS` | A start that moves by this much or more is a large shift, and is reported. A release also has to move by a quarter of the written note or a dotted sixteenth, whichever is less. The default is 60. |
| `--hands PLAN` | Which hand plays, as [below](#saying-which-hand-plays). The default is `both`, which leaves the hands to be guessed. |

It exits with 1 if a recording was unreadable, had a mistake, or was stopped by a bug or a lack of memory (the others are still converted), with 2 for a wrong command line, and with 3 if output couldn't be written. Flags and dropped notes aren't errors.

## A recording
A recording is UTF-8 text, so a MIDI file has to be converted first. Settings have a name and a colon, and the tempo, meter and key hold for the whole exercise. Events are in order of time, and begin with their time in milliseconds. A line that starts with `#` is a comment.

    title: Two notes
    tempo: 100
    meter: 2/4
    0 down C4 72
    20 pedal down
    580 up C4
    610 down 64
    1190 up 64
    1200 pedal up

A pitch is a name (C4 is middle C, then C#4 or Db4) or a MIDI number. The number after a pressed key is its velocity, from 1 to 127, and is optional.

| Setting | Meaning |
|-|-|
| `tempo` | Metronome clicks per minute. This is required. |
| `meter` | Such as 3/4, 2/2 or 6/8. This is required. |
| `key` | Such as G, Bb or F#m. The default is C. |
| `title` | The default is the file's name. |
| `downbeat` | The time of the first beat of any measure. The default is 0. |
| `click` | What one click is: eighth, quarter, dotted-quarter, half or dotted-half. The default is the meter's lower number, or a dotted quarter in 6/8, 9/8, 12/8 and so on. |
| `hands` | A plan for the hands. The default is the one from `--hands`. |

## Saying which hand plays
Hands are guessed unless you state them. What you state in a recording lasts from run to run, unlike a correction to its score.

| Plan | Meaning |
|-|-|
| `right` or `left` | That hand plays every key. |
| `split PITCH` | That key and all above it are the right hand's, and the rest are the left's. |
| `both` | Nothing is stated, and the hands are guessed. |

There are four ways to state hands, and each outranks those before it:
1. `--hands left` or `--hands "split C4"` is for all the recordings in a run.
2. The setting `hands: split C4` is for one recording, from its start. It may be given once.
3. The event `4000 hands left` is for the `down` lines after it, until the next such event. A key that's already down keeps its hand.
4. A `down` line may end with `left` or `right`, after any velocity, as in `500 down C6 72 left`. That's for one press alone, as when the hands cross.

A stated hand is kept, however wide or crossed the result, and the other presses are guessed around it. A chord beyond the reach is still flagged, and a slip is still dropped. If any written note has a stated hand, the summary line ends with a count of the notes, such as `Hands: 4 stated, 2 guessed.` So the lines that `--out` prints show which scores still need checking.

## What comes out
examples/waltz.txt becomes this score, in which `"^reach"` prints a flag above a chord that's too wide:

    X:1
    T:小圓舞曲 Little Waltz
    M:3/4
    L:1/8
    Q:1/4=100
    %%score {(RH1) | (LH1)}
    V:RH1 clef=treble
    V:LH1 clef=bass
    K:G
    [V:RH1] d2 (3GAB c^c | d2 f3/2g/2 [B-g-]2 | [Bg]6 |]
    [V:LH1] [G,B,]6 | D,4 z2 | "^reach"[G,,B,]6 |]

Its report is:

    小圓舞曲 Little Waltz
    3 measures from 17 key presses: 16 written, 1 dropped. 1 chord is too wide.

    Wider than the reach of 12 semitones:
      measure 3, beat 1: left hand, G2 to B3, 16 semitones

    Dropped:
      measure 2, beat 1 (line 24): E5 was touched for 25 ms, and taken for a slip

    Timing shifts of 60 ms or more:
      measure 2, beat 1 (line 26): D5 was played 67 ms late

    Pedaling discarded:
      measure 2, beat 3 (line 35): the pedal was held for 2350 ms

    Also removed:
      unevenness of up to 15 ms in 13 notes
      dynamics, with velocities from 56 to 84

## Limits
Rhythms, chords, voices and any hands that aren't stated are informed guesses. They can be wrong, most of all when the hands cross or share a range, so look over a score before students get it.

### What you'll meet every day
**Saving**
- `--out` replaces an earlier run's files, even a score that was corrected by hand.
- Scores are best saved apart from the recordings. `--out` never passes over a file that it's given, so a second `--out . *.txt` takes the first run's reports for recordings, and stops with 2 so as not to overwrite them.

**Hands**
- A lone `left` or `right` on a `down` line can pull its neighbors into that hand. A plan such as `hands: split C4` prevents that.
- The reach counts all that a hand has down at once in the score, including held notes in either voice. Flags go by the written notes, so they can miss a stretch that was played, or mark one that wasn't.

**Rhythm**
- A beat is the meter's lower number, so in 6/8 it's an eighth. A slightly short note there may get a rest.
- Eighths and a triplet can't share a beat of 2/2. They do fit in 4/4 with `click: half`.
- A triplet has to be played evenly. In a meter over 2 or 4, a note is *exact* if it's within a fortieth of a quarter note of a beat or of a triplet eighth's place, which is 25 ms at tempo 60. If all of a hand's notes in a beat are exact, they're written on those places, unless a roll or a bounce moves one, as described below.
- A rougher triplet may be written straight, most of all if a hand has just one of its notes. A straight note that strays near enough to a triplet's place to be exact may be written there.
- A chord goes by the average time of its keys, so a slow roll may be written late.
- A grace note may be written as starting with its main note.

**Repeated keys**

A key that's struck once may be recorded twice. That's a *bounce*: it's written as one note, and the later press is listed as dropped.
- If one hand strikes a key again less than 70 ms after its previous press, that's a bounce at any tempo. So one hand's repeated thirty-seconds become one note above a tempo of about 107.
- A key that's struck again after both 100 ms and a thirty-second is never taken for a bounce, whichever hands play it. For this, a key in a chord may count at the chord's time.
- Between these two limits, presses become one note only if they fall on one written moment.

### Rare cases
**A chord that's rolled through both hands**
- Keys count as such a roll only if they take over 45 ms, and are then all held for over 120 ms. They don't count if a short note overlaps the first of them, and takes it into a chord of its own. When keys aren't a roll, each hand goes by its own time, which may be a triplet's.
- All of a roll's keys count at its average time, even if one hand's are exactly on a triplet's place between two beats. So a roll is an exact triplet only if its average is on such a place.
- A roll can thus move a note of an exact triplet, and the hand's other notes in that beat may then be written straight too. If that hand stays in triplets and the other is straight, their parts of the roll may start apart.
- There's one exception to the average, in a meter over 2 or 4. A hand whose keys in the roll are all exactly on a beat takes the whole roll there. It doesn't if it strikes another key in that beat that isn't exact, such as a straight eighth.

**Bounces**
- A bounce can move an exact triplet, or take a key out of its chord. Within one hand's 70 ms, the note goes by the first press, even if it's the second that was on the triplet's place or in the chord. A later bounce is first fitted as a note of its own, so the beat may no longer be an exact triplet.
- A key that bounces between the hands goes by the rhythm of the hand that gets it. That can put it off its place, or apart from the rest of its chord.
- If just one press of a bounce is marked with a hand, the other may be guessed to be the other hand's, and be written on the other staff.
- If thousands of notes in a row all bounce from one stated hand into the other, the conversion can take minutes.

**Keys with no release**
- A brushed key that's still down when the recording stops is written, whatever `--soft` is. The report lists it under "Gaps in the recording".
- A slip's lines are still events in the recording, so they can change the length of a note that has no release.

## What's proved and what's tested
The rules in the first section below are proved of every conversion that finishes. The claims on `convert`, in src/exercise.stet, follow a recording from its text to the score in memory and the report's text. Many of the rules rest on two jobs that are only tested:
- Parts of reading a recording are only tested. Those are splitting it into lines, finding when each key came up or that it's still down, the pedal's times, the settings other than `hands`, and which recordings are accepted.
- Writing the score as ABC is only tested. That covers its header, pitches, accidentals, lengths, ties and flags.

### What's proved
Under each rule is whatever comes close to it, but is only tested.

- **No press is lost.** Each `down` line is read as one key press, with the pitch, the time and any velocity that it gives, and there are no other presses. Each press becomes just one note at its pitch, or is listed in the report as dropped. No note is made up.
- **Slips go by your limits.** A press is dropped as a slip just when it's shorter than `--slip` or has a velocity below `--soft`. But a key that's still down when the recording stops is never a slip.
  - It's only tested that a slip changes no other note.
- **The only other presses that are dropped are bounces.** Two presses of one key that fall on one written moment become one note. Its release is that of the last press to come up, and it has none if one of them is still down.
  - It's only tested that the two were played close together, and that a hand's second strike within 70 ms is always a bounce.
- **A stated hand is kept.** A press's stated hand comes from its own line, or else from the last `hands` event before it, the setting or `--hands`, in that order. Its note is on that hand's staff, and a bounced key takes the first hand that's stated. Just those notes count as stated.
  - Reading the plan from `--hands` is only tested. So are the summary's counts, and the length of a bounced key whose presses were in different hands.
- **A small overlap is closed.** A key that comes up 1 to 80 ms after its hand's next note or chord is first struck is written to end where that starts. A note is never held into a later note of its hand that was struck after its key came up, or in the same millisecond.
  - Where else a released key ends is only tested.
- **A key that's still down ends on a bar line,** if its hand has no later note.
  - The choice of that bar line is only tested.
- **Every voice fills each measure exactly,** with real note values. Each note is on its hand's staff for exactly its written length, and the score holds nothing else.
  - It's only tested that the written rhythm is the one that was meant, that exact triplets are on their places, that a chord's keys start together, and that bar lines are counted from the downbeat. So is where a roll is written.
- **A wide chord is flagged.** Wherever the score has a hand strike a key while it holds another that's beyond the reach, that moment has a flag.
  - It's only tested that the report lists it, and that nothing else is flagged.
- **The letter, accidental and octave chosen for a pitch add up to that pitch,** in every key.
- **The report has a line for every slip, every pedaling and every large shift** of a note's start or release. Each `pedal down` line starts or continues a pedaling. The report's line gives the recording's line number and the milliseconds, or the velocity for a slip that's only soft. The list of shifts holds nothing else.
  - That line's measure, beat and pitch name are only tested, as are the heading that it's under and the length of each kind of click. It's also only tested that no extra slip or pedaling is listed.
- **Recordings are converted with the limits and the plan on the command line.** Nothing is saved until the check for clashing files has passed. If saving or printing a score or its report fails, the exit code is 3.
  - It's only tested that the check finds every clash, and that each recording's own score and report come out under its name. So are the other exit codes.

### What's checked as it runs
It isn't proved that a conversion always finishes. Indexes, overflow and a few assumptions in the search for hands and rhythms are checked at run time. If such a check fails, or reading or converting a recording reaches the memory limit, that recording is reported and the others are still converted, which is tested. The limit is the machine's or the container's memory, or `STET_MEMORY` if that's set, as in `STET_MEMORY=1G`.

### How it's tested
The tests convert random playing and pedaling, with random velocities, settings, limits and stated hands. They read the ABC back, header and all, with a separate reader, and check the measures, pitches, ties and flags. They compare the report's wide chords, dropped presses, shifts and pedaling with a model, line for line. The limits on triplets and bounces, that a hand's chord starts together, and where a roll is written, are tested on playing that's drawn around those limits. The guesses at rhythms, chords, voices and hands are tested on examples and on unsteady playing. Saving is tested on a simulated disk that fails. No other program's ABC reader has been tried.

To run the proofs and all of the tests:

    stet prove --thorough
    stet test --thorough --scripts
