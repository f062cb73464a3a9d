# notate

Turns a piano teacher's recorded key presses into written music. It chooses a straight or triplet division for each beat, gathers chords, assigns hands, and adds rests and ties. The score is ABC text, which notation libraries such as abcjs draw. A report lists what was removed on the way.

## Running it
    stet release -o out/notate
    out/notate --reach 12 examples/waltz.txt
    out/notate --reach 12 --out tmp/scores examples/waltz.txt

Give it as many recordings as you like. It prints the scores on standard output and the reports on standard error. With `--out`, it saves NAME.abc and NAME.report.txt for each, and prints a line of summary.

| Option | Meaning |
|-|-|
| `--reach SEMITONES` | The widest chord for one hand. An octave is 12. This is required. |
| `--out FOLDER` | Where to save the scores and reports. |
| `--slip MS` | A touch shorter than this is dropped as a slip. The default is 40. |
| `--shift MS` | A note that moves by this much or more is reported. The default is 60. |

It exits with 1 if a recording was unreadable, had a mistake, or was stopped by a bug or a lack of memory (the others are still converted), with 2 for a wrong command line, and with 3 if output couldn't be written. Flags and dropped notes aren't errors.

## A recording
A recording is UTF-8 text. Settings have a name and a colon. Events are in order of time, and begin with their time in milliseconds. A line that starts with `#` is a comment.

    title: Two notes
    tempo: 100
    meter: 2/4
    0 down C4 72
    20 pedal down
    580 up C4
    610 down 64
    1190 up 64
    1200 pedal up

A pitch is a name (C4 is middle C, then C#4 or Db4) or a MIDI number. The number after a pressed key is its velocity, and is optional.

| Setting | Meaning |
|-|-|
| `tempo` | Metronome clicks per minute. This is required. |
| `meter` | Such as 3/4, 2/2 or 6/8. This is required. |
| `key` | Such as G, Bb or F#m. The default is C. |
| `title` | The default is the file's name. |
| `downbeat` | The time of the first beat of any measure. The default is 0. |
| `click` | What one click is: eighth, quarter, dotted-quarter, half or dotted-half. The default is the meter's lower number, or a dotted quarter in 6/8, 9/8, 12/8 and so on. |

## What comes out
examples/waltz.txt becomes this score, in which `"^reach"` prints a flag above a chord that's too wide:

    X:1
    T:小圓舞曲 Little Waltz
    M:3/4
    L:1/8
    Q:1/4=100
    %%score {(RH1) | (LH1)}
    V:RH1 clef=treble
    V:LH1 clef=bass
    K:G
    [V:RH1] d2 (3GAB c^c | d2 f3/2g/2 [B-g-]2 | [Bg]6 |]
    [V:LH1] [G,B,]6 | D,4 z2 | "^reach"[G,,B,]6 |]

Its report is:

    小圓舞曲 Little Waltz
    3 measures from 17 key presses: 16 written, 1 dropped. 1 chord is too wide.

    Wider than the reach of 12 semitones:
      measure 3, beat 1: left hand, G2 to B3, 16 semitones

    Dropped:
      measure 2, beat 1 (line 24): E5 was touched for 25 ms, and taken for a slip

    Timing shifts of 60 ms or more:
      measure 2, beat 1 (line 26): D5 was played 67 ms late

    Pedaling discarded:
      measure 2, beat 3 (line 35): the pedal was held for 2350 ms

    Also removed:
      unevenness of up to 15 ms in 13 notes
      dynamics, with velocities from 56 to 84

## What's proved and what's tested
These are proved of every score as it's laid out in memory, before it's written as ABC:
- Every voice fills each measure exactly.
- Each key press that was read becomes just one note or is dropped, and no note is made up.
- Each note is in the score for exactly its written length, on its hand's staff, and the score holds nothing else.
- Whenever a hand strikes a key while it has down another that's beyond the reach, that moment is flagged.
- The letter, accidental and octave chosen for a pitch add up to that pitch, in every key.

It's checked on every run, and not proved, that a note value can be found for each place. The program would stop rather than write a wrong measure.

The rest is only tested: reading recordings, passing each stage's result to the next, the ABC text (with its ties, accidentals and flags), the report, and saving files. The tests convert random playing, read the ABC back with a separate reader, and check the measures, pitches, ties, flags, dropped presses and shifted starts. No other program's ABC reader has been tried.

Rhythms, chords, hands and voices are informed guesses. They're tested on examples and on unsteady playing, but they can be wrong, most of all when the hands cross or share a range. Look over a score before students get it.
