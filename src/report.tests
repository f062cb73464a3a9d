import ./meter { Meter }
import ./playing { recording_of, usual_slips }

fn report_on(played: Recording) -> Text {
  transcription = notes.transcribe(played, 12, usual_slips)
  piece = score.lay_out(transcription.notes, played.meter, 12)
  Report { title: "Study", recording: played, transcription, piece, reach: 12, shift_ms: 60 }.text()
}

test "exact playing has nothing to report" {
  expect report_on(recording_of("C4:0-2400"))
    == "Study\n1 measure from 1 key press: 1 written, 0 dropped.\n"
}

test "shifts are listed from the limit up, and smaller ones are counted" {
  expect report_on(recording_of("C4:59-600 D4:660-1140 E4:1140-1800 F4:1800-1900")) == """
    Study
    1 measure from 4 key presses: 4 written, 0 dropped.

    Timing shifts of 60 ms or more:
      measure 1, beat 2 (line 2): D4 was played 60 ms late
      measure 1, beat 3 (line 3): E4 was played 60 ms early
      measure 1, beat 4 (line 4): F4 was released 200 ms early

    Also removed:
      unevenness of up to 59 ms in 1 note

    """
}

test "wide chords, slips, pedaling, lost events and dynamics are all listed" {
  played = recording.parse("""
    tempo: 100
    meter: 2/4
    key: F
    0 pedal down
    1200 down C2 50
    1200 down C4 70
    1200 down E5 90
    1800 down Bb4
    1820 up Bb4
    1900 pedal up
    2400 up C2
    2400 up C4
    2400 up D4
    2400 pedal down
    """)
  expect report_on(played) == """
    Study
    1 measure from 4 key presses: 3 written, 1 dropped. 1 chord is too wide.

    Wider than the reach of 12 semitones:
      measure 1, beat 1: right hand, C4 to E5, 16 semitones

    Dropped:
      measure 1, beat 2 (line 8): Bb4 was touched for 20 ms, and taken for a slip

    Pedaling discarded:
      before the first measure (line 4): the pedal was held for 1900 ms
      after the last measure (line 14): the pedal was held to the end

    Gaps in the recording:
      line 7: E5 was still down when the recording stopped
      line 13: D4 comes up without having gone down

    Also removed:
      dynamics, with velocities from 50 to 90

    """
}

type Eighths = Int where 1 <= it <= 64

test "an eighth rest is written or reported, after any note in any meter" (
  time_signature: Meter,
  length: Eighths,
) {
  (up, next) = (300 * length, 300 * (length + 1))
  played = recording_of("C5:0-{up} D5:{next}-{next + 600}", time_signature: time_signature)
  has_rest = notes.transcribe(played, 12, usual_slips).notes[0].span.end == 12 * length
  expect has_rest != report_on(played).contains("C5 was released")
}

type Bounces = Int where 1 <= it <= 3
type LongReleaseMs = Int where 500 <= it <= 30_000

// The tempo is slow enough for every bounce to fall on the one written moment.
test "a key that bounces has the same shifts as one that's struck cleanly" (
  bounces: Bounces,
  up: LongReleaseMs,
) {
  var bounced = "", down = 0
  for _ in 0..bounces {
    bounced.add("C5:{down}-{down + 42} ")
    down += 50
  }

  shifts = ["C5:0-{up}", "{bounced}C5:{down}-{up}"].map(text => {
    "{report_on(recording_of(text, tempo: 20)).cut_text("Timing shifts").1 else ""}"
  })

  expect shifts[0] == shifts[1]
}

test "the summary counts the written notes whose hands were stated, if there are any" {
  cases = [
    ("C2/left:0-600 C4/left:0-600 C6:0-600", "1 chord is too wide. Hands: 2 stated, 1 guessed."),
    ("C5:580-622 C5/right:625-1200", "1 written, 1 dropped. Hands: 1 stated, 0 guessed."),
    ("C5/right:580-622 C5:625-1200", "1 written, 1 dropped. Hands: 1 stated, 0 guessed."),
    ("C5/left:0-20 C5:25-600", "1 written, 1 dropped."),
  ]
  for (text, ending) in cases {
    expect report_on(recording_of(text)).lines()[1].ends_with(ending)
  }
}
