// Helpers that make up key presses for tests, and turn them into notes.
import random
import ./hands { Hand }
import ./meter { Meter, Ms, Tempo }
import ./notes { Note }
import ./pitch { Pitch }
import ./recording { Press, Recording, Velocity }
import ./rhythm { Span }
import ./slips { SlipLimits }

pub const usual_slips = SlipLimits { ms: 40 }
pub const common_time = Meter { beats: 4, unit: 4 }

pub type UsualTempo = Int where 40 <= it <= 180

pub fn named(name: Str) -> Pitch { pitch.parse_pitch(name) else panic("{name} is a pitch") }

// Splits a key such as "C4/left" into its pitch and its stated hand.
pub fn marked(key: Str) -> (Pitch, Hand?) {
  (name, some(hand)) = key.cut('/') else return (named(key), none)
  (named(name), Hand.from_name(hand) else panic("{hand} is a hand"))
}

// Reads presses such as "C4:0-480 E4:500-980", and puts them in order of time. In "C4:0-480...",
// the key is still down when the recording ends at 480. "C4:0-480@72" has a velocity of 72.
pub fn play(text: Str) -> List<Press> {
  var presses = List<Press>()
  for word in text.words() {
    (timed, velocity) = word.cut('@')
    (name, some(times)) = timed.cut(':') else panic("{word} has no times")
    (down, some(up)) = times.cut('-') else panic("{word} has no release")
    (key, stated_hand) = marked(name)
    presses.push(Press {
      line: presses.size + 1,
      pitch: key,
      down: down.to_int() else panic("{down} is a time"),
      up: up.trim_suffix("...").to_int() else panic("{up} is a time"),
      is_still_down: up.ends_with("..."),
      velocity: velocity.map(
        digits => Velocity(digits.to_int() else panic("{digits} is a velocity"))
      ),
      stated_hand,
    })
  }

  presses.sorted_by(press => press.down)
}

// A recording of such presses. A click is a quarter note in any meter, so by default a quarter note
// lasts 600 ms and a tick 25 ms.
pub fn recording_of(
  text: Str,
  tempo: Tempo = 100,
  time_signature: Meter = common_time,
  downbeat: Ms = 0,
) -> Recording {
  Recording {
    ..recording.parse("tempo: {tempo}\nmeter: 4/4\ndownbeat: {downbeat}"),
    meter: time_signature,
    presses: play(text),
  }
}

// The notes that a recording becomes, in the order in which its keys were given.
pub fn written_notes(played: Recording, limits: SlipLimits = usual_slips) -> List<Note> {
  notes.transcribe(played, 12, limits).notes.sorted_by(note => note.press.line)
}

// The tick on which each of those notes starts.
pub fn starts_of(text: Str, tempo: Tempo = 100, time_signature: Meter = common_time) -> List<Int> {
  written_notes(recording_of(text, tempo, time_signature)).map(note => note.span.start)
}

// Reads one hand's notes, such as "C4:0-24 E4:24-48", whose times are in ticks.
pub fn notes_of(text: Str, hand: Hand = :right) -> List<Note> {
  play(text).map(press => Note {
    press,
    release: press.release(),
    hand,
    span: Span { start: press.down, end: press.up },
  })
}

// Each note's hand, pitch and span, and then each dropped press's reason and pitch.
pub fn summary(text: Str, slip_ms: Ms = 40, soft: Velocity = 1) -> Text {
  transcription =
    notes.transcribe(recording_of(text), 12, SlipLimits { ms: slip_ms, velocity: soft })
  written = transcription.notes.map(
    note => "{note.hand.name} {note.press.pitch} {note.span.start}-{note.span.end}"
  )
  dropped = transcription.dropped.map(each => "{each.reason} {each.press.pitch}")
  (written + dropped).join(", ")
}

// Draws a time that's within a fortieth of a quarter note of a tick, and often only just.
pub fn draw_near(edit rng: random.Rng, tick: Int, tempo: Int) -> Int {
  (first, last) = ((2500 * tick - 1500).ceil_div(tempo), (2500 * tick + 1500) / tempo)
  [first, last, rng.between(first, last)][rng.below(3)]
}
