import random
import ./playing { recording_of, usual_slips, written_notes }

// Returns the spans in ticks, in the order in which the keys are given. A tick lasts 25 ms.
fn spans(text: Str, downbeat: meter.Ms = 0) -> Text {
  written = written_notes(recording_of(text, downbeat: downbeat))
  written.map(note => "{note.span.start}-{note.span.end}").join(" ")
}

test "a key that's still down fills the measure in which the recording ends" {
  expect spans("C5:600-600...") == "24-96"
  expect spans("C5:600-3000...") == "24-192"
  expect spans("C5:2380-2380...") == "96-192"
  expect spans("C5:600-600...", downbeat: 4800) == "-168--96"
}

test "a key that's still down stays as it is if it ends on a barline" {
  expect spans("C5:0-{each(2350, 2400, 2450)}...") == "0-96"
}

test "only a later note of its own hand keeps a key from being lengthened" {
  expect spans("C5:0-1200... E5:600-1200") == "0-48 24-48"
  expect spans("C3:0-1200... E5:600-1200") == "0-96 24-48"
  expect spans("C5:0-1200... E5:1190-1200") == "0-96"
}

test "a key of the last chord that came up isn't lengthened with the others" {
  expect spans("C5:0-600 E5:0-600...") == "0-24 0-96"
}

test "a bounced key is lengthened if its last press is still down" {
  expect spans("C5:580-622 C5:625-625...") == "24-96"
}

test "a slow roll is still one chord if the recording ends with its last key" {
  expect spans("C5:550-650... E5:600-650... G5:650-650...") == "24-96 24-96 24-96"
}

test "an overlap is closed up to 80 ms, or beyond that if it's little of the note" {
  expect spans("C5:0-230 D5:150-300 E5:300-600") == "0-6 6-12 12-24"
  expect spans("C5:0-231 D5:150-300 E5:300-600") == "0-12 6-12 12-24"
  expect spans("C5:0-700 D5:600-1200") == "0-24 24-48"
}

test "an overlap is measured from when the next note was played" {
  expect spans("C5:0-250 D5:170-300 E5:300-600") == "0-6 6-12 12-24"
  expect spans("C5:0-230 D5:130-300 E5:300-600") == "0-12 6-12 12-24"
}

test "an overlap with a rolled chord is measured from its first key" {
  rolled = "D5:150-600 F5:175-600 A5:200-600 G5:600-1200"
  expect spans("C5:0-230 {rolled}") == "0-6 6-24 6-24 6-24 24-48"
  expect spans("C5:0-231 {rolled}") == "0-12 6-24 6-24 6-24 24-48"
}

test "a key that comes up just before its hand's next note, or with it, isn't held into it" {
  expect spans("C5:0-440 E5:450-{each(708, 714)} D5:714-2380") == "0-18 18-24 24-96"
}

test "a key that comes up during a roll ends where the chord starts" {
  rolled = "D5/right:110-600 F5/right:145-600 G5/right:190-600 A5/right:230-600 G5:600-1200"
  expect spans("C5/right:0-230 {rolled}") == "0-6 6-24 6-24 6-24 6-24 24-48"
  expect spans("C5/right:0-231 {rolled}") == "0-12 6-24 6-24 6-24 6-24 24-48"
}

test "neither the other hand nor a slip ends a note" {
  expect spans("C3:0-230 D5:150-300 E5:300-600") == "0-12 6-12 12-24"
  expect spans("C5:0-230 D5:150-170 E5:300-600") == "0-12 12-24"
}

test "a key that's still down hasn't come up, so it isn't legato" {
  expect spans("C5:0-230... D5:150-230...") == "0-12 6-96"
}

test "a bounced key's overlap is measured to its last release" {
  expect spans("C5:580-622 C5:625-830 D5:750-900 E5:900-1200") == "24-30 30-36 36-48"
}

// At each of these, a sixteenth is longer than the longest overlap.
type RunTempo = Int where 60 <= it <= 180

test "a run of notes or thirds is one line, with any overlaps of up to 80 ms" (
  tempo: RunTempo,
  in_thirds: Bool,
  seed: u64,
) {
  var rng = random.new(seed), text = "", meant = List<Span>()
  step = [6, 8, 12][rng.below(3)]
  count = 48 / step + 1
  for index in 0..count {
    is_last = index == count - 1
    span = Span { start: index * step, end: if is_last { 96 } else { (index + 1) * step } }
    third = ["C5 E5", "D5 F5", "E5 G5", "D5 F5"][index % 4].words().list()
    for key in third.first_items(if in_thirds { 2 } else { 1 }) {
      text.add(" {key}:{2500 * span.start / tempo}-{2500 * span.end / tempo + rng.between(1, 80)}")
      meant.push(span)
    }
  }

  written = notes.transcribe(recording_of(text, tempo), 12, usual_slips).notes
  expect written.map(note => note.span) == meant and written.all(note => note.hand == :right)
}
