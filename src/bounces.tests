import random
import ./playing { recording_of, summary, usual_slips, written_notes }
import ./meter

// Returns the hands and the spans, in the order in which the keys are given. At the default tempo,
// a tick lasts 50 ms.
fn written(text: Str, tempo: meter.Tempo = 50) -> Text {
  written_notes(recording_of(text, tempo))
    .map(note => "{note.hand.name} {note.span.start}-{note.span.end}")
    .join(", ")
}

test "a key that bounces is written once" {
  expect summary("C4:0-10 C4:20-600", slip_ms: 0) == "right 60 0-24, bounce 60"
}

test "a key that bounces is written once, even if its presses could go to different hands" {
  expect summary("C3:0-590 C4:0-45 C4:50-590 E5:50-590")
    == "right 76 0-24, left 48 0-24, left 60 0-24, bounce 60"

  // From 70 ms, each press is given a hand, and here they get different ones.
  expect summary("C3:0-590 C4:0-65 C4:70-590 E5:70-590")
    == "left 60 0-24, right 76 3-24, left 48 0-24, bounce 60"

  // Here the left hand could have the first press.
  bounced = notes.transcribe(recording_of("G4:0-590 E4:0-45 E4:50-590 C5:50-590"), 12, usual_slips)
  expect bounced.notes.map(note => (note.press.line, note.hand, note.span.end))
    == [(1, :right, 24), (2, :right, 24), (4, :right, 24)]
  expect bounced.dropped.map(each => each.press.line) == [3]
}

test "a bounced key has the first stated hand, and the length of its longest press" {
  expect written("C5/left:0-42 C5:45-2390") == "left 0-48"
  expect written("C5:0-42 C5/left:45-2390") == "left 0-48"
  expect written("C5/left:0-42 C5/right:45-2390") == "left 0-48"
  expect written("C3/right:0-42 C3/left:45-2390") == "right 0-48"
  expect written("C5:1155-1197 C5/left:1200-1242 C5/right:1245-3590") == "left 24-72"
}

test "at a brisk tempo, a bounce is one hand's press within 70 ms of the key's last" {
  expect written("C5:0-45 C5:69-990", 240) == "right 0-96"
  expect written("C5:0-45 C5:70-990", 240) == "right 0-6, right 6-96"
  expect written("C5:0-45 C5:60-105 C5:120-990", 240) == "right 0-96"
  expect written("C5/right:0-45 C5/left:62-990", 240) == "right 0-12, left 6-96"
}

test "a slip neither joins two presses into a bounce nor parts them" {
  expect written("C5:0-45 C5:60-70 C5:125-990", 240) == "right 0-12, right 12-96"
  expect written("C5:0-45 C5:50-55 C5:62-990", 240) == "right 0-96"
}

test "a marked press bounces with one that's guessed to be the same hand's" {
  expect written("C5/right:0-45 C5:62-990", 240) == "right 0-96"
  expect written("C5:0-45 C5/right:62-990", 240) == "right 0-96"
}

test "a marked press doesn't bounce with one that's guessed to be the other hand's" {
  expect written("C5/left:0-45 C5:62-990 E5/right:62-990", 240)
    == "left 0-12, right 6-96, right 6-96"
}

test "a marked press bounces with one that a merge would bring into its hand" {
  played = recording_of("A3/right:524-566 A3:577-622 G3:647-1424 A3:665-1145")
  expect notes.transcribe(played, 12, usual_slips).dropped.map(each => each.press.down) == [577]
}

test "a slip doesn't give a note its hand" {
  expect written("C5/left:0-20 C5:45-2390") == "right 0-48"
}

test "a key that's handed over while it's still down fills its measure" {
  expect written("C5/left:0-42 C5/right:45-45...") == "left 0-96"
}

test "a bounced key ends in its stated hand's rhythm, and not in the other's" {
  triplets = "E5/right:1200-1590 F5/right:1600-1990 G5/right:2000-2390"
  eighths = "G4/left:1200-1790 A4/left:1800-2390"
  others = "right 24-32, right 32-40, right 40-48, left 24-36, left 36-48"
  expect written("C5/left:0-42 C5/right:45-1600 {triplets} {eighths}") == "left 0-36, {others}"
  expect written("C5/right:0-42 C5/left:45-1750 {triplets} {eighths}") == "right 0-32, {others}"
}

test "a press that's handed over leaves no triplet in the hand that lost it" {
  expect written("A4/left:0-350 B4/left:355-397 B4/right:400-790 C5/left:800-1190 G5/right:0-750")
    == "left 0-8, left 8-16, left 16-24, right 0-12"
}

test "the other keys are guessed as if the stated hand had held the bounced one" {
  expect written("C6/left:0-42 C6/right:45-2390 C4:1200-2390") == "left 0-48, right 24-48"
}

test "a bounce can move an exact triplet, or take a key out of its chord, as README.md says" {
  // At tempo 60, 333 is on a triplet's place. A bounce comes before it, and then after it.
  expect written("C5:333-990", 60) == "right 8-24"
  expect written("C5:273-320 C5:333-990", 60) == "right 6-24"
  expect written("C5:333-380 C5:403-990", 60) == "right 6-12, right 12-24"

  expect written("C5:40-85 C5:100-990 E5:100-990", 120) == "right 0-48, right 6-48"

  // The right hand's chord is on a triplet's place, and its E4 is handed over to the left.
  expect written("E4/left:738-778 C3/left:790-1990 E4/right:833-1990 G4/right:838-1990", 120)
    == "left 36-96, left 36-96, right 40-96"
}

type BounceEndMs = Int where 90 <= it <= 5000

test "a key that bounces into the other hand is written like one that's struck cleanly" (
  up: BounceEndMs,
  is_left: Bool,
) {
  (own, other) = if is_left { ("left", "right") } else { ("right", "left") }
  rest = "E5/right:1200-1590 F5:1600-1990 G5:2000-2390 G4/left:1200-1490 A4:1500-2390"
  expect written("C5/{own}:0-42 C5/{other}:45-{up} {rest}") == written("C5/{own}:0-{up} {rest}")
}

test "keys that bounce in one hand are written as if they'd been struck cleanly" (
  tempo: meter.Tempo,
  seed: u64,
) {
  var rng = random.new(seed), clean = "", bounced = "", time = 0
  for index in 0..24 {
    key = "{48 + index * 7 % 36}{["", "/left", "/right"][rng.below(3)]}"
    time += rng.below([40, 400][rng.below(2)])
    up = time + rng.between(180, 600)
    clean.add(" {key}:{time}-{up}")
    var down = time
    for _ in 0..rng.below(3) {
      again = down + [69, rng.between(40, 69)][rng.below(2)]
      bounced.add(" {key}:{down}-{rng.between(down + 40, again)}")
      down = again
    }

    bounced.add(" {key}:{down}-{up}")
  }

  expect outline(bounced, tempo) == outline(clean, tempo)
}

// All that's known of each note, apart from its first press's line and release.
fn outline(text: Str, tempo: meter.Tempo) -> List<Text> {
  written_notes(recording_of(text, tempo))
    .map(note => "{(note.press.pitch, note.press.down, note.release, note.hand, note.span)}")
    .sorted()
}
