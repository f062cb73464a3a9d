import random
import ./playing { play }

// Returns the spans in ticks, as in "0-24 24-48". A quarter note lasts 600 ms and 24 ticks.
fn spans(text: Str) -> Text {
  metronome = Metronome { tempo: 100, click: :quarter, downbeat: 0 }
  place(play(text), fences.no_fences, Meter { beats: 4, unit: 4 }, metronome)
    .map(span => "{span.start}-{span.end}")
    .join(" ")
}

test "small gaps and legato overlaps are closed" {
  expect spans("C4:0-490 D4:600-1350 E4:1200-3300") == "0-24 24-48 48-144"
}

test "a real silence is left for a rest" {
  expect spans("C4:0-580 D4:1200-2090 E4:2400-4210") == "0-24 48-84 96-168"
}

test "a detached note lasts one step of its beat" {
  expect spans("C4:0-100 D4:600-660 E4:800-860 F4:1000-1060") == "0-12 24-32 32-40 40-48"
}

test "a note that's held under others keeps its length" {
  expect spans("C4:0-1210 E4:600-1040 F4:1050-1190") == "0-48 24-42 42-48"
}

test "a chord that's let go raggedly ends together, but a held key doesn't join it" {
  expect spans("C4:0-850 E4:0-1000 G4:0-1100") == "0-48 0-48 0-48"
  expect spans("C4:0-2400 E4:0-480 G4:0-590") == "0-96 0-24 0-24"
}

test "a melody moves on, or rests, while a key that was struck with it is held" {
  expect spans("E4:0-2400 G4:0-1830 A4:1800-2400") == "0-96 0-72 72-96"
  expect spans("E4:0-1200 G4:0-910 A4:900-1200") == "0-48 0-36 36-48"
  expect spans("E4:0-9600 G4:0-7230") == "0-384 0-288"
}

test "a key ends when it's struck again" {
  expect spans("C4:0-100 C4:150-290 C4:300-600") == "0-6 6-12 12-24"
}

test "a key that's struck twice on one tick has two spans that start together" {
  expect spans("C4:0-10 C4:20-600") == "0-12 0-24"
}

type HeldBeats = Int where 2 <= it <= 16

// What a melody does at the end of a held note, and for how many ticks.
table Ending     | ticks: Int | is_rest: Bool {
  together       | 0          | true
  eighth_rest    | 12         | true
  quarter_rest   | 24         | true
  sixteenth      | 6          | false
  triplet_eighth | 8          | false
  eighth         | 12         | false
  quarter        | 24         | false
}

test "holding a key under a melody changes the rhythm of neither" (
  beats: HeldBeats,
  ending: Ending,
  seed: u64,
) {
  var rng = random.new(seed)
  end = 600 * beats
  change = end - 25 * ending.ticks
  held = "E4:0-{end + rng.between(-10, 10)}"
  var melody = "G4:0-{change + rng.between(-10, 10)}"
  if not ending.is_rest { melody.add(" A4:{change}-{end}") }
  melody.add(" B4:{end}-{end + 600}")
  expect spans("{held} {melody}") == "0-{24 * beats} {spans(melody)}"
}

type HeldMs = Int where 400 <= it <= 10_000
type RaggedMs = Int where 0 <= it <= 100

test "keys that come up within a moment end together, wherever that is" (
  first: HeldMs,
  spread: RaggedMs,
) {
  written = spans("C4:0-{first} E4:0-{first + spread}")
  expect written.words().first() == written.words().last()
}
