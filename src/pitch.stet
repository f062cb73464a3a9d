// The keys of a piano, and how each is written in a key signature.

// A MIDI note number. These are the 88 keys from A0 to C8.
pub type Pitch = Int where 21 <= it <= 108

pub const middle_c = 60

// The letters are in order of fifths, which is the order in which a signature sharpens them.
pub table Letter | text: Str | semitones_above_c: Int {
  f              | "F"       | 5
  c              | "C"       | 0
  g              | "G"       | 7
  d              | "D"       | 2
  a              | "A"       | 9
  e              | "E"       | 4
  b              | "B"       | 11
}

// How many semitones an accidental raises a letter by.
pub type Alteration = Int where -2 <= it <= 2

pub data Spelling { letter: Letter, alteration: Alteration, octave: Int }

// The number of sharps in a key signature. Flats count as negative.
type Sharps = Int where -7 <= it <= 7

pub data Key { sharps: Sharps = 0, is_minor: Bool = false }

// Splits a name such as "F#4" into its letter, its alteration and what follows them.
fn parse_name(text: Str) -> (Letter, Alteration, Str)? {
  for letter in Letter.all {
    rest = text.strip_prefix(letter.text) else continue
    if rest.strip_prefix("#") is some(tail) { return (letter, 1, tail) }
    if rest.strip_prefix("b") is some(tail) { return (letter, -1, tail) }
    return (letter, 0, rest)
  }

  none
}

// The MIDI number that a text stands for, if it's a number or a name. C4 is 60.
pub spec fn midi_number(text: [u8]) -> Int? {
  if parsed_int(text) is some(number) { return number }
  natural = match try text.first() {
    'C' => 60
    'D' => 62
    'E' => 64
    'F' => 65
    'G' => 67
    'A' => 69
    'B' => 71
    else => return none
  }

  raised = Int(text.get(1) == '#') - Int(text.get(1) == 'b')
  octave = value_of_digits(text[if raised == 0 { 1 } else { 2 }..], 10)
  natural + raised + 12 * (octave - 4)
}

// Reads a MIDI number such as "61", or a name such as "C#4" or "Db4".
pub fn parse_pitch(text: Str) -> Pitch? {
  claim if result is some(found) { midi_number(text) == found }

  if text.to_int() is some(number) { return Pitch.of(number) }
  (letter, alteration, rest) = try parse_name(text)
  octave = try u8.of(try rest.parse_digits(10))
  Pitch.of(12 * (Int(octave) + 1) + letter.semitones_above_c + alteration)
}

// Reads a key such as "G", "Bb" or "F#m".
pub fn parse_key(text: Str) -> Key? {
  (letter, alteration, mode) = try parse_name(text)
  fifths_above_c = Int(letter) - 1 + 7 * alteration
  match mode {
    "" => Key { sharps: try Sharps.of(fifths_above_c) }
    "m" => Key { sharps: try Sharps.of(fifths_above_c - 3), is_minor: true }
    else => none
  }
}

fn letter_at(fifths_above_c: Int) -> Letter { Letter.all[(fifths_above_c + 1).floor_mod(7)] }

fn alteration_at(fifths_above_c: Int) -> Alteration { (fifths_above_c + 1).floor_div(7) }

table accidental_text(alteration: Alteration) -> Str {
  -2 => "bb"
  -1 => "b"
  0  => ""
  1  => "#"
  2  => "##"
}

pub fn Key.name(self) -> Text {
  tonic = if @is_minor { @sharps + 3 } else { @sharps }
  mode = if @is_minor { "m" } else { "" }
  "{letter_at(tonic).text}{accidental_text(alteration_at(tonic))}{mode}"
}

// What the key signature does to a letter.
pub fn Key.alteration(self, letter: Letter) -> Alteration { (@sharps - Int(letter)).ceil_div(7) }

// Takes the name from the twelve fifths around the key. In C major those run from Eb to G#, and in
// A minor from Bb to D#.
pub fn Key.spell(self, pitch: Pitch) -> Spelling {
  claim 12 * (result.octave + 1) + result.letter.semitones_above_c + result.alteration == pitch

  flattest = if @is_minor { @sharps - 2 } else { @sharps - 3 }
  fifths_above_c = flattest + (7 * pitch - flattest).floor_mod(12)
  alteration = alteration_at(fifths_above_c)
  Spelling { letter: letter_at(fifths_above_c), alteration, octave: (pitch - alteration) / 12 - 1 }
}

pub fn Key.pitch_name(self, pitch: Pitch) -> Text {
  spelling = @spell(pitch)
  "{spelling.letter.text}{accidental_text(spelling.alteration)}{spelling.octave}"
}
