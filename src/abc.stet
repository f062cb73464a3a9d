// Writes a score in ABC notation (version 2.1).
import ./hands { Hand }
import ./measures { Item, Measure }
import ./meter { Meter, Metronome }
import ./pitch { Alteration, Key, Spelling, middle_c }
import ./score { Score, Staff }
import ./values { Value }
import ./voices { Voice }

const measures_per_line = 4

// Marks a chord that's wider than the teacher's reach.
const reach_flag = `"^reach"`

// `number` tells the tunes in one file apart.
pub data Heading { number: Int, title: Text, key: Key, metronome: Metronome }

type Part { hand: Hand, voice: Voice }

pub fn write(piece: Score, heading: Heading) -> Text {
  var text = header(piece, heading)
  count = piece.extent.measure_count
  all_parts = parts(piece, :right) + parts(piece, :left)
  for first in 0..count by measures_per_line {
    for part in all_parts {
      text.add("[V:{part.id()}]")
      for index in first..min(first + measures_per_line, count) {
        bar = Bar(piece.staff(part.hand), index, part.voice, piece.extent.meter, heading.key)
        text.add(" {bar.text()} {if index == count - 1 { "|]" } else { "|" }}")
      }

      text.add("\n")
    }
  }

  text
}

fn header(piece: Score, heading: Heading) -> Text {
  Meter { beats, unit } = piece.extent.meter
  var text = "X:{heading.number}\nT:{escaped(heading.title)}\nM:{beats}/{unit}\nL:1/8\n"
  text.add("Q:{heading.metronome.click.fraction}={heading.metronome.tempo}\n")
  staves = Hand.all.map(hand => "({parts(piece, hand).map(part => part.id()).join(" ")})")
  text.add("%%score \{{staves.join(" | ")}}\n")
  for hand in Hand.all {
    for part in parts(piece, hand) { text.add("V:{part.id()} clef={clef(piece, hand)}\n") }
  }

  text + "K:{heading.key.name()}\n"
}

// A title may come from a file's name, so it could hold a line break that would start a new field.
fn escaped(title: Str) -> Text {
  var text = ""
  for char in title.chars {
    if char is '\\' | '%' | '&' { text.push('\\') }
    text.push_char(if char.is_unsafe_to_print() { ' ' } else { char })
  }

  text
}

// The lower voice is left out if it has only rests.
fn parts(piece: Score, hand: Hand) -> List<Part> {
  Voice.all
    .filter(voice => voice == :upper or not piece.staff(hand).voice(voice).all(is_silent))
    .map(voice => Part { hand, voice })
}

fn is_silent(measure: Measure) -> Bool { measure.items.all(item => item.notes.is_empty()) }

fn Part.id(self) -> Text {
  "{if @hand == :right { "RH" } else { "LH" }}{Int(@voice) + 1}"
}

// A hand takes the other's clef if it plays only on the other's side of middle C.
fn clef(piece: Score, hand: Hand) -> Str {
  staff = piece.staff(hand)
  has_high = staff.has_note(note => note.press.pitch >= middle_c)
  has_low = staff.has_note(note => note.press.pitch < middle_c)
  is_treble = if has_high == has_low { hand == :right } else { has_high }
  if is_treble { "treble" } else { "bass" }
}

// One measure of one voice, with what it needs to know of the rest of its staff.
type Bar {
  measure: read Measure,
  voice: Voice,
  heads: List<Head>,
  flagged: List<Int>,
  meter: Meter,
  key: Key,
}

type Head { voice: Voice, tick: Int, spelling: Spelling }

fn Bar.new(staff: Staff, index: Int, voice: Voice, meter: Meter, key: Key) -> Bar {
  var heads = List<Head>(), flagged = List<Int>(), struck = Set<Int>()
  for each in Voice.all {
    for item in staff.voice(each)[index].items {
      for note in item.notes {
        heads.push(Head { voice: each, tick: item.start, spelling: key.spell(note.press.pitch) })
      }

      // A flag goes on the highest voice that strikes a key on its tick.
      is_first = item.notes.any(note => note.span.start == item.start) and struck.add(item.start)
      if is_first and each == voice and staff.is_too_wide_at(item.start) {
        flagged.push(item.start)
      }
    }
  }

  Bar { measure: staff.voice(voice)[index], voice, heads, flagged, meter, key }
}

fn Bar.text(self) -> Text {
  // Notes with no space between them are beamed. Meters such as 3/8 are beamed by the measure.
  beam_ticks = if @meter.pulse() == :eighth { @meter.measure_ticks() } else { @meter.pulse().ticks }
  var text = ""
  for index, item in @measure.items {
    if index > 0 and item.start % beam_ticks == 0 { text.add(" ") }
    if item.value.is_triplet and item.start % @meter.beat_ticks() == 0 {
      count = @measure.items[index..].count(other => other.start < item.start + @meter.beat_ticks())
      text.add(if count == 3 { "(3" } else { "(3:2:{count}" })
    }

    if @flagged.has(item.start) { text.add(reach_flag) }
    text.add(@item_text(item))
  }

  text
}

fn Bar.item_text(self, item: Item) -> Text {
  length = length_text(item.value)
  heads = item.notes.sorted_by(note => note.press.pitch).map(note => {
    name = @head_text(item.start, @key.spell(note.press.pitch))
    (name, if note.span.end > item.end() { "-" } else { "" })
  })

  match heads {
    // An x is a rest that isn't drawn, so that an idle second voice doesn't clutter the staff.
    [] => "{if @voice == :lower and is_silent(@measure) { "x" } else { "z" }}{length}"
    [(name, tie)] => "{name}{length}{tie}"
    else => "[{heads.map(((name, tie)) => "{name}{tie}").join("")}]{length}"
  }
}

// In eighths, as it's drawn. The mark before a triplet shortens it.
table length_text(value: Value) -> Str {
  :dotted_whole                    => "12"
  :whole                           => "8"
  :dotted_half                     => "6"
  :half or :triplet_half           => "4"
  :dotted_quarter                  => "3"
  :quarter or :triplet_quarter     => "2"
  :dotted_eighth                   => "3/2"
  :eighth or :triplet_eighth       => ""
  :dotted_sixteenth                => "3/4"
  :sixteenth or :triplet_sixteenth => "/2"
  :thirty_second                   => "/4"
}

fn Bar.head_text(self, tick: Int, spelling: Spelling) -> Text {
  Spelling { letter, alteration, octave } = spelling
  accidental = if @needs_accidental(tick, spelling) { accidental_text(alteration) } else { "" }
  if octave >= 5 {
    "{accidental}{letter.text.lower_ascii()}{"'".repeat(octave - 5)}"
  } else {
    "{accidental}{letter.text}{",".repeat(4 - octave)}"
  }
}

// Readers of ABC disagree on whether an accidental carries to other octaves and voices, so one is
// left out only where they'd all get the same pitch.
fn Bar.needs_accidental(self, tick: Int, spelling: Spelling) -> Bool {
  rivals = @heads.filter(
    head => head.tick <= tick
      and head.spelling.letter == spelling.letter
      and head.spelling.alteration != spelling.alteration
  )
  if rivals.is_empty() and spelling.alteration == @key.alteration(spelling.letter) { return false }
  not @heads.any(
    head => head.voice == @voice
      and head.spelling == spelling
      and head.tick < tick
      and rivals.all(rival => rival.tick < head.tick)
  )
}

table accidental_text(alteration: Alteration) -> Str {
  -2 => "__"
  -1 => "_"
  0  => "="
  1  => "^"
  2  => "^^"
}
