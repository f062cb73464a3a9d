// Converts random playing, reads the ABC back, and checks the rules in NOTES.md on the final text.
import random
import ./abc_reader { Header, Sound }
import ./meter { Meter, Tempo }
import ./pitch { Key }

type Count = Int where 0 <= it <= 60

// The clicks that README.md lists, in 96ths of a whole note. The program's own table isn't used, so
// that a mistake in it shows.
table Click      | word: Str        | length: Int {
  eighth         | "eighth"         | 12
  quarter        | "quarter"        | 24
  dotted_quarter | "dotted-quarter" | 36
  half           | "half"           | 48
  dotted_half    | "dotted-half"    | 72
}

// A setting that's none is left out of the recording.
type Style {
  meter: Meter,
  tempo: Tempo,
  key: Key,
  click: Click?,
  downbeat: Ms?,
  reach: Reach,
  drops_slips: Bool,
}

fn Style.click_length(self) -> Int {
  if @click is some(click) { return click.length }
  if @meter.unit == 8 and @meter.beats >= 6 and @meter.beats % 3 == 0 {
    36
  } else {
    96 / @meter.unit
  }
}

// Returns a recording, and the line, pitch and time of each press. Some releases are lost.
fn improvise(style: Style, count: Count, seed: u64) -> (Text, List<(Int, Int, Int)>) {
  var rng = random.new(seed), events = List<(Int, Bool, Int)>(), time = 0
  spread = [2, 14, 88][rng.below(3)]
  lowest = 21 + rng.below(89 - spread)
  for _ in 0..count {
    time += rng.below([1, 60, 300, 1500][rng.below(4)])
    key = lowest + rng.below(spread)
    events.push((time, true, key))
    if rng.below(30) > 0 {
      events.push((time + rng.below([60, 500, 3000][rng.below(3)]), false, key))
    }
  }

  var text = "tempo: {style.tempo}\nmeter: {style.meter.beats}/{style.meter.unit}\n"
  text.add("key: {style.key.name()}\n")
  text.add(if style.click is some(click) { "click: {click.word}\n" } else { "\n" })
  text.add(if style.downbeat is some(downbeat) { "downbeat: {downbeat}\n" } else { "\n" })
  var presses = List<(Int, Int, Int)>()
  for index, (at, is_down, key) in events.sorted_by(event => event.0) {
    text.add("{at} {if is_down { "down" } else { "up" }} {key}\n")
    if is_down { presses.push((index + 6, key, at)) }
  }

  (text, presses)
}

fn limits_for(style: Style) -> Limits {
  Limits { reach: style.reach, slip_ms: if style.drops_slips { 40 } else { 0 }, shift_ms: 60 }
}

// The lines of the report's section whose heading starts with these words.
fn section(report: Str, heading: Str) -> List<Str> {
  found = report.split_text("\n\n").first_where(part => part.starts_with(heading)) else return []
  found.lines().filter(line => line.starts_with("  "))
}

// Each hand and time at which a key is struck and the keys that are down span more than the reach.
fn too_wide(sounds: [Sound], reach: Int) -> List<(Bool, Int)> {
  var found = List<(Bool, Int)>()
  for struck in sounds {
    down = sounds.filter(
      sound => sound.is_left == struck.is_left and sound.start <= struck.start < sound.end
    )
    if down.any(high => down.any(low => high.pitch - low.pitch > reach)) {
      found.push_unique((struck.is_left, struck.start))
    }
  }

  found.sorted()
}

test "the text of any score keeps the three rules" (
  style: Style,
  count: Count,
  seed: u64,
  carries: Bool,
) {
  (text, presses) = improvise(style, count, seed)
  converted = convert(text, "Random", 1, limits_for(style))
  tune = abc_reader.read_tune(converted.abc, carries)
  expect tune.header == Header {
    number: 1,
    title: "Random",
    meter: (style.meter.beats, style.meter.unit),
    click: style.click_length(),
    tempo: style.tempo,
    sharps: style.key.sharps,
    is_minor: style.key.is_minor,
  }

  full = List.filled(tune.measure_lengths[0].size, 96 * style.meter.beats / style.meter.unit)
  for voice in tune.measure_lengths { expect voice == full }

  dropped = section(converted.report, "Dropped")
  kept = presses.filter(press => not dropped.any(line => line.contains("(line {press.0})")))
  expect kept.size + dropped.size == presses.size
  expect tune.sounds.map(sound => sound.pitch).sorted() == kept.map(press => press.1).sorted()

  expect tune.flags.sorted() == too_wide(tune.sounds, style.reach)
  expect section(converted.report, "Wider").size == tune.flags.size
}

test "the text has each note's times, and the report each large shift" (
  style: Style,
  count: Count,
  seed: u64,
) {
  (text, _) = improvise(style, count, seed)
  limits = limits_for(style)
  converted = convert(text, "Random", 1, limits)
  written = notes.transcribe(recording.parse(text), limits.reach, limits.slip_ms).notes
  first = written.map(note => note.span.start).min() else 0
  origin = first - first.floor_mod(96 * style.meter.beats / style.meter.unit)
  sounds = abc_reader.read_tune(converted.abc, false).sounds
  expect sounds
      .map(sound => (sound.is_left, sound.pitch, origin + sound.start, origin + sound.end))
      .sorted()
    == written
      .map(note => (note.hand == :left, Int(note.press.pitch), note.span.start, note.span.end))
      .sorted()

  shifts = section(converted.report, "Timing shifts")
  rate = style.tempo * style.click_length()
  for note in written {
    // This is the error in milliseconds, times the rate. An exact half could round either way.
    error = ((note.press.down - (style.downbeat else 0)) * rate - note.span.start * 60_000).abs()
    if 2 * error == 119 * rate { continue }
    is_listed =
      shifts.any(line => line.contains("(line {note.press.line})") and line.contains("played"))
    expect is_listed == (2 * error > 119 * rate)
  }
}
