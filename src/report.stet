// Tells the teacher what was in the playing that isn't in the score, and what needs her attention.
part proofs/report

import ./hands { Reach }
import ./meter { Metronome, Ms, ms_per_minute }
import ./notes { Dropped, Note, Transcription }
import ./recording { Pedaling, Press, Recording }
import ./score { Score }
import ./values { Value }

// A start or a release that moves by `shift_ms` or more is a large shift.
pub data Report {
  title: Str,
  recording: read Recording,
  transcription: read Transcription,
  piece: read Score,
  reach: Reach,
  shift_ms: Ms,
}

// What one line of the report has to say: it names a subject, and ends with some words.
pub spec data Entry { subject: List<u8>, ending: List<u8> }

spec fn Entry.is_in_line(self, line: [u8]) -> Bool {
  line.contains(@subject) and line.ends_with(@ending) and not line.has('\n')
}

pub spec fn Entry.is_in(self, text: [u8]) -> Bool {
  any line: Text { @is_in_line(line) and text.contains("  {line}\n") }
}

spec fn entry_on(line: Int, ending: [u8]) -> Entry { Entry { subject: "(line {line})", ending } }

pub spec fn dropped_entry(each: Dropped) -> Entry {
  entry_on(each.press.line, match each.reason {
    :slip(:brief) => "was touched for {each.press.up - each.press.down} ms, and taken for a slip"
    :slip(:soft(velocity)) => "was touched at velocity {velocity}, and taken for a slip"
    :bounce => "was struck again too soon to be written twice"
  })
}

spec fn shift_entry(line: Int, verb: Str, ms: Int) -> Entry {
  entry_on(line, if ms < 0 { "was {verb} {-ms} ms early" } else { "was {verb} {ms} ms late" })
}

spec fn pedal_entry(pedaling: Pedaling) -> Entry {
  entry_on(
    pedaling.line,
    if pedaling.up is some(up) {
      "the pedal was held for {up - pedaling.down} ms"
    } else {
      "the pedal was held to the end"
    },
  )
}

// The entry that a note's start calls for, if it has moved far.
spec fn start_entry(note: Note, metronome: Metronome, shift_ms: Int) -> Entry? {
  ms = metronome.shift(note.press.down, note.span.start)
  if -shift_ms < ms < shift_ms { return none }
  shift_entry(note.press.line, "played", ms)
}

spec fn release_entry(note: Note, metronome: Metronome, shift_ms: Int) -> Entry? {
  ms = metronome.shift(try note.release, note.span.end)
  moved = ms.abs() * metronome.tempo * metronome.click.ticks  // A tick is 60,000 of these.
  is_under_a_quarter = moved < (note.span.end - note.span.start) * 15_000
  is_under_a_dotted_sixteenth = moved < 9 * 60_000
  if ms.abs() < shift_ms or (is_under_a_quarter and is_under_a_dotted_sixteenth) { return none }
  shift_entry(note.press.line, "released", ms)
}

spec fn is_shift_of(line: [u8], note: Note, metronome: Metronome, shift_ms: Int) -> Bool {
  (start_entry(note, metronome, shift_ms) is some(start) and start.is_in_line(line))
    or (release_entry(note, metronome, shift_ms) is some(end) and end.is_in_line(line))
}

// Whether a text has a line for each dropped press, each large shift and each pedaling.
pub spec fn lists_all(
  text: [u8],
  played: Recording,
  transcription: Transcription,
  shift_ms: Int,
) -> Bool {
  (every each in transcription.dropped { dropped_entry(each).is_in(text) })
    and (every note in transcription.notes {
      if start_entry(note, played.metronome, shift_ms) is some(entry) { entry.is_in(text) }
    })
    and (every note in transcription.notes {
      if release_entry(note, played.metronome, shift_ms) is some(entry) { entry.is_in(text) }
    })
    and every pedaling in played.pedalings { pedal_entry(pedaling).is_in(text) }
}

pub fn Report.text(self) -> Text {
  claim lists_all(result, @recording, @transcription, @shift_ms)

  "{@title}\n{@summary()}\n"
    + section("Wider than the reach of {@reach.with_noun("semitone", "semitones")}", @stretches())
    + section("Dropped", @dropped())
    + section("Timing shifts of {@shift_ms} ms or more", @shifts())
    + section("Pedaling discarded", @pedalings())
    + section("Gaps in the recording", @repairs())
    + section("Also removed", @small_details())
}

fn section(heading: Str, lines: [Text]) -> Text {
  claim every line in lines { result.contains("  {line}\n") }

  if lines.is_empty() { return "" }
  "\n{heading}:\n" + lines.map(line => "  {line}\n").join("")
}

pub fn Report.summary(self) -> Text {
  measures = @piece.extent.measure_count.with_noun("measure", "measures")
  presses = @recording.presses.size.with_noun("key press", "key presses")
  fates = "{@transcription.notes.size} written, {@transcription.dropped.size} dropped"
  wide = @piece.right.stretches.size + @piece.left.stretches.size
  warning = if wide == 0 { "" } else { " {wide.with_noun("chord is", "chords are")} too wide." }
  "{measures} from {presses}: {fates}.{warning}{@hand_counts()}"
}

fn Report.hand_counts(self) -> Text {
  stated = @transcription.notes.count(note => note.is_stated)
  if stated == 0 { return "" }
  " Hands: {stated} stated, {@transcription.notes.size - stated} guessed."
}

fn Report.stretches(self) -> List<Text> {
  all_stretches = @piece.right.stretches + @piece.left.stretches
  all_stretches.sorted_by(wide => wide.tick).map(wide => {
    keys = "{@recording.key.pitch_name(wide.low)} to {@recording.key.pitch_name(wide.high)}"
    "{@position(wide.tick)}: {wide.hand.name} hand, {keys}, {wide.high - wide.low} semitones"
  })
}

fn Report.dropped(self) -> List<Text> {
  claim every each in @transcription.dropped { dropped_entry(each).is_among(result) }

  @transcription.dropped.sorted_by(each => each.press.line).map(each => @dropped_line(each))
}

fn Report.dropped_line(self, each: Dropped) -> Text {
  claim dropped_entry(each).is_in_line(result)

  press = each.press
  why = match each.reason {
    :slip(:brief) => "was touched for {press.up - press.down} ms, and taken for a slip"
    :slip(:soft(velocity)) => "was touched at velocity {velocity}, and taken for a slip"
    :bounce => "was struck again too soon to be written twice"
  }

  @about(press, @tick_at(press.down), why)
}

fn Report.shifts(self) -> List<Text> {
  claim every note in @transcription.notes {
    has_shifts(result, note, @recording.metronome, @shift_ms)
  }

  claim every line in result {
    any note in @transcription.notes { is_shift_of(line, note, @recording.metronome, @shift_ms) }
  }

  metronome = @recording.metronome
  var lines = List<Text>()
  in_order = @transcription.notes.sorted_by(note => note.press.line)
  for index, note in in_order {
    invariant every i in 0..index { has_shifts(lines, in_order[i], metronome, @shift_ms) }

    start = @start_shift(note)
    if start.abs() >= @shift_ms { lines.push(@shift_line(note, "played", start)) }

    release = note.release else continue
    end = metronome.lateness(release, note.span.end)
    if end.abs() >= @shift_ms and is_noticeable(end.abs(), note, metronome) {
      lines.push(@shift_line(note, "released", end))
    }
  }

  lines
}

// No one holds a note for exactly its value, so a release is listed only if it also moves by a
// quarter of the written note, or by a dotted sixteenth.
fn is_noticeable(ms: Int, note: Note, metronome: Metronome) -> Bool {
  quarter_ticks = min(note.span.end - note.span.start, 4 * Value.dotted_sixteenth.ticks)
  4 * ms * metronome.ticks_per_minute() >= quarter_ticks * ms_per_minute
}

fn Report.shift_line(self, note: Note, verb: Str, ms: Int) -> Text {
  claim if not verb.has('\n') { shift_entry(note.press.line, verb, ms).is_in_line(result) }

  @about(
    note.press,
    note.span.start,
    "was {verb} {ms.abs()} ms {if ms < 0 { "early" } else { "late" }}",
  )
}

fn Report.pedalings(self) -> List<Text> {
  claim every pedaling in @recording.pedalings { pedal_entry(pedaling).is_among(result) }

  @recording.pedalings.map(pedaling => @pedal_line(pedaling))
}

fn Report.pedal_line(self, pedaling: Pedaling) -> Text {
  claim pedal_entry(pedaling).is_in_line(result)

  length = if pedaling.up is some(up) { "for {up - pedaling.down} ms" } else { "to the end" }
  @located(@tick_at(pedaling.down), pedaling.line, "the pedal was held {length}")
}

fn Report.repairs(self) -> List<Text> {
  key = @recording.key
  @recording.repairs.map(repair => {
    what = match repair.gap {
      :pressed_again(pitch) =>
        "{key.pitch_name(pitch)} has no release, so it ends at its next press"
      :never_released(pitch) => "{key.pitch_name(pitch)} was still down when the recording stopped"
      :stray_release(pitch) => "{key.pitch_name(pitch)} comes up without having gone down"
      :stray_pedal_up => "the pedal comes up without having gone down"
    }

    "line {repair.line}: {what}"
  })
}

fn Report.small_details(self) -> List<Text> {
  var lines = List<Text>()
  small =
    @transcription.notes.map(note => @start_shift(note).abs()).filter(ms => 0 < ms < @shift_ms)
  if small.max() is some(largest) {
    lines.push("unevenness of up to {largest} ms in {small.size.with_noun("note", "notes")}")
  }

  velocities = @transcription.notes.filter_map(note => note.press.velocity)
  if velocities.min() is some(softest) and velocities.max() is some(loudest) and softest < loudest {
    lines.push("dynamics, with velocities from {softest} to {loudest}")
  }

  lines
}

fn Report.start_shift(self, note: Note) -> Int {
  @recording.metronome.lateness(note.press.down, note.span.start)
}

fn Report.tick_at(self, time: Ms) -> Int { @recording.metronome.nearest_tick(time) }

fn Report.about(self, press: Press, tick: Int, what: Str) -> Text {
  claim if not what.has('\n') { entry_on(press.line, what).is_in_line(result) }

  @located(tick, press.line, "{@recording.key.pitch_name(press.pitch)} {what}")
}

fn Report.located(self, tick: Int, line: Int, what: Str) -> Text {
  claim if not what.has('\n') { entry_on(line, what).is_in_line(result) }

  "{@position(tick)} (line {line}): {what}"
}

fn Report.position(self, tick: Int) -> Text {
  claim not result.has('\n')

  extent = @piece.extent
  offset = tick - extent.start
  if offset < 0 { return "before the first measure" }
  index = offset / extent.meter.measure_ticks()
  if index >= extent.measure_count { return "after the last measure" }
  beat = offset % extent.meter.measure_ticks() / extent.meter.beat_ticks()
  "measure {index + 1}, beat {beat + 1}"
}
