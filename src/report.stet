// Tells the teacher what was in the playing that isn't in the score, and what needs her attention.
import ./hands { Reach }
import ./meter { Metronome, Ms, ms_per_minute }
import ./notes { Note, Transcription }
import ./recording { Press, Recording }
import ./score { Score }

// A start or a release that moves by `shift_ms` or more is a large shift.
pub data Report {
  title: Str,
  recording: read Recording,
  transcription: read Transcription,
  piece: read Score,
  reach: Reach,
  shift_ms: Ms,
}

pub fn Report.text(self) -> Text {
  "{@title}\n{@summary()}\n"
    + section("Wider than the reach of {@reach.with_noun("semitone", "semitones")}", @stretches())
    + section("Dropped", @dropped())
    + section("Timing shifts of {@shift_ms} ms or more", @shifts())
    + section("Pedaling discarded", @pedalings())
    + section("Gaps in the recording", @repairs())
    + section("Also removed", @small_details())
}

fn section(heading: Str, lines: [Text]) -> Text {
  if lines.is_empty() { return "" }
  "\n{heading}:\n" + lines.map(line => "  {line}\n").join("")
}

pub fn Report.summary(self) -> Text {
  measures = @piece.extent.measure_count.with_noun("measure", "measures")
  presses = @recording.presses.size.with_noun("key press", "key presses")
  fates = "{@transcription.notes.size} written, {@transcription.dropped.size} dropped"
  wide = @piece.right.stretches.size + @piece.left.stretches.size
  warning = if wide == 0 { "" } else { " {wide.with_noun("chord is", "chords are")} too wide." }
  "{measures} from {presses}: {fates}.{warning}"
}

fn Report.stretches(self) -> List<Text> {
  all_stretches = @piece.right.stretches + @piece.left.stretches
  all_stretches.sorted_by(wide => wide.tick).map(wide => {
    keys = "{@recording.key.pitch_name(wide.low)} to {@recording.key.pitch_name(wide.high)}"
    "{@position(wide.tick)}: {wide.hand.name} hand, {keys}, {wide.high - wide.low} semitones"
  })
}

fn Report.dropped(self) -> List<Text> {
  @transcription.dropped.sorted_by(each => each.press.line).map(each => {
    press = each.press
    why = match each.reason {
      :slip => "was touched for {press.up - press.down} ms, and taken for a slip"
      :repeated_too_fast => "was struck again too soon to be written twice"
    }

    "{@about(press, @tick_at(press.down))} {why}"
  })
}

fn Report.shifts(self) -> List<Text> {
  metronome = @recording.metronome
  var lines = List<Text>()
  for note in @transcription.notes.sorted_by(note => note.press.line) {
    subject = @about(note.press, note.span.start)
    start = @start_shift(note)
    if start.abs() >= @shift_ms { lines.push("{subject} was played {early_or_late(start)}") }

    end = metronome.lateness(note.press.up, note.span.end)
    if end.abs() >= @shift_ms and is_much_of_note(end.abs(), note, metronome) {
      lines.push("{subject} was released {early_or_late(end)}")
    }
  }

  lines
}

// No one holds a note for exactly its value, so a release is listed only if it also moves by a
// quarter of the written note.
fn is_much_of_note(ms: Int, note: Note, metronome: Metronome) -> Bool {
  4 * ms * metronome.ticks_per_minute() >= (note.span.end - note.span.start) * ms_per_minute
}

fn early_or_late(ms: Int) -> Text { "{ms.abs()} ms {if ms < 0 { "early" } else { "late" }}" }

fn Report.pedalings(self) -> List<Text> {
  @recording.pedalings.map(pedaling => {
    length = if pedaling.up is some(up) { "for {up - pedaling.down} ms" } else { "to the end" }
    "{@position(@tick_at(pedaling.down))} (line {pedaling.line}): the pedal was held {length}"
  })
}

fn Report.repairs(self) -> List<Text> {
  key = @recording.key
  @recording.repairs.map(repair => {
    what = match repair.gap {
      :pressed_again(pitch) =>
        "{key.pitch_name(pitch)} has no release, so it ends at its next press"
      :never_released(pitch) =>
        "{key.pitch_name(pitch)} has no release, so it ends with the recording"
      :stray_release(pitch) => "{key.pitch_name(pitch)} comes up without having gone down"
      :stray_pedal_up => "the pedal comes up without having gone down"
    }

    "line {repair.line}: {what}"
  })
}

fn Report.small_details(self) -> List<Text> {
  var lines = List<Text>()
  small =
    @transcription.notes.map(note => @start_shift(note).abs()).filter(ms => 0 < ms < @shift_ms)
  if small.max() is some(largest) {
    lines.push("unevenness of up to {largest} ms in {small.size.with_noun("note", "notes")}")
  }

  velocities = @transcription.notes.filter_map(note => note.press.velocity)
  if velocities.min() is some(softest) and velocities.max() is some(loudest) and softest < loudest {
    lines.push("dynamics, with velocities from {softest} to {loudest}")
  }

  lines
}

fn Report.start_shift(self, note: Note) -> Int {
  @recording.metronome.lateness(note.press.down, note.span.start)
}

fn Report.tick_at(self, time: Ms) -> Int { @recording.metronome.nearest_tick(time) }

fn Report.about(self, press: Press, tick: Int) -> Text {
  "{@position(tick)} (line {press.line}): {@recording.key.pitch_name(press.pitch)}"
}

fn Report.position(self, tick: Int) -> Text {
  extent = @piece.extent
  offset = tick - extent.start
  if offset < 0 { return "before the first measure" }
  index = offset / extent.meter.measure_ticks()
  if index >= extent.measure_count { return "after the last measure" }
  beat = offset % extent.meter.measure_ticks() / extent.meter.beat_ticks()
  "measure {index + 1}, beat {beat + 1}"
}
