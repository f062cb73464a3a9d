// Converts random playing, reads the ABC back, and checks the rules in NOTES.md on the final text.
import random
import ./abc_reader { Header, Sound }
import ./hands { Hand }
import ./meter { Meter, Tempo }
import ./notes { Note }
import ./pitch { Key }
import ./playing { UsualTempo, usual_slips }
import ./recording { Pedaling, Press, Velocity }

type Count = Int where 0 <= it <= 60
type SlipMs = Int where 0 <= it <= 100
type SmallShiftMs = Int where 1 <= it <= 200

// The clicks that README.md lists, in 96ths of a whole note. The program's own table isn't used, so
// that a mistake in it shows.
table Click      | word: Str        | length: Int {
  eighth         | "eighth"         | 12
  quarter        | "quarter"        | 24
  dotted_quarter | "dotted-quarter" | 36
  half           | "half"           | 48
  dotted_half    | "dotted-half"    | 72
}

// A setting that's none is left out of the recording. With a plan, which is the run's, some presses
// are marked with a hand too. With none, nothing is said about hands. With no `soft`, the limit is
// the default.
type Style {
  meter: Meter,
  tempo: Tempo,
  key: Key,
  click: Click?,
  downbeat: Ms?,
  reach: Reach,
  slip_ms: SlipMs,
  soft: Velocity?,
  shift_ms: SmallShiftMs,
  plan: Plan?,
}

fn Style.click_length(self) -> Int {
  if @click is some(click) { return click.length }
  if @meter.unit == 8 and @meter.beats >= 6 and @meter.beats % 3 == 0 {
    36
  } else {
    96 / @meter.unit
  }
}

fn Style.measure_length(self) -> Int { 96 * @meter.beats / @meter.unit }

// How many 96ths of a whole note go by in a minute.
fn Style.rate(self) -> Int { @tempo * @click_length() }

// To the nearest millisecond.
fn Style.lateness(self, time: Ms, tick: Int) -> Int {
  rounded((time - (@downbeat else 0)) * @rate() - tick * 60_000, @rate())
}

fn Style.nearest_tick(self, time: Ms) -> Int {
  rounded((time - (@downbeat else 0)) * @rate(), 60_000)
}

// A half rounds up.
fn rounded(top: Int, bottom: Int) -> Int {
  top.floor_div(bottom) + Int(2 * top.floor_mod(bottom) >= bottom)
}

// What a `down` line was written to say.
type DownLine { line: Int, pitch: Int, velocity: Velocity? }

type Improvisation { text: Text, presses: List<DownLine>, pedalings: List<Pedaling> }

// `key` is none for the pedal.
type Move { time: Ms, is_down: Bool, key: Int? }

// Some releases are lost, and the pedal may move the same way twice.
fn draw_moves(count: Count, seed: u64) -> List<Move> {
  var rng = random.new(seed), moves = List<Move>()
  var time = rng.below([1, 86_000_000][rng.below(2)])
  spread = [2, 14, 88][rng.below(3)]
  lowest = 21 + rng.below(89 - spread)
  for _ in 0..count {
    time += rng.below([1, 60, 300, 1500][rng.below(4)])
    key = lowest + rng.below(spread)
    moves.push(Move { time, is_down: true, key })
    if rng.below(30) > 0 {
      moves.push(Move {
        time: time + rng.below([60, 500, 3000][rng.below(3)]),
        is_down: false,
        key,
      })
    }

    if rng.below(4) == 0 {
      moves.push(Move { time: time + rng.below(2000), is_down: rng.below(2) == 0, key: none })
    }
  }

  moves.sorted_by(move => move.time)
}

fn draw_mark(edit rng: random.Rng) -> Hand? { Hand.all.get(rng.below(4)) }

fn draw_velocity(edit rng: random.Rng, limit: Velocity) -> Velocity? {
  match rng.below(3) {
    0 => none
    1 => Velocity.of(limit + rng.between(-1, 1))
    else => Velocity.of(rng.between(1, 127))
  }
}

fn mark_text(mark: Hand?) -> Text {
  if mark is some(hand) { " {hand.name}" } else { "" }
}

const first_event_line = 6

fn improvise(style: Style, count: Count, seed: u64) -> Improvisation {
  var text = "tempo: {style.tempo}\nmeter: {style.meter.beats}/{style.meter.unit}\n"
  text.add("key: {style.key.name()}\n")
  text.add(if style.click is some(click) { "click: {click.word}\n" } else { "\n" })
  text.add(if style.downbeat is some(downbeat) { "downbeat: {downbeat}\n" } else { "\n" })
  var presses = List<DownLine>(), pedalings = List<Pedaling>(), is_pedal_down = false
  var rng = random.new(seed)
  for index, move in draw_moves(count, seed) {
    line = index + first_event_line
    direction = if move.is_down { "down" } else { "up" }
    if move.key is some(key) {
      mark = if move.is_down and style.plan is not none { draw_mark(edit rng) } else { none }
      text.add("{move.time} {direction} {key}")
      if move.is_down {
        velocity = draw_velocity(edit rng, style.soft else 1)
        if velocity is some(given) { text.add(" {given}") }
        presses.push(DownLine { line, pitch: key, velocity })
      }

      text.add("{mark_text(mark)}\n")
    } else {
      text.add("{move.time} pedal {direction}\n")
      if move.is_down and not is_pedal_down {
        pedalings.push(Pedaling { line, down: move.time, up: none })
      }

      if is_pedal_down and not move.is_down { pedalings[pedalings.size - 1].up = move.time }
      is_pedal_down = move.is_down
    }
  }

  Improvisation { text, presses, pedalings }
}

fn limits_for(style: Style) -> Limits {
  Limits {
    reach: style.reach,
    slip: SlipLimits { ms: style.slip_ms, velocity: style.soft else 1 },
    shift_ms: style.shift_ms,
    plan: style.plan else :both,
  }
}

// The notes that a recording is turned into, and the ticks of their first and last barlines.
type Written { style: Style, notes: List<Note>, start: Int, end: Int }

fn Written.new(text: Str, style: Style) -> Written {
  played = recording.parse(text, limits_for(style).plan)
  all_notes = notes.transcribe(played, style.reach, limits_for(style).slip).notes
  first = all_notes.map(note => note.span.start).min() else 0
  last = all_notes.map(note => note.span.end).max() else 1
  length = style.measure_length()
  Written {
    style,
    notes: all_notes,
    start: first.floor_div(length) * length,
    end: last.ceil_div(length) * length,
  }
}

fn Written.position(self, tick: Int) -> Text {
  if tick < @start { return "before the first measure" }
  if tick >= @end { return "after the last measure" }
  beats = (tick - @start) * @style.meter.unit / 96
  "measure {beats / @style.meter.beats + 1}, beat {beats % @style.meter.beats + 1}"
}

// How the report's line about a press should begin.
fn Written.subject(self, press: Press, tick: Int) -> Text {
  "{@position(tick)} (line {press.line}): {@style.key.pitch_name(press.pitch)}"
}

// The lines of the report's section whose heading starts with these words.
fn section(report: Str, heading: Str) -> List<Text> {
  found = report.split_text("\n\n").first_where(part => part.starts_with(heading)) else return []
  found.lines().filter(line => line.starts_with("  ")).map(line => "{line.trim()}")
}

// Each hand and time at which a key is struck and the keys that are down span more than the reach.
fn too_wide(sounds: [Sound], reach: Int) -> List<(Bool, Int)> {
  var found = List<(Bool, Int)>()
  for struck in sounds {
    down = sounds.filter(
      sound => sound.is_left == struck.is_left and sound.start <= struck.start < sound.end
    )
    if down.any(high => down.any(low => high.pitch - low.pitch > reach)) {
      found.push_unique((struck.is_left, struck.start))
    }
  }

  found.sorted()
}

test "any score has full measures, each press or its drop, and a flag on each wide chord" (
  style: Style,
  count: Count,
  seed: u64,
  carries: Bool,
) {
  Improvisation { text, presses, .. } = improvise(style, count, seed)
  converted = convert(text, "Random", 1, limits_for(style))
  tune = abc_reader.read_tune(converted.abc, carries)
  expect tune.header == Header {
    number: 1,
    title: "Random",
    meter: (style.meter.beats, style.meter.unit),
    click: style.click_length(),
    tempo: style.tempo,
    sharps: style.key.sharps,
    is_minor: style.key.is_minor,
  }

  full = List.filled(tune.measure_lengths[0].size, style.measure_length())
  for voice in tune.measure_lengths { expect voice == full }

  dropped = section(converted.report, "Dropped")
  kept = presses.filter(press => not dropped.any(line => line.contains("(line {press.line})")))
  expect kept.size + dropped.size == presses.size
  expect tune.sounds.map(sound => sound.pitch).sorted() == kept.map(press => press.pitch).sorted()

  expect tune.flags.sorted() == too_wide(tune.sounds, style.reach)
  expect section(converted.report, "Wider").size == tune.flags.size
}

test "the text has each note's times" (style: Style, count: Count, seed: u64) {
  text = improvise(style, count, seed).text
  written = Written(text, style)
  sounds = abc_reader.read_tune(convert(text, "Random", 1, limits_for(style)).abc, false).sounds
  origin = written.start
  expect sounds
      .map(sound => (sound.is_left, sound.pitch, origin + sound.start, origin + sound.end))
      .sorted()
    == written.notes
      .map(note => (note.hand == :left, Int(note.press.pitch), note.span.start, note.span.end))
      .sorted()
}

fn report_on(text: Str, style: Style) -> Text {
  convert(text, "Random", 1, limits_for(style)).report
}

fn shift_text(ms: Int) -> Text {
  if ms > 0 { "{ms} ms late" } else { "{-ms} ms early" }
}

test "the report has just the large shifts of starts and releases" (
  style: Style,
  count: Count,
  seed: u64,
) {
  text = improvise(style, count, seed).text
  written = Written(text, style)
  var expected = List<Text>()
  for note in written.notes.sorted_by(note => note.press.line) {
    subject = written.subject(note.press, note.span.start)
    start = style.lateness(note.press.down, note.span.start)
    if start.abs() >= style.shift_ms { expected.push("{subject} was played {shift_text(start)}") }

    release = note.release else continue
    end = style.lateness(release, note.span.end)
    quarter_of_note = ((note.span.end - note.span.start) * 15_000).ceil_div(style.rate())
    dotted_sixteenth = (9 * 60_000).ceil_div(style.rate())
    if end.abs() >= max(style.shift_ms, min(quarter_of_note, dotted_sixteenth)) {
      expected.push("{subject} was released {shift_text(end)}")
    }
  }

  expect section(report_on(text, style), "Timing shifts of {style.shift_ms} ms") == expected
}

test "the report names each wide chord in the ABC, and sums it all up" (
  style: Style,
  count: Count,
  seed: u64,
) {
  text = improvise(style, count, seed).text
  written = Written(text, style)
  converted = convert(text, "Random", 1, limits_for(style))
  tune = abc_reader.read_tune(converted.abc, false)
  expected = too_wide(tune.sounds, style.reach).sorted_by(wide => wide.1).map(((is_left, time)) => {
    down = tune.sounds.filter(sound => sound.is_left == is_left and sound.start <= time < sound.end)
    keys = down.map(sound => sound.pitch).sorted()
    (low, high) = (keys[0], keys[keys.size - 1])
    hand = if is_left { "left" } else { "right" }
    names = "{style.key.pitch_name(low)} to {style.key.pitch_name(high)}"
    "{written.position(written.start + time)}: {hand} hand, {names}, {high - low} semitones"
  })

  expect section(converted.report, "Wider than the reach of {style.reach} ") == expected

  var totals: List<Int> = [
    tune.measure_lengths[0].size,
    count,
    tune.sounds.size,
    count - tune.sounds.size,
  ]
  if expected.size > 0 { totals.push(expected.size) }
  stated = written.notes.count(note => note.is_stated)
  if stated > 0 { totals.extend([stated, tune.sounds.size - stated]) }
  expect converted.summary.replace(",", "").words().filter_map(word => word.to_int()) == totals
}

test "the report has all the pedaling" (style: Style, count: Count, seed: u64) {
  Improvisation { text, pedalings, .. } = improvise(style, count, seed)
  written = Written(text, style)
  expect section(report_on(text, style), "Pedaling") == pedalings.map(pedaling => {
    position = written.position(style.nearest_tick(pedaling.down))
    length = if pedaling.up is some(up) { "for {up - pedaling.down} ms" } else { "to the end" }
    "{position} (line {pedaling.line}): the pedal was held {length}"
  })
}

test "a press is dropped only as a slip, or into a note of its key" (
  style: Style,
  count: Count,
  seed: u64,
) {
  Improvisation { text, presses, .. } = improvise(style, count, seed)
  written = Written(text, style)
  var expected = List<Text>()
  for press in recording.parse(text, limits_for(style).plan).presses {
    tick = style.nearest_tick(press.down)
    subject = written.subject(press, tick)
    if not press.is_still_down and press.up - press.down < style.slip_ms {
      expected.push("{subject} was touched for {press.up - press.down} ms, and taken for a slip")
    } else if not press.is_still_down
        and style.soft is some(limit)
        and presses.first_where(down => down.line == press.line)?.velocity is some(velocity)
        and velocity < limit {
      expected.push("{subject} was touched at velocity {velocity}, and taken for a slip")
    } else if not written.notes.any(note => note.press == press) {
      expected.push("{subject} was struck again too soon to be written twice")

      // A chord moves by half a beat at most, and rolling it adds up to 45 ms for each key.
      max_shift = 48 * 60_000 / (style.meter.unit * style.rate()) + 45 * count
      expect written.notes.any(
        note => note.press.pitch == press.pitch
          and note.press.line < press.line
          and style.lateness(press.down, note.span.start).abs() <= max_shift
      )
    }
  }

  expect section(report_on(text, style), "Dropped") == expected
}

// A key or two that are struck over and over, in either hand, often at just about a bounce's limit.
fn drill(style: Style, count: Count, seed: u64) -> Text {
  var rng = random.new(seed), text = improvise(style, 0, seed).text, time = rng.below(1000)
  limit = max(100, 180_000.ceil_div(style.rate()))
  for _ in 0..count {
    key = 60 + rng.below(5) / 4
    gap = [limit - 1, limit, limit, 69, 70, rng.below(70), rng.below(4 * limit)][rng.below(7)]
    text.add("{time} down {key}{mark_text(draw_mark(edit rng))}\n")
    text.add("{time + rng.between(gap / 2, gap)} up {key}\n")
    time += gap
  }

  text
}

// The presses that aren't slips, and those of them that are dropped as bounces.
fn meant_and_bounced(text: Str, style: Style) -> (List<Press>, List<Press>) {
  played = recording.parse(text, limits_for(style).plan)
  transcription = notes.transcribe(played, style.reach, limits_for(style).slip)
  bounced = transcription.dropped.filter(each => each.reason == :bounce).map(each => each.press)
  meant = transcription.notes.map(note => note.press) + bounced
  (meant.sorted_by(press => press.line), bounced)
}

// The first and the last time at which a key may count, if the keys around it make a chord.
fn chord_times(presses: [Press], index: Int) -> (Int, Int) {
  var first = index, last = index
  while first > 0 and presses[first].down - presses[first - 1].down <= 45 { first -= 1 }
  while presses.get(last + 1) is some(next) and next.down - presses[last].down <= 45 { last += 1 }
  (presses[first].down, presses[last].down)
}

test "a key that's struck again after both 100 ms and a thirty-second is never a bounce" (
  style: Style,
  count: Count,
  seed: u64,
) {
  for text in [drill(style, count, seed), improvise(style, count, seed).text] {
    (meant, bounced) = meant_and_bounced(text, style)
    for index, press in meant {
      if not bounced.has(press) { continue }
      previous = meant[..index].find_last_where(other => other.pitch == press.pitch)
        else panic("a key's first press was taken for a bounce")
      gap = chord_times(meant, index).0 - chord_times(meant, previous).1
      expect gap < 100 or gap * style.rate() < 3 * 60_000
    }
  }
}

test "a key that one hand strikes again within 70 ms is a bounce, at any tempo" (
  style: Style,
  count: Count,
  seed: u64,
) {
  for text in [drill(style, count, seed), improvise(style, count, seed).text] {
    (meant, bounced) = meant_and_bounced(text, style)
    hand_on_line = Map.of(Written(text, style).notes, note => (note.press.line, note.hand))
    for index, press in meant {
      previous = meant[..index].last_where(other => other.pitch == press.pitch) else continue
      if press.down - previous.down >= 70 or bounced.has(press) { continue }

      // It's a note, so the teacher's marks must have put the two in different hands.
      expect press.stated_hand != previous.stated_hand
      expect hand_on_line.get(press.line) != hand_on_line.get(previous.line)
    }
  }
}

test "soft presses sway no other note" (style: Style, count: Count, seed: u64, soft: Velocity) {
  brushed = Style { ..style, soft }
  limits = limits_for(brushed)
  var played = recording.parse(improvise(brushed, count, seed).text, limits.plan)
  written = notes.transcribe(played, style.reach, limits.slip).notes

  played.presses.retain(press => press.is_still_down or (press.velocity else 127) >= soft)
  expect notes.transcribe(played, style.reach, SlipLimits { ms: style.slip_ms }).notes == written
}

// The line and pitch of each press that's the last thing its key does.
fn left_down(moves: [Move]) -> List<(Int, Int)> {
  var found = List<(Int, Int)>()
  for index, move in moves {
    key = move.key else continue
    if move.is_down and moves[index + 1..].all(later => later.key != key) {
      found.push((index + first_event_line, key))
    }
  }

  found
}

test "a key that's left down is listed as that, and never as a slip or as released" (
  style: Style,
  count: Count,
  seed: u64,
  slip: SlipLimits,
) {
  text = improvise(style, count, seed).text
  told = convert(text, "Random", 1, Limits { ..limits_for(style), slip }).report

  for (line, key) in left_down(draw_moves(count, seed)) {
    name = style.key.pitch_name(key)
    expect not told.contains("(line {line}): {name} was touched")
    expect not told.contains("(line {line}): {name} was released")
    expect section(told, "Gaps")
      .has("line {line}: {name} was still down when the recording stopped")
  }
}

type ChordSize = Int where 1 <= it <= 8

test "a last chord is written whole, however it's rolled and however soon the recorder stops" (
  count: ChordSize,
  tempo: UsualTempo,
  seed: u64,
) {
  var rng = random.new(seed), keys = "C3 E3 G3 C4 E4 G4 C5 E5".words().list()
  if rng.below(2) == 0 { rng.shuffle(edit keys) }
  var text = "tempo: {tempo}\nmeter: 4/4\n", time = rng.below(3) * 60_000 / tempo
  for key in keys[..count] {
    text.add("{time} down {key}\n")
    time += rng.between(0, 45)
  }

  if rng.below(2) == 0 { text.add("{time + rng.below(100)} pedal down\n") }
  converted = convert(text, "Chord", 1, Limits { reach: 12, slip: usual_slips, shift_ms: 60 })
  spans = abc_reader.read_tune(converted.abc, false).sounds.map(sound => (sound.start, sound.end))
  expect spans.size == count
  expect spans == List.filled(count, (spans[0].0, 96))
}

test "no key is struck twice at once, or by a hand that holds it" (
  style: Style,
  count: Count,
  seed: u64,
) {
  converted = convert(improvise(style, count, seed).text, "Random", 1, limits_for(style))
  sounds = abc_reader.read_tune(converted.abc, false).sounds.sorted_by(sound => sound.start)
  for index, sound in sounds {
    for earlier in sounds[..index].filter(other => other.pitch == sound.pitch) {
      expect earlier.start < sound.start
      expect earlier.end <= sound.start or earlier.is_left != sound.is_left
    }
  }
}

// A plan's words, and the lowest key that it gives to the right hand.
fn draw_plan(edit rng: random.Rng, split: Int) -> (Text, Int?) {
  match rng.below(5) {
    0 => ("right", 0)
    1 => ("left", 200)
    2 => ("split {split}", split)
    else => ("both", none)
  }
}

test "each press has the hand that's stated for it, and is written on that staff" (
  style: Style,
  count: Count,
  seed: u64,
) {
  var rng = random.new(seed), stated = Map<Int, Hand>()
  var lines: List<Text> = ["tempo: {style.tempo}", "meter: {style.meter.beats}/{style.meter.unit}"]
  (for_run, setting) = (draw_plan(edit rng, 50), draw_plan(edit rng, 70))
  has_setting = rng.below(2) == 0
  var lowest_right = if has_setting { setting.1 } else { for_run.1 }
  for move in draw_moves(count, seed) {
    key = move.key else continue
    if rng.below(8) == 0 {
      change = draw_plan(edit rng, key)
      lines.push("{move.time} hands {change.0}")
      lowest_right = change.1
    }

    mark = if move.is_down { draw_mark(edit rng) } else { none }
    lines.push("{move.time} {if move.is_down { "down" } else { "up" }} {key}{mark_text(mark)}")
    if lowest_right is some(lowest) {
      stated[lines.size] = if key < lowest { :left } else { :right }
    }

    if mark is some(hand) { stated[lines.size] = hand }
  }

  if has_setting { lines.push("hands: {setting.0}") }
  text = lines.join("\n")
  run = Style { ..style, plan: plan.parse_plan(for_run.0) }
  for press in recording.parse(text, limits_for(run).plan).presses {
    expect press.stated_hand == stated.get(press.line)
  }

  written = Written(text, run)
  sounds = abc_reader.read_tune(convert(text, "Random", 1, limits_for(run)).abc, false).sounds
  for note in written.notes {
    hand = stated.get(note.press.line) else continue
    struck = sounds.filter(
      sound => sound.pitch == note.press.pitch and written.start + sound.start == note.span.start
    )
    expect note.is_stated and struck.map(sound => sound.is_left) == [hand == :left]
  }
}

test "saying that both hands play changes nothing" (style: Style, count: Count, seed: u64) {
  silent = Style { ..style, plan: none }
  text = improvise(silent, count, seed).text
  plain = convert(text, "Random", 1, limits_for(silent))
  both = convert("{text}86400000 hands left\nhands: both", "Random", 1, limits_for(style))
  expect both.abc == plain.abc and both.report == plain.report
  expect not plain.report.contains("Hands")
}
