// Written time, which is counted in ticks, and the metronome that ties it to the recording's clock.

// The fewest ticks that divide into both thirty-second notes and triplet sixteenths.
pub const ticks_per_whole = 96

pub const ms_per_minute = 60_000

// A time on the recording's clock. It ends after a day, so that a mistyped time is refused before
// it turns into millions of measures of rests.
pub type Ms = Int where 0 <= it <= 86_400_000

// Metronome clicks per minute.
pub type Tempo = Int where 1 <= it <= 600

type Beats = Int where 1 <= it <= 32
type BeatUnit = Int where it == 2 or it == 4 or it == 8

pub data Meter { beats: Beats, unit: BeatUnit }

// The note value that one click of the metronome stands for.
pub table Click  | word: Str        | ticks: Int | fraction: Str {
  eighth         | "eighth"         | 12         | "1/8"
  quarter        | "quarter"        | 24         | "1/4"
  dotted_quarter | "dotted-quarter" | 36         | "3/8"
  half           | "half"           | 48         | "1/2"
  dotted_half    | "dotted-half"    | 72         | "3/4"
}

pub fn parse_meter(text: Str) -> Meter? {
  (beats, some(unit)) = text.cut('/') else return none
  Meter { beats: try Beats.of(try beats.to_int()), unit: try BeatUnit.of(try unit.to_int()) }
}

pub fn Meter.beat_ticks(self) -> Int { ticks_per_whole / @unit }

pub fn Meter.measure_ticks(self) -> Int { @beats * @beat_ticks() }

// Whether two ticks are both straight or both triplets, if they're in one beat. No note values
// could fill the gap from a thirty-second to a triplet sixteenth.
pub spec fn Meter.divides_alike(self, a: Int, b: Int) -> Bool {
  a.floor_div(@beat_ticks()) != b.floor_div(@beat_ticks())
    or (a % 3 == 0 and b % 3 == 0)
    or (a % 4 == 0 and b % 4 == 0)
}

// Whether the beats are grouped in threes, as in 6/8.
pub fn Meter.is_compound(self) -> Bool { @unit == 8 and @beats > 3 and @beats % 3 == 0 }

// The unit that a musician counts, and that notes are beamed by.
pub fn Meter.pulse(self) -> Click {
  match @unit {
    2 => :half
    4 => :quarter
    else => if @is_compound() { :dotted_quarter } else { :eighth }
  }
}

// More than a day has at any tempo, and far too few for floats to be out by a tick.
pub const max_ticks = 1e8

// Tick 0 falls at `downbeat` on the recording's clock.
pub data Metronome { tempo: Tempo, click: Click, downbeat: Ms }

pub fn Metronome.ticks_per_minute(self) -> Int {
  claim 12 <= result <= 43_200

  @tempo * @click.ticks
}

fn Metronome.ms_per_tick(self) -> F64 { F64(ms_per_minute) / F64(@ticks_per_minute()) }

pub fn Metronome.ticks_at(self, time: Ms) -> F64 {
  claim result.abs() <= max_ticks

  F64(time - @downbeat) / @ms_per_tick()
}

pub proof fn ticks_keep_order(metronome: Metronome, earlier: Ms, later: Ms) {
  require earlier <= later
  claim metronome.ticks_at(earlier) <= metronome.ticks_at(later)
}

// A half rounds up.
pub fn Metronome.nearest_tick(self, time: Ms) -> Int {
  rounded_quotient((time - @downbeat) * @ticks_per_minute(), ms_per_minute)
}

const triplet_eighth_ticks = 8

// The place of a triplet eighth that's within a fortieth of a quarter note of a time, if there is
// one. A beat of an eighth is too short to have such places.
pub fn Metronome.triplet_place(self, time: Ms, meter: Meter) -> Int? {
  if meter.unit == 8 { return none }
  played = (time - @downbeat) * @ticks_per_minute()  // A tick is `ms_per_minute` of these.
  place = rounded_quotient(played, triplet_eighth_ticks * ms_per_minute) * triplet_eighth_ticks
  error = (played - place * ms_per_minute).abs()
  if 40 * error <= Click.quarter.ticks * ms_per_minute { place } else { none }
}

// The number of the beat that's as near to a time as a triplet's place has to be, if there is one.
// The beats are numbered from 0 at the downbeat, and a beat of an eighth is never exact.
pub fn Metronome.exact_beat(self, time: Ms, meter: Meter) -> Int? {
  place = try @triplet_place(time, meter)
  if place % meter.beat_ticks() == 0 { place / meter.beat_ticks() } else { none }
}

// The time since the downbeat, less the tick's exact time, to the nearest millisecond.
pub spec fn Metronome.shift(self, time: Int, tick: Int) -> Int {
  rate = @tempo * @click.ticks
  error = (time - @downbeat) * rate - tick * 60_000
  (2 * error + rate).floor_div(2 * rate)
}

// How many milliseconds after a tick something happened. A half rounds up.
pub fn Metronome.lateness(self, time: Ms, tick: Int) -> Int {
  claim result == @shift(time, tick)

  time - @downbeat + rounded_quotient(-tick * ms_per_minute, @ticks_per_minute())
}

fn rounded_quotient(top: Int, bottom: Int) -> Int { (2 * top + bottom).floor_div(2 * bottom) }

test "a meter gives the lengths of its beat and its measure" {
  waltz = parse_meter("3/4") else panic("that's a meter")
  expect waltz.beat_ticks() == 24 and waltz.measure_ticks() == 72 and waltz.pulse() == :quarter
  jig = parse_meter("6/8") else panic("that's a meter")
  expect jig.beat_ticks() == 12 and jig.measure_ticks() == 72 and jig.pulse() == :dotted_quarter
  expect parse_meter(each("", "4", "0/4", "4/3", "4/0", "4/4/4")) is none
}

test "the metronome counts from its downbeat" {
  metronome = Metronome { tempo: 100, click: :quarter, downbeat: 1200 }
  expect metronome.ticks_at(1800) == 24.0 and metronome.ticks_at(0) == -48.0
}

test "half a millisecond or half a tick always rounds up" {
  metronome = Metronome { tempo: 8, click: :half, downbeat: 0 }  // A tick is 156.25 ms.
  expect metronome.lateness(372, 2) == 60 and metronome.lateness(253, 2) == -59
  quick = Metronome { tempo: 250, click: :quarter, downbeat: 100 }  // A tick is 10 ms.
  expect quick.nearest_tick(105) == 1 and quick.nearest_tick(95) == 0
}

test "a triplet's place takes in a fortieth of a quarter note, in a meter over 2 or 4" {
  metronome = Metronome { tempo: 50, click: :half, downbeat: 600 }  // A quarter note is 600 ms.
  meter = Meter { beats: 3, unit: each(2, 4) }
  expect [384, 385, 415, 416].map(time => metronome.triplet_place(time, meter))
    == [none, -8, -8, none]
  expect metronome.triplet_place(800, Meter { beats: 6, unit: 8 }) is none
}

test "a time is exactly on a beat within a fortieth of a quarter note, in a meter over 2 or 4" {
  metronome = Metronome { tempo: 100, click: :quarter, downbeat: 600 }  // A beat is 600 ms.
  meter = Meter { beats: 4, unit: 4 }
  expect [0, 800, 1184, 1185, 1215, 1216].map(time => metronome.exact_beat(time, meter))
    == [-1, none, none, 1, 1, none]
  expect metronome.exact_beat(1200, Meter { beats: 2, unit: 2 }) is none
  expect metronome.exact_beat(600, Meter { beats: 6, unit: 8 }) is none
}
