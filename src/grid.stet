// Chooses a straight or triplet division for each beat of one hand's playing, and moves each chord
// to the nearest point of that division.
part proofs/grid

import ./chords { Chord }
import ./fences { Fences }
import ./meter { Meter, Metronome, Ms, max_ticks }

// `step` is in ticks. `cost` is how much timing error a division has to remove before it's worth
// writing. Straight divisions come first, so that they win a tie.
table Division       | step: Int | is_triplet: Bool | cost: F64 {
  halves             | 48        | false            | 0.0
  quarters           | 24        | false            | 0.3
  eighths            | 12        | false            | 1.0
  sixteenths         | 6         | false            | 3.0
  thirty_seconds     | 3         | false            | 7.0
  triplet_quarters   | 16        | true             | 2.5
  triplet_eighths    | 8         | true             | 3.0
  triplet_sixteenths | 4         | true             | 7.0
}

// A chord that's this many ticks out costs 1, and the cost grows with the square of the error.
const tolerance_ticks = 2.0

// Two chords that were played one after the other would be written as one.
const collision_cost = 8.0

// A short note has no note on the beat to lead from, or none to lead to. It's more likely to be a
// note on the beat that was played late or early.
const stranded_cost = 1.5

// A player tends to keep to the division of the beat before.
const continuation_bonus = 0.3

type BeatTicks = Int where it == 12 or it == 24 or it == 48

// `starts` has the tick of each chord. `divisions` leaves out the beats in which none was played.
pub type Grid {
  pub readonly starts: List<Int>,
  beat_ticks: BeatTicks,
  divisions: Map<Int, Division>,
}
  claim every _, division in @divisions { @beat_ticks % division.step == 0 }

pub spec fn Grid.is_for(self, meter: Meter) -> Bool { @beat_ticks == meter.beat_ticks() }

// Whether a note may start or end on a tick.
pub spec fn Grid.has_point(self, tick: Int) -> Bool { is_point(tick, @divisions, @beat_ticks) }

// The chords of one beat, and the chord on either side of them.
type Beat { start: Int, end: Int, own: [Chord], before: (read Chord, Int)?, after: read Chord? }

pub fn fit(all_chords: [Chord], fences: Fences, meter: Meter, metronome: Metronome) -> Grid {
  proved require chords.are_in_time_order(all_chords)
  claim result.is_for(meter) and every start in result.starts { result.has_point(start) }

  beat_ticks = meter.beat_ticks()
  beats = all_chords.map(chord => beat_at(chord.time(), meter, metronome))
  prove every j in 0..beats.size, i in 0..j { beats[i] <= beats[j] } by {
    beats_keep_order(metronome, all_chords[i].time(), all_chords[j].time(), beat_ticks)
  }

  var starts = List<Int>(), divisions = Map<Int, Division>()
  while starts.size < all_chords.size {
    invariant every each, division in divisions {
      beat_ticks % division.step == 0 and (starts.size >= beats.size or each < beats[starts.size])
    }

    invariant every start in starts { is_placed(start, divisions, beat_ticks) }

    first = starts.size
    number = beats[first]
    end = beats.partition_point(beat => beat <= number)
    beat = Beat {
      start: number * beat_ticks,
      end: (number + 1) * beat_ticks,
      own: all_chords[first..end],
      before: if first > 0 { (all_chords[first - 1], starts[first - 1]) } else { none },
      after: all_chords.get(end),
    }

    division = beat.best_division(divisions.get(number - 1), fences, meter, metronome)
    divisions[number] = division
    for index, chord in beat.own {
      invariant starts.size == first + index
      invariant every start in starts { is_placed(start, divisions, beat_ticks) }

      played = metronome.ticks_at(chord.time())
      start = nearest(played, division.step)
      prove beats[first + index] == number
      prove floor(played).floor_div(beat_ticks) == number
      proof stays_in_beat(floor(played), start, division.step, beat_ticks)
      starts.push(start)
    }
  }

  prove every start in starts { is_point(start, divisions, beat_ticks) } by {
    placed_on_point(start, divisions, beat_ticks)
  }

  Grid { starts, beat_ticks, divisions }
}

// The beats are numbered from 0 at the downbeat.
pub fn beat_at(time: Ms, meter: Meter, metronome: Metronome) -> Int {
  floor(metronome.ticks_at(time)).floor_div(meter.beat_ticks())
}

fn Beat.best_division(
  self,
  previous: Division?,
  fences: Fences,
  meter: Meter,
  metronome: Metronome,
) -> Division {
  claim (@end - @start) % result.step == 0

  fitting = Division.all.filter(division => {
    (@end - @start) % division.step == 0
      and not @spoils_triplet(division, meter, metronome)
      and not @crosses_fence(division, fences, metronome)
  })

  fitting.min_by(division => {
    @cost(division, metronome) - if division == previous { continuation_bonus } else { 0.0 }
  }) else panic("thirty-seconds will do, or triplet eighths if those spoil a triplet")
}

fn Beat.crosses_fence(self, division: Division, fences: Fences, metronome: Metronome) -> Bool {
  @own.any(
    chord => not fences.allow(chord, nearest(metronome.ticks_at(chord.time()), division.step))
  )
}

// Whether the chords that a division leaves in this beat were all played on the places of triplet
// eighths, and yet it moves one. The others were early for the next beat.
fn Beat.spoils_triplet(self, division: Division, meter: Meter, metronome: Metronome) -> Bool {
  var moves_one = false
  for chord in @own {
    tick = nearest(metronome.ticks_at(chord.time()), division.step)
    if metronome.triplet_place(chord.time(), meter) is some(place) {
      if tick != place { moves_one = true }
    } else if tick != @end {
      return false
    }
  }

  moves_one
}

fn Beat.cost(self, division: Division, metronome: Metronome) -> F64 {
  var cost = division.cost, placed = List<(read Chord, Int)>()
  if @before is some(before) { placed.push(before) }
  for chord in @own {
    played = metronome.ticks_at(chord.time())
    tick = nearest(played, division.step)
    cost += ((played - F64(tick)) / tolerance_ticks).powi(2)
    placed.push((chord, tick))
  }

  // The next beat has no division yet, so this one stands in for it.
  if @after is some(after) {
    placed.push((after, nearest(metronome.ticks_at(after.time()), division.step)))
  }

  for index in 1..placed.size {
    (earlier, earlier_tick) = placed[index - 1]
    (later, later_tick) = placed[index]
    if earlier_tick == later_tick and not may_be_one_chord(earlier, later) {
      cost += collision_cost
    }
  }

  ticks = placed.map(((_, tick)) => tick)
  if ticks.any(tick => @start < tick < @end and tick % Division.eighths.step != 0) {
    if not ticks.has(@start) { cost += stranded_cost }
    if not ticks.has(@end) { cost += stranded_cost }
  }

  cost
}

// Whether two chords may be the halves of one, since the first is held on through the second.
fn may_be_one_chord(earlier: Chord, later: Chord) -> Bool { earlier.is_held_through(later.time()) }

// The ticks between the points at which a note may end, in the beat that holds a tick. A straight
// beat can always be halved, so that a detached note is followed by a rest.
pub fn Grid.release_step(self, tick: Int) -> Int {
  claim result == step_at(tick, @divisions, @beat_ticks)

  half_beat = @beat_ticks / 2
  division = @divisions.get(tick.floor_div(@beat_ticks)) else return half_beat
  if division.is_triplet { division.step } else { min(division.step, half_beat) }
}

// Whether a point is the multiple of a step just below a tick, or the one just above.
pub spec fn is_next_to(tick: Int, point: Int, step: Int) -> Bool {
  step > 0 and point % step == 0 and tick - step < point <= tick + step
}

pub fn floor(ticks: F64) -> Int {
  ticks.floor().to_int() else panic("a day's ticks fit an Int")
}

fn nearest(ticks: F64, step: Int) -> Int {
  proved require ticks.abs() <= max_ticks and 3 <= step <= 48
  claim is_next_to(floor(ticks), result, step)

  // Presses that are a thirty-second apart have to get different thirty-seconds. So a time that's
  // halfway between two rounds up, even if its float falls just short.
  margin = if step == Division.thirty_seconds.step { 1e-6 } else { 0.0 }
  floor((ticks + margin) / F64(step) + 0.5) * step
}
