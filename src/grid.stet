// Chooses a straight or triplet division for each beat of one hand's playing, and moves each chord
// to the nearest point of that division.
import ./chords { Chord }
import ./meter { Meter, Metronome }

// `step` is in ticks. `cost` is how much timing error a division has to remove before it's worth
// writing. Straight divisions come first, so that they win a tie.
table Division       | step: Int | is_triplet: Bool | cost: F64 {
  halves             | 48        | false            | 0.0
  quarters           | 24        | false            | 0.3
  eighths            | 12        | false            | 1.0
  sixteenths         | 6         | false            | 3.0
  thirty_seconds     | 3         | false            | 7.0
  triplet_quarters   | 16        | true             | 2.5
  triplet_eighths    | 8         | true             | 3.0
  triplet_sixteenths | 4         | true             | 7.0
}

// A chord that's this many ticks out costs 1, and the cost grows with the square of the error.
const tolerance_ticks = 2.0

// Two chords that were played one after the other would be written as one.
const collision_cost = 8.0

// A short note has no note on the beat to lead from, or none to lead to. It's more likely to be a
// note on the beat that was played late or early.
const stranded_cost = 1.5

// A player tends to keep to the division of the beat before.
const continuation_bonus = 0.3

// `starts` has the tick of each chord. `divisions` leaves out the beats in which none was played.
pub type Grid { pub readonly starts: List<Int>, beat_ticks: Int, divisions: Map<Int, Division> }

// The chords of one beat, and the chord on either side of them.
type Beat { start: Int, end: Int, own: [Chord], before: (read Chord, Int)?, after: read Chord? }

pub fn fit(all_chords: [Chord], meter: Meter, metronome: Metronome) -> Grid {
  beat_ticks = meter.beat_ticks()
  beats = all_chords.map(chord => floor(metronome.ticks_at(chord.time())).floor_div(beat_ticks))
  var starts = List<Int>(), divisions = Map<Int, Division>()
  while starts.size < all_chords.size {
    first = starts.size
    number = beats[first]
    end = beats.partition_point(beat => beat <= number)
    beat = Beat {
      start: number * beat_ticks,
      end: (number + 1) * beat_ticks,
      own: all_chords[first..end],
      before: if first > 0 { (all_chords[first - 1], starts[first - 1]) } else { none },
      after: all_chords.get(end),
    }

    division = beat.best_division(divisions.get(number - 1), metronome)
    divisions[number] = division
    for chord in beat.own {
      starts.push(nearest(metronome.ticks_at(chord.time()), division.step))
    }
  }

  Grid { starts, beat_ticks, divisions }
}

fn Beat.best_division(self, previous: Division?, metronome: Metronome) -> Division {
  fitting = Division.all.filter(division => (@end - @start) % division.step == 0)
  fitting.min_by(division => {
    @cost(division, metronome) - if division == previous { continuation_bonus } else { 0.0 }
  }) else panic("eighths divide every beat")
}

fn Beat.cost(self, division: Division, metronome: Metronome) -> F64 {
  var cost = division.cost, placed = List<(read Chord, Int)>()
  if @before is some(before) { placed.push(before) }
  for chord in @own {
    played = metronome.ticks_at(chord.time())
    tick = nearest(played, division.step)
    cost += ((played - F64(tick)) / tolerance_ticks).powi(2)
    placed.push((chord, tick))
  }

  // The next beat has no division yet, so this one stands in for it.
  if @after is some(after) {
    placed.push((after, nearest(metronome.ticks_at(after.time()), division.step)))
  }

  for index in 1..placed.size {
    (earlier, earlier_tick) = placed[index - 1]
    (later, later_tick) = placed[index]
    if earlier_tick == later_tick and not is_rolled(earlier, later) { cost += collision_cost }
  }

  ticks = placed.map(((_, tick)) => tick)
  if ticks.any(tick => @start < tick < @end and tick % Division.eighths.step != 0) {
    if not ticks.has(@start) { cost += stranded_cost }
    if not ticks.has(@end) { cost += stranded_cost }
  }

  cost
}

// Whether two chords may be the halves of one, since the first is held on through the second.
fn is_rolled(earlier: Chord, later: Chord) -> Bool {
  earlier.presses.all(press => chords.is_held_past(press, later.time()))
}

// The ticks between the points at which a note may end, in the beat that holds a tick. A straight
// beat can always be halved, so that a detached note is followed by a rest.
pub fn Grid.release_step(self, tick: Int) -> Int {
  half_beat = @beat_ticks / 2
  division = @divisions.get(tick.floor_div(@beat_ticks)) else return half_beat
  if division.is_triplet { division.step } else { min(division.step, half_beat) }
}

pub fn floor(ticks: F64) -> Int {
  ticks.floor().to_int() else panic("a day's ticks fit an Int")
}

fn nearest(ticks: F64, step: Int) -> Int { floor(ticks / F64(step) + 0.5) * step }
