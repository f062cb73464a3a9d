// Gathers the key presses that were meant to sound together.
import ./grid
import ./hands { Hand }
import ./meter { Meter, Metronome, Ms }
import ./recording { Press }

// The longest wait between one key of a chord and the next.
const max_gap_ms = 45

// In legato playing, a key may stay down this long after the next one is struck.
const legato_overlap_ms = 120

// The presses are in the order in which they went down.
pub data Chord { presses: [Press] } where not presses.is_empty()

pub spec fn Chord.mean(self) -> Int { @presses.sum(press => press.down) / @presses.size }

pub spec fn are_in_time_order(all_chords: [Chord]) -> Bool {
  every j in 0..all_chords.size, i in 0..j { all_chords[i].mean() <= all_chords[j].mean() }
}

// Whether each chord's keys are in order of time, and come after those of the chords before it.
spec fn follow_on(all_chords: [Chord]) -> Bool {
  (every chord in all_chords { recording.are_in_time_order(chord.presses) })
    and every j in 0..all_chords.size, i in 0..j {
      all_chords[i].last_down() <= all_chords[j].first_down()
    }
}

fn Chord.first_down(self) -> Ms { @presses[0].down }

fn Chord.last_down(self) -> Ms { @presses[@presses.size - 1].down }

// Splits the presses, which are in order of time, into consecutive chords. A lone note is a chord
// of one. A chord may be rolled, but all of its keys have to be down together, which tells it from
// a fast run.
pub fn gather(presses: [Press]) -> List<Chord> {
  claim if recording.are_in_time_order(presses) { are_in_time_order(result) and follow_on(result) }

  var chords = List<Chord>(), first = 0
  for end in 1..=presses.size {
    invariant if recording.are_in_time_order(presses) {
      are_in_time_order(chords)
        and every chord in chords, i in first..presses.size { chord.mean() <= presses[i].down }
    }

    invariant if recording.are_in_time_order(presses) {
      follow_on(chords)
        and every chord in chords, i in first..presses.size { chord.last_down() <= presses[i].down }
    }

    if presses.get(end) is some(next) and joins(presses[first..end], next) { continue }
    chords.push(Chord { presses: presses[first..end] })
    prove if recording.are_in_time_order(presses) {
      presses[first].down <= chords[chords.size - 1].mean() <= presses[end - 1].down
    }

    first = end
  }

  chords
}

fn joins(chord: [Press], next: Press) -> Bool {
  next.down - chord[chord.size - 1].down <= max_gap_ms
    and chord.all(press => press.is_still_down or press.up > next.down)
}

// When the chord was struck, on average.
pub fn Chord.time(self) -> Ms {
  claim result == @mean()

  @presses.sum(press => press.down) / @presses.size
}

// Returns the presses with each rolled chord's keys going down together, at the chord's time. A
// roll may pass through both hands, and `assigned` has the hand of each press.
pub fn unroll(
  presses: [Press],
  assigned: [Hand],
  meter: Meter,
  metronome: Metronome,
) -> List<Press> {
  proved require recording.are_in_time_order(presses)
  claim recording.are_in_time_order(result)

  all_chords = gather(presses)
  if not all_chords.any(chord => chord.is_rolled()) { return copy presses }

  cutting = find_cutting(all_chords, presses, assigned)
  exact = find_exact_triplets(presses, assigned, meter, metronome)
  var unrolled = List<Press>()
  for index, chord in all_chords {
    invariant every press in unrolled, i in index..all_chords.size {
      press.down <= all_chords[i].first_down()
    }

    unrolled += if chord.is_rolled() and not cutting.has(index) {
      time = chord.roll_time(assigned[unrolled.size..], exact, meter, metronome)
      chord.presses.map(press => Press { ..press, down: time })
    } else {
      copy chord.presses
    }
  }

  unrolled
}

// The indexes of the chords that have just part of one hand's own chord, as when the other hand
// lets go of a key in the middle of it. Moving that part alone would split the hand's chord.
fn find_cutting(all_chords: [Chord], presses: [Press], assigned: [Hand]) -> Set<Int> {
  var index_by_line = Map<Int, Int>(), cutting = Set<Int>()
  for index, chord in all_chords {
    for press in chord.presses { index_by_line[press.line] = index }
  }

  for hand in Hand.all {
    share = played_by(hand, presses, assigned)
    for own in gather(share) {
      indexes =
        own.presses.map(press => index_by_line.get(press.line) else panic("it's in a chord"))
      if indexes.first() != indexes.last() { cutting.extend(indexes) }
    }
  }

  cutting
}

// By line, the place of each press whose hand plays only on triplets' places in that beat.
fn find_exact_triplets(
  presses: [Press],
  assigned: [Hand],
  meter: Meter,
  metronome: Metronome,
) -> Map<Int, Int> {
  var places = Map<Int, Int>()
  for hand in Hand.all {
    share = played_by(hand, presses, assigned)
    rough = share.filter(press => metronome.triplet_place(press.down, meter) is none)
    rough_beats = Set.of(rough.map(press => grid.beat_at(press.down, meter, metronome)))
    for press in share {
      place = metronome.triplet_place(press.down, meter) else continue
      if not rough_beats.has(place.floor_div(meter.beat_ticks())) { places[press.line] = place }
    }
  }

  places
}

// A roll goes by its average time, unless that would take one hand off a beat that it's exactly on.
fn Chord.roll_time(
  self,
  assigned: [Hand],
  exact: Map<Int, Int>,
  meter: Meter,
  metronome: Metronome,
) -> Ms {
  proved require recording.are_in_time_order(@presses)
  claim @first_down() <= result <= @last_down()

  // Nothing between two beats draws a roll away from its average time.
  claim result == @mean()
    or (metronome.triplet_place(result, meter) is some(place) and place % meter.beat_ticks() == 0)

  for hand in Hand.all {
    share = played_by(hand, @presses, assigned)
    first = share.first() else continue
    place = metronome.triplet_place(first.down, meter) else continue
    if place % meter.beat_ticks() == 0
        and share.all(press => exact.get(press.line) == place)
        and metronome.triplet_place(@time(), meter) != place {
      return first.down
    }
  }

  @time()
}

fn played_by(hand: Hand, presses: [Press], assigned: [Hand]) -> List<Press> {
  claim every press in result { presses.has(press) }

  var share = List<Press>()
  for index, press in presses {
    if assigned[index] == hand { share.push(press) }
  }

  share
}

// Whether the keys go down one after another, and are then all held. Quick notes in two hands can
// be as close as that, but they aren't held.
fn Chord.is_rolled(self) -> Bool {
  last = @last_down()
  last - @first_down() > max_gap_ms and @is_held_through(last)
}

// A key that's still down counts as held, however soon the recording stops.
pub fn Chord.is_held_through(self, time: Ms) -> Bool {
  @presses.all(press => press.is_still_down or is_held_past(press, time))
}

// Whether a key is deliberately kept down past a time, and isn't just slow to come up.
pub fn is_held_past(press: Press, time: Ms) -> Bool { press.up > time + legato_overlap_ms }
