// Undoes a chord that's rolled, so that both hands write their keys of it on one moment.
import ./chords { Chord }
import ./grid
import ./hands { Hand }
import ./meter { Meter, Metronome, Ms }
import ./recording { Press }

// Returns the presses with each rolled chord's keys going down together, at the chord's time. A
// roll may pass through both hands, and `assigned` has the hand of each press.
pub fn unroll(
  presses: [Press],
  assigned: [Hand],
  meter: Meter,
  metronome: Metronome,
) -> List<Press> {
  proved require recording.are_in_time_order(presses)
  claim recording.are_in_time_order(result)

  all_chords = chords.gather(presses)
  if not all_chords.any(chord => is_rolled(chord)) { return copy presses }

  cutting = find_cutting(all_chords, presses, assigned)
  exact = find_exact_triplets(presses, assigned, meter, metronome)
  var unrolled = List<Press>()
  for index, chord in all_chords {
    invariant every press in unrolled, i in index..all_chords.size {
      press.down <= all_chords[i].first_down()
    }

    unrolled += if is_rolled(chord) and not cutting.has(index) {
      time = roll_time(chord, assigned[unrolled.size..], exact, meter, metronome)
      chord.presses.map(press => Press { ..press, down: time })
    } else {
      copy chord.presses
    }
  }

  unrolled
}

// The indexes of the chords that have just part of one hand's own chord, as when the other hand
// lets go of a key in the middle of it. Moving that part alone would split the hand's chord.
fn find_cutting(all_chords: [Chord], presses: [Press], assigned: [Hand]) -> Set<Int> {
  var index_by_line = Map<Int, Int>(), cutting = Set<Int>()
  for index, chord in all_chords {
    for press in chord.presses { index_by_line[press.line] = index }
  }

  for hand in Hand.all {
    share = played_by(hand, presses, assigned)
    for own in chords.gather(share) {
      indexes =
        own.presses.map(press => index_by_line.get(press.line) else panic("it's in a chord"))
      if indexes.first() != indexes.last() { cutting.extend(indexes) }
    }
  }

  cutting
}

// By line, the place of each press whose hand plays only on triplets' places in that beat.
fn find_exact_triplets(
  presses: [Press],
  assigned: [Hand],
  meter: Meter,
  metronome: Metronome,
) -> Map<Int, Int> {
  var places = Map<Int, Int>()
  for hand in Hand.all {
    share = played_by(hand, presses, assigned)
    rough = share.filter(press => metronome.triplet_place(press.down, meter) is none)
    rough_beats = Set.of(rough.map(press => grid.beat_at(press.down, meter, metronome)))
    for press in share {
      place = metronome.triplet_place(press.down, meter) else continue
      if not rough_beats.has(place.floor_div(meter.beat_ticks())) { places[press.line] = place }
    }
  }

  places
}

// A roll goes by its average time, unless that would take one hand off a beat that it's exactly on.
fn roll_time(
  chord: Chord,
  assigned: [Hand],
  exact: Map<Int, Int>,
  meter: Meter,
  metronome: Metronome,
) -> Ms {
  proved require recording.are_in_time_order(chord.presses)
  claim chord.first_down() <= result <= chord.last_down()

  // Nothing between two beats draws a roll away from its average time.
  claim result == chord.mean()
    or (metronome.triplet_place(result, meter) is some(place) and place % meter.beat_ticks() == 0)

  for hand in Hand.all {
    share = played_by(hand, chord.presses, assigned)
    first = share.first() else continue
    place = metronome.triplet_place(first.down, meter) else continue
    if place % meter.beat_ticks() == 0
        and share.all(press => exact.get(press.line) == place)
        and metronome.triplet_place(chord.time(), meter) != place {
      return first.down
    }
  }

  chord.time()
}

fn played_by(hand: Hand, presses: [Press], assigned: [Hand]) -> List<Press> {
  claim every press in result { presses.has(press) }

  var share = List<Press>()
  for index, press in presses {
    if assigned[index] == hand { share.push(press) }
  }

  share
}

// Whether the keys go down one after another, and are then all held. Quick notes in two hands can
// be as close as that, but they aren't held.
fn is_rolled(chord: Chord) -> Bool {
  last = chord.last_down()
  last - chord.first_down() > chords.max_gap_ms and chord.is_held_through(last)
}
