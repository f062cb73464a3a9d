// Undoes a rolled chord, so that both hands write their keys of it on one moment. A roll goes by
// its average time, unless that would take one hand off a beat that it's exactly on.
import ./chords { Chord }
import ./grid
import ./hands { Hand }
import ./meter { Meter, Metronome, Ms }
import ./recording { Press }

// All that one hand plays. `lines` has the line of each press. `rough_beats` has the number of each
// beat in which the hand strikes a key off the triplets' places.
type Part { presses: List<Press>, lines: Set<Int>, rough_beats: Set<Int> }

fn Part.new(take presses: List<Press>, meter: Meter, metronome: Metronome) -> Part {
  rough = presses.filter(press => metronome.triplet_place(press.down, meter) is none)
  Part {
    lines: Set.of(presses.map(press => press.line)),
    rough_beats: Set.of(rough.map(press => grid.beat_at(press.down, meter, metronome))),
    presses,
  }
}

// Returns the presses with each rolled chord's keys going down together, at the roll's time. A roll
// may pass through both hands, and `assigned` has the hand of each press.
pub fn unroll(
  presses: [Press],
  assigned: [Hand],
  meter: Meter,
  metronome: Metronome,
) -> List<Press> {
  proved require recording.are_in_time_order(presses)
  claim recording.are_in_time_order(result)

  all_chords = chords.gather(presses)
  if not all_chords.any(is_rolled) { return copy presses }

  parts = Hand.all.map(hand => Part(played_by(hand, presses, assigned), meter, metronome))
  cutting = find_cutting(all_chords, parts)
  var unrolled = List<Press>()
  for index, chord in all_chords {
    invariant every press in unrolled, i in index..all_chords.size {
      press.down <= all_chords[i].first_down()
    }

    unrolled += if is_rolled(chord) and not cutting.has(index) {
      time = roll_time(chord, parts, meter, metronome)
      chord.presses.map(press => Press { ..press, down: time })
    } else {
      copy chord.presses
    }
  }

  unrolled
}

// Whether the keys go down one after another, and are then all held. Quick notes in two hands can
// be as close as that, but they aren't held.
fn is_rolled(chord: Chord) -> Bool {
  last = chord.last_down()
  last - chord.first_down() > chords.max_gap_ms and chord.is_held_through(last)
}

fn played_by(hand: Hand, presses: [Press], assigned: [Hand]) -> List<Press> {
  claim every press in result { presses.has(press) }

  var share = List<Press>()
  for index, press in presses {
    if assigned[index] == hand { share.push(press) }
  }

  share
}

// The indexes of the chords that have just some of one hand's own chord, as when the other hand
// lets go of a key in the middle of it. Moving those keys alone would split the hand's chord.
fn find_cutting(all_chords: [Chord], parts: [Part]) -> Set<Int> {
  var index_by_line = Map<Int, Int>(), cutting = Set<Int>()
  for index, chord in all_chords {
    for press in chord.presses { index_by_line[press.line] = index }
  }

  for hand in parts {
    for own in chords.gather(hand.presses) {
      indexes =
        own.presses.map(press => index_by_line.get(press.line) else panic("it's in a chord"))
      if indexes.first() != indexes.last() { cutting.extend(indexes) }
    }
  }

  cutting
}

fn roll_time(roll: Chord, parts: [Part], meter: Meter, metronome: Metronome) -> Ms {
  proved require recording.are_in_time_order(roll.presses)
  claim roll.first_down() <= result <= roll.last_down()

  // Nothing between two beats draws a roll away from its average time.
  claim result == roll.mean()
    or (metronome.triplet_place(result, meter) is some(place) and place % meter.beat_ticks() == 0)

  average = roll.time()
  for hand in parts {
    own = roll.presses.filter(press => hand.lines.has(press.line))
    beat = hand.beat_of(own, meter, metronome) else continue

    // An average that's on the same beat keeps the hand there, so there's no cause to move it.
    if metronome.exact_beat(average, meter) != beat { return own[0].down }
  }

  average
}

// The number of the beat that these keys of the hand are all exactly on, if there is one. A rough
// beat doesn't count.
fn Part.beat_of(self, keys: [Press], meter: Meter, metronome: Metronome) -> Int? {
  beat = try metronome.exact_beat((try keys.first()).down, meter)
  are_all_on_it = keys.all(press => metronome.exact_beat(press.down, meter) == beat)
  if are_all_on_it and not @rough_beats.has(beat) { beat } else { none }
}
