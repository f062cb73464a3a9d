// Gathers the key presses that were meant to sound together.
import ./meter { Ms }
import ./recording { Press }

// The longest wait between one key of a chord and the next.
pub const max_gap_ms = 45

// A key that stays down this long after a moment may just be slow to come up. Any longer, and it's
// being held. This doesn't say where a note ends, which goes by `max_overlap_ms` in endings.stet.
const max_linger_ms = 120

// The presses are in the order in which they went down.
pub data Chord { presses: [Press] } where not presses.is_empty()

pub spec fn Chord.mean(self) -> Int { @presses.sum(press => press.down) / @presses.size }

pub spec fn are_in_time_order(all_chords: [Chord]) -> Bool {
  every j in 0..all_chords.size, i in 0..j { all_chords[i].mean() <= all_chords[j].mean() }
}

// Whether each chord's keys are in order of time, and come after those of the chords before it.
pub spec fn follow_on(all_chords: [Chord]) -> Bool {
  (every chord in all_chords { recording.are_in_time_order(chord.presses) })
    and every j in 0..all_chords.size, i in 0..j {
      all_chords[i].last_down() <= all_chords[j].first_down()
    }
}

pub fn Chord.first_down(self) -> Ms { @presses[0].down }

pub fn Chord.last_down(self) -> Ms { @presses[@presses.size - 1].down }

// Splits the presses, which are in order of time, into consecutive chords. A lone note is a chord
// of one. A chord may be rolled, but all of its keys have to be down together, which tells it from
// a fast run.
pub fn gather(presses: [Press]) -> List<Chord> {
  claim if recording.are_in_time_order(presses) { are_in_time_order(result) and follow_on(result) }

  var chords = List<Chord>(), first = 0
  for end in 1..=presses.size {
    invariant if recording.are_in_time_order(presses) {
      are_in_time_order(chords)
        and every chord in chords, i in first..presses.size { chord.mean() <= presses[i].down }
    }

    invariant if recording.are_in_time_order(presses) {
      follow_on(chords)
        and every chord in chords, i in first..presses.size { chord.last_down() <= presses[i].down }
    }

    if presses.get(end) is some(next) and joins(presses[first..end], next) { continue }
    chords.push(Chord { presses: presses[first..end] })
    prove if recording.are_in_time_order(presses) {
      presses[first].down <= chords[chords.size - 1].mean() <= presses[end - 1].down
    }

    first = end
  }

  chords
}

fn joins(chord: [Press], next: Press) -> Bool {
  next.down - chord[chord.size - 1].down <= max_gap_ms
    and chord.all(press => press.is_still_down or press.up > next.down)
}

// When the chord was struck, on average.
pub fn Chord.time(self) -> Ms {
  claim result == @mean()

  @presses.sum(press => press.down) / @presses.size
}

// A key that's still down counts as held, however soon the recording stops.
pub fn Chord.is_held_through(self, time: Ms) -> Bool {
  @presses.all(press => press.is_still_down or is_held_past(press, time))
}

// Whether a key is deliberately kept down past a time, and isn't just slow to come up.
pub fn is_held_past(press: Press, time: Ms) -> Bool { press.up > time + max_linger_ms }
