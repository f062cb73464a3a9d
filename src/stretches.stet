// Finds the chords that are too wide for the teacher's reach.
import ./hands { Hand, Reach }
import ./notes { Note }
import ./pitch { Pitch }

// On this tick a hand strikes a key, and then has these two as its outermost keys down.
pub data Stretch { hand: Hand, tick: Int, low: Pitch, high: Pitch }

// Returns one hand's stretches in order of time, with at most one to a tick. Keys that are still
// held count as part of the chord, whichever voice they're in.
pub fn find(all_notes: [Note], hand: Hand, reach: Reach) -> List<Stretch> {
  var stretches = List<Stretch>(), held = List<Note>()
  for note in all_notes.filter(each => each.hand == hand).sorted_by(each => each.span.start) {
    tick = note.span.start
    held.retain(earlier => earlier.span.end > tick)
    held.push(note)
    pitches = held.map(each => each.press.pitch)
    low = pitches.min() else panic("a key was just struck")
    high = pitches.max() else panic("a key was just struck")
    if high - low <= reach { continue }

    if stretches.last()?.tick == tick { _ = stretches.pop() }
    stretches.push(Stretch { hand, tick, low, high })
  }

  stretches
}
