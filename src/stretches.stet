// Finds the chords that are too wide for the teacher's reach.
import ./hands { Hand, Reach }
import ./notes { Note }
import ./pitch { Pitch }

// On this tick a hand strikes a key, and then has these two as its outermost keys down.
pub data Stretch { hand: Hand, tick: Int, low: Pitch, high: Pitch }

// Whether a hand strikes one key while it has down another that's out of reach.
spec fn is_overreach(struck: Note, other: Note, reach: Int) -> Bool {
  struck.hand == other.hand
    and other.span.start <= struck.span.start < other.span.end
    and (struck.press.pitch - other.press.pitch).abs() > reach
}

spec fn has_tick(stretches: [Stretch], tick: Int) -> Bool {
  stretches.any(wide => wide.tick == tick)
}

// Whether every overreach of one hand is among its stretches.
pub spec fn flags_all(stretches: [Stretch], all_notes: [Note], hand: Hand, reach: Int) -> Bool {
  every struck in all_notes, other in all_notes {
    if struck.hand == hand and is_overreach(struck, other, reach) {
      has_tick(stretches, struck.span.start)
    }
  }
}

// Returns one hand's stretches in order of time, with at most one to a tick. Keys that are still
// held count as part of the chord, whichever voice they're in.
pub fn find(all_notes: [Note], hand: Hand, reach: Reach) -> List<Stretch> {
  claim flags_all(result, all_notes, hand, reach)
  claim every wide in result { wide.hand == hand and wide.high - wide.low > reach }

  own = all_notes.filter(each => each.hand == hand).sorted_by(each => each.span.start)
  var stretches = List<Stretch>(), held = List<Note>()
  for index, note in own {
    invariant every i in 0..index {
      if own[i].span.end > own[index - 1].span.start { held.has(own[i]) }
    }

    invariant every i in 0..index, j in 0..index {
      if is_overreach(own[i], own[j], reach) { has_tick(stretches, own[i].span.start) }
    }

    tick = note.span.start
    held.retain(earlier => earlier.span.end > tick)
    held.push(note)
    pitches = held.map(each => each.press.pitch)
    low = pitches.min() else panic("a key was just struck")
    high = pitches.max() else panic("a key was just struck")
    prove every i in 0..=index {
      own[i].span.start <= tick and if own[i].span.end > tick { held.has(own[i]) }
    }

    prove every each in held { low <= each.press.pitch <= high }

    if high - low <= reach { continue }

    if stretches.last()?.tick == tick { _ = stretches.pop() }
    stretches.push(Stretch { hand, tick, low, high })
  }

  stretches
}
