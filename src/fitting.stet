// Fits both hands' presses to the beat. Each hand has a rhythm of its own, so this sees to what
// they share: a chord that's rolled through both, and a key that they strike in turn.
import ./chords
import ./fences { Fences, no_fences, would_lose_note }
import ./hands { Hand }
import ./merging
import ./notes { Note }
import ./recording { Press, Recording, are_in_time_order }
import ./rhythm
import ./rolls

// A press as it was played, which the report needs, and as the rhythm is to read it.
type Strike { press: Press, unrolled: Press }

spec fn strikes_of(strikes: [Strike], press: Press) -> Int {
  strikes.count(strike => strike.press == press)
}

// Returns a note for each press. `held` has each press with the release that the rhythm is to go
// by, and `assigned` has its hand.
pub fn fit_hands(
  presses: [Press],
  held: [Press],
  assigned: [Hand],
  recording: Recording,
) -> List<Note> {
  proved require are_in_time_order(held)
  claim notes.are_writable(result, recording.meter)
  claim every press: Press {
    result.count(note => note.press == press) == notes.occurrences(presses, press)
  }

  claim every note in result { presses.has(note.press) and merging.is_unmerged(note) }

  // A roll may pass through both hands, so it's undone before each is given its own rhythm.
  unrolled = rolls.unroll(held, assigned, recording.meter, recording.metronome)
  var right = List<Strike>(), left = List<Strike>()
  for index, press in presses {
    invariant every each: Press {
      strikes_of(right, each) + strikes_of(left, each) == notes.occurrences(presses[..index], each)
    }

    invariant every each in right, i in index..unrolled.size {
      each.unrolled.down <= unrolled[i].down
    }

    invariant every each in left, i in index..unrolled.size {
      each.unrolled.down <= unrolled[i].down
    }

    strike = Strike { press, unrolled: unrolled[index] }
    match assigned[index] {
      :right => right.push(strike)
      :left => left.push(strike)
    }
  }

  free = fit_hand(:right, right, no_fences, recording) + fit_hand(:left, left, no_fences, recording)
  if not would_lose_note(free, recording.metronome) { return free }

  // Each hand's rhythm can't see the other's presses, so fences have to keep them apart.
  (rights, lefts) = (right.map(strike => strike.unrolled), left.map(strike => strike.unrolled))
  fences = Fences(chords.gather(rights) + chords.gather(lefts), recording.metronome)
  fit_hand(:right, right, fences, recording) + fit_hand(:left, left, fences, recording)
}

fn fit_hand(hand: Hand, strikes: [Strike], fences: Fences, recording: Recording) -> List<Note> {
  proved require are_in_time_order(strikes.map(strike => strike.unrolled))
  claim notes.are_writable(result, recording.meter)
  claim every press: Press {
    result.count(note => note.press == press) == strikes_of(strikes, press)
  }

  claim every note in result {
    note.hand == hand
      and merging.is_unmerged(note)
      and any strike in strikes { strike.press == note.press }
  }

  unrolled = strikes.map(strike => strike.unrolled)
  spans = rhythm.place(unrolled, fences, recording.meter, recording.metronome)
  var drafts = List<Note>()
  for index, strike in strikes {
    drafts.push(Note {
      press: strike.press,
      release: strike.press.release(),
      hand,
      is_stated: strike.press.stated_hand is not none,
      span: spans[index],
    })
  }

  drafts
}
