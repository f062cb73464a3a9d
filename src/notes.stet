// Turns each key press into a note or drops it. The hands and the spans come from guesswork, but
// that only labels the presses, so it can't lose one or change its pitch.
import ./hands { Hand, Reach }
import ./meter { Ms }
import ./recording { Press, Recording }
import ./rhythm { Span }

// A note's pitch is its press's.
pub data Note { press: Press, hand: Hand, span: Span }

pub type Reason = slip | repeated_too_fast

pub data Dropped { press: Press, reason: Reason }

// Each hand's notes are in order of time.
pub data Transcription { notes: List<Note> = [], dropped: List<Dropped> = [] }

// How many times a press is written or listed as dropped.
pub spec fn Transcription.mentions(self, press: Press) -> Int {
  @notes.count(note => note.press == press) + @dropped.count(dropped => dropped.press == press)
}

spec fn occurrences(presses: [Press], press: Press) -> Int {
  presses.count(other => other == press)
}

// A press that's shorter than `slip_ms` is a slip.
pub fn transcribe(recording: Recording, reach: Reach, slip_ms: Ms) -> Transcription {
  // Each press is written or dropped, just once, and no note is made up.
  claim every press: Press {
    result.mentions(press) == occurrences(recording.presses, press)
  }

  var transcription = Transcription {}, meant = List<Press>()
  for index, press in recording.presses {
    invariant every each: Press {
      transcription.mentions(each) + occurrences(meant, each)
        == occurrences(recording.presses[..index], each)
    }

    if press.up - press.down < slip_ms {
      transcription.dropped.push(Dropped { press, reason: :slip })
    } else {
      meant.push(press)
    }
  }

  assigned = hands.assign(meant, reach)
  var right = List<Press>(), left = List<Press>()
  for index, press in meant {
    invariant every each: Press {
      occurrences(right, each) + occurrences(left, each) == occurrences(meant[..index], each)
    }

    match assigned[index] {
      :right => right.push(press)
      :left => left.push(press)
    }
  }

  transcription.add(:right, right, rhythm.place(right, recording.meter, recording.metronome))
  transcription.add(:left, left, rhythm.place(left, recording.meter, recording.metronome))
  transcription
}

fn Transcription.add(edit self, hand: Hand, presses: [Press], spans: [Span?]) {
  claim every each: Press {
    @mentions(each) == (old self).mentions(each) + occurrences(presses, each)
  }

  for index, press in presses {
    invariant every each: Press {
      @mentions(each) == (old self).mentions(each) + occurrences(presses[..index], each)
    }

    if spans[index] is some(span) {
      @notes.push(Note { press, hand, span })
    } else {
      @dropped.push(Dropped { press, reason: :repeated_too_fast })
    }
  }
}
