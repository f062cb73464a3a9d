// Turns each key press into a note or drops it. The hands and the spans come from guesswork, but
// that only labels the presses, so it can't lose one or change its pitch.
import ./hands { Hand, Reach }
import ./meter { Ms }
import ./pitch { Pitch }
import ./recording { Press, Recording }
import ./rhythm { Span }

// A note's pitch is its press's.
pub data Note { press: Press, hand: Hand, span: Span }

pub type Reason = slip | repeated_too_fast

pub data Dropped { press: Press, reason: Reason }

pub data Transcription { notes: List<Note> = [], dropped: List<Dropped> = [] }

// How many times a press is written or listed as dropped.
pub spec fn Transcription.mentions(self, press: Press) -> Int {
  @notes.count(note => note.press == press) + @dropped.count(dropped => dropped.press == press)
}

spec fn occurrences(presses: [Press], press: Press) -> Int {
  presses.count(other => other == press)
}

// A press that's shorter than `slip_ms` is a slip.
pub fn transcribe(recording: Recording, reach: Reach, slip_ms: Ms) -> Transcription {
  // Each press is written or dropped, just once, and no note is made up.
  claim every press: Press {
    result.mentions(press) == occurrences(recording.presses, press)
  }

  var transcription = merge_repeats(draft(recording, reach, slip_ms))
  slips = recording.presses.filter(press => is_slip(press, slip_ms))
  transcription.dropped += slips.map(press => Dropped { press, reason: :slip })
  transcription
}

fn is_slip(press: Press, slip_ms: Ms) -> Bool { press.up - press.down < slip_ms }

// Gives a hand and a span to each press that isn't a slip.
fn draft(recording: Recording, reach: Reach, slip_ms: Ms) -> List<Note> {
  claim every press: Press {
    result.count(note => note.press == press)
      == if is_slip(press, slip_ms) { 0 } else { occurrences(recording.presses, press) }
  }

  meant = recording.presses.filter(press => not is_slip(press, slip_ms))
  assigned = hands.assign(meant, reach)
  var right = List<Press>(), left = List<Press>()
  for index, press in meant {
    invariant every each: Press {
      occurrences(right, each) + occurrences(left, each) == occurrences(meant[..index], each)
    }

    match assigned[index] {
      :right => right.push(press)
      :left => left.push(press)
    }
  }

  draft_hand(:right, right, recording) + draft_hand(:left, left, recording)
}

fn draft_hand(hand: Hand, presses: [Press], recording: Recording) -> List<Note> {
  claim every press: Press {
    result.count(note => note.press == press) == occurrences(presses, press)
  }

  spans = rhythm.place(presses, recording.meter, recording.metronome)
  var drafts = List<Note>()
  for index, press in presses { drafts.push(Note { press, hand, span: spans[index] }) }
  drafts
}

// Writes one note wherever a key is struck more than once on a tick, whichever hands struck it. It
// stands for the first press, and has the hand and the span of the longest.
fn merge_repeats(drafts: [Note]) -> Transcription {
  claim every press: Press {
    result.mentions(press) == drafts.count(note => note.press == press)
  }

  var written = List<Note>(), dropped = List<Dropped>()
  var places = Map<(Pitch, Int), Int>()  // Where in `written` each key and start is.
  for index, note in drafts {
    invariant every press: Press {
      written.count(each => each.press == press) + dropped.count(each => each.press == press)
        == drafts[..index].count(each => each.press == press)
    }

    strike = (note.press.pitch, note.span.start)
    if places.get(strike) is some(place) {
      rival = written[place]
      (first, second) = if note.press.line < rival.press.line {
        (note.press, rival.press)
      } else {
        (rival.press, note.press)
      }

      longest = if note.span.end > rival.span.end { note } else { rival }
      written[place] = Note { ..longest, press: first }
      dropped.push(Dropped { press: second, reason: :repeated_too_fast })
    } else {
      places[strike] = written.size
      written.push(note)
    }
  }

  Transcription { notes: written, dropped }
}
