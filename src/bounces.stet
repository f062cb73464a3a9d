// A key that's struck once may be recorded as several presses. That's a bounce: it's written as one
// note, and the later presses are listed as dropped. It gets from press to note in these steps.
// 1. A press that comes within `sure_bounce_ms` of its key's last, in the same hand, is handed over
//    to that one (handovers.stet). It takes that press's moment, and has no say in the rhythm.
// 2. Every other press is fitted as a note of its own (fitting.stet). If it lands on the same
//    moment as its key's last, it's a bounce too. Unless `may_bounce` allows that, fences.stet
//    prevents it.
// 3. The fitted notes may show more of step 1's presses, or a bounce that has strayed from its
//    stated hand. Those are handed over too, and the rest are fitted again.
// 4. The presses on each key and moment are merged into one note (merging.stet).
//
// `draft` runs the first three steps, and `notes.transcribe` the last.
import ./fitting
import ./handovers { Handovers }
import ./hands { Hand, Reach }
import ./merging
import ./meter { Metronome, ms_per_minute }
import ./notes { Note }
import ./recording { Press, Recording, are_in_time_order }
import ./slips { SlipLimits }
import ./values { Value }

// A hand that strikes a key again sooner than this has bounced on it, whatever the tempo.
pub const sure_bounce_ms = 70

// A key that's struck again after both this and a thirty-second hasn't bounced, whichever hands
// play it. Between the two limits, the rhythm decides.
const possible_bounce_ms = 100

pub fn may_bounce(gap_ms: Int, metronome: Metronome) -> Bool {
  gap_ms < possible_bounce_ms
    or gap_ms * metronome.ticks_per_minute() < Value.thirty_second.ticks * ms_per_minute
}

// Gives a hand and a span to each press that isn't a slip.
pub fn draft(recording: Recording, reach: Reach, limits: SlipLimits) -> List<Note> {
  proved require are_in_time_order(recording.presses)
  claim notes.are_writable(result, recording.meter)
  claim every press: Press {
    result.count(note => note.press == press)
      == if slips.is_slip(press, limits) { 0 } else { notes.occurrences(recording.presses, press) }
  }

  claim every note in result {
    not slips.is_slip(note.press, limits) and merging.is_unmerged(note)
  }

  claim every note in result { merging.has_first_stated_hand(note, result) }

  meant = recording.presses.filter(press => not slips.is_slip(press, limits))

  // A guess could share a bounce between the hands, so presses with no stated hand count as one's.
  // If just one of the two is stated, that has to wait for the guess.
  var handed = Handovers()
  _ = handed.add_bounces(meant, press => press.stated_hand)

  // Handing presses over changes the rhythms, which may bring others together, so there can be more
  // rounds, each with fewer presses. The hands are guessed again just once, since each new guess
  // could send the next bounce astray, and a long recording would take a round for every one.
  var known = Map<Int, Hand>(), has_guessed_again = false
  loop {
    kept = meant.filter(press => not handed.has(press))
    held = kept.map(press => handed.held_on(press))
    assigned = if known.is_empty() { hands.assign(held, reach) } else { hands_of(held, known) }
    placed = fitting.fit_hands(kept, held, assigned, recording)
    drafts = placed + handed.follow(meant.filter(press => handed.has(press)), placed)

    known = Map.of(drafts, note => (note.press.line, note.hand))
    if handed.add_bounces(meant, press => known.get(press.line)) { continue }
    if handed.add_strays(drafts) {
      if not has_guessed_again { known.clear() }
      has_guessed_again = true
    } else {
      // Merging can still move a guessed press into the hand that it bounced with.
      staves = merging.written_hands(drafts)
      if not handed.add_bounces(meant, press => staves.get(press.line)) { return drafts }
    }
  }
}

fn hands_of(presses: [Press], guessed: Map<Int, Hand>) -> List<Hand> {
  presses.map(
    press => press.stated_hand else guessed.get(press.line) else panic("each press has a draft")
  )
}
