// Turns each key press into a note or drops it. The hands and the spans come from guesswork, but
// that only labels the presses, so it can't lose one or change its pitch.
part proofs/notes

import ./bounces
import ./endings
import ./hands { Hand, Reach }
import ./merging { are_distinct, coincide, has_first_stated_hand, has_stated_press, is_heard }
import ./meter { Meter, Ms }
import ./pitch { Pitch }
import ./recording { Press, Recording, are_in_time_order }
import ./rhythm { Span }
import ./slips { Slip, SlipLimits }

// A note's pitch is its press's. If it stands for several presses, `press` is the first, and
// `release` is when the key last came up, or none if it's still down when the recording ends.
// `is_stated` is whether any of them has a stated hand.
pub data Note { press: Press, release: Ms?, hand: Hand, is_stated: Bool = false, span: Span }

pub fn Note.key_and_start(self) -> (Pitch, Int) { (@press.pitch, @span.start) }

pub type Reason = slip(Slip) | bounce

pub data Dropped { press: Press, reason: Reason }

pub data Transcription { notes: List<Note> = [], dropped: List<Dropped> = [] }

// How many times a press is written or listed as dropped.
pub spec fn Transcription.mentions(self, press: Press) -> Int {
  @notes.count(note => note.press == press) + @dropped.count(dropped => dropped.press == press)
}

pub spec fn occurrences(presses: [Press], press: Press) -> Int {
  presses.count(other => other == press)
}

// Whether each press is written or dropped, just once, and no note is made up.
pub spec fn Transcription.accounts_for(self, presses: [Press]) -> Bool {
  every press: Press { @mentions(press) == occurrences(presses, press) }
}

pub spec fn Transcription.keeps_stated_hands(self) -> Bool {
  every note in @notes {
    if note.press.stated_hand is some(hand) { note.hand == hand and note.is_stated }
  }
}

// Whether each hand keeps to one kind of division in each beat.
pub spec fn are_writable(written: [Note], meter: Meter) -> Bool {
  every a in written, b in written { a.hand != b.hand or a.span.divides_like(b.span, meter) }
}

pub fn transcribe(recording: Recording, reach: Reach, limits: SlipLimits) -> Transcription {
  proved require are_in_time_order(recording.presses)
  proved require every a in recording.presses, b in recording.presses { a.line != b.line or a == b }
  claim are_writable(result.notes, recording.meter)
  claim result.accounts_for(recording.presses)
  claim slips.are_right(result, limits)

  // A press that's dropped and isn't a slip is still heard, on the moment that the rhythm gave it.
  // After that, only its end may move, to a later note's start or to a barline.
  spec drafts = bounces.draft(recording, reach, limits)
  spec merged = merging.merge(drafts).notes
  claim every each in result.dropped {
    each.reason is :slip(_)
      or any own in drafts { own.press == each.press and is_heard(own, merged) }
  }

  claim endings.are_settled(result.notes, merged, recording.meter)
  claim endings.are_let_go(result.notes)
  claim are_distinct(result.notes)
  claim every note in result.notes { merging.has_last_release(note, drafts) }
  claim every i, note in result.notes {
    has_first_stated_hand(note, drafts) and note.is_stated == has_stated_press(note, drafts)
  } by {
    inherits_hand(note, merged[i], drafts)
  }

  // Neither a guess nor a later press overrules the teacher.
  claim result.keeps_stated_hands() by { hands_are_kept(merged, drafts, recording.presses) }

  var transcription = merging.merge(bounces.draft(recording, reach, limits))
  transcription.notes = endings.settle(transcription.notes, recording.meter)
  transcription.dropped += slips.among(recording.presses, limits)
  transcription
}
