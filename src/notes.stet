// Turns each key press into a note or drops it. The hands and the spans come from guesswork, but
// that only labels the presses, so it can't lose one or change its pitch.
part proofs/notes

import ./handovers { Handovers }
import ./hands { Hand, Reach }
import ./meter { Meter, Ms }
import ./pitch { Pitch }
import ./recording { Press, Recording, are_in_time_order }
import ./rhythm { Span }
import ./slips { Slip, SlipLimits }
import ./endings
import ./fitting

// A note's pitch is its press's. If it stands for several presses, `press` is the first, and
// `release` is when the key last came up, or none if it's still down when the recording ends.
// `is_stated` is whether any of them has a stated hand.
pub data Note { press: Press, release: Ms?, hand: Hand, is_stated: Bool = false, span: Span }

pub fn Note.key_and_start(self) -> (Pitch, Int) { (@press.pitch, @span.start) }

pub type Reason = slip(Slip) | repeated_too_fast

pub data Dropped { press: Press, reason: Reason }

pub data Transcription { notes: List<Note> = [], dropped: List<Dropped> = [] }

// How many times a press is written or listed as dropped.
pub spec fn Transcription.mentions(self, press: Press) -> Int {
  @notes.count(note => note.press == press) + @dropped.count(dropped => dropped.press == press)
}

pub spec fn occurrences(presses: [Press], press: Press) -> Int {
  presses.count(other => other == press)
}

// Whether each press is written or dropped, just once, and no note is made up.
pub spec fn Transcription.accounts_for(self, presses: [Press]) -> Bool {
  every press: Press { @mentions(press) == occurrences(presses, press) }
}

pub spec fn Transcription.keeps_stated_hands(self) -> Bool {
  every note in @notes {
    if note.press.stated_hand is some(hand) { note.hand == hand and note.is_stated }
  }
}

// Whether each hand keeps to one kind of division in each beat.
pub spec fn are_writable(written: [Note], meter: Meter) -> Bool {
  every a in written, b in written { a.hand != b.hand or a.span.divides_like(b.span, meter) }
}

// Whether two notes strike the same key on the same written moment.
pub spec fn coincide(a: Note, b: Note) -> Bool {
  a.press.pitch == b.press.pitch and a.span.start == b.span.start
}

spec fn are_distinct(written: [Note]) -> Bool {
  every i in 0..written.size, j in 0..written.size {
    i == j or not coincide(written[i], written[j])
  }
}

// Whether this press, or an earlier one, is written on its key and moment, for at least as long.
spec fn is_heard(own: Note, written: [Note]) -> Bool {
  any note in written {
    coincide(note, own) and note.span.end >= own.span.end and note.press.line <= own.press.line
  }
}

// Whether a note's release is the last among the presses on its key and moment.
spec fn has_last_release(note: Note, drafts: [Note]) -> Bool {
  (any own in drafts { coincide(note, own) and own.press.release() == note.release })
    and every own in drafts {
      if coincide(note, own) and note.release is some(up) {
        not own.press.is_still_down and own.press.up <= up
      }
    }
}

// Whether a note has the first hand that's stated among the presses on its key and moment, if any
// is.
pub spec fn has_first_stated_hand(note: Note, drafts: [Note]) -> Bool {
  every own in drafts {
    if coincide(note, own) and own.press.stated_hand is not none {
      any first in drafts {
        coincide(note, first)
          and first.press.line <= own.press.line
          and first.press.stated_hand == note.hand
      }
    }
  }
}

spec fn has_stated_press(note: Note, drafts: [Note]) -> Bool {
  any own in drafts { coincide(note, own) and own.press.stated_hand is not none }
}

// Whether a note stands for its own press alone.
pub spec fn is_unmerged(note: Note) -> Bool {
  note.release == note.press.release() and note.is_stated == (note.press.stated_hand is not none)
}

pub fn transcribe(recording: Recording, reach: Reach, limits: SlipLimits) -> Transcription {
  proved require are_in_time_order(recording.presses)
  proved require every a in recording.presses, b in recording.presses { a.line != b.line or a == b }
  claim are_writable(result.notes, recording.meter)
  claim result.accounts_for(recording.presses)
  claim slips.are_right(result, limits)

  // A press that's dropped and isn't a slip is still heard, on the moment that the rhythm gave it.
  // After that, only its end may move, to a later note's start or to a barline.
  spec drafts = draft(recording, reach, limits)
  spec merged = merge_repeats(drafts).notes
  claim every each in result.dropped {
    each.reason is :slip(_)
      or any own in drafts { own.press == each.press and is_heard(own, merged) }
  }

  claim endings.are_settled(result.notes, merged, recording.meter)
  claim endings.are_let_go(result.notes)
  claim are_distinct(result.notes)
  claim every note in result.notes { has_last_release(note, drafts) }
  claim every i, note in result.notes {
    has_first_stated_hand(note, drafts) and note.is_stated == has_stated_press(note, drafts)
  } by {
    inherits_hand(note, merged[i], drafts)
  }

  // Neither a guess nor a later press overrules the teacher.
  claim result.keeps_stated_hands() by { hands_are_kept(merged, drafts, recording.presses) }

  var transcription = merge_repeats(draft(recording, reach, limits))
  transcription.notes = endings.settle(transcription.notes, recording.meter)
  transcription.dropped += slips.among(recording.presses, limits)
  transcription
}

// Gives a hand and a span to each press that isn't a slip.
fn draft(recording: Recording, reach: Reach, limits: SlipLimits) -> List<Note> {
  proved require are_in_time_order(recording.presses)
  claim are_writable(result, recording.meter)
  claim every press: Press {
    result.count(note => note.press == press)
      == if slips.is_slip(press, limits) { 0 } else { occurrences(recording.presses, press) }
  }

  claim every note in result { not slips.is_slip(note.press, limits) and is_unmerged(note) }
  claim every note in result { has_first_stated_hand(note, result) }

  meant = recording.presses.filter(press => not slips.is_slip(press, limits))

  // A guess could share a bounce between the hands, so presses with no stated hand count as one's.
  // If just one of the two is stated, that has to wait for the guess.
  var handed = Handovers()
  _ = handed.add_bounces(meant, press => press.stated_hand)

  // Handing presses over changes the rhythms, which may bring others together, so there can be more
  // rounds, each with fewer presses. The hands are guessed again just once, since each new guess
  // could send the next bounce astray, and a long recording would take a round for every one.
  var known = Map<Int, Hand>(), has_guessed_again = false
  loop {
    kept = meant.filter(press => not handed.has(press))
    held = kept.map(press => handed.held_on(press))
    assigned = if known.is_empty() { hands.assign(held, reach) } else { hands_of(held, known) }
    placed = fitting.fit_hands(kept, held, assigned, recording)
    drafts = placed + handed.follow(meant.filter(press => handed.has(press)), placed)

    known = Map.of(drafts, note => (note.press.line, note.hand))
    if handed.add_bounces(meant, press => known.get(press.line)) { continue }
    if handed.add_strays(drafts) {
      if not has_guessed_again { known.clear() }
      has_guessed_again = true
    } else {
      // Merging can still move a guessed press into the hand that it bounced with.
      staves = written_hands(drafts)
      if not handed.add_bounces(meant, press => staves.get(press.line)) { return drafts }
    }
  }
}

fn hands_of(presses: [Press], guessed: Map<Int, Hand>) -> List<Hand> {
  presses.map(
    press => press.stated_hand else guessed.get(press.line) else panic("each press has a draft")
  )
}

// By line, the hand that each press is written in, once those on one key and moment are merged.
fn written_hands(drafts: [Note]) -> Map<Int, Hand> {
  proved require every own in drafts { is_unmerged(own) }

  merged = Map.of(merge_repeats(drafts).notes, note => (note.key_and_start(), note.hand))
  Map.of(
    drafts,
    own => (own.press.line, merged.get(own.key_and_start()) else panic("each draft is heard")),
  )
}

// Writes one note wherever a key is struck more than once on a tick, whichever hands struck it. It
// stands for the first press, and has the hand and span of the longest, and the last release.
fn merge_repeats(drafts: [Note]) -> Transcription {
  proved require every own in drafts { is_unmerged(own) }
  claim every press: Press {
    result.mentions(press) == drafts.count(note => note.press == press)
  }

  claim every note in result.notes {
    any own in drafts { coincide(own, note) and own.press == note.press }
  }

  claim every each in result.dropped {
    each.reason == :repeated_too_fast and any own in drafts { own.press == each.press }
  }

  claim every note in result.notes {
    any own in drafts {
      coincide(own, note) and own.hand == note.hand and own.span == note.span
    }
  }

  claim are_distinct(result.notes) and every own in drafts { is_heard(own, result.notes) }
  claim every note in result.notes { has_last_release(note, drafts) }
  claim every note in result.notes { note.is_stated == has_stated_press(note, drafts) }

  var written = List<Note>(), dropped = List<Dropped>()
  var places = Map<(Pitch, Int), Int>()  // Where in `written` each key and start is.
  for index, note in drafts {
    invariant every press: Press {
      written.count(each => each.press == press) + dropped.count(each => each.press == press)
        == drafts[..index].count(each => each.press == press)
    }

    invariant every i, each in written { places.get((each.press.pitch, each.span.start)) == i }
    invariant every key, i in places {
      0 <= i < written.size and key == (written[i].press.pitch, written[i].span.start)
    }

    invariant every i in 0..index { is_heard(drafts[i], written) }
    invariant every each in written { has_last_release(each, drafts[..index]) }
    invariant every each in written { each.is_stated == has_stated_press(each, drafts[..index]) }
    invariant every each in written {
      any own in drafts { coincide(own, each) and own.press == each.press }
    }

    invariant every each in written {
      any own in drafts {
        coincide(own, each) and own.hand == each.hand and own.span == each.span
      }
    }

    invariant every each in dropped {
      each.reason == :repeated_too_fast and any own in drafts { own.press == each.press }
    }

    strike = note.key_and_start()
    if places.get(strike) is some(place) {
      rival = written[place]
      (first, second) = if note.press.line < rival.press.line {
        (note.press, rival.press)
      } else {
        (rival.press, note.press)
      }

      longest = if note.span.end > rival.span.end { note } else { rival }
      written[place] = Note {
        ..longest,
        press: first,
        release: later_release(note.release, rival.release),
        is_stated: note.is_stated or rival.is_stated,
      }

      dropped.push(Dropped { press: second, reason: :repeated_too_fast })
    } else {
      places[strike] = written.size
      written.push(note)
    }
  }

  Transcription { notes: written, dropped }
}

// There's none if either press is still down.
fn later_release(a: Ms?, b: Ms?) -> Ms? { max(try a, try b) }
