// A key that's struck once may be recorded as several presses. That's a bounce: it's written as one
// note, and the later presses are listed as dropped. It gets from press to note in these steps.
// 1. A press that comes within `sure_bounce_ms` of its key's last, in the same hand, is handed over
//    to that one (handovers.stet). It takes that press's moment, and has no say in the rhythm.
// 2. Every other press is fitted as a note of its own (fitting.stet). If it lands on the same
//    moment as its key's last, it's a bounce too. Unless `may_bounce` allows that, fences.stet
//    prevents it.
// 3. The fitted notes may show more of step 1's presses, or a bounce that has strayed from its
//    stated hand. Those are handed over too, and the rest are fitted again.
// 4. The presses on each key and moment are merged into one note (merging.stet).
//
// `draft` runs the first three steps, and `notes.transcribe` the last.
import ./fitting
import ./handovers { Handover, Handovers }
import ./hands { Hand, Reach }
import ./merging
import ./meter { Metronome, ms_per_minute }
import ./notes { Note }
import ./pitch { Pitch }
import ./recording { Press, Recording, are_in_time_order }
import ./slips { SlipLimits }
import ./values { Value }

// A hand that strikes a key again sooner than this has bounced on it, whatever the tempo.
const sure_bounce_ms = 70

// A key that's struck again after both this and a thirty-second hasn't bounced, whichever hands
// play it. Between the two limits, the rhythm decides.
const possible_bounce_ms = 100

pub fn may_bounce(gap_ms: Int, metronome: Metronome) -> Bool {
  gap_ms < possible_bounce_ms
    or gap_ms * metronome.ticks_per_minute() < Value.thirty_second.ticks * ms_per_minute
}

// Where a round of drafting gets the hands that aren't stated. The map goes by line.
type Guess = afresh | kept(Map<Int, Hand>)

// The handovers that a round of drafting turns out to need. `bounces` are in one hand, and `strays`
// go to a stated hand.
type Flaw = bounces(List<Handover>) | strays(List<Handover>)

fn Flaw.handovers(self) -> [Handover] {
  match self {
    :bounces(found) | :strays(found) => found
  }
}

// Gives a hand and a span to each press that isn't a slip. A bounce's presses get the same start.
pub fn draft(recording: Recording, reach: Reach, limits: SlipLimits) -> List<Note> {
  proved require are_in_time_order(recording.presses)
  claim notes.are_writable(result, recording.meter)
  claim every press: Press {
    result.count(note => note.press == press)
      == if slips.is_slip(press, limits) { 0 } else { notes.occurrences(recording.presses, press) }
  }

  claim every note in result {
    not slips.is_slip(note.press, limits) and merging.is_unmerged(note)
  }

  claim every note in result { merging.has_first_stated_hand(note, result) }

  meant = recording.presses.filter(press => not slips.is_slip(press, limits))
  quick = find_quick_presses(meant)

  // A guess could share a bounce between the hands, so presses with no stated hand count as one's.
  // If the two aren't stated alike, they have to wait for a draft.
  var handed = Handovers()
  for pair in quick {
    if pair.press.stated_hand == pair.to.stated_hand { handed.make(pair) }
  }

  // Handing presses over changes the rhythms, which may bring others together, so there can be more
  // rounds, each with fewer presses to fit.
  var guess = Guess.afresh, has_guessed_again = false
  loop {
    drafts = draft_round(meant, handed, guess, reach, recording)
    flaw = find_flaw(drafts, quick.filter(pair => not handed.has_made(pair))) else return drafts
    for handover in flaw.handovers() { handed.make(handover) }

    // A stray changes what each hand plays, so the hands are guessed again, but just once. Each new
    // guess could send the next bounce astray, and a long recording would take a round for each.
    if flaw is :strays(_) and not has_guessed_again {
      guess = :afresh
      has_guessed_again = true
    } else {
      guess = :kept(drafted_hands(drafts))
    }
  }
}

// Pairs each press that comes within `sure_bounce_ms` of its key's last with that one, whichever
// hands they're in. The presses are in order of time.
fn find_quick_presses(presses: [Press]) -> List<Handover> {
  var latest = Map<Pitch, Press>(), pairs = List<Handover>()
  for press in presses {
    if latest.get(press.pitch) is some(previous) and press.down - previous.down < sure_bounce_ms {
      pairs.push(Handover { press, to: previous })
    }

    latest[press.pitch] = press
  }

  pairs
}

// Fits the presses that haven't been handed over, and has the others follow them.
fn draft_round(
  presses: [Press],
  handed: Handovers,
  guess: Guess,
  reach: Reach,
  recording: Recording,
) -> List<Note> {
  proved require are_in_time_order(presses)
  claim notes.are_writable(result, recording.meter)
  claim every press: Press {
    result.count(note => note.press == press) == notes.occurrences(presses, press)
  }

  claim every note in result { presses.has(note.press) and merging.is_unmerged(note) }

  leaders = presses.filter(press => not handed.has(press))
  held = leaders.map(press => handed.held_on(press))
  assigned = match guess {
    :afresh => hands.assign(held, reach)
    :kept(by_line) => held.map(
      press => press.stated_hand else by_line.get(press.line) else panic("each press has a draft")
    )
  }

  placed = fitting.fit_hands(leaders, held, assigned, recording)
  placed + handed.follow(presses.filter(press => handed.has(press)), placed)
}

// Returns the first kind of flaw that the drafts have, since mending it may mend the others.
// `apart` has the quick pairs that are still two notes.
fn find_flaw(drafts: [Note], apart: [Handover]) -> Flaw? {
  proved require every own in drafts { merging.is_unmerged(own) }
  claim if result is none {
    every note in drafts { merging.has_first_stated_hand(note, drafts) }
  }

  // Merging can still move a guessed press into the hand that it bounced with. That's looked at
  // last, since the merged hands are only right once there are no strays.
  find_bounces(apart, drafted_hands(drafts))
    else find_strays(drafts)
    else find_bounces(apart, merging.written_hands(drafts))
}

fn drafted_hands(drafts: [Note]) -> Map<Int, Hand> {
  Map.of(drafts, note => (note.press.line, note.hand))
}

// A quick pair is a bounce if both of its presses are in one hand.
fn find_bounces(pairs: [Handover], by_line: Map<Int, Hand>) -> Flaw? {
  found = pairs.filter(pair => by_line.get(pair.press.line) == by_line.get(pair.to.line))
  if found.is_empty() { none } else { :bounces(found) }
}

// The first press on a key and moment that has a stated hand leads the others there. Wherever one
// isn't in that hand, they all have to be handed over.
fn find_strays(drafts: [Note]) -> Flaw? {
  claim if result is none {
    every note in drafts { merging.has_first_stated_hand(note, drafts) }
  }

  firsts = first_stated(drafts)
  var disputed = Map<(Pitch, Int), Press>()
  for note in drafts {
    leader = firsts.get(note.key_and_start()) else continue
    if leader.stated_hand != note.hand { disputed[note.key_and_start()] = leader }
  }

  if disputed.is_empty() { return none }
  :strays(drafts.filter_map(note => Handover {
    press: note.press,
    to: try disputed.get(note.key_and_start()),
  }))
}

spec fn are_first_stated(firsts: Map<(Pitch, Int), Press>, drafts: [Note]) -> Bool {
  (every place, first in firsts {
    any own in drafts { own.press == first and own.key_and_start() == place }
  })
    and every own in drafts {
      own.press.stated_hand is none
        or (firsts.get(own.key_and_start()) is some(first) and first.line <= own.press.line)
    }
}

// For each key and written start, the first press that has a stated hand.
fn first_stated(drafts: [Note]) -> Map<(Pitch, Int), Press> {
  claim are_first_stated(result, drafts)

  var firsts = Map<(Pitch, Int), Press>()
  for note in drafts {
    if note.press.stated_hand is none { continue }
    if firsts.get(note.key_and_start()) is some(first) and first.line <= note.press.line {
      continue
    }

    firsts[note.key_and_start()] = note.press
  }

  firsts
}
