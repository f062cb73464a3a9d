// A key that bounces becomes one note, so its other presses are handed over to one, their leader.
// That's read as if the key had been struck cleanly and held for them all. So the note's length
// comes from its own hand's rhythm, and neither hand has a trace of the other presses.
import ./bounces
import ./hands { Hand }
import ./merging
import ./notes { Note }
import ./pitch { Pitch }
import ./recording { Press }

// Both go by line. `leaders` has the press that each was handed over to, which may since have been
// handed over too. `held` has what each leader is read as.
pub type Handovers { leaders: Map<Int, Press>, held: Map<Int, Press> }

pub fn Handovers.new() -> Handovers { Handovers { leaders: Map(), held: Map() } }

pub fn Handovers.has(self, press: Press) -> Bool { @leaders.has(press.line) }

// A press that hasn't been handed over is its own leader.
fn Handovers.leader_of(self, press: Press) -> Press {
  var leader = press
  while @leaders.get(leader.line) is some(next) { leader = next }
  leader
}

// Wherever one hand strikes a key again too soon, hands that press over to the one before it.
// Returns whether that changed anything. The presses are in order of time.
pub fn Handovers.add_bounces(edit self, presses: [Press], hand_of: fn(Press) -> Hand?) -> Bool {
  var latest = Map<Pitch, Press>(), has_added = false
  for press in presses {
    if latest.get(press.pitch) is some(previous)
        and press.down - previous.down < bounces.sure_bounce_ms
        and hand_of(press) == hand_of(previous)
        and @leader_of(press) != @leader_of(previous) {
      @add(press, previous)
      has_added = true
    }

    latest[press.pitch] = press
  }

  has_added
}

// The first press on a key and moment that has a stated hand leads the others there. Wherever one
// isn't in that hand, hands them all over. Returns whether there was any such press.
pub fn Handovers.add_strays(edit self, drafts: [Note]) -> Bool {
  claim result or every note in drafts { merging.has_first_stated_hand(note, drafts) }

  firsts = first_stated(drafts)
  var disputed = Map<(Pitch, Int), Press>()
  for note in drafts {
    leader = firsts.get(note.key_and_start()) else continue
    if leader.stated_hand != note.hand { disputed[note.key_and_start()] = leader }
  }

  for note in drafts {
    leader = disputed.get(note.key_and_start()) else continue
    if @leader_of(note.press) != @leader_of(leader) { @add(note.press, leader) }
  }

  not disputed.is_empty()
}

// Hands a press over to another's leader, along with those that it already shares a note with.
fn Handovers.add(edit self, press: Press, other: Press) {
  (follower, leader) = (@leader_of(press), @leader_of(other))
  (added, held) = (@held_on(follower), @held_on(leader))
  @leaders[follower.line] = leader
  @held[leader.line] = Press {
    ..held,
    up: max(held.up, added.up),
    is_still_down: held.is_still_down or added.is_still_down,
    stated_hand: held.stated_hand else added.stated_hand,
  }
}

spec fn are_first_stated(firsts: Map<(Pitch, Int), Press>, drafts: [Note]) -> Bool {
  (every place, first in firsts {
    any own in drafts { own.press == first and own.key_and_start() == place }
  })
    and every own in drafts {
      own.press.stated_hand is none
        or (firsts.get(own.key_and_start()) is some(first) and first.line <= own.press.line)
    }
}

// For each key and written start, the first press that has a stated hand.
fn first_stated(drafts: [Note]) -> Map<(Pitch, Int), Press> {
  claim are_first_stated(result, drafts)

  var firsts = Map<(Pitch, Int), Press>()
  for note in drafts {
    if note.press.stated_hand is none { continue }
    if firsts.get(note.key_and_start()) is some(first) and first.line <= note.press.line {
      continue
    }

    firsts[note.key_and_start()] = note.press
  }

  firsts
}

// A press as it would have been if its key had stayed down through those that were handed to it.
pub fn Handovers.held_on(self, press: Press) -> Press {
  held = @held.get(press.line) else return press
  Press { ..held, down: press.down }
}

// Gives each of these presses, which have been handed over, the hand and the span of its leader.
pub fn Handovers.follow(self, presses: [Press], placed: [Note]) -> List<Note> {
  claim every press: Press {
    result.count(note => note.press == press) == presses.count(other => other == press)
  }

  claim every note in result {
    presses.has(note.press)
      and merging.is_unmerged(note)
      and any own in placed { own.hand == note.hand and own.span == note.span }
  }

  leading = placed.filter(note => @held.has(note.press.line))
  by_line = Map.of(leading, note => (note.press.line, note))
  presses.map(press => {
    leader = by_line.get(@leader_of(press).line) else panic("each leader has been placed")
    Note { ..leader, press, release: press.release(), is_stated: press.stated_hand is not none }
  })
}
