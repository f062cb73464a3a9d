// A key that bounces becomes one note, so its other presses are handed over to one, their leader.
// That's read as if the key had been struck cleanly and held for them all. So the note's length
// comes from its own hand's rhythm, and neither hand has a trace of the other presses.
import ./merging
import ./notes { Note }
import ./recording { Press }

pub data Handover { press: Press, to: Press }

// Both go by line. `leaders` has the press that each was handed over to, which may since have been
// handed over too. `held` has what each leader is read as.
pub type Handovers { leaders: Map<Int, Press>, held: Map<Int, Press> }

pub fn Handovers.new() -> Handovers { Handovers { leaders: Map(), held: Map() } }

pub fn Handovers.has(self, press: Press) -> Bool { @leaders.has(press.line) }

// A press that hasn't been handed over is its own leader.
fn Handovers.leader_of(self, press: Press) -> Press {
  var leader = press
  while @leaders.get(leader.line) is some(next) { leader = next }
  leader
}

// Whether the two presses already share a note.
pub fn Handovers.has_made(self, handover: Handover) -> Bool {
  @leader_of(handover.press) == @leader_of(handover.to)
}

// Hands a press over to the other's leader, along with those that it already shares a note with.
pub fn Handovers.make(edit self, handover: Handover) {
  (follower, leader) = (@leader_of(handover.press), @leader_of(handover.to))
  if follower == leader { return }
  (added, held) = (@held_on(follower), @held_on(leader))
  @leaders[follower.line] = leader
  @held[leader.line] = Press {
    ..held,
    up: max(held.up, added.up),
    is_still_down: held.is_still_down or added.is_still_down,
    stated_hand: held.stated_hand else added.stated_hand,
  }
}

// A press as it would have been if its key had stayed down through those that were handed to it.
pub fn Handovers.held_on(self, press: Press) -> Press {
  held = @held.get(press.line) else return press
  Press { ..held, down: press.down }
}

// Gives each of these presses, which have been handed over, the hand and the span of its leader.
pub fn Handovers.follow(self, presses: [Press], placed: [Note]) -> List<Note> {
  claim every press: Press {
    result.count(note => note.press == press) == presses.count(other => other == press)
  }

  claim every note in result {
    presses.has(note.press)
      and merging.is_unmerged(note)
      and any own in placed { own.hand == note.hand and own.span == note.span }
  }

  leading = placed.filter(note => @held.has(note.press.line))
  by_line = Map.of(leading, note => (note.press.line, note))
  presses.map(press => {
    leader = by_line.get(@leader_of(press).line) else panic("each leader has been placed")
    Note { ..leader, press, release: press.release(), is_stated: press.stated_hand is not none }
  })
}
