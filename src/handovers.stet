// A key that's struck more than once on one written moment becomes one note. The first of those
// presses that has a stated hand is their leader, and if any is in the other hand, they're handed
// over to it. The leader is then read as if the key had been struck cleanly and held for them all.
// So the note's length comes from its own hand's rhythm, and the other hand has no trace of it.
import ./notes { Note }
import ./pitch { Pitch }
import ./recording { Press }

// `leaders` has the leader's line for the line of each press that's been handed over. `latest` has
// the last press that each leader stands for, by the leader's line.
pub type Handovers { leaders: Map<Int, Int>, latest: Map<Int, Press> }

pub fn Handovers.new() -> Handovers { Handovers { leaders: Map(), latest: Map() } }

pub fn Handovers.has(self, press: Press) -> Bool { @leaders.has(press.line) }

// Wherever a note isn't in its leader's hand, hands over the other presses on that key and moment.
// Returns whether there was any such note.
pub fn Handovers.add_strays(edit self, drafts: [Note]) -> Bool {
  claim result or every note in drafts { notes.has_first_stated_hand(note, drafts) }

  firsts = first_stated(drafts)
  var disputed = Map<(Pitch, Int), Press>()
  for note in drafts {
    leader = firsts.get(note.key_and_start()) else continue
    if leader.stated_hand != note.hand { disputed[note.key_and_start()] = leader }
  }

  for note in drafts {
    leader = disputed.get(note.key_and_start()) else continue
    if note.press != leader { @add(note.press, leader) }
  }

  not disputed.is_empty()
}

fn Handovers.add(edit self, press: Press, leader: Press) {
  @leaders[press.line] = leader.line
  edit latest = @latest.get_or_insert(leader.line, leader)
  if press.line > latest.line { latest = press }
}

spec fn are_first_stated(firsts: Map<(Pitch, Int), Press>, drafts: [Note]) -> Bool {
  (every place, first in firsts {
    any own in drafts { own.press == first and own.key_and_start() == place }
  })
    and every own in drafts {
      own.press.stated_hand is none
        or (firsts.get(own.key_and_start()) is some(first) and first.line <= own.press.line)
    }
}

// For each key and written start, the first press that has a stated hand.
fn first_stated(drafts: [Note]) -> Map<(Pitch, Int), Press> {
  claim are_first_stated(result, drafts)

  var firsts = Map<(Pitch, Int), Press>()
  for note in drafts {
    if note.press.stated_hand is none { continue }
    if firsts.get(note.key_and_start()) is some(first) and first.line <= note.press.line {
      continue
    }

    firsts[note.key_and_start()] = note.press
  }

  firsts
}

// A press as it would have been if its key had stayed down through those that were handed to it.
pub fn Handovers.held_on(self, press: Press) -> Press {
  latest = @latest.get(press.line) else return press
  Press { ..press, up: latest.up, is_still_down: latest.is_still_down }
}

// Gives each of these presses, which have been handed over, the hand and the span of its leader.
pub fn Handovers.follow(self, presses: [Press], placed: [Note]) -> List<Note> {
  claim every press: Press {
    result.count(note => note.press == press) == presses.count(other => other == press)
  }

  claim every note in result {
    presses.has(note.press)
      and notes.is_unmerged(note)
      and any own in placed { own.hand == note.hand and own.span == note.span }
  }

  leading = placed.filter(note => @latest.has(note.press.line))
  by_line = Map.of(leading, note => (note.press.line, note))
  presses.map(press => {
    line = @leaders.get(press.line) else panic("the press was handed over")
    leader = by_line.get(line) else panic("a leader is only handed over with its followers")
    Note { ..leader, press, release: press.release(), is_stated: press.stated_hand is not none }
  })
}
