// Why a note keeps its stated hand through merging and settling.
part of notes

proof fn inherits_hand(note: Note, merged: Note, drafts: [Note]) {
  require every own in drafts { has_first_stated_hand(own, drafts) }
  require any own in drafts { coincide(own, merged) and own.hand == merged.hand }
  require merged.is_stated == has_stated_press(merged, drafts)
  require coincide(note, merged) and note.hand == merged.hand and note.is_stated == merged.is_stated
  claim has_first_stated_hand(note, drafts) and note.is_stated == has_stated_press(note, drafts)
}

// A note's own press is the first on its key and moment, so no other stated hand comes before it.
proof fn own_hand_is_first(note: Note, merged: [Note], drafts: [Note]) {
  require merged.has(note)
    and are_distinct(merged)
    and every own in drafts { is_heard(own, merged) }
  require every a in drafts, b in drafts { a.press.line != b.press.line or a.press == b.press }
  require any own in drafts { coincide(own, note) and own.press == note.press }
  require has_first_stated_hand(note, drafts) and note.is_stated == has_stated_press(note, drafts)
  claim if note.press.stated_hand is some(hand) { note.hand == hand and note.is_stated }
}

proof fn hands_are_kept(merged: [Note], drafts: [Note], presses: [Press]) {
  require every a in presses, b in presses { a.line != b.line or a == b }
  require every own in drafts {
    presses.has(own.press) and has_first_stated_hand(own, drafts) and is_heard(own, merged)
  }

  require are_distinct(merged) and every note in merged {
    note.is_stated == has_stated_press(note, drafts)
      and (any own in drafts { coincide(own, note) and own.hand == note.hand })
      and any own in drafts { coincide(own, note) and own.press == note.press }
  }

  claim every note in merged {
    if note.press.stated_hand is some(hand) { note.hand == hand and note.is_stated }
  } by {
    // Each note has its first stated hand, and its own press comes first.
    own_hand_is_first(note, merged, drafts)
  }
}
