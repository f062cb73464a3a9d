// A note that's counted on its first tick has a notehead somewhere.
part of score

proof fn shown_note_has_head(piece: Score, all_notes: [Note], meter: Meter, note: Note) {
  require piece.shows(all_notes, meter) and all_notes.has(note)
  claim piece.has_head_for(note)

  tick = note.span.start
  index = (tick - piece.extent.start) / meter.measure_ticks()
  staff = if note.hand == :right { piece.right } else { piece.left }
  prove piece.extent.is_in_measure(tick, index)
  prove heads_due(all_notes, note, tick) > 0
  counted_head_exists(staff.upper[index].items, note, tick)
  counted_head_exists(staff.lower[index].items, note, tick)
}

proof fn counted_head_exists(items: [Item], note: Note, tick: Int) {
  claim heads_for(items, note, tick) == 0 or any item in items { item.notes.has(note) }
}
