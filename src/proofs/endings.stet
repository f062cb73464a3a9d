// Why moving an end to a barline or to another note's start never mixes a beat's divisions.
part of endings

spec fn are_in_order(own: [Note]) -> Bool {
  every j in 0..own.size, i in 0..j { is_no_later(own[i], own[j]) }
}

proof fn only_later_notes_matter(end: Int, note: Note, later: [Note], written: [Note]) {
  require every other in later { written.has(other) }
  require every other in written { not follows(other, note) or later.has(other) }
  claim if is_let_go_at(end, note, later) { is_let_go_at(end, note, written) }
}

// Whether a tick is both straight and a triplet's, or the hand already has a note start or end
// there.
spec fn is_safe_edge(tick: Int, hand: Hand, written: [Note]) -> Bool {
  tick % 12 == 0 or any note in written {
    note.hand == hand and (tick == note.span.start or tick == note.span.end)
  }
}

proof fn edges_divide_alike(a: Int, b: Int, hand: Hand, written: [Note], meter: Meter) {
  require notes.are_writable(written, meter)
  claim if is_safe_edge(a, hand, written) and is_safe_edge(b, hand, written) {
    meter.divides_alike(a, b)
  }
}

proof fn stay_writable(settled: [Note], written: [Note], meter: Meter) {
  require notes.are_writable(written, meter) and are_settled(settled, written, meter)
  claim notes.are_writable(settled, meter)

  prove every note in settled {
    is_safe_edge(note.span.start, note.hand, written)
      and is_safe_edge(note.span.end, note.hand, written)
  }

  prove every a in settled, b in settled {
    a.hand != b.hand or a.span.divides_like(b.span, meter)
  } by {
    edges_divide_alike(a.span.start, b.span.start, a.hand, written, meter)  // Two starts,
    edges_divide_alike(a.span.start, b.span.end, a.hand, written, meter)    // a start and an end,
    edges_divide_alike(a.span.end, b.span.start, a.hand, written, meter)    // the reverse,
    edges_divide_alike(a.span.end, b.span.end, a.hand, written, meter)      // and two ends.
  }
}
