// Settles the ends that depend on a hand's next note in the score. That's only known once repeated
// presses have been merged, since merging can take a note from one hand and give it to the other.
import ./hands { Hand }
import ./meter { Meter }
import ./notes { Note }
import ./rhythm { Span }

spec fn follows(later: Note, note: Note) -> Bool {
  later.hand == note.hand and later.span.start > note.span.start
}

// Whether a note's key is still down, and its hand starts nothing after it.
spec fn is_left_sounding(note: Note, written: [Note]) -> Bool {
  note.release is none and every other in written { not follows(other, note) }
}

// Whether `settled` is one of the written notes, with the end that it should have.
spec fn is_settled(settled: Note, note: Note, written: [Note], meter: Meter) -> Bool {
  end = settled.span.end
  settled == Note { ..note, span: settled.span }
    and settled.span.start == note.span.start
    and if is_left_sounding(note, written) {
      end % meter.measure_ticks() == 0 and 0 <= end - note.span.end < meter.measure_ticks()
    } else {
      end == note.span.end
    }
}

pub fn settle(written: [Note], meter: Meter) -> List<Note> {
  proved require notes.are_writable(written, meter)
  claim notes.are_writable(result, meter)
  claim result.size == written.size
  claim every i, note in written { is_settled(result[i], note, written, meter) }

  (right, left) = (in_order(written, :right), in_order(written, :left))
  written.map(note => {
    next = next_after(note, if note.hand == :right { right } else { left })
    Note { ..note, span: Span { ..note.span, end: settled_end(note, next, meter) } }
  })
}

fn in_order(written: [Note], hand: Hand) -> List<Note> {
  written.filter(note => note.hand == hand).sorted_by(note => note.span.start)
}

fn next_after(note: Note, own: [Note]) -> Note? {
  own.get(own.partition_point(other => other.span.start <= note.span.start))
}

fn settled_end(note: Note, next: Note?, meter: Meter) -> Int {
  if note.release is none and next is none {
    note.span.end.ceil_div(meter.measure_ticks()) * meter.measure_ticks()
  } else {
    note.span.end
  }
}
