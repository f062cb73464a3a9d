// Settles the ends that depend on a hand's later notes in the score. Those are only known once
// bounces have been merged, since merging can move a note from one hand to the other.
part proofs/endings

import ./hands { Hand }
import ./meter { Meter, Ms }
import ./notes { Note }
import ./rhythm { Span }

// A key that comes up this soon after its hand's next note is struck was played legato.
const max_overlap_ms = 80

spec fn follows(later: Note, note: Note) -> Bool {
  later.hand == note.hand and later.span.start > note.span.start
}

// Whether a note's key is still down, and its hand starts nothing after it.
spec fn is_left_sounding(note: Note, written: [Note]) -> Bool {
  note.release is none and every other in written { not follows(other, note) }
}

spec fn is_no_later(a: Note, b: Note) -> Bool {
  a.span.start < b.span.start or (a.span.start == b.span.start and a.press.down <= b.press.down)
}

// Whether `next` is the first key to go down in the hand's next written note or chord.
spec fn is_next(next: Note, note: Note, written: [Note]) -> Bool {
  follows(next, note)
    and every other in written { not follows(other, note) or is_no_later(next, other) }
}

spec fn is_legato_into(next: Note, note: Note, written: [Note]) -> Bool {
  is_next(next, note, written) and note.release is some(up) and 1 <= up - next.press.down <= 80
}

// Whether a later note of the same hand was struck once this note's key had come up.
spec fn is_struck_after(later: Note, note: Note) -> Bool {
  follows(later, note) and note.release is some(up) and up <= later.press.down
}

// Whether `end` is the note's own end, or the start of the first such note, whichever is sooner.
spec fn is_let_go_at(end: Int, note: Note, written: [Note]) -> Bool {
  end <= note.span.end
    and (every later in written { not is_struck_after(later, note) or end <= later.span.start })
    and (end == note.span.end
      or any later in written { is_struck_after(later, note) and end == later.span.start })
}

// Whether `settled` is one of the written notes, with the end that it should have.
spec fn is_settled(settled: Note, note: Note, written: [Note], meter: Meter) -> Bool {
  end = settled.span.end
  settled == Note { ..note, span: settled.span }
    and settled.span.start == note.span.start
    and if is_left_sounding(note, written) {
      end % meter.measure_ticks() == 0 and 0 <= end - note.span.end < meter.measure_ticks()
    } else if any next in written { is_legato_into(next, note, written) } {
      any next in written { is_next(next, note, written) and end == next.span.start }
    } else {
      is_let_go_at(end, note, written)
    }
}

pub spec fn are_settled(settled: [Note], written: [Note], meter: Meter) -> Bool {
  settled.size == written.size
    and every i, note in written { is_settled(settled[i], note, written, meter) }
}

// Whether no note is held into a later one of its hand that was struck once its key had come up.
pub spec fn are_let_go(written: [Note]) -> Bool {
  every note in written, later in written {
    if follows(later, note) and note.release is some(up) and up <= later.press.down {
      note.span.end <= later.span.start
    }
  }
}

pub fn settle(written: [Note], meter: Meter) -> List<Note> {
  proved require notes.are_writable(written, meter)
  claim notes.are_writable(result, meter)
  claim are_settled(result, written, meter)
  claim are_let_go(result)

  (right, left) = (in_order(written, :right), in_order(written, :left))
  var settled = List<Note>()
  for index, note in written {
    invariant settled.size == index

    later = notes_after(note, if note.hand == :right { right } else { left })
    prove if later.first() is some(first) {
      written.has(first) and is_next(first, note, written)
    } else {
      every other in written { not follows(other, note) }
    }

    end = settled_end(note, later, meter)
    proof only_later_notes_matter(end, note, later, written)
    settled.push(Note { ..note, span: Span { ..note.span, end } })
    prove is_settled(settled[index], note, written, meter)
  }

  proof stay_writable(settled, written, meter)
  settled
}

fn in_order(written: [Note], hand: Hand) -> List<Note> {
  claim are_in_order(result)
  claim every note in result { note.hand == hand and written.has(note) }
  claim every note in written { note.hand != hand or result.has(note) }

  written.filter(note => note.hand == hand).sorted_by(note => (note.span.start, note.press.down))
}

fn notes_after(note: Note, own: [Note]) -> [Note] {
  proved require are_in_order(own) and every other in own { other.hand == note.hand }
  claim are_in_order(result)
  claim every other in result { follows(other, note) and own.has(other) }
  claim every other in own { not follows(other, note) or result.has(other) }

  own[own.partition_point(other => other.span.start <= note.span.start)..]
}

fn settled_end(note: Note, later: [Note], meter: Meter) -> Int {
  proved require are_in_order(later) and every other in later { follows(other, note) }

  match (note.release, later.first()) {
    (none, none) => note.span.end.ceil_div(meter.measure_ticks()) * meter.measure_ticks()
    (none, some(_)) => note.span.end
    (some(up), some(next)) if 0 < up - next.press.down <= max_overlap_ms => next.span.start
    (some(up), _) => let_go(note, up, later)
  }
}

// A release can be rounded past a note that was struck after it, if that note was moved back.
fn let_go(note: Note, up: Ms, later: [Note]) -> Int {
  proved require are_in_order(later) and note.release == up
  proved require every other in later { follows(other, note) }
  claim is_let_go_at(result, note, later)

  for other in later {
    if other.span.start >= note.span.end { break }
    if other.press.down >= up { return other.span.start }
  }

  note.span.end
}
