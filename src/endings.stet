// Settles the ends that depend on a hand's next note in the score. That's only known once repeated
// presses have been merged, since merging can take a note from one hand and give it to the other.
part proofs/endings

import ./hands { Hand }
import ./meter { Meter }
import ./notes { Note }
import ./rhythm { Span }

// A key that comes up this soon after its hand's next note is struck was played legato.
const max_overlap_ms = 80

spec fn follows(later: Note, note: Note) -> Bool {
  later.hand == note.hand and later.span.start > note.span.start
}

// Whether a note's key is still down, and its hand starts nothing after it.
spec fn is_left_sounding(note: Note, written: [Note]) -> Bool {
  note.release is none and every other in written { not follows(other, note) }
}

spec fn is_no_later(a: Note, b: Note) -> Bool {
  a.span.start < b.span.start or (a.span.start == b.span.start and a.press.down <= b.press.down)
}

// Whether `next` is the first key to go down in the hand's next written note or chord.
spec fn is_next(next: Note, note: Note, written: [Note]) -> Bool {
  follows(next, note)
    and every other in written { not follows(other, note) or is_no_later(next, other) }
}

spec fn is_legato_into(next: Note, note: Note, written: [Note]) -> Bool {
  is_next(next, note, written) and note.release is some(up) and 1 <= up - next.press.down <= 80
}

// Whether `settled` is one of the written notes, with the end that it should have.
spec fn is_settled(settled: Note, note: Note, written: [Note], meter: Meter) -> Bool {
  end = settled.span.end
  settled == Note { ..note, span: settled.span }
    and settled.span.start == note.span.start
    and if is_left_sounding(note, written) {
      end % meter.measure_ticks() == 0 and 0 <= end - note.span.end < meter.measure_ticks()
    } else if any next in written { is_legato_into(next, note, written) } {
      any next in written { is_next(next, note, written) and end == next.span.start }
    } else {
      end == note.span.end
    }
}

pub spec fn are_settled(settled: [Note], written: [Note], meter: Meter) -> Bool {
  settled.size == written.size
    and every i, note in written { is_settled(settled[i], note, written, meter) }
}

// Whether no note is held into a later one of its hand that was struck once its key had come up.
pub spec fn are_let_go(written: [Note]) -> Bool {
  every note in written, later in written {
    if follows(later, note) and note.release is some(up) and up <= later.press.down {
      note.span.end <= later.span.start
    }
  }
}

pub fn settle(written: [Note], meter: Meter) -> List<Note> {
  proved require notes.are_writable(written, meter)
  claim notes.are_writable(result, meter)
  claim are_settled(result, written, meter)
  claim are_let_go(result)

  (right, left) = (in_order(written, :right), in_order(written, :left))
  var settled = List<Note>()
  for index, note in written {
    invariant settled.size == index

    next = next_after(note, if note.hand == :right { right } else { left })
    prove if next is some(first) {
      written.has(first) and is_next(first, note, written)
    } else {
      every other in written { not follows(other, note) }
    }

    settled.push(Note { ..note, span: Span { ..note.span, end: settled_end(note, next, meter) } })
    prove is_settled(settled[index], note, written, meter)
  }

  proof stay_writable(settled, written, meter)
  settled
}

fn in_order(written: [Note], hand: Hand) -> List<Note> {
  claim are_in_order(result)
  claim every note in result { note.hand == hand and written.has(note) }
  claim every note in written { note.hand != hand or result.has(note) }

  written.filter(note => note.hand == hand).sorted_by(note => (note.span.start, note.press.down))
}

fn next_after(note: Note, own: [Note]) -> Note? {
  proved require are_in_order(own) and every other in own { other.hand == note.hand }
  claim if result is some(next) {
    own.has(next) and is_next(next, note, own)
  } else {
    every other in own { not follows(other, note) }
  }

  own.get(own.partition_point(other => other.span.start <= note.span.start))
}

fn settled_end(note: Note, following: Note?, meter: Meter) -> Int {
  match (note.release, following) {
    (none, none) => note.span.end.ceil_div(meter.measure_ticks()) * meter.measure_ticks()
    (some(up), some(next)) if 0 < up - next.press.down <= max_overlap_ms => next.span.start
    else => note.span.end
  }
}
