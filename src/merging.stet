// Makes one note of the presses of a key that fall on one written moment, and drops all but the
// first as bounces.
import ./hands { Hand }
import ./meter { Ms }
import ./notes { Dropped, Note, Transcription }
import ./pitch { Pitch }
import ./recording { Press }

// Whether two notes strike the same key on the same written moment.
pub spec fn coincide(a: Note, b: Note) -> Bool {
  a.press.pitch == b.press.pitch and a.span.start == b.span.start
}

pub spec fn are_distinct(written: [Note]) -> Bool {
  every i in 0..written.size, j in 0..written.size {
    i == j or not coincide(written[i], written[j])
  }
}

// Whether this press, or an earlier one, is written on its key and moment, for at least as long.
pub spec fn is_heard(own: Note, written: [Note]) -> Bool {
  any note in written {
    coincide(note, own) and note.span.end >= own.span.end and note.press.line <= own.press.line
  }
}

// Whether a note's release is the last among the presses on its key and moment.
pub spec fn has_last_release(note: Note, drafts: [Note]) -> Bool {
  (any own in drafts { coincide(note, own) and own.press.release() == note.release })
    and every own in drafts {
      if coincide(note, own) and note.release is some(up) {
        not own.press.is_still_down and own.press.up <= up
      }
    }
}

// Whether a note has the first hand that's stated among the presses on its key and moment, if any
// is.
pub spec fn has_first_stated_hand(note: Note, drafts: [Note]) -> Bool {
  every own in drafts {
    if coincide(note, own) and own.press.stated_hand is not none {
      any first in drafts {
        coincide(note, first)
          and first.press.line <= own.press.line
          and first.press.stated_hand == note.hand
      }
    }
  }
}

pub spec fn has_stated_press(note: Note, drafts: [Note]) -> Bool {
  any own in drafts { coincide(note, own) and own.press.stated_hand is not none }
}

// Whether a note stands for its own press alone.
pub spec fn is_unmerged(note: Note) -> Bool {
  note.release == note.press.release() and note.is_stated == (note.press.stated_hand is not none)
}

// Writes one note wherever a key is struck more than once on a tick, whichever hands struck it. It
// stands for the first press, and has the hand and span of the longest, and the last release.
pub fn merge(drafts: [Note]) -> Transcription {
  proved require every own in drafts { is_unmerged(own) }
  claim every press: Press {
    result.mentions(press) == drafts.count(note => note.press == press)
  }

  claim every note in result.notes {
    any own in drafts { coincide(own, note) and own.press == note.press }
  }

  claim every each in result.dropped {
    each.reason == :bounce and any own in drafts { own.press == each.press }
  }

  claim every note in result.notes {
    any own in drafts {
      coincide(own, note) and own.hand == note.hand and own.span == note.span
    }
  }

  claim are_distinct(result.notes) and every own in drafts { is_heard(own, result.notes) }
  claim every note in result.notes { has_last_release(note, drafts) }
  claim every note in result.notes { note.is_stated == has_stated_press(note, drafts) }

  var written = List<Note>(), dropped = List<Dropped>()
  var places = Map<(Pitch, Int), Int>()  // Where in `written` each key and start is.
  for index, note in drafts {
    invariant every press: Press {
      written.count(each => each.press == press) + dropped.count(each => each.press == press)
        == drafts[..index].count(each => each.press == press)
    }

    invariant every i, each in written { places.get(each.key_and_start()) == i }
    invariant every key, i in places { 0 <= i < written.size and key == written[i].key_and_start() }

    invariant every i in 0..index { is_heard(drafts[i], written) }
    invariant every each in written { has_last_release(each, drafts[..index]) }
    invariant every each in written { each.is_stated == has_stated_press(each, drafts[..index]) }
    invariant every each in written {
      any own in drafts { coincide(own, each) and own.press == each.press }
    }

    invariant every each in written {
      any own in drafts {
        coincide(own, each) and own.hand == each.hand and own.span == each.span
      }
    }

    invariant every each in dropped {
      each.reason == :bounce and any own in drafts { own.press == each.press }
    }

    if places.get(note.key_and_start()) is some(place) {
      rival = written[place]
      (first, second) = if note.press.line < rival.press.line {
        (note.press, rival.press)
      } else {
        (rival.press, note.press)
      }

      longest = if note.span.end > rival.span.end { note } else { rival }
      written[place] = Note {
        ..longest,
        press: first,
        release: later_release(note.release, rival.release),
        is_stated: note.is_stated or rival.is_stated,
      }

      dropped.push(Dropped { press: second, reason: :bounce })
    } else {
      places[note.key_and_start()] = written.size
      written.push(note)
    }
  }

  Transcription { notes: written, dropped }
}

// There's none if either press is still down.
fn later_release(a: Ms?, b: Ms?) -> Ms? { max(try a, try b) }

// By line, the hand that each press is written in, once those on one key and moment are merged.
pub fn written_hands(drafts: [Note]) -> Map<Int, Hand> {
  proved require every own in drafts { is_unmerged(own) }

  merged = Map.of(merge(drafts).notes, note => (note.key_and_start(), note.hand))
  Map.of(
    drafts,
    own => (own.press.line, merged.get(own.key_and_start()) else panic("each draft is heard")),
  )
}
