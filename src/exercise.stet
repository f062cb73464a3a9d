// The whole conversion of one recording, from its text to a score and a report.
part proofs/exercise

import ./abc { Heading }
import ./endings
import ./hands { Reach }
import ./meter { Ms }
import ./notes { Dropped, Note, Transcription }
import ./plan { Plan }
import ./recording { Press, Recording, Velocity }
import ./report { Report }
import ./score { Score }
import ./slips { SlipLimits }

pub data Limits { reach: Reach, slip: SlipLimits, shift_ms: Ms, plan: Plan = :both }

// `summary` is the report in one line. The last two fields are what the texts were written from.
pub data Exercise {
  abc: Text,
  report: Text,
  summary: Text,
  transcription: ProofOnly<Transcription>,
  piece: ProofOnly<Score>,
}

// Whether a notehead stands for a line of the recording, and has the pitch that the line names.
spec fn is_on_a_staff(piece: Score, line_number: Int, line: [u8]) -> Bool {
  any note: Note {
    note.press.line == line_number
      and recording.is_press_of(line, note.press.pitch, note.press.down)
      and piece.has_head_for(note)
  }
}

spec fn is_listed_as_dropped(text: [u8], line_number: Int) -> Bool {
  any each: Dropped {
    each.press.line == line_number and report.dropped_entry(each).is_in(text)
  }
}

spec fn Exercise.keeps_every_press(self, lines: [Str]) -> Bool {
  every index, line in lines {
    if recording.is_event(line, "down") {
      is_on_a_staff(@piece, index + 1, line) or is_listed_as_dropped(@report, index + 1)
    }
  }
}

// Whether a press's own line gives a velocity below the limit, and the report has that velocity.
spec fn Exercise.lists_as_soft(self, press: Press, lines: [Str], limit: Int) -> Bool {
  any velocity: Velocity {
    1 <= press.line <= lines.size
      and recording.velocity_on(lines[press.line - 1]) == Int(velocity)
      and velocity < limit
      and report.dropped_entry(Dropped { press, reason: :slip(:soft(velocity)) }).is_in(@report)
  }
}

// `name` is the title if the recording has none, and `number` is the tune's in the ABC.
pub fn convert(text: Str, name: Str, number: Int, limits: Limits) -> Exercise {
  // Nothing is refused once it has been read.
  claim succeeds == (recording.parse(text, limits.plan) succeeds)

  // The notes are `transcribe`'s own, and the ABC is written from their score and the settings.
  claim if succeeds and recording.parse(text, limits.plan) returns given {
    result.transcription == notes.transcribe(given, limits.reach, limits.slip)
      and result.abc == abc.write(result.piece, Heading {
        number,
        title: given.title else name,
        key: given.key,
        metronome: given.metronome,
      })
  }

  // Each `down` line is one press, which becomes one note or is dropped. No note is made up.
  claim if succeeds and recording.parse(text, limits.plan) returns given {
    given.has_presses_of(recording.lines_of(text))
      and result.transcription.accounts_for(given.presses)
  }

  // No key that the teacher pressed goes missing without her being told.
  claim if succeeds { result.keeps_every_press(recording.lines_of(text)) } by {
    no_press_is_lost(result, recording.parse(text, limits.plan), recording.lines_of(text))
  }

  // A press is dropped as a slip just when it's too brief, or its line's velocity is too low.
  claim if succeeds and recording.parse(text, limits.plan) returns given {
    given.has_velocities_of(recording.lines_of(text))
      and slips.are_right(result.transcription, limits.slip)
  }

  // A key that's still down when the recording stops is never a slip.
  claim if succeeds {
    every each in result.transcription.dropped {
      each.reason is not :slip(_) or not each.press.is_left_down(recording.lines_of(text))
    }
  }

  // A press that's long enough to be a note is a slip only if its own line gives a velocity below
  // the limit, and the report then has that velocity.
  claim if succeeds {
    every each in result.transcription.dropped {
      if each.reason is :slip(_) and each.press.up - each.press.down >= limits.slip.ms {
        result.lists_as_soft(each.press, recording.lines_of(text), limits.slip.velocity)
      }
    }
  } by {
    soft_slip_is_listed(
      each,
      result,
      recording.parse(text, limits.plan),
      recording.lines_of(text),
      limits.slip,
    )
  }

  // A note is in the hand that the text or the plan states for it, if either does.
  claim if succeeds and recording.parse(text, limits.plan) returns given {
    given.has_hands_of(recording.lines_of(text), limits.plan)
      and result.transcription.keeps_stated_hands()
  }

  // A note is never held into a later one of its hand that was struck once its key had come up.
  claim if succeeds { endings.are_let_go(result.transcription.notes) }

  // Every voice fills each measure exactly. The score has the whole of each note, on its own hand's
  // staff, and nothing else.
  claim if succeeds and recording.parse(text, limits.plan) returns given {
    result.piece.shows(result.transcription.notes, given.meter)
  }

  // No chord in one hand is beyond the reach without being flagged.
  claim if succeeds {
    result.piece.flags_all(result.transcription.notes, limits.reach)
  }

  // The report has a line for each dropped press, each large shift and each pedaling in the text.
  claim if succeeds and recording.parse(text, limits.plan) returns given {
    given.has_pedaling_of(recording.lines_of(text))
      and report.lists_all(result.report, given, result.transcription, limits.shift_ms)
  }

  Limits { reach, slip, shift_ms, .. } = limits
  played = recording.parse(text, limits.plan)
  title = played.title else name
  transcription = notes.transcribe(played, reach, slip)
  piece = score.lay_out(transcription.notes, played.meter, reach)
  removed = Report { title, recording: played, transcription, piece, reach, shift_ms }
  Exercise {
    abc: abc.write(piece, Heading { number, title, key: played.key, metronome: played.metronome }),
    report: removed.text(),
    summary: removed.summary(),
    transcription: proof_only(transcription),
    piece: proof_only(piece),
  }
}
