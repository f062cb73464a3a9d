// The whole conversion of one recording, from its text to a score and a report.
import ./abc { Heading }
import ./hands { Reach }
import ./meter { Ms }
import ./notes
import ./recording
import ./report { Report }
import ./score

pub data Limits { reach: Reach, slip_ms: Ms, shift_ms: Ms }

// `summary` is the report in one line.
pub data Exercise { abc: Text, report: Text, summary: Text }

// `name` is the title if the recording has none, and `number` is the tune's in the ABC.
pub fn convert(text: Str, name: Str, number: Int, limits: Limits) -> Exercise {
  Limits { reach, slip_ms, shift_ms } = limits
  played = recording.parse(text)
  title = played.title else name
  transcription = notes.transcribe(played, reach, slip_ms)
  piece = score.lay_out(transcription.notes, played.meter, reach)
  removed = Report { title, recording: played, transcription, piece, reach, shift_ms }
  Exercise {
    abc: abc.write(piece, Heading { number, title, key: played.key, metronome: played.metronome }),
    report: removed.text(),
    summary: removed.summary(),
  }
}
