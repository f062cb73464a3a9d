// The command line: it reads each recording, and writes its score and its report.
import cli
import io
import printf
import system
import ./exercise { Exercise, Limits }
import ./hands { Reach }
import ./meter { Ms }

type Recordings = List<cli.File> where it.size > 0
type ShiftMs = Int where 1 <= it <= 86_400_000

// Writes recorded piano exercises as ABC scores, and reports the detail that was removed.
data Options {
  recordings: Recordings,
  reach: Reach,         // the widest chord for one hand, where an octave is 12
  slip: Ms = 40,        // a touch shorter than this is dropped as a slip
  shift: ShiftMs = 60,  // report a note that moves by this much or more
}

Options is cli.Cli {
  recordings as "RECORDING",
  reach as "--reach SEMITONES",
  slip as "--slip MS",
  shift as "--shift MS"
}

const exit_bad_recording: u8 = 1
const exit_output_lost: u8 = 3

fn main() -> u8 {
  options = cli.read<Options>("notate") catch e { return cli.report(e) }
  limits = Limits { reach: options.reach, slip_ms: options.slip, shift_ms: options.shift }
  var exit_code: u8 = 0
  for index, file in options.recordings {
    // One bad recording doesn't hold up the others.
    converted = convert_file(file, index + 1, limits) catch e {
      exit_code = complain(exit_bad_recording, e.message)
      continue
    }

    print(converted) catch e { return complain(exit_output_lost, "{e.unquoted()}") }
  }

  exit_code
}

type BadRecording { message: Text }

fn convert_file(file: cli.File, number: Int, limits: Limits) -> Exercise {
  text = io.read_text(file.path()) catch e { fail BadRecording { message: "{e.unquoted()}" } }
  exercise.convert(text, exercise_name(file.text()), number, limits) catch invalid {
    place = if invalid.line is some(line) { "{file.text()}:{line}" } else { "{file.text()}" }
    fail BadRecording { message: "{place}: {invalid.problem.message}" }
  }
}

// The file's name without its folder or its extension.
fn exercise_name(path: Str) -> Text {
  name = path.cut_last('/').1 else path
  stem = name.cut_last('.').0
  printf.replace_control_chars(if stem.is_empty() { name } else { stem })
}

// A blank line ends a tune, so the scores of several recordings make one ABC file.
fn print(converted: Exercise) {
  io.write_stdout(converted.abc + "\n")
  io.print_error(converted.report)
}

fn complain(exit_code: u8, message: Str) -> u8 {
  io.report(exit_code, "notate: {system.unquoted_line(message)}")
}
