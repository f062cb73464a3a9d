// The command line: it reads each recording, and writes its score and its report.
import cli
import io
import printf
import system
import tasks
import unicode
import unix { Stderr }
import ./exercise { Exercise, Limits }
import ./hands { Reach }
import ./meter { Ms }
import ./plan { Plan }
import ./recording { InvalidRecording, Velocity }
import ./slips { SlipLimits }

type Recordings = List<cli.File> where it.size > 0
type ShiftMs = Int where 1 <= it <= 86_400_000

// Writes recorded piano exercises as ABC scores, and reports the detail that was removed.
//
// A PLAN says which hand plays. `right` or `left` plays every key, `split PITCH` gives that key and
// all above it to the right hand and the rest to the left, and with `both` the hands are guessed.
// Each of these outranks those before it:
// 1. --hands PLAN         for all the recordings
// 2. hands: PLAN          a setting, for one recording from its start
// 3. 4000 hands PLAN      an event, for the `down` lines after it
// 4. 500 down C6 72 left  `left` or `right` at the end of a `down` line, for that press alone
//
// Options:
data Options {
  recordings: Recordings,
  reach: Reach,         // the widest chord for one hand, where an octave is 12
  out: cli.File?,       // save NAME.abc and NAME.report.txt in this folder, and don't print them
  slip: Ms = 40,        // a touch shorter than this is dropped as a slip
  soft: Velocity = 1,   // a touch with a lower velocity than this is dropped as a slip
  shift: ShiftMs = 60,  // report a note that moves by this much or more
  hands: Plan = :both,  // right, left, both, or a split such as "split C4"
}

Options is cli.Cli {
  recordings as "RECORDING",
  reach as "--reach SEMITONES",
  out as "-o --out FOLDER",
  slip as "--slip MS",
  soft as "--soft VELOCITY",
  shift as "--shift MS",
  hands as "--hands PLAN"
}

const exit_bad_recording: u8 = 1
const exit_bad_usage: u8 = 2
const exit_output_lost: u8 = 3

// A file may be of any size, so it's read only where a lack of memory can't end the run.
claim before io.read_text(_, _) inside contain { true }

fn main() -> u8 {
  // Each recording is converted with the limits that the teacher gave.
  claim before convert_file(_, _, given) {
    any cli.read<Options>(_, _, _, _, _) returned asked {
      given.reach == asked.reach
        and given.slip.ms == asked.slip
        and given.slip.velocity == asked.soft
        and given.shift_ms == asked.shift
        and given.plan == asked.hands
    }
  }

  // Nothing is saved until the folder has been checked for clashes with all of the recordings.
  claim never uses files except [files.read, io.make_folders, save]
  claim before save(_, into, _) {
    any cli.read<Options>(_, _, _, _, _) returned asked {
      any prepare_folder(checked, all) returned _ {
        identical(checked, into) and identical(all, asked.recordings)
      }
    }
  }

  // What's saved under a recording's name is its own conversion.
  claim before save(saved, _, source) {
    last convert_file(read_from, _, _) returned made
      and identical(read_from, source)
      and identical(made, saved)
  }

  // Output that's lost is never passed over.
  claim if (print failed io.Error) or (save failed io.Error) { result == 3 }

  options = cli.read<Options>("notate") catch e { return cli.report(e) }
  if options.out is some(folder) {
    prepare_folder(folder.path(), options.recordings) catch e {
      return match e {
        Clash(clash) => complain(exit_bad_usage, clash.message)
        io.Error(error) => complain(exit_output_lost, "{error.unquoted()}")
      }
    }
  }

  limits = Limits {
    reach: options.reach,
    slip: SlipLimits { ms: options.slip, velocity: options.soft },
    shift_ms: options.shift,
    plan: options.hands,
  }

  var exit_code: u8 = 0
  for index, file in options.recordings {
    number = if options.out is none { index + 1 } else { 1 }

    // One bad recording doesn't hold up the others.
    converted = convert_file(file, number, limits) catch e {
      exit_code = complain(exit_bad_recording, e.message)
      continue
    }

    {
      if options.out is some(folder) {
        save(converted, folder.path(), file)
      } else {
        print(converted)
      }
    } catch e {
      return complain(exit_output_lost, "{e.unquoted()}")
    }
  }

  exit_code
}

type BadRecording { message: Text }

fn convert_file(file: cli.File, number: Int, limits: Limits) -> Exercise {
  claim before exercise.convert(contents, _, _, given) {
    given == limits and any io.read_text(path, _) returned found {
      identical(path, file.path()) and found == contents
    }
  }

  name = shown_name(file)
  contain(file.text(), () => exercise.convert(io.read_text(file.path()), name, number, limits))
}

// Reads and converts a recording by itself, so that a panic or a lack of memory loses no other.
fn contain(
  path: Str,
  convert: concurrent fn() -> Exercise fails InvalidRecording | io.Error,
) -> Exercise {
  tasks.isolated(convert) catch e {
    fail BadRecording {
      message: match e {
        InvalidRecording(invalid) => {
          place = if invalid.line is some(line) { "{path}:{line}" } else { "{path}" }
          "{place}: {invalid.problem.message}"
        }
        io.Error(error) => "{error.unquoted()}"
        tasks.StopReport(stop) => "{path}: its conversion was stopped: {stop}"
      },
    }
  }
}

// The file's name without its folder or its extension.
fn exercise_name(path: Str) -> Text {
  name = path.cut_last('/').1 else path
  stem = name.cut_last('.').0
  if stem.is_empty() { name } else { stem }
}

// Two names may look alike once they're safe to print, so this mustn't name a file.
fn shown_name(file: cli.File) -> Text { printf.replace_control_chars(exercise_name(file.text())) }

// A blank line ends a tune, so the scores of several recordings make one ABC file.
fn print(converted: Exercise) {
  claim if succeeds {
    any io.write_stdout(score) returned _ { score == converted.abc + "\n" }
  }

  claim if succeeds {
    any Stderr.write(report) returned :done { report == converted.report + "\n" }
  }

  io.write_stdout(converted.abc + "\n")
  if Stderr.write(converted.report + "\n") is :failed(reason) {
    fail io.Error { path: "standard error", reason }
  }
}

fn score_path(folder: Path, file: cli.File) -> Path { "{folder}/{exercise_name(file.text())}.abc" }

fn report_path(folder: Path, file: cli.File) -> Path {
  "{folder}/{exercise_name(file.text())}.report.txt"
}

type Clash { message: Text }

// Makes the folder, unless a file saved there would replace a recording or another of this run's.
fn prepare_folder(folder: Path, recordings: [cli.File]) {
  // Names are compared without case, since many disks do.
  var by_name = Map<Text, Text>(), inputs = Set<(Int, Int)>(), unseen: io.Error? = none
  for file in recordings {
    name = unicode.name_key(exercise_name(file.text()))
    if by_name.get(name) is some(other) {
      fail Clash { message: "{other} and {file.text()} would be saved under the same name" }
    }

    by_name[name] = file.text()

    found = io.stat(file.path()) catch e {
      unseen = e
      continue
    }

    if found is some(stat) { inputs.add((stat.device, stat.inode)) }
  }

  for file in recordings {
    for path in [score_path(folder, file), report_path(folder, file)] {
      stat = io.stat(path) else continue
      if inputs.has((stat.device, stat.inode)) {
        fail Clash { message: "{path.display()} is a recording, and would be overwritten" }
      }

      // Any file could be a recording that we couldn't look at.
      if unseen is some(e) {
        fail Clash { message: "can't tell whether {path.display()} is a recording: {e.unquoted()}" }
      }
    }
  }

  io.make_folders(folder)
}

// The report goes first, so that a run that's cut short leaves no new score without its report.
fn save(converted: Exercise, folder: Path, file: cli.File) {
  claim never uses files except [io.save]
  claim before io.save(path, contents, _) {
    (identical(path, report_path(folder, file)) and contents == converted.report)
      or (identical(path, score_path(folder, file)) and contents == converted.abc)
  }

  claim if succeeds {
    any io.save(_, contents, _) returned _ { contents == converted.report }
  }

  claim if succeeds {
    any io.save(_, contents, _) returned _ { contents == converted.abc }
  }

  io.save(report_path(folder, file), converted.report)
  io.save(score_path(folder, file), converted.abc)
  io.write_stdout("{shown_name(file)}: {converted.summary}\n")
}

fn complain(exit_code: u8, message: Str) -> u8 {
  io.report(exit_code, "notate: {system.unquoted_line(message)}")
}
