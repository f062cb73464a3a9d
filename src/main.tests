// These tests run the real main on a simulated machine. They're about the command line and its
// files, and music.tests is about what becomes of the playing.
import sim
import server/scenarios { CommandResult, read_file, run_command, start_command, write_file }
import ./command { Tune, record }

const recorded = """
  tempo: 100
  meter: 2/4
  0 down C4
  600 up C4
  650 down E4
  1200 up E4
  """

fn with_tool(scene: fn()) {
  files = [("week1/third.txt", recorded), ("bad.txt", "tempo: 100\n5 down H4\n"), ("empty.txt", "")]
  scenarios.run(main, autostart: false, files: files.map(x => (x.0, x.1.bytes)), scene)
}

const expected_abc = """
  X:1
  T:third
  M:2/4
  L:1/8
  Q:1/4=100
  %%score \{(RH1) | (LH1)}
  V:RH1 clef=treble
  V:LH1 clef=bass
  K:C
  [V:RH1] C2 E2 |]
  [V:LH1] z4 |]

  """

const expected_report = """
  third
  1 measure from 2 key presses: 2 written, 0 dropped.

  Also removed:
    unevenness of up to 50 ms in 1 note

  """

const expected_summary = "1 measure from 2 key presses: 2 written, 0 dropped."

// Printing

test "the score goes to standard output, and the report to standard error" with scenarios {
  with_tool(() => {
    expect run_command("--reach 12 week1/third.txt")
      == CommandResult { stdout: expected_abc + "\n", stderr: expected_report + "\n" }
  })
}

test "output that's lost is an error" with scenarios {
  with_tool(() => {
    process = start_command("--reach 12 week1/third.txt")
    process.close_output()
    expect process.wait_for_exit(1m) == 3
  })
}

// Options

test "the reach and a recording have to be given" with scenarios {
  with_tool(() => {
    result = run_command(each("bad.txt", "--reach 12", "--reach 0 bad.txt"))
    expect result.exit_code == 2 and result.stdout == ""
  })
}

test "by default, a slip is under 40 ms and a large shift is from 60 ms" with scenarios {
  with_tool(() => {
    write_file(
      "limits.txt",
      """
        tempo: 100
        meter: 4/4
        59 down C4
        99 up C4
        660 down D4
        1200 up D4
        1200 down E4
        1239 up E4
        """,
    )
    report = run_command("--reach 12 limits.txt").stderr
    expect report.contains("2 written, 1 dropped") and report.contains("E4 was touched for 39 ms")
    expect report.count("was played") == 1 and report.contains("D4 was played 60 ms late")
  })
}

test "the limits can be changed" with scenarios {
  with_tool(() => {
    expect run_command("--reach 12 --shift 50 week1/third.txt").stderr.contains("50 ms late")
    expect run_command("--reach 12 --slip 551 week1/third.txt").stderr.contains("1 dropped")
  })
}

test "a wrong --soft converts nothing" with scenarios {
  with_tool(() => {
    wrong = each("128", "0", "-1", "20.5", "pp", "''")
    ran = run_command("--reach 12 --soft {wrong} {each("", "--out scores")} week1/third.txt")
    expect ran.exit_code == 2 and ran.stdout == "" and read_file("scores/third.abc") is none
    expect ran.stderr.lines()[0].contains("--soft")
  })
}

test "--help shows --soft" with scenarios {
  with_tool(() => {
    expect run_command("--help").stdout.contains("--soft VELOCITY")
  })
}

fn quarters(keys: Str) -> Text {
  var lines = List<Text>()
  for index, key in keys.words().list() {
    lines.push("{1000 * index} down {key}, {1000 * index + 980} up {key}")
  }

  lines.join(", ")
}

test "--hands is for each recording that has no setting of its own" with scenarios {
  with_tool(() => {
    record("a.txt", quarters("E4 F4 G4 A4"))
    record("b.txt", "{quarters("C3 D3 E3 F3")}, hands: right")
    record("c.txt", "hands: both, {quarters("E4 F4 G4 A4")}")
    ran = run_command("--reach 12 --hands 'split 67' a.txt b.txt c.txt")
    summary = "1 measure from 4 key presses: 4 written, 0 dropped."
    stated = "{summary} Hands: 4 stated, 0 guessed."
    tunes = [
      Tune { number: 1, title: "a", left_clef: "treble", right: "z4 G2 A2", left: "E2 F2 z4" },
      Tune { number: 2, title: "b", right_clef: "bass", right: "C,2 D,2 E,2 F,2" },
      Tune { number: 3, title: "c", right: "E2 F2 G2 A2" },
    ]
    expect ran == CommandResult {
      stdout: tunes.map(tune => tune.abc()).join(""),
      stderr: "a\n{stated}\n\nb\n{stated}\n\nc\n{summary}\n\n",
    }

    expect run_command("--reach 12 --hands left --out scores a.txt c.txt")
      == CommandResult { stdout: "a: {stated}\nc: {summary}\n" }
  })
}

test "a wrong --hands converts nothing, and says what's allowed" with scenarios {
  with_tool(() => {
    ran = run_command(
      "--reach 12 --hands {each("up", "''", "split", "'split H4'")} --out scores week1/third.txt"
    )
    expect ran.exit_code == 2 and ran.stdout == "" and read_file("scores/third.abc") is none
    expect ran.stderr.contains(`--hands has to be right, left, both or "split PITCH"`)
  })
}

test "--help shows each way to state the hands" with scenarios {
  with_tool(() => {
    help = run_command("--help").stdout
    for form in ["--hands PLAN", "hands: PLAN", "4000 hands PLAN", "C6 72 left", "split PITCH"] {
      expect help.contains(form)
    }
  })
}

// Bad recordings

test "a bad recording is named, and the others are still converted" with scenarios {
  with_tool(() => {
    expect run_command("--reach 12 bad.txt missing.txt empty.txt week1/third.txt")
      == CommandResult {
        exit_code: 1,
        stdout: expected_abc.replace("X:1", "X:4") + "\n",
        stderr: """
          notate: bad.txt:2: a pitch is a name from A0 to C8, or a MIDI number from 21 to 108
          notate: missing.txt: no such file or folder
          notate: empty.txt: there is no tempo, such as `tempo: 90`
          {expected_report}

          """,
      }
  })
}

test "a wrong plan refuses just its own recording" with scenarios {
  with_tool(() => {
    record("a.txt", "0 hands split H4, 0 down C4, 4000 up C4")
    record("b.txt", "0 hands split C5, 0 down B4, 4000 up B4")
    ran = run_command("--reach 12 a.txt b.txt")
    tune = Tune { number: 2, title: "b", left_clef: "treble", right: "z8", left: "B8" }
    expect ran.exit_code == 1 and ran.stdout == tune.abc()
    expect ran.stderr.starts_with("notate: a.txt:3: a plan for the hands is right, left, both or")
  })
}

test "a panic in a conversion counts as a bad recording" {
  sim.allow_panics(1)
  expect contain("a.txt", () => panic("a bug")) fails BadRecording {
    message: "a.txt: its conversion was stopped: the work panicked",
  }
}

// The names of files

test "an exercise is named after its file" {
  expect exercise_name(each("a.b/練習.1.txt", "練習.1.txt")) == "練習.1"
  expect exercise_name("a.b/scale") == "scale" and exercise_name(".scale") == ".scale"
}

test "a recording's name is kept exactly, whatever bytes it has" (bytes: List<u8>) {
  stem = system.decode_file_name(concat(["a", bytes.filter(byte => byte != '/')]))
  expect exercise_name("week1/{stem}.txt") == stem
}

test "a name can't send codes to the terminal" with scenarios {
  with_tool(() => {
    write_file("a\u{1b}c.txt", recorded)
    result = run_command("--reach 12 {each("", "--out scores ")}a\u{1b}c.txt")
    shown = result.stdout + result.stderr
    expect result.exit_code == 0 and shown.contains("a\u{fffd}c") and not shown.contains("\u{1b}")
  })
}

// Saving

test "--out saves a score and a report for each good recording" with scenarios {
  with_tool(() => {
    write_file("練習.txt", recorded)
    result = run_command("--reach 12 --out new/scores 練習.txt bad.txt week1/third.txt")
    expect result.exit_code == 1
    expect result.stdout == "練習: {expected_summary}\nthird: {expected_summary}\n"
    expect read_file("new/scores/third.abc") == expected_abc
    expect read_file("new/scores/third.report.txt") == expected_report
    expect read_file("new/scores/練習.abc") == expected_abc.replace("third", "練習")
    expect read_file("new/scores/bad.abc") is none
  })
}

test "two recordings with one name are refused before anything is saved" with scenarios {
  with_tool(() => {
    write_file("Third.log", recorded)
    expect run_command("--reach 12 --out scores week1/third.txt Third.log") == CommandResult {
      exit_code: 2,
      stderr: "notate: week1/third.txt and Third.log would be saved under the same name\n",
    }

    expect read_file("scores/third.abc") is none
  })
}

test "names clash across folders, and then neither a score nor a report is saved" with scenarios {
  with_tool(() => {
    for path in ["week1/scale.txt", "week2/Scale.txt"] { record(path, "0 down C5, 3980 up C5") }
    expect run_command("--reach 12 --out scores week1/scale.txt week2/Scale.txt") == CommandResult {
      exit_code: 2,
      stderr: "notate: week1/scale.txt and week2/Scale.txt would be saved under the same name\n",
    }

    for name in ["scale.abc", "scale.report.txt", "Scale.abc", "Scale.report.txt"] {
      expect read_file("scores/{name}") is none
    }
  })
}

test "names that differ only in an accented letter's case or encoding clash too" with scenarios {
  with_tool(() => {
    other = each("Étude.txt", "e\u{301}tude.txt")
    for name in ["étude.txt", other] { write_file(name, recorded) }
    expect run_command("--reach 12 --out scores étude.txt {other}").exit_code == 2
    expect read_file("scores/étude.abc") is none
  })
}

test "a recording is never overwritten" with scenarios {
  with_tool(() => {
    victim = each("week1/scale.abc", "week1/third.report.txt")
    write_file(victim, recorded)
    expect run_command("--reach 12 --out week1 week1/third.txt ./{victim}") == CommandResult {
      exit_code: 2,
      stderr: "notate: {victim} is a recording, and would be overwritten\n",
    }

    expect read_file(victim) == recorded
  })
}

test "a folder that can't be made is an error" with scenarios {
  with_tool(() => {
    expect run_command("--reach 12 --out bad.txt week1/third.txt").exit_code == 3
  })
}

test "whatever fails, a score is whole and has its report" with scenarios {
  with_tool(() => {
    simulate(() => {
      _ = start_command("--reach 12 --out scores week1/third.txt").wait_for_exit(1h)
    })

    if read_file("scores/third.abc") is some(saved) {
      expect saved == expected_abc and read_file("scores/third.report.txt") == expected_report
    }

    expect read_file("week1/third.txt") == recorded
  })
}

test "whatever fails, a recording isn't overwritten" with scenarios {
  with_tool(() => {
    victim = each("week1/scale.abc", "week1/third.report.txt")
    write_file(victim, recorded)
    simulate(() => {
      _ = start_command("--reach 12 --out week1 week1/third.txt ./{victim}").wait_for_exit(1h)
    })

    expect read_file(victim) == recorded
  })
}

test "a recording that can't be looked at isn't overwritten" with scenarios {
  with_tool(() => {
    write_file("week1/scale.abc", recorded)
    simulate(replay: "error(FileInfo.stat, 2, failed(other))", () => {
      result = run_command("--reach 12 --out week1 week1/third.txt ./week1/scale.abc")
      expect result.exit_code == 2
      expect result.stderr.starts_with(
        "notate: can't tell whether week1/scale.abc is a recording: ./week1/scale.abc: "
      )
    })

    expect read_file("week1/scale.abc") == recorded and read_file("week1/third.abc") is none
  })
}

test "one that can't be looked at doesn't hold up a run that replaces nothing" with scenarios {
  with_tool(() => {
    write_file("private/scale.txt", recorded)
    scenarios.main_host().edit_disk(disk => { disk.denied = ["private", "private/scale.txt"] })
    expect run_command("--reach 12 --out scores private/scale.txt week1/third.txt")
      == CommandResult {
        exit_code: 1,
        stdout: "third: {expected_summary}\n",
        stderr: "notate: private/scale.txt: access is denied\n",
      }

    expect run_command("--reach 12 --out scores private/scale.txt week1/third.txt").exit_code == 2
  })
}
