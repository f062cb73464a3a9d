// These tests run the real main on a simulated machine.
import sim
import server/scenarios { CommandResult, read_file, run_command, start_command, write_file }
import ./abc_reader

const recorded = """
  tempo: 100
  meter: 2/4
  0 down C4
  600 up C4
  650 down E4
  1200 up E4
  """

fn with_tool(scene: fn()) {
  files = [("week1/third.txt", recorded), ("bad.txt", "tempo: 100\n5 down H4\n"), ("empty.txt", "")]
  scenarios.run(main, autostart: false, files: files.map(x => (x.0, x.1.bytes)), scene)
}

const expected_abc = """
  X:1
  T:third
  M:2/4
  L:1/8
  Q:1/4=100
  %%score \{(RH1) | (LH1)}
  V:RH1 clef=treble
  V:LH1 clef=bass
  K:C
  [V:RH1] C2 E2 |]
  [V:LH1] z4 |]

  """

const expected_report = """
  third
  1 measure from 2 key presses: 2 written, 0 dropped.

  Also removed:
    unevenness of up to 50 ms in 1 note

  """

test "the score goes to standard output, and the report to standard error" with scenarios {
  with_tool(() => {
    expect run_command("--reach 12 week1/third.txt")
      == CommandResult { stdout: expected_abc + "\n", stderr: expected_report + "\n" }
  })
}

test "by default, a slip is under 40 ms and a large shift is from 60 ms" with scenarios {
  with_tool(() => {
    write_file(
      "limits.txt",
      """
        tempo: 100
        meter: 4/4
        59 down C4
        99 up C4
        660 down D4
        1200 up D4
        1200 down E4
        1239 up E4
        """,
    )
    report = run_command("--reach 12 limits.txt").stderr
    expect report.contains("2 written, 1 dropped") and report.contains("E4 was touched for 39 ms")
    expect report.count("was played") == 1 and report.contains("D4 was played 60 ms late")
  })
}

test "the limits can be changed" with scenarios {
  with_tool(() => {
    expect run_command("--reach 12 --shift 50 week1/third.txt").stderr.contains("50 ms late")
    expect run_command("--reach 12 --slip 551 week1/third.txt").stderr.contains("1 dropped")
  })
}

// Runs the command on these events, which have commas between them and start on line 3. Expects
// these lines of music, and this report below its title.
fn check_conversion(tempo: Int, time_signature: Str, events: Str, music: [Str], report: Str) {
  write_file("x.txt", "tempo: {tempo}\nmeter: {time_signature}\n{events.replace(", ", "\n")}\n")
  ran = run_command("--reach 12 x.txt")
  expect ran.exit_code == 0
  expect ran.stdout.cut_text("K:C\n").1 == "{music.join("\n")}\n\n"
  expect ran.stderr == "x\n{report}\n\n"
}

test "a bounced key that's held to its end has no shift" with scenarios {
  with_tool(() => {
    check_conversion(
      60,
      "4/4",
      "0 down C5, 42 up C5, 50 down C5, 1980 up C5, 2000 down D5, 3980 up D5",
      ["[V:RH1] c4 d4 |]", "[V:LH1] z8 |]"],
      """
        1 measure from 3 key presses: 2 written, 1 dropped.

        Dropped:
          measure 1, beat 1 (line 5): C5 was struck again too soon to be written twice
        """,
    )
  })
}

test "a bounced key's last release is reported on its first press's line" with scenarios {
  with_tool(() => {
    check_conversion(
      60,
      "4/4",
      "0 down C5, 42 up C5, 50 down C5, 3550 up C5, 4000 down D5, 7950 up D5",
      ["[V:RH1] c8 | d8 |]", "[V:LH1] z8 | z8 |]"],
      """
        2 measures from 3 key presses: 2 written, 1 dropped.

        Dropped:
          measure 1, beat 1 (line 5): C5 was struck again too soon to be written twice

        Timing shifts of 60 ms or more:
          measure 1, beat 1 (line 3): C5 was released 450 ms early
        """,
    )
  })
}

// The ABC of an exercise in 4/4 at a tempo of 60. Each staff is a clef and one voice's music.
fn tune(number: Int, title: Str, right: (Str, Str), left: (Str, Str)) -> Text {
  "X:{number}\nT:{title}\nM:4/4\nL:1/8\nQ:1/4=60\n%%score \{(RH1) | (LH1)}\n"
    + "V:RH1 clef={right.0}\nV:LH1 clef={left.0}\nK:C\n[V:RH1] {right.1} |]\n[V:LH1] {left.1} |]\n\n"
}

// Saves such an exercise. The lines have commas between them.
fn record(path: Str, lines: Str) {
  write_file(path, "tempo: 60\nmeter: 4/4\n{lines.replace(", ", "\n")}\n")
}

// Runs the command on these lines, and expects these staves and this summary.
fn check_hands(lines: Str, right: (Str, Str), left: (Str, Str), summary: Str) {
  record("x.txt", lines)
  ran = run_command("--reach 12 x.txt")
  expect ran.exit_code == 0 and ran.stdout == tune(1, "x", right, left)
  expect ran.stderr.lines()[1].ends_with(summary)
}

test "a scale that's stated for the left hand stays there" with scenarios {
  with_tool(() => {
    check_hands(
      "hands: left, 0 down G3, 480 up G3, 500 down A3, 980 up A3, 1000 down B3, 1480 up B3, "
        + "1500 down C4, 1980 up C4, 2000 down D4, 2480 up D4, 2500 down E4, 2980 up E4, "
        + "3000 down F4, 3480 up F4, 3500 down G4, 3980 up G4",
      ("treble", "z8"),
      ("bass", "G,A, B,C DE FG"),
      "8 written, 0 dropped. Hands: 8 stated, 0 guessed.",
    )
  })
}

test "each side of a split has its own rhythm" with scenarios {
  with_tool(() => {
    check_hands(
      "hands: split C4, 0 down C4, 980 up C4, 1000 down D4, 1980 up D4, 2000 down B3, "
        + "2980 up B3, 3000 down A3, 3980 up A3, 4000 down C4, 4000 down B3, 4320 up C4, "
        + "4333 down D4, 4480 up B3, 4500 down A3, 4653 up D4, 4667 down E4, 4980 up A3, "
        + "4987 up E4, 5000 down C4, 5000 down G3, 5980 up C4, 5980 up G3",
      ("treble", "C2 D2 z4 | (3CDE C2 z4"),
      ("bass", "z4 B,2 A,2 | B,A, G,2 z4"),
      "Hands: 11 stated, 0 guessed.",
    )
  })
}

test "a change of plan leaves the keys that are down as they are" with scenarios {
  with_tool(() => {
    check_hands(
      "hands: right, 0 down B3, 1000 hands left, 1000 down E4, 1980 up B3, 1980 up E4, "
        + "2000 down F4, 2000 hands right, 2000 down A3, 3980 up F4, 3980 up A3, "
        + "4000 hands both, 4000 down C3, 4000 down G5, 13000 hands left",
      ("treble", "B,4 A,4 | g8"),
      ("bass", "z2 E2 F4 | C,8"),
      "2 measures from 6 key presses: 6 written, 0 dropped. Hands: 4 stated, 2 guessed.",
    )
  })
}

test "a key that's struck with a crossed hand goes to the other" with scenarios {
  with_tool(() => {
    check_hands(
      "0 down C4, 0 down C6 72 left, 2000 up C4, 2000 up C6",
      ("treble", "C4 z4"),
      ("treble", "c'4 z4"),
      "Hands: 1 stated, 1 guessed.",
    )
  })
}

test "a stated chord that's too wide is flagged, and a stated slip is dropped" with scenarios {
  with_tool(() => {
    check_hands(
      "hands: left, 0 down C3, 0 down E4, 0 down G4 right, 10 down A4 right, 30 up A4, "
        + "4000 up C3, 4000 up E4, 4000 up G4",
      ("treble", "G8"),
      ("bass", `"^reach"[C,E]8`),
      "3 written, 1 dropped. 1 chord is too wide. Hands: 3 stated, 0 guessed.",
    )
  })
}

test "a bounced key is written in the first hand that's stated for it" with scenarios {
  with_tool(() => {
    check_hands(
      "0 down C5 left, 45 up C5, 50 down C5, 1990 up C5, 2000 down E5, 2045 up E5, "
        + "2050 down E5 left, 3990 up E5, 4000 down G5 left, 4045 up G5, 4050 down G5 right, "
        + "7990 up G5",
      ("treble", "z8 | z8"),
      ("treble", "c4 e4 | g8"),
      "3 written, 3 dropped. Hands: 3 stated, 0 guessed.",
    )
  })
}

test "a wrong plan refuses just its own recording" with scenarios {
  with_tool(() => {
    record("a.txt", "0 hands split H4, 0 down C4, 4000 up C4")
    record("b.txt", "0 hands split C5, 0 down B4, 4000 up B4")
    ran = run_command("--reach 12 a.txt b.txt")
    expect ran.exit_code == 1 and ran.stdout == tune(2, "b", ("treble", "z8"), ("treble", "B8"))
    expect ran.stderr.starts_with("notate: a.txt:3: a plan for the hands is right, left, both or")
  })
}

fn quarters(keys: Str) -> Text {
  var lines = List<Text>()
  for index, key in keys.words().list() {
    lines.push("{1000 * index} down {key}, {1000 * index + 980} up {key}")
  }

  lines.join(", ")
}

test "--hands is for each recording that has no setting of its own" with scenarios {
  with_tool(() => {
    record("a.txt", quarters("E4 F4 G4 A4"))
    record("b.txt", "{quarters("C3 D3 E3 F3")}, hands: right")
    record("c.txt", "hands: both, {quarters("E4 F4 G4 A4")}")
    ran = run_command("--reach 12 --hands 'split 67' a.txt b.txt c.txt")
    summary = "1 measure from 4 key presses: 4 written, 0 dropped."
    stated = "{summary} Hands: 4 stated, 0 guessed."
    expect ran == CommandResult {
      stdout: tune(1, "a", ("treble", "z4 G2 A2"), ("treble", "E2 F2 z4"))
        + tune(2, "b", ("bass", "C,2 D,2 E,2 F,2"), ("bass", "z8"))
        + tune(3, "c", ("treble", "E2 F2 G2 A2"), ("bass", "z8")),
      stderr: "a\n{stated}\n\nb\n{stated}\n\nc\n{summary}\n\n",
    }

    expect run_command("--reach 12 --hands left --out scores a.txt c.txt")
      == CommandResult { stdout: "a: {stated}\nc: {summary}\n" }
  })
}

test "a wrong --hands converts nothing, and says what's allowed" with scenarios {
  with_tool(() => {
    ran = run_command(
      "--reach 12 --hands {each("up", "''", "split", "'split H4'")} --out scores week1/third.txt"
    )
    expect ran.exit_code == 2 and ran.stdout == "" and read_file("scores/third.abc") is none
    expect ran.stderr.contains(`--hands has to be right, left, both or "split PITCH"`)
  })
}

test "--help shows each way to state the hands" with scenarios {
  with_tool(() => {
    help = run_command("--help").stdout
    for form in ["--hands PLAN", "hands: PLAN", "4000 hands PLAN", "C6 72 left", "split PITCH"] {
      expect help.contains(form)
    }
  })
}

// Runs the command with these options on these lines, and expects these staves. Returns the report.
fn check_staves(options: Str, lines: Str, right: Str, left: Str = "z8") -> Text {
  record("x.txt", lines)
  ran = run_command("--reach 12 {options} x.txt")
  expect ran.exit_code == 0 and ran.stdout == tune(1, "x", ("treble", right), ("bass", left))
  ran.stderr
}

test "a wrong --soft converts nothing" with scenarios {
  with_tool(() => {
    wrong = each("128", "0", "-1", "20.5", "pp", "''")
    ran = run_command("--reach 12 --soft {wrong} {each("", "--out scores")} week1/third.txt")
    expect ran.exit_code == 2 and ran.stdout == "" and read_file("scores/third.abc") is none
    expect ran.stderr.lines()[0].contains("--soft")
  })
}

test "--help shows --soft" with scenarios {
  with_tool(() => {
    expect run_command("--help").stdout.contains("--soft VELOCITY")
  })
}

test "a triplet that the hands share is a triplet in both" with scenarios {
  with_tool(() => {
    lines = "0 down C3, 320 up C3, 333 down G3, 655 up G3, 667 down E5, 990 up E5"
    report = check_staves("", lines, "(3:2:2z2e z2 z4", "(3C,G,z z2 z4")
    expect report.contains("3 written, 0 dropped.")
  })
}

test "quarter-note triplets keep their last note before a rest" with scenarios {
  with_tool(() => {
    lines = "0 down C5, 655 up C5, 667 down D5, 1320 up D5, 1333 down E5, 1990 up E5"
    report = check_staves("", lines, "(3:2:2c2d- (3:2:2de2 z4")
    expect report.contains("3 written, 0 dropped.")
  })
}

test "off-beat eighths that are 50 ms out stay eighths" with scenarios {
  with_tool(() => {
    check_conversion(
      120,
      "4/4",
      "hands: split C4, 0 down C3, 240 up C3, 300 down E5, 490 up E5, 500 down G2, 700 down G5, "
        + "740 up G2, 990 up G5, 1000 down C3, 1980 up C3",
      ["[V:RH1] ze zg z4 |]", "[V:LH1] C,z G,,z C,4 |]"],
      """
        1 measure from 5 key presses: 5 written, 0 dropped. Hands: 5 stated, 0 guessed.

        Also removed:
          unevenness of up to 50 ms in 2 notes
        """,
    )
  })
}

test "a key that the hands strike in turn is written in each" with scenarios {
  with_tool(() => {
    check_hands(
      "333 down C4 right, 655 up C4, 667 down C4 left, 990 up C4",
      ("treble", "(3zCz z2 z4"),
      ("treble", "(3:2:2z2C z2 z4"),
      "2 written, 0 dropped. Hands: 2 stated, 0 guessed.",
    )
  })
}

test "a drill on one key has each note on its own thirty-second, in its hand" with scenarios {
  with_tool(() => {
    lines = List.filled_by(32, i => {
      "{125 * i} down C4 {["right", "left"][i % 2]}, {125 * i + 100} up C4"
    })

    record("x.txt", lines.join(", "))
    expect run_command("--reach 12 --out scores x.txt") == CommandResult {
      stdout: "x: 1 measure from 32 key presses: 32 written, 0 dropped. "
        + "Hands: 32 stated, 0 guessed.\n",
    }

    saved = read_file("scores/x.abc") else panic("the score was saved")
    expect abc_reader.read_tune(saved, false).sounds
        .map(each => (each.start, each.is_left))
        .sorted()
      == List.filled_by(32, i => (3 * i, i % 2 == 1))
  })
}

test "a bounce is one note at a brisk tempo, and sixteenths on one key aren't" with scenarios {
  with_tool(() => {
    check_conversion(
      120,
      "4/4",
      "0 down C5, 42 up C5, 50 down C5, 980 up C5, 1000 down D5, 1060 up D5, 1069 down D5, "
        + "1480 up D5, 1500 down E5, 1605 up E5, 1625 down E5, 1730 up E5, 1750 down E5, 1990 up E5",
      ["[V:RH1] c4 d2 e/2e/2e |]", "[V:LH1] z8 |]"],
      """
        1 measure from 7 key presses: 5 written, 2 dropped.

        Dropped:
          measure 1, beat 1 (line 5): C5 was struck again too soon to be written twice
          measure 1, beat 3 (line 9): D5 was struck again too soon to be written twice
        """,
    )
  })
}

test "one hand's staccato doesn't split the other's rolled chord" with scenarios {
  with_tool(() => {
    check_conversion(
      120,
      "4/4",
      "480 down C3, 515 down E4, 545 up C3, 555 down G4, 595 down C5, 635 down E5, 1980 up E4, "
        + "1980 up G4, 1980 up C5, 1980 up E5",
      ["[V:RH1] z2 [EGce]6 |]", "[V:LH1] z2 C,z z4 |]"],
      """
        1 measure from 5 key presses: 5 written, 0 dropped.

        Timing shifts of 60 ms or more:
          measure 1, beat 2 (line 3): C3 was released 205 ms early
          measure 1, beat 2 (line 7): C5 was played 95 ms late
          measure 1, beat 2 (line 8): E5 was played 135 ms late

        Also removed:
          unevenness of up to 55 ms in 3 notes
        """,
    )
  })
}

// Runs the command on these lines, and expects these staves and these words in the report.
fn check_roll(tempo: Int, time_signature: Str, lines: Str, right: Str, left: Str, words: Str) {
  write_file("x.txt", "tempo: {tempo}\nmeter: {time_signature}\n{lines.replace(", ", "\n")}\n")
  ran = run_command("--reach 12 x.txt")
  expect ran.exit_code == 0
  expect ran.stdout.cut_text("K:C\n").1 == "[V:RH1] {right} |]\n[V:LH1] {left} |]\n\n"
  expect ran.stderr.contains(words)
}

test "a roll from the beat stays there, though it ends on a triplet's place" with scenarios {
  with_tool(() => {
    lines = "0 down C3, 40 down E3, 80 down G3, 120 down B3, 160 down E5, "
      + "1980 up C3, 1980 up E3, 1980 up G3, 1980 up B3, 1980 up E5"
    check_roll(120, "4/4", lines, "e8", "[C,E,G,B,]8", "E5 was played 160 ms late")
  })
}

test "a roll up to the beat stays there, though it starts on a triplet's place" with scenarios {
  with_tool(() => {
    lines = "0 down D5, 480 up D5, 500 down B4, 780 up B4, "
      + "835 down C3, 875 down C4, 915 down E4, 955 down G4, 995 down C5, "
      + "1980 up C3, 1980 up C4, 1980 up E4, 1980 up G4, 1980 up C5"
    check_roll(120, "4/4", lines, "d2 Bz [CEGc]4", "z4 C,4", "C3 was played 165 ms early")
  })
}

test "a roll up to the first downbeat adds no measure" with scenarios {
  with_tool(() => {
    lines = "hands: split C4, downbeat: 1000, "
      + "835 down C3, 875 down C4, 915 down E4, 955 down G4, 995 down C5, "
      + "2980 up C3, 2980 up C4, 2980 up E4, 2980 up G4, 2980 up C5"
    summary = "1 measure from 5 key presses: 5 written, 0 dropped."
    check_roll(120, "4/4", lines, "[CEGc]8", "C,8", summary)
  })
}

test "a roll stays on its beat in 2/2" with scenarios {
  with_tool(() => {
    lines = "0 down C3, 40 down E3, 80 down G3, 120 down E5, "
      + "1480 up C3, 1480 up E3, 1480 up G3, 1480 up E5"
    check_roll(80, "2/2", lines, "e8", "[C,E,G,]8", "E5 was played 120 ms late")
  })
}

test "a roll whose average is on a triplet's place is a triplet" with scenarios {
  with_tool(() => {
    lines =
      "hands: split C4, 127 down C3, 167 down G3, 207 down E5, " + "990 up C3, 990 up G3, 990 up E5"
    (right, left) = ("(3:2:2ze2- e2 z4", "(3:2:2z[C,-G,-]2 [C,G,]2 z4")
    check_roll(120, "4/4", lines, right, left, "unevenness of up to 40 ms in 2 notes")
  })
}

test "a hand that's exactly on the beat takes a slow roll there" with scenarios {
  with_tool(() => {
    lines = "hands: split C4, "
      + "0 down C3, 45 down C4, 90 down E4, 135 down G4, 180 down A4, 225 down C5, "
      + "1980 up C3, 1980 up C4, 1980 up E4, 1980 up G4, 1980 up A4, 1980 up C5"
    check_roll(120, "4/4", lines, "[CEGAc]8", "C,8", "C5 was played 225 ms late")
  })
}

test "a triplet that ends on an unrolled chord in both hands is a triplet in both" with scenarios {
  with_tool(() => {
    lines = "hands: split C4, 0 down C5, 160 up C5, 167 down D5, 325 up D5, "
      + "333 down E5, 335 down C3, 990 up C3, 990 up E5"
    check_roll(120, "4/4", lines, "(3cde- e2 z4", "(3:2:2z2C,- C,2 z4", "4 written, 0 dropped.")
  })
}

test "a bad recording is named, and the others are still converted" with scenarios {
  with_tool(() => {
    expect run_command("--reach 12 bad.txt missing.txt empty.txt week1/third.txt")
      == CommandResult {
        exit_code: 1,
        stdout: expected_abc.replace("X:1", "X:4") + "\n",
        stderr: """
          notate: bad.txt:2: a pitch is a name from A0 to C8, or a MIDI number from 21 to 108
          notate: missing.txt: no such file or folder
          notate: empty.txt: there is no tempo, such as `tempo: 90`
          {expected_report}

          """,
      }
  })
}

test "a panic in a conversion counts as a bad recording" {
  sim.allow_panics(1)
  expect contain("a.txt", () => panic("a bug")) fails BadRecording {
    message: "a.txt: its conversion was stopped: the work panicked",
  }
}

test "the reach and a recording have to be given" with scenarios {
  with_tool(() => {
    result = run_command(each("bad.txt", "--reach 12", "--reach 0 bad.txt"))
    expect result.exit_code == 2 and result.stdout == ""
  })
}

test "output that's lost is an error" with scenarios {
  with_tool(() => {
    process = start_command("--reach 12 week1/third.txt")
    process.close_output()
    expect process.wait_for_exit(1m) == 3
  })
}

test "an exercise is named after its file" {
  expect exercise_name(each("a.b/練習.1.txt", "練習.1.txt")) == "練習.1"
  expect exercise_name("a.b/scale") == "scale" and exercise_name(".scale") == ".scale"
}

test "a recording's name is kept exactly, whatever bytes it has" (bytes: List<u8>) {
  stem = system.decode_file_name(concat(["a", bytes.filter(byte => byte != '/')]))
  expect exercise_name("week1/{stem}.txt") == stem
}

test "a name can't send codes to the terminal" with scenarios {
  with_tool(() => {
    write_file("a\u{1b}c.txt", recorded)
    result = run_command("--reach 12 {each("", "--out scores ")}a\u{1b}c.txt")
    shown = result.stdout + result.stderr
    expect result.exit_code == 0 and shown.contains("a\u{fffd}c") and not shown.contains("\u{1b}")
  })
}

const expected_summary = "1 measure from 2 key presses: 2 written, 0 dropped."

test "--out saves a score and a report for each good recording" with scenarios {
  with_tool(() => {
    write_file("練習.txt", recorded)
    result = run_command("--reach 12 --out new/scores 練習.txt bad.txt week1/third.txt")
    expect result.exit_code == 1
    expect result.stdout == "練習: {expected_summary}\nthird: {expected_summary}\n"
    expect read_file("new/scores/third.abc") == expected_abc
    expect read_file("new/scores/third.report.txt") == expected_report
    expect read_file("new/scores/練習.abc") == expected_abc.replace("third", "練習")
    expect read_file("new/scores/bad.abc") is none
  })
}

test "two recordings with one name are refused before anything is saved" with scenarios {
  with_tool(() => {
    write_file("Third.log", recorded)
    expect run_command("--reach 12 --out scores week1/third.txt Third.log") == CommandResult {
      exit_code: 2,
      stderr: "notate: week1/third.txt and Third.log would be saved under the same name\n",
    }

    expect read_file("scores/third.abc") is none
  })
}

test "names clash across folders, and then neither a score nor a report is saved" with scenarios {
  with_tool(() => {
    for path in ["week1/scale.txt", "week2/Scale.txt"] { record(path, "0 down C5, 3980 up C5") }
    expect run_command("--reach 12 --out scores week1/scale.txt week2/Scale.txt") == CommandResult {
      exit_code: 2,
      stderr: "notate: week1/scale.txt and week2/Scale.txt would be saved under the same name\n",
    }

    for name in ["scale.abc", "scale.report.txt", "Scale.abc", "Scale.report.txt"] {
      expect read_file("scores/{name}") is none
    }
  })
}

test "names that differ only in an accented letter's case or encoding clash too" with scenarios {
  with_tool(() => {
    other = each("Étude.txt", "e\u{301}tude.txt")
    for name in ["étude.txt", other] { write_file(name, recorded) }
    expect run_command("--reach 12 --out scores étude.txt {other}").exit_code == 2
    expect read_file("scores/étude.abc") is none
  })
}

test "a recording is never overwritten" with scenarios {
  with_tool(() => {
    victim = each("week1/scale.abc", "week1/third.report.txt")
    write_file(victim, recorded)
    expect run_command("--reach 12 --out week1 week1/third.txt ./{victim}") == CommandResult {
      exit_code: 2,
      stderr: "notate: {victim} is a recording, and would be overwritten\n",
    }

    expect read_file(victim) == recorded
  })
}

test "a folder that can't be made is an error" with scenarios {
  with_tool(() => {
    expect run_command("--reach 12 --out bad.txt week1/third.txt").exit_code == 3
  })
}

test "whatever fails, a score is whole and has its report" with scenarios {
  with_tool(() => {
    simulate(() => {
      _ = start_command("--reach 12 --out scores week1/third.txt").wait_for_exit(1h)
    })

    if read_file("scores/third.abc") is some(saved) {
      expect saved == expected_abc and read_file("scores/third.report.txt") == expected_report
    }

    expect read_file("week1/third.txt") == recorded
  })
}

test "whatever fails, a recording isn't overwritten" with scenarios {
  with_tool(() => {
    victim = each("week1/scale.abc", "week1/third.report.txt")
    write_file(victim, recorded)
    simulate(() => {
      _ = start_command("--reach 12 --out week1 week1/third.txt ./{victim}").wait_for_exit(1h)
    })

    expect read_file(victim) == recorded
  })
}

test "a recording that can't be looked at isn't overwritten" with scenarios {
  with_tool(() => {
    write_file("week1/scale.abc", recorded)
    simulate(replay: "error(FileInfo.stat, 2, failed(other))", () => {
      result = run_command("--reach 12 --out week1 week1/third.txt ./week1/scale.abc")
      expect result.exit_code == 2
      expect result.stderr.starts_with(
        "notate: can't tell whether week1/scale.abc is a recording: ./week1/scale.abc: "
      )
    })

    expect read_file("week1/scale.abc") == recorded and read_file("week1/third.abc") is none
  })
}

test "one that can't be looked at doesn't hold up a run that replaces nothing" with scenarios {
  with_tool(() => {
    write_file("private/scale.txt", recorded)
    scenarios.main_host().edit_disk(disk => { disk.denied = ["private", "private/scale.txt"] })
    expect run_command("--reach 12 --out scores private/scale.txt week1/third.txt")
      == CommandResult {
        exit_code: 1,
        stdout: "third: {expected_summary}\n",
        stderr: "notate: private/scale.txt: access is denied\n",
      }

    expect run_command("--reach 12 --out scores private/scale.txt week1/third.txt").exit_code == 2
  })
}
