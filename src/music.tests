// Whole recordings go through the real main, and come out as these scores and reports.
import server/scenarios { CommandResult, read_file, run_command }
import ./abc_reader
import ./command { Tune, check_score, record }
import ./main

fn summary_of(report: Str) -> Str { report.lines()[0] }

// Settings and measures

test "a title and a key are printed, and an accidental lasts for its measure" with scenarios {
  lines = """
    title: 小曲 No. 1, key: F
    0 down F3, 0 down Bb4, 980 up Bb4, 1000 down B4, 1980 up B4, 2000 down 71, 2980 up 71
    3000 down A#4, 3980 up A#4, 3980 up F3
    4000 down C3, 4000 down B4, 5980 up B4, 6000 down C5, 7980 up C5, 7980 up C3
    """
  tune = Tune { title: "小曲 No. 1", key: "F", right: "B2 =B2 B2 _B2 | =B4 c4", left: "F,8 | C,8" }
  expect check_score(lines, tune) == "2 measures from 8 key presses: 8 written, 0 dropped."
}

test "in 6/8, a click is a dotted quarter, and the eighths are beamed in threes" with scenarios {
  lines = """
    0 down C3, 0 down C5, 325 up C5, 333 down D5, 660 up D5, 667 down E5, 990 up E5
    1000 down F5, 1660 up F5, 1667 down G5, 1990 up G5, 1990 up C3
    """
  expect check_score(lines, Tune { meter: "6/8", click: "3/8", right: "cde f2g", left: "C,6" })
    == "1 measure from 6 key presses: 6 written, 0 dropped."
}

test "a count-in is left out, a pickup has rests, and measure 5 starts a line" with scenarios {
  scenarios.run(main.main, autostart: false, () => {
    lines = """
      click: half
      3500 down G4, 3990 up G4, 4000 down C5, 5990 up C5, 6000 down D5, 7990 up D5
      8000 down E5, 9990 up E5, 10000 down C5, 10000 down C3, 11990 up C5, 11990 up C3
      """
    record("x.txt", lines)
    expect run_command("--reach 12 x.txt") == CommandResult {
      stdout: """
        X:1
        T:x
        M:4/4
        L:1/8
        Q:1/2=60
        %%score \{(RH1) | (LH1)}
        V:RH1 clef=treble
        V:LH1 clef=bass
        K:C
        [V:RH1] z4 z2 G2 | c8 | d8 | e8 |
        [V:LH1] z8 | z8 | z8 | z8 |
        [V:RH1] c8 |]
        [V:LH1] C,8 |]


        """,
      stderr: "x\n5 measures from 6 key presses: 6 written, 0 dropped.\n\n",
    }
  })
}

test "a recording with no notes is one measure of rests" with scenarios {
  expect check_score("", Tune { meter: "3/4", right: "z6", left: "z6" })
    == "1 measure from 0 key presses: 0 written, 0 dropped."
}

// The pedal, and gaps in a recording

test "the pedal is reported from its first press, and lengthens no note" with scenarios {
  lines = """
    0 down C5, 100 pedal down, 990 up C5, 1500 pedal down, 2000 down E5, 2990 up E5, 3900 pedal up
    """
  expect check_score(lines, Tune { right: "c2 z2 e2 z2" }) == """
    1 measure from 2 key presses: 2 written, 0 dropped.

    Pedaling discarded:
      measure 1, beat 1 (line 4): the pedal was held for 3800 ms
    """
}

test "a lost release and a stray one are worked around, and reported" with scenarios {
  lines = "0 down C5, 500 up D5, 2000 down C5, 3990 up C5"
  expect check_score(lines, Tune { right: "c4 c4" }) == """
    1 measure from 2 key presses: 2 written, 0 dropped.

    Gaps in the recording:
      line 3: C5 has no release, so it ends at its next press
      line 4: D5 comes up without having gone down
    """
}

// Where notes end

test "a rest that's closed at the end of a long note is reported" with scenarios {
  lines = "0 down C5, 3500 up C5, 4000 down D5, 7950 up D5"
  expect check_score(lines, Tune { right: "c8 | d8", left: "z8 | z8" }) == """
    2 measures from 2 key presses: 2 written, 0 dropped.

    Timing shifts of 60 ms or more:
      measure 1, beat 1 (line 3): C5 was released 500 ms early
    """
}

test "a long note's release is reported from a dotted sixteenth up" with scenarios {
  lines = "0 down C5, 3626 up C5, 4000 down D5, 7625 up D5, 8000 down E5, 11950 up E5"
  expect check_score(lines, Tune { right: "c8 | d8 | e8", left: "z8 | z8 | z8" }) == """
    3 measures from 3 key presses: 3 written, 0 dropped.

    Timing shifts of 60 ms or more:
      measure 2, beat 1 (line 5): D5 was released 375 ms early
    """
}

test "a last chord that's still down is written to the end of its measure" with scenarios {
  lines = "0 down D5, 980 up D5, 1000 down B4, 1980 up B4, 2000 down C5, 2010 down E5, 2020 down G5"
  expect check_score(lines, Tune { right: "d2 B2 [ceg]4" }) == """
    1 measure from 5 key presses: 5 written, 0 dropped.

    Gaps in the recording:
      line 7: C5 was still down when the recording stopped
      line 8: E5 was still down when the recording stopped
      line 9: G5 was still down when the recording stopped

    Also removed:
      unevenness of up to 20 ms in 2 notes
    """
}

test "a key that's still down isn't lengthened if its hand starts a later note" with scenarios {
  lines = """
    0 down G2, 0 down E5, 980 up E5, 1000 down D5, 1980 up D5, 2000 down B4, 2900 up G2
    2970 down C3, 3020 down C5
    """
  tune = Tune { meter: "3/4", right: "e2 d2 B2 | c6", left: "G,,6 | C,6" }
  expect check_score(lines, tune) == """
    2 measures from 6 key presses: 6 written, 0 dropped.

    Gaps in the recording:
      line 8: B4 was still down when the recording stopped
      line 10: C3 was still down when the recording stopped
      line 11: C5 was still down when the recording stopped

    Also removed:
      unevenness of up to 30 ms in 2 notes
    """
}

test "a quick legato run is one line, and its late releases are reported" with scenarios {
  lines = """
    0 down C5, 125 down D5, 195 up C5, 250 down E5, 320 up D5, 375 down F5, 445 up E5, 500 down G5
    570 up F5, 625 down F5, 695 up G5, 750 down E5, 820 up F5, 875 down D5, 945 up E5, 1000 down C5
    1070 up D5, 1980 up C5
    """
  expect check_score(lines, Tune { tempo: 120, right: "c/2d/2e/2f/2 g/2f/2e/2d/2 c4" }) == """
    1 measure from 9 key presses: 9 written, 0 dropped.

    Timing shifts of 60 ms or more:
      measure 1, beat 1 (line 3): C5 was released 70 ms late
      measure 1, beat 1 (line 4): D5 was released 70 ms late
      measure 1, beat 1 (line 6): E5 was released 70 ms late
      measure 1, beat 1 (line 8): F5 was released 70 ms late
      measure 1, beat 2 (line 10): G5 was released 70 ms late
      measure 1, beat 2 (line 12): F5 was released 70 ms late
      measure 1, beat 2 (line 14): E5 was released 70 ms late
      measure 1, beat 2 (line 16): D5 was released 70 ms late
    """
}

test "a key that's held through the next quick note keeps its length" with scenarios {
  lines = """
    0 down C5, 125 down E5, 245 up C5, 245 up E5, 250 down G5, 490 up G5, 500 down E5, 990 up E5
    """
  tune = Tune { meter: "2/4", tempo: 120, right: "z/2e/2g e2", lower_right: "cz z2", left: "z4" }
  expect check_score(lines, tune) == "1 measure from 4 key presses: 4 written, 0 dropped."
}

test "a melody that's played one key at a time is one voice, with no flag" with scenarios {
  lines = "hands: right, 0 down C5, 365 up C5, 375 down E5, 590 up E5, 595 down F6, 1980 up F6"
  expect check_score(lines, Tune { tempo: 120, right: "c3/2e/2 f'6" }) == """
    1 measure from 3 key presses: 3 written, 0 dropped. Hands: 3 stated, 0 guessed.

    Timing shifts of 60 ms or more:
      measure 1, beat 1 (line 6): E5 was released 90 ms late
      measure 1, beat 2 (line 8): F6 was played 95 ms late
    """
}

// Slips

test "--slip and --shift say what's dropped and what's reported" with scenarios {
  lines = """
    0 down C5, 990 up C5, 1030 down D5, 1990 up D5, 2000 down E5, 2099 up E5
    3000 down F5, 3990 up F5
    """
  expect check_score(lines, Tune { right: "c2 d2 z2 f2" }, "--slip 100 --shift 30") == """
    1 measure from 4 key presses: 3 written, 1 dropped.

    Dropped:
      measure 1, beat 3 (line 7): E5 was touched for 99 ms, and taken for a slip

    Timing shifts of 30 ms or more:
      measure 1, beat 2 (line 5): D5 was played 30 ms late
    """
}

test "--soft drops a brushed key, and leaves the melody in one voice" with scenarios {
  lines = """
    0 down C5 70, 980 up C5, 1000 down E5 72, 1010 down F5 12, 1070 up F5, 1980 up E5
    2000 down G5 75, 3980 up G5
    """
  expect check_score(lines, Tune { right: "c2 e2 g4" }, "--soft 20") == """
    1 measure from 4 key presses: 3 written, 1 dropped.

    Dropped:
      measure 1, beat 2 (line 6): F5 was touched at velocity 12, and taken for a slip

    Also removed:
      dynamics, with velocities from 70 to 75
    """
}

test "a press at the limit isn't soft, and nor is one with no velocity" with scenarios {
  lines = """
    0 down C5 20, 980 up C5, 1000 down D5 19, 1980 up D5, 2000 down E5, 2980 up E5, 3000 down F5 21
    3980 up F5
    """
  tune = Tune { right: "c2 z2 e2 f2" }
  expect check_score(lines, tune, "--soft 20")
    .contains("1 measure from 4 key presses: 3 written, 1 dropped.")
}

test "a press that's soft and brief is listed once, with its milliseconds" with scenarios {
  lines = "0 down C5 70, 1980 up C5, 2000 down E5 72, 2010 down F5 12, 2035 up F5, 3980 up E5"
  tune = Tune { right: "c4 e4" }
  expect check_score(lines, tune, "--soft 20").contains(
    "Dropped:\n  measure 1, beat 3 (line 6): F5 was touched for 25 ms, and taken for a slip\n\n"
  )
}

test "a soft press with a stated hand is dropped, and doesn't widen its chord" with scenarios {
  lines = "hands: left, 0 down C3 70, 0 down G3 66, 5 down E4 25, 300 up E4, 3980 up C3, 3980 up G3"
  tune = Tune { right: "z8", left: "[C,G,]8" }
  expect check_score(lines, tune, "--soft 30")
    .contains("2 written, 1 dropped. Hands: 2 stated, 0 guessed.")
}

test "a soft press doesn't give its hand to the next press of its key" with scenarios {
  lines = "0 down C5 10 left, 45 up C5, 50 down C5 80, 1990 up C5, 2000 down D5 80, 3990 up D5"
  tune = Tune { right: "c4 d4" }
  expect check_score(lines, tune, "--soft 20")
    .contains("(line 3): C5 was touched at velocity 10, and taken for a slip")
}

test "a soft press doesn't start the first measure" with scenarios {
  lines = "1500 down G2 126, 1700 up G2, 4000 down C5 127, 5980 up C5, 6000 down E5, 7980 up E5"
  tune = Tune { right: "c4 e4" }
  expect check_score(lines, tune, "--soft 127")
    .contains("1 measure from 3 key presses: 2 written, 1 dropped.")
}

test "by default, no press is soft" with scenarios {
  lines = "0 down C5 1, 1980 up C5, 2000 down D5 90, 3980 up D5"
  expect check_score(lines, Tune { right: "c4 d4" }).contains("2 written, 0 dropped.")
}

test "a soft key with no release is dropped only if it's pressed again" with scenarios {
  lines = "0 down C5 12, 2000 down C5 12"
  expect check_score(lines, Tune { right: "z4 c4" }, "--soft 20") == """
    1 measure from 2 key presses: 1 written, 1 dropped.

    Dropped:
      measure 1, beat 1 (line 3): C5 was touched at velocity 12, and taken for a slip

    Gaps in the recording:
      line 3: C5 has no release, so it ends at its next press
      line 4: C5 was still down when the recording stopped
    """
}

// Bounces, and keys that are struck again on purpose

test "a bounced key that's held to its end has no shift" with scenarios {
  lines = "0 down C5, 42 up C5, 50 down C5, 1980 up C5, 2000 down D5, 3980 up D5"
  expect check_score(lines, Tune { right: "c4 d4" }) == """
    1 measure from 3 key presses: 2 written, 1 dropped.

    Dropped:
      measure 1, beat 1 (line 5): C5 was struck again too soon to be written twice
    """
}

test "a bounced key's last release is reported on its first press's line" with scenarios {
  lines = "0 down C5, 42 up C5, 50 down C5, 3550 up C5, 4000 down D5, 7950 up D5"
  expect check_score(lines, Tune { right: "c8 | d8", left: "z8 | z8" }) == """
    2 measures from 3 key presses: 2 written, 1 dropped.

    Dropped:
      measure 1, beat 1 (line 5): C5 was struck again too soon to be written twice

    Timing shifts of 60 ms or more:
      measure 1, beat 1 (line 3): C5 was released 450 ms early
    """
}

test "a bounce is one note at a brisk tempo, and sixteenths on one key aren't" with scenarios {
  lines = """
    0 down C5, 42 up C5, 50 down C5, 980 up C5, 1000 down D5, 1060 up D5, 1069 down D5, 1480 up D5
    1500 down E5, 1605 up E5, 1625 down E5, 1730 up E5, 1750 down E5, 1990 up E5
    """
  expect check_score(lines, Tune { tempo: 120, right: "c4 d2 e/2e/2e" }) == """
    1 measure from 7 key presses: 5 written, 2 dropped.

    Dropped:
      measure 1, beat 1 (line 5): C5 was struck again too soon to be written twice
      measure 1, beat 3 (line 9): D5 was struck again too soon to be written twice
    """
}

test "a bounced key is written in the first hand that's stated for it" with scenarios {
  lines = """
    0 down C5 left, 45 up C5, 50 down C5, 1990 up C5, 2000 down E5, 2045 up E5, 2050 down E5 left
    3990 up E5, 4000 down G5 left, 4045 up G5, 4050 down G5 right, 7990 up G5
    """
  tune = Tune { left_clef: "treble", right: "z8 | z8", left: "c4 e4 | g8" }
  expect summary_of(check_score(lines, tune))
    .ends_with("3 written, 3 dropped. Hands: 3 stated, 0 guessed.")
}

test "a key that the hands strike in turn is written in each" with scenarios {
  lines = "333 down C4 right, 655 up C4, 667 down C4 left, 990 up C4"
  tune = Tune { left_clef: "treble", right: "(3zCz z2 z4", left: "(3:2:2z2C z2 z4" }
  expect summary_of(check_score(lines, tune))
    .ends_with("2 written, 0 dropped. Hands: 2 stated, 0 guessed.")
}

test "a drill on one key has each note on its own thirty-second, in its hand" with scenarios {
  scenarios.run(main.main, autostart: false, () => {
    lines = List.filled_by(32, i => {
      "{125 * i} down C4 {["right", "left"][i % 2]}, {125 * i + 100} up C4"
    })

    summary = "1 measure from 32 key presses: 32 written, 0 dropped. Hands: 32 stated, 0 guessed."
    record("x.txt", lines.join(", "))
    expect run_command("--reach 12 --out scores x.txt")
      == CommandResult { stdout: "x: {summary}\n" }

    saved = read_file("scores/x.abc") else panic("the score was saved")
    expect abc_reader.read_tune(saved, false).sounds
        .map(each => (each.start, each.is_left))
        .sorted()
      == List.filled_by(32, i => (3 * i, i % 2 == 1))
  })
}

// Stated hands

test "a scale that's stated for the left hand stays there" with scenarios {
  lines = """
    hands: left, 0 down G3, 480 up G3, 500 down A3, 980 up A3, 1000 down B3, 1480 up B3
    1500 down C4, 1980 up C4, 2000 down D4, 2480 up D4, 2500 down E4, 2980 up E4, 3000 down F4
    3480 up F4, 3500 down G4, 3980 up G4
    """
  tune = Tune { right: "z8", left: "G,A, B,C DE FG" }
  expect summary_of(check_score(lines, tune))
    .ends_with("8 written, 0 dropped. Hands: 8 stated, 0 guessed.")
}

test "each side of a split has its own rhythm" with scenarios {
  lines = """
    hands: split C4, 0 down C4, 980 up C4, 1000 down D4, 1980 up D4, 2000 down B3, 2980 up B3
    3000 down A3, 3980 up A3, 4000 down C4, 4000 down B3, 4320 up C4, 4333 down D4, 4480 up B3
    4500 down A3, 4653 up D4, 4667 down E4, 4980 up A3, 4987 up E4, 5000 down C4, 5000 down G3
    5980 up C4, 5980 up G3
    """
  tune = Tune { right: "C2 D2 z4 | (3CDE C2 z4", left: "z4 B,2 A,2 | B,A, G,2 z4" }
  expect summary_of(check_score(lines, tune)).ends_with("Hands: 11 stated, 0 guessed.")
}

test "a change of plan leaves the keys that are down as they are" with scenarios {
  lines = """
    hands: right, 0 down B3, 1000 hands left, 1000 down E4, 1980 up B3, 1980 up E4, 2000 down F4
    2000 hands right, 2000 down A3, 3980 up F4, 3980 up A3, 4000 hands both, 4000 down C3
    4000 down G5, 13000 hands left
    """
  tune = Tune { right: "B,4 A,4 | g8", left: "z2 E2 F4 | C,8" }
  expect summary_of(check_score(lines, tune))
    .ends_with("2 measures from 6 key presses: 6 written, 0 dropped. Hands: 4 stated, 2 guessed.")
}

test "a key that's struck with a crossed hand goes to the other" with scenarios {
  lines = "0 down C4, 0 down C6 72 left, 2000 up C4, 2000 up C6"
  tune = Tune { left_clef: "treble", right: "C4 z4", left: "c'4 z4" }
  expect summary_of(check_score(lines, tune)).ends_with("Hands: 1 stated, 1 guessed.")
}

test "a stated chord that's too wide is flagged, and a stated slip is dropped" with scenarios {
  lines = """
    hands: left, 0 down C3, 0 down E4, 0 down G4 right, 10 down A4 right, 30 up A4, 4000 up C3
    4000 up E4, 4000 up G4
    """
  tune = Tune { right: "G8", left: `"^reach"[C,E]8` }
  expect summary_of(check_score(lines, tune))
    .ends_with("3 written, 1 dropped. 1 chord is too wide. Hands: 3 stated, 0 guessed.")
}

// Triplets

test "a triplet that the hands share is a triplet in both" with scenarios {
  lines = "0 down C3, 320 up C3, 333 down G3, 655 up G3, 667 down E5, 990 up E5"
  tune = Tune { right: "(3:2:2z2e z2 z4", left: "(3C,G,z z2 z4" }
  expect check_score(lines, tune).contains("3 written, 0 dropped.")
}

test "quarter-note triplets keep their last note before a rest" with scenarios {
  lines = "0 down C5, 655 up C5, 667 down D5, 1320 up D5, 1333 down E5, 1990 up E5"
  tune = Tune { right: "(3:2:2c2d- (3:2:2de2 z4" }
  expect check_score(lines, tune).contains("3 written, 0 dropped.")
}

test "a triplet that ends on an unrolled chord in both hands is a triplet in both" with scenarios {
  lines = """
    hands: split C4, 0 down C5, 160 up C5, 167 down D5, 325 up D5, 333 down E5, 335 down C3
    990 up C3, 990 up E5
    """
  tune = Tune { tempo: 120, right: "(3cde- e2 z4", left: "(3:2:2z2C,- C,2 z4" }
  expect check_score(lines, tune).contains("4 written, 0 dropped.")
}

test "off-beat eighths that are 50 ms out stay eighths" with scenarios {
  lines = """
    hands: split C4, 0 down C3, 240 up C3, 300 down E5, 490 up E5, 500 down G2, 700 down G5
    740 up G2, 990 up G5, 1000 down C3, 1980 up C3
    """
  expect check_score(lines, Tune { tempo: 120, right: "ze zg z4", left: "C,z G,,z C,4" }) == """
    1 measure from 5 key presses: 5 written, 0 dropped. Hands: 5 stated, 0 guessed.

    Also removed:
      unevenness of up to 50 ms in 2 notes
    """
}

// Rolls

test "a roll from the beat stays there, though it ends on a triplet's place" with scenarios {
  lines = """
    0 down C3, 40 down E3, 80 down G3, 120 down B3, 160 down E5, 1980 up C3, 1980 up E3, 1980 up G3
    1980 up B3, 1980 up E5
    """
  tune = Tune { tempo: 120, right: "e8", left: "[C,E,G,B,]8" }
  expect check_score(lines, tune).contains("E5 was played 160 ms late")
}

test "a roll up to the beat stays there, though it starts on a triplet's place" with scenarios {
  lines = """
    0 down D5, 480 up D5, 500 down B4, 780 up B4, 835 down C3, 875 down C4, 915 down E4, 955 down G4
    995 down C5, 1980 up C3, 1980 up C4, 1980 up E4, 1980 up G4, 1980 up C5
    """
  tune = Tune { tempo: 120, right: "d2 Bz [CEGc]4", left: "z4 C,4" }
  expect check_score(lines, tune).contains("C3 was played 165 ms early")
}

test "a roll up to the first downbeat adds no measure" with scenarios {
  lines = """
    hands: split C4, downbeat: 1000, 835 down C3, 875 down C4, 915 down E4, 955 down G4, 995 down C5
    2980 up C3, 2980 up C4, 2980 up E4, 2980 up G4, 2980 up C5
    """
  tune = Tune { tempo: 120, right: "[CEGc]8", left: "C,8" }
  expect check_score(lines, tune).contains("1 measure from 5 key presses: 5 written, 0 dropped.")
}

test "a roll stays on its beat in 2/2" with scenarios {
  lines = """
    0 down C3, 40 down E3, 80 down G3, 120 down E5, 1480 up C3, 1480 up E3, 1480 up G3, 1480 up E5
    """
  tune = Tune { meter: "2/2", click: "1/2", tempo: 80, right: "e8", left: "[C,E,G,]8" }
  expect check_score(lines, tune).contains("E5 was played 120 ms late")
}

test "a roll whose average is on a triplet's place is a triplet" with scenarios {
  lines = "hands: split C4, 127 down C3, 167 down G3, 207 down E5, 990 up C3, 990 up G3, 990 up E5"
  tune = Tune { tempo: 120, right: "(3:2:2ze2- e2 z4", left: "(3:2:2z[C,-G,-]2 [C,G,]2 z4" }
  expect check_score(lines, tune).contains("unevenness of up to 40 ms in 2 notes")
}

test "a hand that's exactly on the beat takes a slow roll there" with scenarios {
  lines = """
    hands: split C4, 0 down C3, 45 down C4, 90 down E4, 135 down G4, 180 down A4, 225 down C5
    1980 up C3, 1980 up C4, 1980 up E4, 1980 up G4, 1980 up A4, 1980 up C5
    """
  tune = Tune { tempo: 120, right: "[CEGAc]8", left: "C,8" }
  expect check_score(lines, tune).contains("C5 was played 225 ms late")
}

test "one hand's staccato doesn't split the other's rolled chord" with scenarios {
  lines = """
    480 down C3, 515 down E4, 545 up C3, 555 down G4, 595 down C5, 635 down E5, 1980 up E4
    1980 up G4, 1980 up C5, 1980 up E5
    """
  expect check_score(lines, Tune { tempo: 120, right: "z2 [EGce]6", left: "z2 C,z z4" }) == """
    1 measure from 5 key presses: 5 written, 0 dropped.

    Timing shifts of 60 ms or more:
      measure 1, beat 2 (line 3): C3 was released 205 ms early
      measure 1, beat 2 (line 7): C5 was played 95 ms late
      measure 1, beat 2 (line 8): E5 was played 135 ms late

    Also removed:
      unevenness of up to 55 ms in 3 notes
    """
}
