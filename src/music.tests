// Whole recordings go through the real main, and come out as these scores and reports.
import server/scenarios { CommandResult, run_command }
import ./command { Tune, check_score, record }
import ./main

// Settings and measures

test "a title and a key are printed, and an accidental lasts for its measure" with scenarios {
  lines = """
    title: 小曲 No. 1, key: F
    0 down F3, 0 down Bb4, 980 up Bb4, 1000 down B4, 1980 up B4, 2000 down 71, 2980 up 71
    3000 down A#4, 3980 up A#4, 3980 up F3
    4000 down C3, 4000 down B4, 5980 up B4, 6000 down C5, 7980 up C5, 7980 up C3
    """
  tune = Tune { title: "小曲 No. 1", key: "F", right: "B2 =B2 B2 _B2 | =B4 c4", left: "F,8 | C,8" }
  expect check_score(lines, tune) == "2 measures from 8 key presses: 8 written, 0 dropped."
}

test "in 6/8, a click is a dotted quarter, and the eighths are beamed in threes" with scenarios {
  lines = """
    0 down C3, 0 down C5, 325 up C5, 333 down D5, 660 up D5, 667 down E5, 990 up E5
    1000 down F5, 1660 up F5, 1667 down G5, 1990 up G5, 1990 up C3
    """
  expect check_score(lines, Tune { meter: "6/8", click: "3/8", right: "cde f2g", left: "C,6" })
    == "1 measure from 6 key presses: 6 written, 0 dropped."
}

test "a count-in is left out, a pickup has rests, and measure 5 starts a line" with scenarios {
  scenarios.run(main.main, autostart: false, () => {
    lines = """
      click: half
      3500 down G4, 3990 up G4, 4000 down C5, 5990 up C5, 6000 down D5, 7990 up D5
      8000 down E5, 9990 up E5, 10000 down C5, 10000 down C3, 11990 up C5, 11990 up C3
      """
    record("x.txt", lines)
    expect run_command("--reach 12 x.txt") == CommandResult {
      stdout: """
        X:1
        T:x
        M:4/4
        L:1/8
        Q:1/2=60
        %%score \{(RH1) | (LH1)}
        V:RH1 clef=treble
        V:LH1 clef=bass
        K:C
        [V:RH1] z4 z2 G2 | c8 | d8 | e8 |
        [V:LH1] z8 | z8 | z8 | z8 |
        [V:RH1] c8 |]
        [V:LH1] C,8 |]


        """,
      stderr: "x\n5 measures from 6 key presses: 6 written, 0 dropped.\n\n",
    }
  })
}

test "a recording with no notes is one measure of rests" with scenarios {
  expect check_score("", Tune { meter: "3/4", right: "z6", left: "z6" })
    == "1 measure from 0 key presses: 0 written, 0 dropped."
}

// The pedal, and gaps in a recording

test "the pedal is reported from its first press, and lengthens no note" with scenarios {
  lines = """
    0 down C5, 100 pedal down, 990 up C5, 1500 pedal down, 2000 down E5, 2990 up E5, 3900 pedal up
    """
  expect check_score(lines, Tune { right: "c2 z2 e2 z2" }) == """
    1 measure from 2 key presses: 2 written, 0 dropped.

    Pedaling discarded:
      measure 1, beat 1 (line 4): the pedal was held for 3800 ms
    """
}

test "a lost release and a stray one are worked around, and reported" with scenarios {
  lines = "0 down C5, 500 up D5, 2000 down C5, 3990 up C5"
  expect check_score(lines, Tune { right: "c4 c4" }) == """
    1 measure from 2 key presses: 2 written, 0 dropped.

    Gaps in the recording:
      line 3: C5 has no release, so it ends at its next press
      line 4: D5 comes up without having gone down
    """
}

// Where notes end

test "a rest that's closed at the end of a long note is reported" with scenarios {
  lines = "0 down C5, 3500 up C5, 4000 down D5, 7950 up D5"
  expect check_score(lines, Tune { right: "c8 | d8", left: "z8 | z8" }) == """
    2 measures from 2 key presses: 2 written, 0 dropped.

    Timing shifts of 60 ms or more:
      measure 1, beat 1 (line 3): C5 was released 500 ms early
    """
}

test "a long note's release is reported from a dotted sixteenth up" with scenarios {
  lines = "0 down C5, 3626 up C5, 4000 down D5, 7625 up D5, 8000 down E5, 11950 up E5"
  expect check_score(lines, Tune { right: "c8 | d8 | e8", left: "z8 | z8 | z8" }) == """
    3 measures from 3 key presses: 3 written, 0 dropped.

    Timing shifts of 60 ms or more:
      measure 2, beat 1 (line 5): D5 was released 375 ms early
    """
}

test "a last chord that's still down is written to the end of its measure" with scenarios {
  lines = "0 down D5, 980 up D5, 1000 down B4, 1980 up B4, 2000 down C5, 2010 down E5, 2020 down G5"
  expect check_score(lines, Tune { right: "d2 B2 [ceg]4" }) == """
    1 measure from 5 key presses: 5 written, 0 dropped.

    Gaps in the recording:
      line 7: C5 was still down when the recording stopped
      line 8: E5 was still down when the recording stopped
      line 9: G5 was still down when the recording stopped

    Also removed:
      unevenness of up to 20 ms in 2 notes
    """
}

test "a key that's still down isn't lengthened if its hand starts a later note" with scenarios {
  lines = """
    0 down G2, 0 down E5, 980 up E5, 1000 down D5, 1980 up D5, 2000 down B4, 2900 up G2
    2970 down C3, 3020 down C5
    """
  tune = Tune { meter: "3/4", right: "e2 d2 B2 | c6", left: "G,,6 | C,6" }
  expect check_score(lines, tune) == """
    2 measures from 6 key presses: 6 written, 0 dropped.

    Gaps in the recording:
      line 8: B4 was still down when the recording stopped
      line 10: C3 was still down when the recording stopped
      line 11: C5 was still down when the recording stopped

    Also removed:
      unevenness of up to 30 ms in 2 notes
    """
}

test "a quick legato run is one line, and its late releases are reported" with scenarios {
  lines = """
    0 down C5, 125 down D5, 195 up C5, 250 down E5, 320 up D5, 375 down F5, 445 up E5, 500 down G5
    570 up F5, 625 down F5, 695 up G5, 750 down E5, 820 up F5, 875 down D5, 945 up E5, 1000 down C5
    1070 up D5, 1980 up C5
    """
  expect check_score(lines, Tune { tempo: 120, right: "c/2d/2e/2f/2 g/2f/2e/2d/2 c4" }) == """
    1 measure from 9 key presses: 9 written, 0 dropped.

    Timing shifts of 60 ms or more:
      measure 1, beat 1 (line 3): C5 was released 70 ms late
      measure 1, beat 1 (line 4): D5 was released 70 ms late
      measure 1, beat 1 (line 6): E5 was released 70 ms late
      measure 1, beat 1 (line 8): F5 was released 70 ms late
      measure 1, beat 2 (line 10): G5 was released 70 ms late
      measure 1, beat 2 (line 12): F5 was released 70 ms late
      measure 1, beat 2 (line 14): E5 was released 70 ms late
      measure 1, beat 2 (line 16): D5 was released 70 ms late
    """
}

test "a key that's held through the next quick note keeps its length" with scenarios {
  lines = """
    0 down C5, 125 down E5, 245 up C5, 245 up E5, 250 down G5, 490 up G5, 500 down E5, 990 up E5
    """
  tune = Tune { meter: "2/4", tempo: 120, right: "z/2e/2g e2", lower_right: "cz z2", left: "z4" }
  expect check_score(lines, tune) == "1 measure from 4 key presses: 4 written, 0 dropped."
}

test "a melody that's played one key at a time is one voice, with no flag" with scenarios {
  lines = "hands: right, 0 down C5, 365 up C5, 375 down E5, 590 up E5, 595 down F6, 1980 up F6"
  expect check_score(lines, Tune { tempo: 120, right: "c3/2e/2 f'6" }) == """
    1 measure from 3 key presses: 3 written, 0 dropped. Hands: 3 stated, 0 guessed.

    Timing shifts of 60 ms or more:
      measure 1, beat 1 (line 6): E5 was released 90 ms late
      measure 1, beat 2 (line 8): F6 was played 95 ms late
    """
}

// Slips

test "--slip and --shift say what's dropped and what's reported" with scenarios {
  lines = """
    0 down C5, 990 up C5, 1030 down D5, 1990 up D5, 2000 down E5, 2099 up E5
    3000 down F5, 3990 up F5
    """
  expect check_score(lines, Tune { right: "c2 d2 z2 f2" }, "--slip 100 --shift 30") == """
    1 measure from 4 key presses: 3 written, 1 dropped.

    Dropped:
      measure 1, beat 3 (line 7): E5 was touched for 99 ms, and taken for a slip

    Timing shifts of 30 ms or more:
      measure 1, beat 2 (line 5): D5 was played 30 ms late
    """
}

test "--soft drops a brushed key, and leaves the melody in one voice" with scenarios {
  lines = """
    0 down C5 70, 980 up C5, 1000 down E5 72, 1010 down F5 12, 1070 up F5, 1980 up E5
    2000 down G5 75, 3980 up G5
    """
  expect check_score(lines, Tune { right: "c2 e2 g4" }, "--soft 20") == """
    1 measure from 4 key presses: 3 written, 1 dropped.

    Dropped:
      measure 1, beat 2 (line 6): F5 was touched at velocity 12, and taken for a slip

    Also removed:
      dynamics, with velocities from 70 to 75
    """
}

test "a press at the limit isn't soft, and nor is one with no velocity" with scenarios {
  lines = """
    0 down C5 20, 980 up C5, 1000 down D5 19, 1980 up D5, 2000 down E5, 2980 up E5, 3000 down F5 21
    3980 up F5
    """
  tune = Tune { right: "c2 z2 e2 f2" }
  expect check_score(lines, tune, "--soft 20")
    .contains("1 measure from 4 key presses: 3 written, 1 dropped.")
}

test "a press that's soft and brief is listed once, with its milliseconds" with scenarios {
  lines = "0 down C5 70, 1980 up C5, 2000 down E5 72, 2010 down F5 12, 2035 up F5, 3980 up E5"
  tune = Tune { right: "c4 e4" }
  expect check_score(lines, tune, "--soft 20").contains(
    "Dropped:\n  measure 1, beat 3 (line 6): F5 was touched for 25 ms, and taken for a slip\n\n"
  )
}

test "a soft press with a stated hand is dropped, and doesn't widen its chord" with scenarios {
  lines = "hands: left, 0 down C3 70, 0 down G3 66, 5 down E4 25, 300 up E4, 3980 up C3, 3980 up G3"
  tune = Tune { right: "z8", left: "[C,G,]8" }
  expect check_score(lines, tune, "--soft 30")
    .contains("2 written, 1 dropped. Hands: 2 stated, 0 guessed.")
}

test "a soft press doesn't give its hand to the next press of its key" with scenarios {
  lines = "0 down C5 10 left, 45 up C5, 50 down C5 80, 1990 up C5, 2000 down D5 80, 3990 up D5"
  tune = Tune { right: "c4 d4" }
  expect check_score(lines, tune, "--soft 20")
    .contains("(line 3): C5 was touched at velocity 10, and taken for a slip")
}

test "a soft press doesn't start the first measure" with scenarios {
  lines = "1500 down G2 126, 1700 up G2, 4000 down C5 127, 5980 up C5, 6000 down E5, 7980 up E5"
  tune = Tune { right: "c4 e4" }
  expect check_score(lines, tune, "--soft 127")
    .contains("1 measure from 3 key presses: 2 written, 1 dropped.")
}

test "by default, no press is soft" with scenarios {
  lines = "0 down C5 1, 1980 up C5, 2000 down D5 90, 3980 up D5"
  expect check_score(lines, Tune { right: "c4 d4" }).contains("2 written, 0 dropped.")
}

test "a soft key with no release is dropped only if it's pressed again" with scenarios {
  lines = "0 down C5 12, 2000 down C5 12"
  expect check_score(lines, Tune { right: "z4 c4" }, "--soft 20") == """
    1 measure from 2 key presses: 1 written, 1 dropped.

    Dropped:
      measure 1, beat 1 (line 3): C5 was touched at velocity 12, and taken for a slip

    Gaps in the recording:
      line 3: C5 has no release, so it ends at its next press
      line 4: C5 was still down when the recording stopped
    """
}
