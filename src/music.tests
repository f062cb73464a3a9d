// Whole recordings go through the real main, and come out as these scores and reports.
import server/scenarios { CommandResult, run_command }
import ./command { Tune, check_score, record }
import ./main

// Settings and measures

test "a title and a key are printed, and an accidental lasts for its measure" with scenarios {
  lines = """
    title: 小曲 No. 1, key: F
    0 down F3, 0 down Bb4, 980 up Bb4, 1000 down B4, 1980 up B4, 2000 down 71, 2980 up 71
    3000 down A#4, 3980 up A#4, 3980 up F3
    4000 down C3, 4000 down B4, 5980 up B4, 6000 down C5, 7980 up C5, 7980 up C3
    """
  tune = Tune { title: "小曲 No. 1", key: "F", right: "B2 =B2 B2 _B2 | =B4 c4", left: "F,8 | C,8" }
  expect check_score(lines, tune) == "2 measures from 8 key presses: 8 written, 0 dropped."
}

test "in 6/8, a click is a dotted quarter, and the eighths are beamed in threes" with scenarios {
  lines = """
    0 down C3, 0 down C5, 325 up C5, 333 down D5, 660 up D5, 667 down E5, 990 up E5
    1000 down F5, 1660 up F5, 1667 down G5, 1990 up G5, 1990 up C3
    """
  expect check_score(lines, Tune { meter: "6/8", click: "3/8", right: "cde f2g", left: "C,6" })
    == "1 measure from 6 key presses: 6 written, 0 dropped."
}

test "a count-in is left out, a pickup has rests, and measure 5 starts a line" with scenarios {
  scenarios.run(main.main, autostart: false, () => {
    lines = """
      click: half
      3500 down G4, 3990 up G4, 4000 down C5, 5990 up C5, 6000 down D5, 7990 up D5
      8000 down E5, 9990 up E5, 10000 down C5, 10000 down C3, 11990 up C5, 11990 up C3
      """
    record("x.txt", lines)
    expect run_command("--reach 12 x.txt") == CommandResult {
      stdout: """
        X:1
        T:x
        M:4/4
        L:1/8
        Q:1/2=60
        %%score \{(RH1) | (LH1)}
        V:RH1 clef=treble
        V:LH1 clef=bass
        K:C
        [V:RH1] z4 z2 G2 | c8 | d8 | e8 |
        [V:LH1] z8 | z8 | z8 | z8 |
        [V:RH1] c8 |]
        [V:LH1] C,8 |]


        """,
      stderr: "x\n5 measures from 6 key presses: 6 written, 0 dropped.\n\n",
    }
  })
}

test "a recording with no notes is one measure of rests" with scenarios {
  expect check_score("", Tune { meter: "3/4", right: "z6", left: "z6" })
    == "1 measure from 0 key presses: 0 written, 0 dropped."
}

// The pedal, and gaps in a recording

test "the pedal is reported from its first press, and lengthens no note" with scenarios {
  lines = """
    0 down C5, 100 pedal down, 990 up C5, 1500 pedal down, 2000 down E5, 2990 up E5, 3900 pedal up
    """
  expect check_score(lines, Tune { right: "c2 z2 e2 z2" }) == """
    1 measure from 2 key presses: 2 written, 0 dropped.

    Pedaling discarded:
      measure 1, beat 1 (line 4): the pedal was held for 3800 ms
    """
}

test "a lost release and a stray one are worked around, and reported" with scenarios {
  lines = "0 down C5, 500 up D5, 2000 down C5, 3990 up C5"
  expect check_score(lines, Tune { right: "c4 c4" }) == """
    1 measure from 2 key presses: 2 written, 0 dropped.

    Gaps in the recording:
      line 3: C5 has no release, so it ends at its next press
      line 4: D5 comes up without having gone down
    """
}

// Slips

test "--slip and --shift say what's dropped and what's reported" with scenarios {
  lines = """
    0 down C5, 990 up C5, 1030 down D5, 1990 up D5, 2000 down E5, 2099 up E5
    3000 down F5, 3990 up F5
    """
  expect check_score(lines, Tune { right: "c2 d2 z2 f2" }, "--slip 100 --shift 30") == """
    1 measure from 4 key presses: 3 written, 1 dropped.

    Dropped:
      measure 1, beat 3 (line 7): E5 was touched for 99 ms, and taken for a slip

    Timing shifts of 30 ms or more:
      measure 1, beat 2 (line 5): D5 was played 30 ms late
    """
}
