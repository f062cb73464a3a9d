import ./playing { marked, play }

// Plays a step every half second, as in "C3+E4 F4", and returns the hands, as in "LR R". A key
// such as "C3*4" is held for four steps, and "C3/right" has a stated hand.
fn hands_for(steps: Str, reach: Reach = 12) -> Text {
  var presses = List<Press>()
  for index, step in steps.words().list() {
    for key in step.split('+') {
      (name, length) = key.cut('*')
      down = 500 * index
      up = down + 500 * ((length else "1").to_int() else panic("{key} has a length")) - 20
      (number, stated_hand) = marked(name)
      presses.push(Press { line: presses.size + 1, pitch: number, down, up, stated_hand })
    }
  }

  var letters = ""
  for index, hand in assign(presses, reach) {
    if index > 0 and presses[index].down > presses[index - 1].down { letters.add(" ") }
    letters.add(if hand == :left { "L" } else { "R" })
  }

  letters
}

test "range decides between a melody and its bass" {
  expect hands_for("") == ""
  expect hands_for("C4") == "R" and hands_for("B3") == "L"
  expect hands_for("C3+E3+G3+E4 F4 B2+F3+G3+D4") == "LLLR R LLLR"
}

test "a line stays in its hand when it strays past middle C" {
  expect hands_for("E4 D4 C4 B3 A3 B3 C4 E4") == "R R R R R R R R"
  expect hands_for("F3 G3 A3 B3 C4 D4 C4 G3") == "L L L L L L L L"
}

test "a long scale changes hands once" {
  expect hands_for("C3 D3 E3 F3 G3 A3 B3 C4 D4 E4 F4 G4 A4 B4 C5")
    == "L L L L L L L R R R R R R R R"
}

test "scales an octave apart take both hands, in any range" {
  expect hands_for("G4+G5 A4+A5 B4+B5 C5+C6") == "LR LR LR LR"
  expect hands_for("C2+C3 D2+D3 E2+E3") == "LR LR LR"
}

test "an accompaniment above middle C goes to the hand that isn't holding the melody" {
  expect hands_for("C4+C5*4 G4 E4 G4 C4+E5*2 G4 E4+G5*2 G4") == "LR L L L LR L LR L"
}

test "a triad stays in one hand" {
  expect hands_for("C4+E4+G4 C4+F4+A4 B3+D4+G4 C4+E4+G4") == "RRR RRR RRR RRR"
}

test "a chord is split so that it fits the reach" {
  expect hands_for("C4+E4+A4", reach: 9) == "RRR"
  expect hands_for("C4+E4+A4", reach: 7) == "LRR"
}

test "a hand can't leave a key that it's holding" { expect hands_for("C2*4 G3 A3 G3") == "L R R R" }

test "an accompaniment keeps its hand under a quicker melody" {
  melody = "B4:0-740 C5:750-870 D5:875-995 C5:1000-1490"
  presses = play("{melody} D4:0-240 G4:250-490 F4:500-740 G4:750-990 C4:1000-1240 G4:1250-1490")
  expect assign(presses, 12)
    == presses.map(press => if press.pitch > 70 { Hand.right } else { :left })
}

test "hands that aren't quite together keep their own lines" {
  presses = play("C4:0-290 D4:300-590 B3:350-590 E4:600-890 A3:600-890")
  expect assign(presses, 12) == [:right, :right, :left, :right, :left]
}

test "a stated hand is kept, however wide or crossed" {
  expect hands_for("C2/left+C6/left") == "LL"
  expect hands_for("C2/right+C6/left") == "RL"
  expect hands_for("C4/right+D4/left+E4/right+F4/left") == "RLRL"
}

test "the other keys are guessed around the stated ones" {
  expect hands_for("C4+C6/left") == "RL"
  expect hands_for("C6/left*3 B3 A3") == "L R R"
  expect hands_for("C4/right+C5") == "RR"
  expect hands_for("C4 D4 C4") == "R R R" and hands_for("C4 D4/left C4") == "L L L"
}

test "a hand that's stated to cross over doesn't take the other's line, or lose its own" {
  expect hands_for("E5 D5 C6/left*4+E5 D5 C5 D5") == "R R LR R R R"
  expect hands_for("C3 C4+E4+G4 C6/left C4+E4+G4 C3 C4+E4+G4") == "L RRR L RRR L RRR"
  expect hands_for("C3+E4 G4 E4+G5/left G4 C3+E4 G4") == "LR R RL R LR R"
  expect hands_for("C5+G3 E3 C3/right*2+G3 E3 C5+G3 E3") == "RL L RL L RL L"
}

test "a chord may be split between crossed hands, but only while a stated key is down" {
  expect hands_for("C4+E4+C6/left+E6") == "RRLL"
  expect hands_for("C3/right*2+C6/left*2 E3+E6") == "RL RL"
  expect hands_for("C3/right+C6/left E3+E6") == "RL LR"
}
