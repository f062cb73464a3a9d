import ./playing { play }

fn sizes(text: Str) -> List<Int> { gather(play(text)).map(chord => Int(chord.presses.size)) }

test "keys that go down together are one chord, at their average time" {
  presses = play("C4:0-400 E4:10-400 G4:50-400 D4:500-900")
  expect gather(presses).map(chord => (Int(chord.presses.size), Int(chord.time())))
    == [(3, 20), (1, 500)]
  expect sizes("") == []
}

test "a rolled chord is gathered, up to the longest gap" {
  expect sizes("C4:0-900 E4:45-900 G4:90-900 C5:135-900") == [4]
  expect sizes("C4:0-900 E4:46-900") == [1, 1]
}

test "a fast run or a repeated key isn't a chord" {
  expect sizes("C4:0-40 D4:40-80 E4:80-120") == [1, 1, 1]
  expect sizes("C4:0-30 C4:30-400") == [1, 1]
}
