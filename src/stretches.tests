import ./playing { notes_of }

test "a chord is flagged only if it's wider than the reach" {
  expect find(notes_of("C4:0-24 C5:0-24"), :right, 12) == []
  expect find(notes_of("C4:0-24 C#5:0-24"), :right, 12)
    == [Stretch { hand: :right, tick: 0, low: 60, high: 73 }]
}

test "a chord is flagged once, with its outermost keys" {
  expect find(notes_of("C4:0-24 D5:0-24 E5:0-24 G4:0-24"), :right, 12)
    == [Stretch { hand: :right, tick: 0, low: 60, high: 76 }]
}

test "a held key counts, and one that has just ended doesn't" {
  expect find(notes_of("C4:0-48 E5:24-48 G5:48-72"), :right, 12)
    == [Stretch { hand: :right, tick: 24, low: 60, high: 76 }]
}

test "the other hand's keys don't count" {
  expect find(notes_of("C5:0-24") + notes_of("C2:0-24", :left), each(Hand.all), 12) == []
}
