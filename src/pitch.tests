fn key(name: Str) -> Key { parse_key(name) else panic("{name} is a key") }

test "a pitch is a name or a MIDI number" {
  expect parse_pitch(each("61", "C#4", "Db4")) == 61
  expect parse_pitch("A0") == 21 and parse_pitch("C8") == 108 and parse_pitch("Cb4") == 59
}

test "what isn't on a piano is refused" {
  expect parse_pitch(each("", "20", "109", "G#0", "C#8", "H4", "C", "C-1", "C99999999999")) is none
}

test "keys have their usual signatures" {
  expect key("C").sharps == 0 and key("Am").sharps == 0
  expect key("D").sharps == 2 and key("F#m").sharps == 3
  expect key("Bb").sharps == -2 and key("Cm").sharps == -3
  expect parse_key(each("", "G#", "Dbm", "Cmaj")) is none
  expect Letter.all.map(letter => key("D").alteration(letter)) == [1, 1, 0, 0, 0, 0, 0]
  expect Letter.all.map(letter => key("Bb").alteration(letter)) == [0, 0, 0, 0, 0, -1, -1]
}

test "a key's name reads back" (any_key: Key) { expect parse_key(any_key.name()) == any_key }

test "the key decides how a pitch is spelled" {
  expect key("E").pitch_name(63) == "D#4" and key("Bb").pitch_name(63) == "Eb4"
  expect key("Dm").pitch_name(61) == "C#4" and key("Ab").pitch_name(61) == "Db4"
  expect key("C#m").pitch_name(60) == "B#3" and key("Gb").pitch_name(59) == "Cb4"
  expect key("G#m").pitch_name(67) == "F##4"
}
