import ./notes { Note }
import ./playing { notes_of }

fn tune(
  all_notes: [Note],
  key: Str = "C",
  time_signature: Str = "4/4",
  title: Str = "Study",
) -> Text {
  parsed = meter.parse_meter(time_signature) else panic("{time_signature} is a meter")
  write(score.lay_out(all_notes, parsed, 12), Heading {
    number: 1,
    title,
    key: pitch.parse_key(key) else panic("{key} is a key"),
    metronome: Metronome { tempo: 100, click: parsed.pulse(), downbeat: 0 },
  })
}

// The right hand's lines of music.
fn right_hand(text: Str, key: Str = "C", time_signature: Str = "4/4") -> Text {
  tune(notes_of(text), key, time_signature)
    .lines()
    .filter(line => line.starts_with("[V:RH"))
    .map(line => line[8..])
    .join(" / ")
}

test "a whole tune" {
  all_notes = notes_of("G4:0-72 B4:0-24 F#5:24-72 G5:288-360") + notes_of("G2:0-144", :left)
  expect tune(all_notes, "G", "3/4") == """
    X:1
    T:Study
    M:3/4
    L:1/8
    Q:1/4=100
    %%score \{(RH1 RH2) | (LH1)}
    V:RH1 clef=treble
    V:RH2 clef=treble
    V:LH1 clef=bass
    K:G
    [V:RH1] B2 f4 | z6 | z6 | z6 |
    [V:RH2] G6 | x6 | x6 | x6 |
    [V:LH1] G,,6- | G,,6 | z6 | z6 |
    [V:RH1] g6 |]
    [V:RH2] x6 |]
    [V:LH1] z6 |]

    """
}

test "notes are beamed by the pulse, and triplets are marked" {
  expect right_hand("C4:0-18 D4:18-24 E4:24-32 F4:32-40 G4:40-48 A4:48-64 B4:64-72")
    == "C3/2D/2 (3EFG (3:2:2A2B z2 |]"
  expect right_hand("C4:0-12 D4:12-24 E4:24-36 F4:36-72", time_signature: "6/8") == "CDE F3 |]"
}

test "each note of a chord has its own tie" {
  expect right_hand("E4:48-120 C4:48-120") == "z4 [C-E-]4 | [CE]2 z2 z4 |]"
}

test "an accidental lasts to the barline, and is restated wherever readers could differ" {
  expect right_hand("F#4:0-24 F#4:24-48 F4:48-72 F4:72-96 F4:96-192") == "^F2 F2 =F2 F2 | F8 |]"
  expect right_hand("F#4:0-24 F#5:24-48 F4:48-96") == "^F2 ^f2 =F4 |]"
  expect right_hand("F#4:0-48 A4:0-96 F4:48-96", "D") == "A8 |] / F4 =F4 |]"
  expect right_hand("A0:0-48 C8:48-96") == "A,,,,4 c'''4 |]"
}

test "an accidental in the staff's other voice is canceled" {
  expect right_hand("F#4:0-96 F5:48-96") == "z4 =f4 |] / ^F8 |]"
}

test "a wide chord is flagged once, in the voice that strikes" {
  expect right_hand("C4:0-96 E5:0-96") == `"^reach"[Ce]8 |]`
  expect right_hand("C4:0-48 E5:0-96") == `"^reach"e8 |] / C4 z4 |]`
  expect right_hand("C4:48-96 E5:0-96") == `e8 |] / z4 "^reach"C4 |]`
}

test "a hand that stays across middle C changes its clef" {
  expect tune(notes_of("E4:0-96", :left)).contains("V:LH1 clef=treble")
  expect tune(notes_of("E3:0-96")).contains("V:RH1 clef=bass")
}

test "a title can't start a comment or another field" {
  expect tune([], title: "練習 100%\nK:G").contains("T:練習 100\\% K:G\n")
  expect tune([], title: `R&B \u`).contains(`T:R\&B \\u`)
}
