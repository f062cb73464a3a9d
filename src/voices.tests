import ./playing { notes_of }

fn voices_for(text: Str) -> Text { assign(notes_of(text)).map(voice => voice.name).join(" ") }

test "chords and single notes need only one voice" {
  expect voices_for("C4:0-24 E4:0-24 G4:24-48") == "upper upper upper"
}

test "a held note gets its own voice, above or below the moving ones" {
  expect voices_for("C4:0-48 E4:0-24 G4:24-48") == "lower upper upper"
  expect voices_for("C5:0-48 E4:0-24 G4:24-48") == "upper lower lower"
  expect voices_for("C4:0-72 E4:24-48 G4:48-72") == "lower upper upper"
}

test "a third line joins the nearer voice" {
  expect voices_for("C4:0-96 C5:24-96 D4:48-72 B4:72-96") == "lower upper lower upper"
}
