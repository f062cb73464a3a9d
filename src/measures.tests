import ./playing { notes_of }

// Shows a measure as in "half 60~, quarter 60 64, quarter", where ~ is a tie.
fn shown(text: Str, time_signature: Str = "4/4", start: Int = 0) -> Text {
  parsed = meter.parse_meter(time_signature) else panic("{time_signature} is a meter")
  write(notes_of(text), start, parsed).items
    .map(item => {
      heads = item.notes.map(note => {
        " {note.press.pitch}{if note.span.end > item.end() { "~" } else { "" }}"
      })

      item.value.name + heads.join("")
    })
    .join(", ")
}

test "silence is filled with rests that show the beats" {
  expect shown("") == "whole" and shown("", "3/4") == "dotted_half"
  expect shown("C4:0-12") == "eighth 60, eighth, quarter, half"
  expect shown("C4:72-96") == "half, quarter, quarter 60"
  expect shown("C4:0-12", "6/8") == "eighth 60, eighth, eighth, dotted_quarter"
  expect shown("", "5/4") == "whole, quarter"
}

test "a note is tied over the barline" {
  expect shown("C4:48-120") == "half, half 60~"
  expect shown("C4:48-120", start: 96) == "quarter 60, quarter, half"
}

test "a note is dotted unless that would hide a beat" {
  expect shown("C4:0-36 D4:36-48 E4:48-66 F4:66-96")
    == "dotted_quarter 60, eighth 62, dotted_eighth 64, sixteenth 65~, quarter 65"
  expect shown("C4:24-60") == "quarter, quarter 60~, eighth 60, eighth, quarter"
  expect shown("C4:0-48 D4:48-72", "6/8") == "dotted_quarter 60~, eighth 60, quarter 62"
}

test "a triplet takes one whole beat" {
  expect shown("C4:0-32 D4:32-48", "2/4") == "quarter 60~, triplet_eighth 60, triplet_quarter 62"
  expect shown("C4:8-16", "2/4") == "triplet_eighth, triplet_eighth 60, triplet_eighth, quarter"
}

test "a key that's held while others change is tied by itself" {
  expect shown("C4:0-48 E4:24-48", "2/4") == "quarter 60~, quarter 60 64"
}
