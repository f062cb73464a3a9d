import ./playing { notes_of }
import ./rhythm

const waltz = Meter { beats: 3, unit: 4 }

fn extent(all_notes: [Note]) -> (Int, Int) {
  found = lay_out(all_notes, waltz, 12).extent
  (found.start, found.measure_count)
}

test "a score runs from the first note's measure to the last one's" {
  expect extent([]) == (0, 1)
  expect extent(notes_of("C4:0-72")) == (0, 1)
  expect extent(notes_of("C4:120-144") + notes_of("C3:144-222", :left)) == (72, 3)
}

test "a pickup before the downbeat gets a whole measure" {
  var pickup = notes_of("C4:0-24")
  pickup[0].span = rhythm.Span { start: -24, end: 24 }
  expect extent(pickup) == (-72, 2)
}

test "each note goes to its hand's staff, and every voice has every measure" {
  score = lay_out(notes_of("C4:0-144 E5:24-48") + notes_of("C3:72-96", :left), waltz, 12)
  pitches = [score.right.upper, score.right.lower, score.left.upper, score.left.lower].map(
    voice => {
      voice.map(measure => measure.items.flat_map(item => item.notes.map(note => note.press.pitch)))
    }
  )
  expect "{pitches}" == "[[[76], []], [[60], [60]], [[], [48]], [[], []]]"
  expect score.right.stretches.size == 1 and score.left.stretches.is_empty()
}
