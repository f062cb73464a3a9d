// Shares one hand's notes between two voices, so that a held note needn't be cut up and tied each
// time that another moves. Where three lines overlap, two share a voice and are tied after all.
import ./notes { Note }
import ./rhythm { Span }

// A hand that plays one thing at a time uses only the upper voice.
pub type Voice = upper | lower

// The notes that have one span, which are written on one stem. `places` are their indexes.
type Stem { span: Span, top: Int, places: List<Int> }

// What a voice was last given.
type Line { busy_until: Int, top: Int }

// Returns the voice for each of one hand's notes.
pub fn assign(hand: [Note]) -> List<Voice> {
  all_stems = stems(hand)
  var voices = List.filled(hand.size, Voice.upper)
  var lines = [Line { busy_until: Int.min_value(), top: 0 }; 2]
  for index, stem in all_stems {
    voice = choose(stem, all_stems.get(index + 1), lines[Int(Voice.upper)], lines[Int(Voice.lower)])
    edit line = lines[Int(voice)]
    line = Line { busy_until: max(line.busy_until, stem.span.end), top: stem.top }
    for place in stem.places { voices[place] = voice }
  }

  voices
}

// Returns the stems in order of time, and then from high to low.
fn stems(hand: [Note]) -> List<Stem> {
  var by_span = Map<Span, Stem>()
  for place, note in hand {
    edit stem = by_span.get_or_insert(note.span, Stem { span: note.span, top: 0, places: [] })
    stem.top = max(stem.top, note.press.pitch)
    stem.places.push(place)
  }

  by_span.values().sorted_by(stem => (stem.span.start, -stem.top))
}

fn choose(stem: Stem, next: read Stem?, upper: Line, lower: Line) -> Voice {
  is_under_next = next is some(other) and other.span.start < stem.span.end and other.top > stem.top
  is_nearer_lower = (stem.top - lower.top).abs() < (stem.top - upper.top).abs()
  match (upper.busy_until <= stem.span.start, lower.busy_until <= stem.span.start) {
    (true, true) => if is_under_next { :lower } else { :upper }
    (true, false) => :upper
    (false, true) => :lower
    (false, false) => if is_nearer_lower { :lower } else { :upper }
  }
}
