// Lays the notes out as a score: a staff for each hand, with one or two voices on each.
import ./hands { Hand, Reach }
import ./measures { Measure }
import ./meter { Meter }
import ./notes { Note }
import ./stretches { Stretch }
import ./voices { Voice }

// Both voices have the score's number of measures.
pub data Staff { upper: List<Measure>, lower: List<Measure>, stretches: List<Stretch> }

// The measures from the one with the first note to the one with the last. `start` is in ticks.
pub data Extent { meter: Meter, start: Int, measure_count: Int }

pub data Score { extent: Extent, right: Staff, left: Staff }

pub fn lay_out(all_notes: [Note], meter: Meter, reach: Reach) -> Score {
  extent = extent_of(all_notes, meter)
  Score {
    extent,
    right: write_staff(all_notes, :right, extent, reach),
    left: write_staff(all_notes, :left, extent, reach),
  }
}

// With no notes, there's one measure.
fn extent_of(all_notes: [Note], meter: Meter) -> Extent {
  first_tick = all_notes.map(note => note.span.start).min() else 0
  last_tick = all_notes.map(note => note.span.end).max() else 1
  start = first_tick - first_tick.floor_mod(meter.measure_ticks())
  Extent { meter, start, measure_count: (last_tick - start).ceil_div(meter.measure_ticks()) }
}

fn write_staff(all_notes: [Note], hand: Hand, extent: Extent, reach: Reach) -> Staff {
  own = all_notes.filter(note => note.hand == hand)
  assigned = voices.assign(own)
  var upper = List<Note>(), lower = List<Note>()
  for index, note in own {
    match assigned[index] {
      :upper => upper.push(note)
      :lower => lower.push(note)
    }
  }

  Staff {
    upper: write_voice(upper, extent),
    lower: write_voice(lower, extent),
    stretches: stretches.find(all_notes, hand, reach),
  }
}

fn write_voice(voice: [Note], extent: Extent) -> List<Measure> {
  var written = List<Measure>()
  for index in 0..extent.measure_count {
    written.push(measures.write(voice, extent.measure_start(index), extent.meter))
  }

  written
}

pub fn Extent.measure_start(self, index: Int) -> Int { @start + index * @meter.measure_ticks() }

pub fn Score.staff(self, hand: Hand) -> read Staff {
  match hand {
    :right => @right
    :left => @left
  }
}

pub fn Staff.voice(self, voice: Voice) -> [Measure] {
  match voice {
    :upper => @upper
    :lower => @lower
  }
}

pub fn Staff.has_note(self, matches: fn(Note) -> Bool) -> Bool {
  Voice.all.any(
    voice => @voice(voice).any(measure => measure.items.any(item => item.notes.any(matches)))
  )
}
