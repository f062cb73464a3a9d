// Lays the notes out as a score: a staff for each hand, with one or two voices on each.
part proofs/score

import ./hands { Hand, Reach }
import ./measures { Item, Measure, heads_due, heads_for }
import ./meter { Meter }
import ./notes { Note }
import ./stretches { Stretch }
import ./voices { Voice }

// A long voice is searched once for this many measures' notes, and not once for each measure's.
const measures_per_batch = 64

// Both voices have the score's number of measures.
pub data Staff { upper: List<Measure>, lower: List<Measure>, stretches: List<Stretch> }

// The measures from the one with the first note to the one with the last. `start` is in ticks.
pub data Extent { meter: Meter, start: Int, measure_count: Int }

pub data Score { extent: Extent, right: Staff, left: Staff }

// Whether a voice has all of the score's measures, and fills each one exactly.
spec fn is_filled(voice: [Measure], extent: Extent) -> Bool {
  voice.size == extent.measure_count
    and every index in 0..voice.size { voice[index].is_full(extent.barline(index), extent.meter) }
}

spec fn Extent.barline(self, index: Int) -> Int { @start + index * @meter.measure_ticks() }

spec fn Extent.starts_on_beat(self) -> Bool { @start % @meter.beat_ticks() == 0 }

spec fn Extent.is_in_measure(self, tick: Int, index: Int) -> Bool {
  0 <= index < @measure_count and @barline(index) <= tick < @barline(index) + @meter.measure_ticks()
}

spec fn Extent.covers(self, note: Note) -> Bool {
  @start <= note.span.start and note.span.end <= @barline(@measure_count)
}

// Whether each of a hand's notes is in one voice on every tick that it sounds, and nothing else is.
spec fn Staff.shows(self, all_notes: [Note], hand: Hand, extent: Extent) -> Bool {
  is_filled(@upper, extent)
    and is_filled(@lower, extent)
    and every note: Note, index: Int, tick: Int {
      if extent.is_in_measure(tick, index) {
        heads_for(@upper[index].items, note, tick) + heads_for(@lower[index].items, note, tick)
          == if note.hand == hand { heads_due(all_notes, note, tick) } else { 0 }
      }
    }
}

// Whether every measure is full, and the score has the whole of each note and nothing else.
pub spec fn Score.shows(self, all_notes: [Note], meter: Meter) -> Bool {
  @extent.meter == meter
    and @right.shows(all_notes, :right, @extent)
    and @left.shows(all_notes, :left, @extent)
    and every note in all_notes { @extent.covers(note) }
}

spec fn has_head(voice: [Measure], note: Note) -> Bool {
  any measure in voice, item in measure.items { item.notes.has(note) }
}

pub spec fn Score.has_head_for(self, note: Note) -> Bool {
  has_head(@right.upper, note)
    or has_head(@right.lower, note)
    or has_head(@left.upper, note)
    or has_head(@left.lower, note)
}

pub spec fn Score.flags_all(self, all_notes: [Note], reach: Int) -> Bool {
  stretches.flags_all(@right.stretches, all_notes, :right, reach)
    and stretches.flags_all(@left.stretches, all_notes, :left, reach)
}

pub fn lay_out(all_notes: [Note], meter: Meter, reach: Reach) -> Score {
  proved require notes.are_writable(all_notes, meter)
  claim result.shows(all_notes, meter)
  claim result.flags_all(all_notes, reach)
  claim every note in all_notes { result.has_head_for(note) } by {
    shown_note_has_head(result, all_notes, meter, note)
  }

  extent = extent_of(all_notes, meter)
  Score {
    extent,
    right: write_staff(all_notes, :right, extent, reach),
    left: write_staff(all_notes, :left, extent, reach),
  }
}

// With no notes, there's one measure.
fn extent_of(all_notes: [Note], meter: Meter) -> Extent {
  claim result.meter == meter and result.measure_count >= 1
  claim result.starts_on_beat()
  claim every note in all_notes { result.covers(note) }

  first_tick = all_notes.map(note => note.span.start).min() else 0
  last_tick = all_notes.map(note => note.span.end).max() else 1
  start = first_tick - first_tick.floor_mod(meter.measure_ticks())
  Extent { meter, start, measure_count: (last_tick - start).ceil_div(meter.measure_ticks()) }
}

fn write_staff(all_notes: [Note], hand: Hand, extent: Extent, reach: Reach) -> Staff {
  require extent.measure_count >= 1
  proved require notes.are_writable(all_notes, extent.meter) and extent.starts_on_beat()
  claim result.shows(all_notes, hand, extent)
  claim stretches.flags_all(result.stretches, all_notes, hand, reach)

  own = all_notes.filter(note => note.hand == hand)
  assigned = voices.assign(own)
  var upper = List<Note>(), lower = List<Note>()
  for index, note in own {
    invariant every each: Note {
      upper.count(other => other == each) + lower.count(other => other == each)
        == own[..index].count(other => other == each)
    }

    match assigned[index] {
      :upper => upper.push(note)
      :lower => lower.push(note)
    }
  }

  Staff {
    upper: write_voice(upper, extent),
    lower: write_voice(lower, extent),
    stretches: stretches.find(all_notes, hand, reach),
  }
}

fn write_voice(voice: [Note], extent: Extent) -> List<Measure> {
  require extent.measure_count >= 1
  proved require measures.is_writable(voice, extent.meter) and extent.starts_on_beat()
  claim is_filled(result, extent)
  claim every note: Note, index: Int, tick: Int {
    if extent.is_in_measure(tick, index) {
      heads_for(result[index].items, note, tick) == heads_due(voice, note, tick)
    }
  }

  var written = List<Measure>(), nearby = List<Note>(), batch_end = extent.start
  for index in 0..extent.measure_count {
    invariant every note: Note, tick: Int {
      if extent.barline(index) <= tick < batch_end {
        heads_due(nearby, note, tick) == heads_due(voice, note, tick)
      }
    }

    invariant written.size == index and every note: Note, i: Int, tick: Int {
      if i < index and extent.is_in_measure(tick, i) {
        heads_for(written[i].items, note, tick) == heads_due(voice, note, tick)
      }
    }

    start = extent.measure_start(index)
    if extent.measure_start(index + 1) > batch_end {
      batch_end = extent.measure_start(index + measures_per_batch)
      nearby = voice.filter(note => note.span.start < batch_end and note.span.end > start)
    }

    written.push(measures.write(nearby, start, extent.meter))
  }

  written
}

pub fn Extent.measure_start(self, index: Int) -> Int { @start + index * @meter.measure_ticks() }

pub fn Score.staff(self, hand: Hand) -> read Staff {
  match hand {
    :right => @right
    :left => @left
  }
}

pub fn Staff.voice(self, voice: Voice) -> [Measure] {
  match voice {
    :upper => @upper
    :lower => @lower
  }
}

// The stretches are in order of time. A wrong plan can put one on every note.
pub fn Staff.is_too_wide_at(self, tick: Int) -> Bool {
  @stretches.get(@stretches.partition_point(wide => wide.tick < tick))?.tick == tick
}

pub fn Staff.has_note(self, matches: fn(Note) -> Bool) -> Bool {
  Voice.all.any(
    voice => @voice(voice).any(measure => measure.items.any(item => item.notes.any(matches)))
  )
}
