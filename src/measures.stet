// Writes one voice's notes as measures of chords and rests, with ties where a note has to be cut.
part proofs/measures

import ./meter { Meter, ticks_per_whole }
import ./notes { Note }
import ./values { Slot, Value }

// A chord, a single note, or with no notes a rest. A note that goes on past it is tied to the next.
pub data Item { start: Int, value: Value, notes: List<Note> }

pub fn Item.end(self) -> Int { @start + @value.ticks }

pub data Measure { items: List<Item> }

// Whether the values add up to a measure, with each starting where the one before it ends.
pub spec fn Measure.is_full(self, start: Int, meter: Meter) -> Bool {
  @items.sum(item => item.value.ticks) * meter.unit == ticks_per_whole * meter.beats
    and are_consecutive(@items, start)
}

spec fn are_consecutive(items: [Item], start: Int) -> Bool {
  every i in 0..items.size {
    items[i].start == if i == 0 { start } else { items[i - 1].start + items[i - 1].value.ticks }
  }
}

// How many noteheads stand for a note on a tick.
pub spec fn heads_for(items: [Item], note: Note, tick: Int) -> Int {
  items.sum(item => {
    if item.start <= tick < item.start + item.value.ticks {
      item.notes.count(other => other == note)
    } else {
      0
    }
  })
}

// How many there should be: one, if it's among the notes and sounds on that tick.
pub spec fn heads_due(all_notes: [Note], note: Note, tick: Int) -> Int {
  if note.span.start <= tick < note.span.end { all_notes.count(other => other == note) } else { 0 }
}

pub spec fn is_writable(voice: [Note], meter: Meter) -> Bool {
  every a in voice, b in voice { a.span.divides_like(b.span, meter) }
}

// Writes the measure that starts at a tick. The notes may be anywhere in the piece.
pub fn write(voice: [Note], start: Int, meter: Meter) -> Measure {
  proved require is_writable(voice, meter) and start % meter.beat_ticks() == 0
  claim result.is_full(start, meter)
  claim every note: Note, tick: Int {
    if start <= tick < start + meter.measure_ticks() {
      heads_for(result.items, note, tick) == heads_due(voice, note, tick)
    }
  }

  end = start + meter.measure_ticks()
  nearby = voice.filter(note => note.span.start < end and note.span.end > start)
  var items = List<Item>(), at = start
  while at < end {
    invariant start <= at <= end and items.sum(item => item.value.ticks) == at - start
    invariant if items.last() is some(last) { last.start + last.value.ticks == at }
    invariant every note: Note, tick: Int {
      heads_for(items, note, tick)
        == if start <= tick < at { heads_due(voice, note, tick) } else { 0 }
    }

    // This is why another value can always be found.
    invariant is_on_division(nearby, at, meter)

    sounding = nearby.filter(note => note.span.start <= at < note.span.end)
    value = next_value(nearby, start, at, sounding.is_empty(), meter)
    prove every note: Note, tick: Int {
      if at <= tick < at + value.ticks {
        sounding.count(other => other == note) == heads_due(voice, note, tick)
      }
    }

    items.push(Item { start: at, value, notes: sounding })
    at += value.ticks
  }

  Measure { items }
}

// The value to write at a tick, in the measure that begins at `start`.
fn next_value(voice: [Note], start: Int, at: Int, is_rest: Bool, meter: Meter) -> Value {
  proved require is_writable(voice, meter) and is_on_division(voice, at, meter)
  proved require start % meter.beat_ticks() == 0 and start <= at < start + meter.measure_ticks()
  claim result.ticks > 0 and at + result.ticks <= start + meter.measure_ticks()
  claim is_steady(voice, at, at + result.ticks) and is_on_division(voice, at + result.ticks, meter)

  slot = Slot { offset: at - start, is_rest, is_triplet: is_in_triplet(voice, at, meter) }
  var until = next_change(voice, at, start + meter.measure_ticks())
  proof barline_is_on_beat(start, at, meter)
  prove is_on_division(voice, until, meter) by { edges_are_on_division(voice, meter) }

  // A triplet takes its whole beat, so a plain value has to stop where that begins.
  if not slot.is_triplet and is_in_triplet(voice, until, meter) { until = beat_start(until, meter) }

  proof leaves_room(voice, at, until, meter)
  value = values.longest(until - at, slot, meter)
  prove is_on_division(voice, at + value.ticks, meter) by {
    if slot.is_triplet {
      triplet_ends_on_division(voice, at, value.ticks, meter)
    } else {
      plain_ends_on_division(voice, at, at + value.ticks, until, meter)
    }
  }

  value
}

// The first tick after `at` on which a note starts or ends, or `limit` if that's sooner.
fn next_change(voice: [Note], at: Int, limit: Int) -> Int {
  claim result <= limit
  claim result == limit
    or (result > at and any note in voice { result == note.span.start or result == note.span.end })
  claim is_steady(voice, at, result)

  var next = limit
  for note in voice {
    if note.span.start > at { next = min(next, note.span.start) }
    if note.span.end > at { next = min(next, note.span.end) }
  }

  next
}

fn beat_start(tick: Int, meter: Meter) -> Int { tick - tick.floor_mod(meter.beat_ticks()) }

// Whether a note starts or ends, within this tick's beat, where no straight value could reach.
fn is_in_triplet(voice: [Note], tick: Int, meter: Meter) -> Bool {
  claim result == has_triplet(voice, tick.floor_div(meter.beat_ticks()), meter)

  beat = beat_start(tick, meter)
  voice.any(note => [note.span.start, note.span.end].any(edge => {
    beat_start(edge, meter) == beat and edge % Value.thirty_second.ticks != 0
  }))
}
