// Writes one voice's notes as measures of chords and rests, with ties where a note has to be cut.
import ./meter { Meter }
import ./notes { Note }
import ./values { Slot, Value }

// A chord, a single note, or with no notes a rest. A note that goes on past it is tied to the next.
pub data Item { start: Int, value: Value, notes: List<Note> }

pub fn Item.end(self) -> Int { @start + @value.ticks }

pub data Measure { items: List<Item> }

// Writes the measure that starts at a tick. The notes may be anywhere in the piece.
pub fn write(voice: [Note], start: Int, meter: Meter) -> Measure {
  claim result.items.sum(item => item.value.ticks) == meter.measure_ticks()

  end = start + meter.measure_ticks()
  nearby = voice.filter(note => note.span.start < end and note.span.end > start)
  var items = List<Item>(), at = start
  while at < end {
    sounding = nearby.filter(note => note.span.start <= at < note.span.end)
    slot = Slot {
      offset: at - start,
      is_rest: sounding.is_empty(),
      is_triplet: is_in_triplet(nearby, at, meter),
    }

    var until = next_change(nearby, at, end)

    // A triplet takes its whole beat, so a plain value has to stop where that begins.
    if not slot.is_triplet and is_in_triplet(nearby, until, meter) {
      until = beat_start(until, meter)
    }

    value = values.longest(until - at, slot, meter)
    items.push(Item { start: at, value, notes: sounding })
    at += value.ticks
  }

  Measure { items }
}

// The first tick after `at` on which a note starts or ends, or `limit` if that's sooner.
fn next_change(voice: [Note], at: Int, limit: Int) -> Int {
  var next = limit
  for note in voice {
    if note.span.start > at { next = min(next, note.span.start) }
    if note.span.end > at { next = min(next, note.span.end) }
  }

  next
}

fn beat_start(tick: Int, meter: Meter) -> Int { tick - tick.floor_mod(meter.beat_ticks()) }

// Whether a note starts or ends, within this tick's beat, where no straight value could reach.
fn is_in_triplet(voice: [Note], tick: Int, meter: Meter) -> Bool {
  beat = beat_start(tick, meter)
  voice.any(note => [note.span.start, note.span.end].any(edge => {
    beat_start(edge, meter) == beat and edge % Value.thirty_second.ticks != 0
  }))
}
