// The written note values, and where in a measure each may be used so that the beats stay visible.
import ./meter { Meter }

// Each kind is listed from long to short. A triplet's ticks are two thirds of its plain value's.
pub table Value     | ticks: Int | is_dotted: Bool | is_triplet: Bool {
  dotted_whole      | 144        | true            | false
  whole             | 96         | false           | false
  dotted_half       | 72         | true            | false
  half              | 48         | false           | false
  dotted_quarter    | 36         | true            | false
  quarter           | 24         | false           | false
  dotted_eighth     | 18         | true            | false
  eighth            | 12         | false           | false
  dotted_sixteenth  | 9          | true            | false
  sixteenth         | 6          | false           | false
  thirty_second     | 3          | false           | false
  triplet_half      | 32         | false           | true
  triplet_quarter   | 16         | false           | true
  triplet_eighth    | 8          | false           | true
  triplet_sixteenth | 4          | false           | true
}

// A place that needs a value. `offset` is in ticks from the barline.
pub data Slot { offset: Int, is_rest: Bool, is_triplet: Bool }

// Returns the longest value that takes at most `room` ticks and reads well in this slot.
pub fn longest(room: Int, slot: Slot, meter: Meter) -> Value {
  spec shortest = if slot.is_triplet { Value.triplet_sixteenth } else { Value.thirty_second }
  proved require slot.offset >= 0 and slot.offset % shortest.ticks == 0 and room >= shortest.ticks
  claim never panics
  claim 0 < result.ticks <= room
  claim result.ticks % shortest.ticks == 0
  claim if slot.is_triplet {
    slot.offset % meter.beat_ticks() + result.ticks <= meter.beat_ticks()
  }

  // The shortest value will always do.
  prove Value.all.has(shortest) and suits(shortest, slot, meter)
  Value.all.first_where(value => value.ticks <= room and suits(value, slot, meter))
    else panic("notes start and end on their beat's grid")
}

fn suits(value: Value, slot: Slot, meter: Meter) -> Bool {
  if value.is_triplet != slot.is_triplet { return false }
  if value.is_triplet { return stays_within(meter.beat_ticks(), value, slot) }
  if value.ticks == meter.measure_ticks() { return true }
  shows_the_beats(value, slot, meter) and (not slot.is_rest or suits_a_rest(value, slot, meter))
}

// Whether the value ends by the next multiple of `period`.
fn stays_within(period: Int, value: Value, slot: Slot) -> Bool {
  slot.offset % period + value.ticks <= period
}

fn shows_the_beats(value: Value, slot: Slot, meter: Meter) -> Bool {
  pulse = meter.pulse().ticks
  if slot.offset % meter.beat_ticks() != 0 { return stays_within(meter.beat_ticks(), value, slot) }
  if stays_within(pulse, value, slot) { return true }
  if slot.offset % pulse != 0 { return false }
  if value.ticks % pulse == 0 { return true }

  // What's left is a value such as a dotted quarter in 4/4, which mustn't hide the third beat.
  not meter.is_compound() and (meter.beats % 2 == 1 or slot.offset % (2 * pulse) == 0)
}

// A rest is never syncopated, and is dotted only where the pulse is.
fn suits_a_rest(value: Value, slot: Slot, meter: Meter) -> Bool {
  is_whole_pulses = meter.is_compound() and value.ticks % meter.pulse().ticks == 0
  slot.offset % value.ticks == 0 and (is_whole_pulses or not value.is_dotted)
}
