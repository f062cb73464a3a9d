// Why there's always a value to write next: each one ends on the division of its beat.
part of measures

spec fn is_triplet_in(tick: Int, beat: Int, meter: Meter) -> Bool {
  tick.floor_div(meter.beat_ticks()) == beat and tick % 3 != 0
}

spec fn has_triplet(voice: [Note], beat: Int, meter: Meter) -> Bool {
  any note in voice {
    is_triplet_in(note.span.start, beat, meter) or is_triplet_in(note.span.end, beat, meter)
  }
}

spec fn is_on_division(voice: [Note], tick: Int, meter: Meter) -> Bool {
  if has_triplet(voice, tick.floor_div(meter.beat_ticks()), meter) {
    tick % 4 == 0
  } else {
    tick % 3 == 0
  }
}

// Whether no note starts or ends between two ticks.
spec fn is_steady(voice: [Note], from: Int, to: Int) -> Bool {
  every note in voice {
    not (from < note.span.start < to) and not (from < note.span.end < to)
  }
}

proof fn barline_is_on_beat(start: Int, at: Int, meter: Meter) {
  require start % meter.beat_ticks() == 0 and start <= at
  claim start % 12 == 0 and (start + meter.measure_ticks()) % meter.beat_ticks() == 0
  claim (at - start) % meter.beat_ticks() == at.floor_mod(meter.beat_ticks())
}

proof fn edges_are_on_division(voice: [Note], meter: Meter) {
  require is_writable(voice, meter)
  claim every note in voice {
    is_on_division(voice, note.span.start, meter) and is_on_division(voice, note.span.end, meter)
  }
}

proof fn leaves_room(voice: [Note], at: Int, until: Int, meter: Meter) {
  require at < until and is_on_division(voice, at, meter) and is_on_division(voice, until, meter)
  claim until - at
    >= if has_triplet(voice, at.floor_div(meter.beat_ticks()), meter) { 4 } else { 3 }
}

proof fn triplet_ends_on_division(voice: [Note], at: Int, length: Int, meter: Meter) {
  require has_triplet(voice, at.floor_div(meter.beat_ticks()), meter) and at % 4 == 0
  require length > 0
    and length % 4 == 0
    and at.floor_mod(meter.beat_ticks()) + length <= meter.beat_ticks()
  claim is_on_division(voice, at + length, meter)
}

// A beat between `at` and `until` has no note's start or end in it, so it can't be in triplets.
proof fn plain_ends_on_division(voice: [Note], at: Int, end: Int, until: Int, meter: Meter) {
  require at < end <= until and end % 3 == 0
  require not has_triplet(voice, at.floor_div(meter.beat_ticks()), meter)
  require until % meter.beat_ticks() == 0
    or not has_triplet(voice, until.floor_div(meter.beat_ticks()), meter)
  require is_steady(voice, at, until)
  claim is_on_division(voice, end, meter)
}
