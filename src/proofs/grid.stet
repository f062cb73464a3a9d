// Why rounding a time never leaves the division of its beat.
part of grid

spec fn step_at(tick: Int, divisions: Map<Int, Division>, beat_ticks: BeatTicks) -> Int {
  claim result is 3 | 4 | 6 | 8 | 12 | 16 | 24

  division = divisions.get(tick.floor_div(beat_ticks)) else return beat_ticks / 2
  if division.is_triplet { division.step } else { min(division.step, beat_ticks / 2) }
}

spec fn is_point(tick: Int, divisions: Map<Int, Division>, beat_ticks: BeatTicks) -> Bool {
  tick % beat_ticks == 0 or tick % step_at(tick, divisions, beat_ticks) == 0
}

// Unlike `is_point`, this stays true as later beats get their divisions.
spec fn is_placed(tick: Int, divisions: Map<Int, Division>, beat_ticks: BeatTicks) -> Bool {
  tick % beat_ticks == 0
    or (divisions.get(tick.floor_div(beat_ticks)) is some(division) and tick % division.step == 0)
}

proof fn placed_on_point(tick: Int, divisions: Map<Int, Division>, beat_ticks: BeatTicks) {
  require is_placed(tick, divisions, beat_ticks)
  claim is_point(tick, divisions, beat_ticks)
}

proof fn stays_in_beat(tick: Int, point: Int, step: Int, beat_ticks: BeatTicks) {
  require step is 3 | 4 | 6 | 8 | 12 | 16 | 24 | 48
  require is_next_to(tick, point, step) and beat_ticks % step == 0
  claim point % beat_ticks == 0 or point.floor_div(beat_ticks) == tick.floor_div(beat_ticks)
}

proof fn beats_keep_order(metronome: Metronome, earlier: Ms, later: Ms, beat_ticks: BeatTicks) {
  require earlier <= later
  claim floor(metronome.ticks_at(earlier)).floor_div(beat_ticks)
    <= floor(metronome.ticks_at(later)).floor_div(beat_ticks)

  meter.ticks_keep_order(metronome, earlier, later)
  prove floor(metronome.ticks_at(earlier)) <= floor(metronome.ticks_at(later))
}

pub proof fn neighbor_is_point(fitted: Grid, tick: Int, point: Int) {
  require is_next_to(tick, point, fitted.release_step(tick))
  claim fitted.has_point(point)

  stays_in_beat(tick, point, fitted.release_step(tick), fitted.beat_ticks)
}

pub proof fn next_is_point(fitted: Grid, point: Int) {
  require fitted.has_point(point)
  claim fitted.has_point(point + fitted.release_step(point))

  neighbor_is_point(fitted, point, point + fitted.release_step(point))
}

pub proof fn points_divide_alike(fitted: Grid, time_signature: Meter, a: Int, b: Int) {
  require fitted.is_for(time_signature) and fitted.has_point(a) and fitted.has_point(b)
  claim time_signature.divides_alike(a, b)
}
