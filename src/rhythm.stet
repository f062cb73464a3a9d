// Turns one hand's presses into written starts and ends. The starts decide the grid. Releases are
// much less exact, so each is drawn to a nearby start or beat where it can be.
import ./chords { Chord }
import ./fences { Fences }
import ./grid { Grid }
import ./meter { Meter, Metronome, Ms, max_ticks }
import ./pitch { Pitch }
import ./recording { Press }

// A stretch of written time, in ticks.
pub data Span { start: Int, end: Int } where start < end

pub spec fn Span.divides_like(self, other: Span, meter: Meter) -> Bool {
  meter.divides_alike(@start, other.start)
    and meter.divides_alike(@start, other.end)
    and meter.divides_alike(@end, other.start)
    and meter.divides_alike(@end, other.end)
}

spec fn are_on(spans: [Span], fitted: Grid) -> Bool {
  every span in spans { fitted.has_point(span.start) and fitted.has_point(span.end) }
}

// A silence isn't written as a rest if it's within both this share of the note and of a pulse.
const max_gap_of_note = 0.22
const max_gap_of_pulse = 0.67

// An overlap isn't written as a held note if it's within both of these shares.
const max_overlap_of_note = 0.5
const max_overlap_of_beat = 0.4

// Players let go early more often than late, so a release rounds up from this share of a step.
const round_up_from = 0.35

// A key can come up with the rest of its chord if it's early by no more than both this share of
// their time and this share of a pulse. The second is under a half, which would be a real rest.
const max_ragged_of_chord = 0.25
const max_ragged_of_pulse = 0.45

// Returns a span for each press. The presses are in order of time.
pub fn place(presses: [Press], fences: Fences, meter: Meter, metronome: Metronome) -> List<Span> {
  proved require recording.are_in_time_order(presses)

  // No beat is both straight and in triplets.
  claim every a in result, b in result { a.divides_like(b, meter) }

  all_chords = chords.gather(presses)
  fitted = grid.fit(all_chords, fences, meter, metronome)
  var spans = List<Span>()

  // Each key's places in `spans`, on the last tick that it had.
  var latest = Map<Pitch, List<Int>>()
  for index, chord in all_chords {
    invariant are_on(spans, fitted)

    start = fitted.starts[index]
    for press in chord.presses {
      // A key stops sounding when it's struck again.
      edit places = latest.get_or_insert(press.pitch, [])
      if places.first() is some(first) and spans[first].start < start {
        for place in places {
          spans[place] = Span { ..spans[place], end: min(spans[place].end, start) }
        }

        places.clear()
      }

      release = shared_release(chord, press, fitted, meter, metronome)
      end = written_end(start, metronome.ticks_at(release), fitted, meter)
      places.push(spans.size)
      spans.push(Span { start, end })
    }
  }

  // Every start and end is a point of the one grid.
  prove every a in spans, b in spans { a.divides_like(b, meter) } by {
    grid.points_divide_alike(fitted, meter, a.start, b.start)  // Two starts,
    grid.points_divide_alike(fitted, meter, a.start, b.end)    // a start and an end,
    grid.points_divide_alike(fitted, meter, a.end, b.start)    // the reverse,
    grid.points_divide_alike(fitted, meter, a.end, b.end)      // and two ends.
  }

  spans
}

// The last release among the chord's keys that come up at about the same time as this one.
fn shared_release(
  chord: Chord,
  press: Press,
  fitted: Grid,
  meter: Meter,
  metronome: Metronome,
) -> Ms {
  struck = metronome.ticks_at(chord.time())
  releases = chord.presses.map(other => other.up).sorted()
  var together = releases[releases.size - 1]
  for release in reverse releases {
    if release < press.up { break }
    (early, late) = (metronome.ticks_at(release), metronome.ticks_at(together))
    if not is_ragged(struck, early, late, fitted, meter) { together = release }
  }

  together
}

// Whether two releases in a chord were meant as one. They weren't if the early one is nearer to
// another of the hand's starts, since that's a line moving on while the other key is held.
fn is_ragged(struck: F64, early: F64, late: F64, fitted: Grid, meter: Meter) -> Bool {
  spread = late - early
  spread <= max_ragged_of_chord * (late - struck)
    and spread <= max_ragged_of_pulse * F64(meter.pulse().ticks)
    and starts_around(grid.floor(early), fitted).all(start => spread <= (F64(start) - early).abs())
}

fn written_end(start: Int, release: F64, fitted: Grid, meter: Meter) -> Int {
  proved require fitted.is_for(meter) and every each in fitted.starts { fitted.has_point(each) }
  proved require fitted.has_point(start) and release.abs() <= max_ticks
  claim fitted.has_point(result)

  tick = grid.floor(release)
  ends = landmarks(tick, fitted, meter).filter(end => may_end_at(end, start, release, meter))
  if ends.min_by(end => (F64(end) - release).abs()) is some(end) { return end }

  rounded = round_release(release, fitted.release_step(tick))
  proof grid.neighbor_is_point(fitted, tick, rounded)
  proof grid.next_is_point(fitted, start)
  max(rounded, start + fitted.release_step(start))
}

fn round_release(release: F64, step: Int) -> Int {
  proved require release.abs() <= max_ticks and 3 <= step <= 48
  claim grid.is_next_to(grid.floor(release), result, step)

  grid.floor(release / F64(step) + 1.0 - round_up_from) * step
}

// The beats and the starts of chords on either side of a tick.
fn landmarks(tick: Int, fitted: Grid, meter: Meter) -> List<Int> {
  claim every each in result { each % meter.beat_ticks() == 0 or fitted.starts.has(each) }

  beat = tick - tick.floor_mod(meter.beat_ticks())
  [beat, beat + meter.beat_ticks()] + starts_around(tick, fitted)
}

fn starts_around(tick: Int, fitted: Grid) -> List<Int> {
  claim every each in result { fitted.starts.has(each) }

  var ticks = List<Int>()
  next = fitted.starts.partition_point(start => start <= tick)
  if next > 0 { ticks.push(fitted.starts[next - 1]) }
  if next < fitted.starts.size { ticks.push(fitted.starts[next]) }
  ticks
}

fn may_end_at(end: Int, start: Int, release: F64, meter: Meter) -> Bool {
  length = F64(end - start)
  max_gap = min(max_gap_of_note * length, max_gap_of_pulse * F64(meter.pulse().ticks))
  max_overlap = min(max_overlap_of_note * length, max_overlap_of_beat * F64(meter.beat_ticks()))
  end > start and F64(end) - max_gap <= release <= F64(end) + max_overlap
}
