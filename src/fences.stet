// Keeps a key's presses on different written moments, unless they're close enough to be a
// bounce. Each hand's rhythm is fitted alone, and can't see the other's presses. So if that would
// lose a note, they're fitted again with a fence halfway between each key's presses.
import ./bounces { may_bounce }
import ./chords { Chord }
import ./meter { Metronome, Ms, ms_per_minute }
import ./notes { Note }
import ./pitch { Pitch }

// Whether two presses are on one key and written moment, though they're too far apart to bounce.
pub fn would_lose_note(drafts: [Note], metronome: Metronome) -> Bool {
  var latest = Map<(Pitch, Int), Ms>()
  for note in drafts.sorted_by(note => note.press.down) {
    if latest.get(note.key_and_start()) is some(previous)
        and not may_bounce(note.press.down - previous, metronome) {
      return true
    }

    latest[note.key_and_start()] = note.press.down
  }

  false
}

// A key's presses up to `time` are written no later than `tick`, and its later ones after `tick`.
type Fence { time: Ms, tick: Int }

// Each key's fences, in order. No chord has to cross one to reach its nearest thirty-second.
pub type Fences { by_key: Map<Pitch, List<Fence>> }

pub const no_fences = Fences { by_key: Map() }

// The chords are those of both hands, in any order. A key counts at its chord's time.
pub fn Fences.new(all_chords: [Chord], metronome: Metronome) -> Fences {
  var by_key = Map<Pitch, List<Fence>>(), latest = Map<Pitch, Ms>()
  for chord in all_chords.sorted_by(chord => chord.time()) {
    time = chord.time()
    for press in chord.presses {
      if latest.get(press.pitch) is some(previous) and not may_bounce(time - previous, metronome) {
        fence = Fence { time: previous, tick: tick_halfway(previous, time, metronome) }
        by_key.get_or_insert(press.pitch, []).push(fence)
      }

      latest[press.pitch] = time
    }
  }

  Fences { by_key }
}

// This rounds down.
fn tick_halfway(earlier: Ms, later: Ms, metronome: Metronome) -> Int {
  doubled_ms = earlier + later - 2 * metronome.downbeat
  (doubled_ms * metronome.ticks_per_minute()).floor_div(2 * ms_per_minute)
}

// Whether a chord can be written on a tick without any of its keys crossing a fence.
pub fn Fences.allow(self, chord: Chord, tick: Int) -> Bool {
  time = chord.time()
  chord.presses.all(press => {
    fences = @by_key.get(press.pitch) else return true
    fences.partition_point(fence => fence.time < time)
      == fences.partition_point(fence => fence.tick < tick)
  })
}
