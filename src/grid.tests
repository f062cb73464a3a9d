import random
import ./playing { common_time, draw_near, recording_of, summary, written_notes }
import ./recording { Press }
import ./slips { SlipLimits }

// A quarter note lasts 600 ms and 24 ticks, so a tick is 25 ms.
const metronome = Metronome { tempo: 100, click: :quarter, downbeat: 0 }

// Plays a key at each time, until the next time.
fn starts(times: [Int], meter: Meter = common_time, clock: Metronome = metronome) -> List<Int> {
  var presses = List<Press>()
  for line, down in times {
    presses.push(Press {
      line,
      pitch: 60 + line % 12,
      down,
      up: times.get(line + 1) else down + 300,
    })
  }

  fit(chords.gather(presses), fences.no_fences, meter, clock).starts
}

test "each beat gets its own division" {
  expect starts([]) == []
  expect starts([10, 290, 610, 790, 1015, 1190, 1360, 1490, 1660, 1790])
    == [0, 12, 24, 32, 40, 48, 54, 60, 66, 72]
}

test "a dotted rhythm is told from a triplet one" {
  expect starts([0, 450, 600]) == [0, 18, 24]
  expect starts([0, 400, 600]) == [0, 16, 24]
}

test "an exact triplet keeps its place before a note that's early for the next beat" {
  expect starts([388, 550]) == [16, 24]
}

test "a rhythm between the two follows the beat before" {
  expect starts([0, 200, 400, 600, 1025, 1200]) == [0, 8, 16, 24, 40, 48]
  expect starts([0, 150, 300, 450, 600, 1025, 1200]) == [0, 6, 12, 18, 24, 42, 48]
}

test "a note that's early or late stays on its beat" {
  expect starts([0, 510, 1200, 1900, 2400]) == [0, 24, 48, 72, 96]
  expect starts([0, 360, 600]) == [0, 12, 24]
}

test "fine divisions keep quick notes apart" {
  expect starts([0, 100, 200, 300, 400, 500, 600]) == [0, 4, 8, 12, 16, 20, 24]
  expect starts([0, 75, 150, 225, 300, 600]) == [0, 3, 6, 9, 12, 24]
  expect starts([0, 530, 600]) == [0, 21, 24]
}

test "a note before the downbeat has a negative tick" {
  expect starts([290, 590], clock: Metronome { ..metronome, downbeat: 600 }) == [-12, 0]
}

test "the meter says how long a beat is" {
  expect starts([0, 400, 800, 1200], Meter { beats: 2, unit: 2 }) == [0, 16, 32, 48]
  expect starts([0, 100, 200, 300], Meter { beats: 6, unit: 8 }) == [0, 4, 8, 12]
}

table Figure     | ticks: [Int] {
  quarter        | [0]
  eighths        | [0, 12]
  triplet        | [0, 8, 16]
  sixteenths     | [0, 6, 12, 18]
  gallop         | [0, 12, 18]
  reverse_gallop | [0, 6, 12]
}

test "common rhythms survive 20 ms of unsteadiness" (figures: List<Figure>, seed: u64) {
  var rng = random.new(seed), meant = List<Int>()
  for beat, figure in figures + [Figure.quarter] {
    for tick in figure.ticks { meant.push(24 * (beat + 1) + tick) }
  }

  var times = List<Int>()
  for tick in meant { times.push(25 * tick + rng.between(-20, 20)) }
  expect starts(times) == meant
}

test "an uneven triplet after sixteenths is still a triplet" {
  expect starts([0, 300, 450, 600, 780, 1020, 1200]) == [0, 12, 18, 24, 32, 40, 48]
}

test "one hand can play triplets against the other's eighths" {
  expect summary("E5:0-190 F5:200-390 G5:400-590 C3:0-290 G3:300-590")
    == "right 76 0-8, right 77 8-16, right 79 16-24, left 48 0-12, left 55 12-24"
}

// At each of these, triplet eighths are too far apart to be a chord or a bounce.
type TripletTempo = Int where 20 <= it <= 300

test "a beat of exact triplets is written on its places, whatever is played around it" (
  tempo: TripletTempo,
  in_halves: Bool,
  seed: u64,
) {
  var rng = random.new(seed), text = "", places = List<Int?>()
  beat_ticks = if in_halves { 48 } else { 24 }
  for (hand, lowest) in [("right", 72), ("left", 48)] {
    var struck = List<(Int, Int?)>()
    for start in beat_ticks..=8 * beat_ticks by beat_ticks {
      is_exact = rng.chance(0.5)
      for tick in start..start + beat_ticks by 8 {
        if rng.chance(0.5) { continue }
        rough = (2500 * tick + rng.below(2500 * 8)).ceil_div(tempo)
        struck.push(if is_exact { (draw_near(edit rng, tick, tempo), tick) } else { (rough, none) })
      }
    }

    struck.sort_by(each => each.0)
    for index, (down, place) in struck {
      up = rng.between(down, struck.get(index + 1)?.0 else down + 1000)
      text.add(" {lowest + index % 8}/{hand}:{down}-{up}")
      places.push(place)
    }
  }

  played = recording_of(text, tempo, Meter { beats: 4, unit: if in_halves { 2 } else { 4 } })
  written = written_notes(played, SlipLimits { ms: 0 })
  expect written.size == places.size
  for note in written {
    if places[note.press.line - 1] is some(place) { expect note.span.start == place }
  }
}
