import random
import ./playing { common_time }
import ./recording { Press }

// A quarter note lasts 600 ms and 24 ticks, so a tick is 25 ms.
const metronome = Metronome { tempo: 100, click: :quarter, downbeat: 0 }

// Plays a key at each time, until the next time.
fn starts(times: [Int], meter: Meter = common_time, clock: Metronome = metronome) -> List<Int> {
  var presses = List<Press>()
  for line, down in times {
    presses.push(Press {
      line,
      pitch: 60 + line % 12,
      down,
      up: times.get(line + 1) else down + 300,
    })
  }

  fit(chords.gather(presses), fences.no_fences, meter, clock).starts
}

test "each beat gets its own division" {
  expect starts([]) == []
  expect starts([10, 290, 610, 790, 1015, 1190, 1360, 1490, 1660, 1790])
    == [0, 12, 24, 32, 40, 48, 54, 60, 66, 72]
}

test "a dotted rhythm is told from a triplet one" {
  expect starts([0, 450, 600]) == [0, 18, 24]
  expect starts([0, 400, 600]) == [0, 16, 24]
}

test "an exact triplet keeps its place before a note that's early for the next beat" {
  expect starts([388, 550]) == [16, 24]
}

test "a rhythm between the two follows the beat before" {
  expect starts([0, 200, 400, 600, 1025, 1200]) == [0, 8, 16, 24, 40, 48]
  expect starts([0, 150, 300, 450, 600, 1025, 1200]) == [0, 6, 12, 18, 24, 42, 48]
}

test "a note that's early or late stays on its beat" {
  expect starts([0, 510, 1200, 1900, 2400]) == [0, 24, 48, 72, 96]
  expect starts([0, 360, 600]) == [0, 12, 24]
}

test "fine divisions keep quick notes apart" {
  expect starts([0, 100, 200, 300, 400, 500, 600]) == [0, 4, 8, 12, 16, 20, 24]
  expect starts([0, 75, 150, 225, 300, 600]) == [0, 3, 6, 9, 12, 24]
  expect starts([0, 530, 600]) == [0, 21, 24]
}

test "a note before the downbeat has a negative tick" {
  expect starts([290, 590], clock: Metronome { ..metronome, downbeat: 600 }) == [-12, 0]
}

test "the meter says how long a beat is" {
  expect starts([0, 400, 800, 1200], Meter { beats: 2, unit: 2 }) == [0, 16, 32, 48]
  expect starts([0, 100, 200, 300], Meter { beats: 6, unit: 8 }) == [0, 4, 8, 12]
}

table Figure     | ticks: [Int] {
  quarter        | [0]
  eighths        | [0, 12]
  triplet        | [0, 8, 16]
  sixteenths     | [0, 6, 12, 18]
  gallop         | [0, 12, 18]
  reverse_gallop | [0, 6, 12]
}

test "common rhythms survive 20 ms of unsteadiness" (figures: List<Figure>, seed: u64) {
  var rng = random.new(seed), meant = List<Int>()
  for beat, figure in figures + [Figure.quarter] {
    for tick in figure.ticks { meant.push(24 * (beat + 1) + tick) }
  }

  var times = List<Int>()
  for tick in meant { times.push(25 * tick + rng.between(-20, 20)) }
  expect starts(times) == meant
}

test "an uneven triplet after sixteenths is still a triplet" {
  expect starts([0, 300, 450, 600, 780, 1020, 1200]) == [0, 12, 18, 24, 32, 40, 48]
}
