import random
import ./playing { UsualTempo, draw_near, starts_of }

type RollSize = Int where 2 <= it <= 8

// What counts as a roll

test "a chord that's rolled up through both hands is written on one moment" {
  expect starts_of("C3:0-2400 E3:40-2400 G3:80-2400 C4:120-2400 E4:160-2400 G4:200-2400")
    == [0, 0, 0, 0, 0, 0]
}

test "a held chord is written on one moment, however it's rolled" (
  count: RollSize,
  tempo: UsualTempo,
  seed: u64,
) {
  var rng = random.new(seed), keys = "C3 E3 G3 C4 E4 G4 C5 E5".words().list()
  if rng.below(2) == 0 { rng.shuffle(edit keys) }
  var text = "", time = 0
  for key in keys[..count] {
    text.add(" {key}:{time}-3000")
    time += rng.between(0, 45)
  }

  written = starts_of(text, tempo)
  expect written == List.filled(count, written[0])
}

test "three notes against four keep their own moments, though they're as close as a chord's" (
  tempo: UsualTempo,
) {
  var text = "", meant = List<Int>()
  for (keys, step) in [("C5 D5 E5 F5 G5", 6), ("C3 D3 E3 F3", 8)] {
    for index, key in keys.words().list() {
      start = index * step
      text.add(" {key}:{2500 * start / tempo}-{2500 * (start + step) / tempo}")
      meant.push(start)
    }
  }

  expect starts_of(text, tempo) == meant
}

test "a quick legato run isn't a rolled chord, though the other hand strikes between its notes" {
  run = "C5:0-85 D5:75-160 E5:150-235 F5:225-310 G5:300-600 A5:600-1200"
  expect starts_of("{run} C3:35-1200") == [0, 3, 6, 9, 12, 24, 0]
}

test "each hand goes by its own time if a short note takes the first key of a roll" {
  roll = "C3/left:500-2000 E3/left:540-2000 G3/left:580-2000 B3/left:620-2000 E5/right:660-2000"
  expect starts_of(roll, tempo: 120) == [24, 24, 24, 24, 24]
  expect starts_of("{roll} B4/right:480-525", tempo: 120) == [24, 24, 24, 24, 32, 24]
}

// Where a roll is written

test "a note that's exactly on the beat stays there, and the other hand's roll goes with it" (
  count: RollSize,
  tempo: UsualTempo,
  seed: u64,
) {
  var rng = random.new(seed)
  place = 72
  var time = draw_near(edit rng, place, tempo)
  var text = "C6/right:{time}-9000"
  direction = [-1, 1][rng.below(2)]
  for key in 40..40 + count {
    time += direction * rng.between(30, 45)
    text.add(" {key}/left:{time}-9000")
  }

  expect starts_of(text, tempo) == List.filled(count + 1, place)
}

test "a roll goes by its average time if that hand has a straight note in the beat" {
  expect starts_of(
    "C6/right:0-140 D6/right:150-290 E6/right:400-900 C3/left:440-900 G3/left:480-900"
  ) == [0, 6, 18, 18, 18]
}

// The times and hands of a roll's keys. It passes through both hands, and takes over 45 ms.
fn draw_roll(edit rng: random.Rng, count: RollSize) -> List<(Int, Hand)> {
  (first, second) = if rng.chance(0.5) { (Hand.left, Hand.right) } else { (Hand.right, Hand.left) }
  turn = [1, count, rng.between(1, count)][rng.below(3)]
  var keys: List<(Int, Hand)> = [(0, first)], time = 0
  for index in 1..=count {
    time += if index <= 2 { rng.between(23, 45) } else { rng.between(0, 45) }
    keys.push((time, if index < turn { first } else { second }))
  }

  keys
}

fn average(keys: [(Int, Hand)]) -> Int { keys.sum(key => key.0) / keys.size }

// Each key is a pitch of its own, from the lowest up, and is held until `up`.
fn struck_text(keys: [(Int, Hand)], lowest: Int, up: Int) -> Text {
  List.filled_by(keys.size, i => "{lowest + i}/{keys[i].1.name}:{keys[i].0}-{up}").join(" ")
}

// Whether a time is within a fortieth of a quarter note of a tick.
fn is_near(time: Int, tick: Int, tempo: Int) -> Bool { (time * tempo - 2500 * tick).abs() <= 1500 }

test "a roll that's nearest to a beat on average is on that beat, wherever its keys fall" (
  count: RollSize,
  tempo: UsualTempo,
  in_halves: Bool,
  seed: u64,
) {
  var rng = random.new(seed)
  time_signature = Meter { beats: 4, unit: if in_halves { 2 } else { 4 } }
  roll = draw_roll(edit rng, count)
  for error in -(9000 / tempo)..=9000 / tempo by 5 {  // That's under half a triplet eighth.
    start = 2500 * 96 / tempo + error - average(roll)
    keys = roll.map(((time, hand)) => (start + time, hand))
    text = struck_text(keys, 50, start + 3000)
    expect starts_of(text, tempo, time_signature) == List.filled(keys.size, 96)
  }
}

test "a roll is written like a plain chord at its average time, unless a hand is on the beat" (
  count: RollSize,
  tempo: UsualTempo,
  time_signature: Meter,
  seed: u64,
) {
  var rng = random.new(seed)
  beat_ticks = 96 / time_signature.unit
  for place in 96..96 + 48 by 8 {
    // One end of the roll is on a triplet's place, or its average is.
    roll = draw_roll(edit rng, count)
    start = draw_near(edit rng, place, tempo) - [0, roll[count].0, average(roll)][rng.below(3)]
    keys = roll.map(((time, hand)) => (start + time, hand))

    // Either hand may have short notes around it, on triplets' places or between them.
    var others = List<(Int, Hand)>(), around = ""
    for tick in 72..168 by 4 {
      time = draw_near(edit rng, tick, tempo)
      if rng.chance(0.8) or start - 45 <= time <= keys[count].0 + 45 { continue }
      hand = Hand.all[rng.below(2)]
      others.push((time, hand))
      around.add(" {43 + tick / 4}/{hand.name}:{time}-{time + 40}")
    }

    written = starts_of(struck_text(keys, 50, start + 3000) + around, tempo, time_signature)
    beat = [96, 120, 144].first_where(tick => {
      time_signature.unit != 8 and tick % beat_ticks == 0 and Hand.all.any(hand => {
        keys.all(key => key.1 != hand or is_near(key.0, tick, tempo)) and others.all(note => {
          note.1 != hand
            or not (2500 * tick <= note.0 * tempo < 2500 * (tick + beat_ticks))
            or is_near(note.0, (note.0 * tempo + 2500 * 4) / (2500 * 8) * 8, tempo)
        })
      })
    })

    if beat is some(tick) {
      expect written[..keys.size] == List.filled(keys.size, tick)
    } else {
      plain = struck_text(keys.map(key => (average(keys), key.1)), 50, start + 3000)
      expect written == starts_of(plain + around, tempo, time_signature)
    }
  }
}
