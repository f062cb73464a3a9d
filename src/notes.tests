import random
import ./chords
import ./playing { UsualTempo, recording_of, starts_of, summary, usual_slips, written_notes }

test "a key that bounces is written once" {
  expect summary("C4:0-10 C4:20-600", slip_ms: 0) == "right 60 0-24, bounce 60"
}

test "a key that bounces is written once, even if its presses could go to different hands" {
  expect summary("C3:0-590 C4:0-45 C4:50-590 E5:50-590")
    == "right 76 0-24, left 48 0-24, left 60 0-24, bounce 60"

  // From 70 ms, each press is given a hand, and here they get different ones.
  expect summary("C3:0-590 C4:0-65 C4:70-590 E5:70-590")
    == "left 60 0-24, right 76 3-24, left 48 0-24, bounce 60"

  // Here the left hand could have the first press.
  bounced = transcribe(recording_of("G4:0-590 E4:0-45 E4:50-590 C5:50-590"), 12, usual_slips)
  expect bounced.notes.map(note => (note.press.line, note.hand, note.span.end))
    == [(1, :right, 24), (2, :right, 24), (4, :right, 24)]
  expect bounced.dropped.map(each => each.press.line) == [3]
}

test "one hand can play triplets against the other's eighths" {
  expect summary("E5:0-190 F5:200-390 G5:400-590 C3:0-290 G3:300-590")
    == "right 76 0-8, right 77 8-16, right 79 16-24, left 48 0-12, left 55 12-24"
}

test "a chord that's rolled up through both hands is written on one moment" {
  expect starts_of("C3:0-2400 E3:40-2400 G3:80-2400 C4:120-2400 E4:160-2400 G4:200-2400")
    == [0, 0, 0, 0, 0, 0]
}

type RollSize = Int where 2 <= it <= 8

test "a held chord is written on one moment, however it's rolled" (
  count: RollSize,
  tempo: UsualTempo,
  seed: u64,
) {
  var rng = random.new(seed), keys = "C3 E3 G3 C4 E4 G4 C5 E5".words().list()
  if rng.below(2) == 0 { rng.shuffle(edit keys) }
  var text = "", time = 0
  for key in keys[..count] {
    text.add(" {key}:{time}-3000")
    time += rng.between(0, 45)
  }

  written = starts_of(text, tempo)
  expect written == List.filled(count, written[0])
}

test "keys that make a chord in one hand start together, whatever the other hand plays" (
  tempo: meter.Tempo,
  seed: u64,
) {
  var rng = random.new(seed), text = ""
  for start in 0..20_000 by 2000 {
    // Either hand may roll or not, and hold its keys or let some go.
    for (hand, lowest) in [(Hand.left, 40), (Hand.right, 70)] {
      var time = start + rng.below(150)
      is_held = rng.chance(0.5)
      for key in lowest..=lowest + rng.below(6) {
        up = if is_held or rng.chance(0.3) {
          start + 1500
        } else {
          time + rng.below([1, 120][rng.below(2)])
        }

        text.add(" {key}/{hand.name}:{time}-{up}")
        time += [0, 45, 45, rng.below(60)][rng.below(4)]
      }
    }
  }

  played = recording_of(text, tempo)
  written = written_notes(played, SlipLimits { ms: 0 })
  start_on_line = Map.of(written, note => (note.press.line, note.span.start))
  for hand in Hand.all {
    own = played.presses.filter(press => press.stated_hand == hand)
    for chord in chords.gather(own) {
      // At the slowest tempos, a key of the next chord is soon enough to be a bounce.
      ticks = chord.presses.filter_map(press => start_on_line.get(press.line))
      expect ticks.min() == ticks.max()
    }
  }
}

test "three notes against four keep their own moments, though they're as close as a chord's" (
  tempo: UsualTempo,
) {
  var text = "", meant = List<Int>()
  for (keys, step) in [("C5 D5 E5 F5 G5", 6), ("C3 D3 E3 F3", 8)] {
    for index, key in keys.words().list() {
      start = index * step
      text.add(" {key}:{2500 * start / tempo}-{2500 * (start + step) / tempo}")
      meant.push(start)
    }
  }

  expect starts_of(text, tempo) == meant
}

test "a quick legato run isn't a rolled chord, though the other hand strikes between its notes" {
  run = "C5:0-85 D5:75-160 E5:150-235 F5:225-310 G5:300-600 A5:600-1200"
  expect starts_of("{run} C3:35-1200") == [0, 3, 6, 9, 12, 24, 0]
}

// At each of these, triplet eighths are too far apart to be a chord or a bounce.
type TripletTempo = Int where 20 <= it <= 300

// Draws a time that's within a fortieth of a quarter note of a tick, and often only just.
fn draw_near(edit rng: random.Rng, tick: Int, tempo: Int) -> Int {
  (first, last) = ((2500 * tick - 1500).ceil_div(tempo), (2500 * tick + 1500) / tempo)
  [first, last, rng.between(first, last)][rng.below(3)]
}

test "a beat of exact triplets is written on its places, whatever is played around it" (
  tempo: TripletTempo,
  in_halves: Bool,
  seed: u64,
) {
  var rng = random.new(seed), text = "", places = List<Int?>()
  beat_ticks = if in_halves { 48 } else { 24 }
  for (hand, lowest) in [("right", 72), ("left", 48)] {
    var struck = List<(Int, Int?)>()
    for start in beat_ticks..=8 * beat_ticks by beat_ticks {
      is_exact = rng.chance(0.5)
      for tick in start..start + beat_ticks by 8 {
        if rng.chance(0.5) { continue }
        rough = (2500 * tick + rng.below(2500 * 8)).ceil_div(tempo)
        struck.push(if is_exact { (draw_near(edit rng, tick, tempo), tick) } else { (rough, none) })
      }
    }

    struck.sort_by(each => each.0)
    for index, (down, place) in struck {
      up = rng.between(down, struck.get(index + 1)?.0 else down + 1000)
      text.add(" {lowest + index % 8}/{hand}:{down}-{up}")
      places.push(place)
    }
  }

  played = recording_of(text, tempo, Meter { beats: 4, unit: if in_halves { 2 } else { 4 } })
  written = written_notes(played, SlipLimits { ms: 0 })
  expect written.size == places.size
  for note in written {
    if places[note.press.line - 1] is some(place) { expect note.span.start == place }
  }
}

test "a key on a triplet's place counts at the time of its hand's chord" {
  expect starts_of("C5/right:200-900") == [8]
  expect starts_of("C5/right:200-900 E5/right:245-900 G5/right:290-900") == [12, 12, 12]
  expect starts_of("C5/right:178-900 E5/right:222-900") == [8, 8]
}

// At each of these, a thirty-second lasts 100 ms or more.
type SlowTempo = Int where 1 <= it <= 75

test "a key that's struck every thirty-second loses no note, wherever it falls in the beat" (
  tempo: SlowTempo,
  seed: u64,
) {
  var rng = random.new(seed)
  gap = 7500.ceil_div(tempo)
  first = [0, gap / 2, rng.below(gap)][rng.below(3)]
  presses = List.filled_by(32, i => {
    "C4/{Hand.all[rng.below(2)].name}:{first + i * gap}-{first + i * gap + 50}"
  })

  expect starts_of(presses.join(" "), tempo).size == 32
}

test "a key that's struck halfway between thirty-seconds loses no note" {
  presses = List.filled_by(32, i => "C4/{Hand.all[i % 2].name}:{50 + 100 * i}-{100 + 100 * i}")
  expect starts_of(presses.join(" "), tempo: 75) == List.filled_by(32, i => 3 + 3 * i)
}

test "a note that's exactly on the beat stays there, and the other hand's roll goes with it" (
  count: RollSize,
  tempo: UsualTempo,
  seed: u64,
) {
  var rng = random.new(seed)
  place = 72
  var time = draw_near(edit rng, place, tempo)
  var text = "C6/right:{time}-9000"
  direction = [-1, 1][rng.below(2)]
  for key in 40..40 + count {
    time += direction * rng.between(30, 45)
    text.add(" {key}/left:{time}-9000")
  }

  expect starts_of(text, tempo) == List.filled(count + 1, place)
}

test "a roll goes by its average time if that hand has a straight note in the beat" {
  expect starts_of(
    "C6/right:0-140 D6/right:150-290 E6/right:400-900 C3/left:440-900 G3/left:480-900"
  ) == [0, 6, 18, 18, 18]
}

// The times and hands of a roll's keys. It passes through both hands, and takes over 45 ms.
fn draw_roll(edit rng: random.Rng, count: RollSize) -> List<(Int, Hand)> {
  (first, second) = if rng.chance(0.5) { (Hand.left, Hand.right) } else { (Hand.right, Hand.left) }
  turn = [1, count, rng.between(1, count)][rng.below(3)]
  var keys: List<(Int, Hand)> = [(0, first)], time = 0
  for index in 1..=count {
    time += if index <= 2 { rng.between(23, 45) } else { rng.between(0, 45) }
    keys.push((time, if index < turn { first } else { second }))
  }

  keys
}

fn average(keys: [(Int, Hand)]) -> Int { keys.sum(key => key.0) / keys.size }

// Each key is a pitch of its own, from the lowest up, and is held until `up`.
fn struck_text(keys: [(Int, Hand)], lowest: Int, up: Int) -> Text {
  List.filled_by(keys.size, i => "{lowest + i}/{keys[i].1.name}:{keys[i].0}-{up}").join(" ")
}

// Whether a time is within a fortieth of a quarter note of a tick.
fn is_near(time: Int, tick: Int, tempo: Int) -> Bool { (time * tempo - 2500 * tick).abs() <= 1500 }

test "a roll that's nearest to a beat on average is on that beat, wherever its keys fall" (
  count: RollSize,
  tempo: UsualTempo,
  in_halves: Bool,
  seed: u64,
) {
  var rng = random.new(seed)
  time_signature = Meter { beats: 4, unit: if in_halves { 2 } else { 4 } }
  roll = draw_roll(edit rng, count)
  for error in -(9000 / tempo)..=9000 / tempo by 5 {  // That's under half a triplet eighth.
    start = 2500 * 96 / tempo + error - average(roll)
    keys = roll.map(((time, hand)) => (start + time, hand))
    text = struck_text(keys, 50, start + 3000)
    expect starts_of(text, tempo, time_signature) == List.filled(keys.size, 96)
  }
}

test "a roll is written like a plain chord at its average time, unless a hand is on the beat" (
  count: RollSize,
  tempo: UsualTempo,
  time_signature: Meter,
  seed: u64,
) {
  var rng = random.new(seed)
  beat_ticks = 96 / time_signature.unit
  for place in 96..96 + 48 by 8 {
    // One end of the roll is on a triplet's place, or its average is.
    roll = draw_roll(edit rng, count)
    start = draw_near(edit rng, place, tempo) - [0, roll[count].0, average(roll)][rng.below(3)]
    keys = roll.map(((time, hand)) => (start + time, hand))

    // Either hand may have short notes around it, on triplets' places or between them.
    var others = List<(Int, Hand)>(), around = ""
    for tick in 72..168 by 4 {
      time = draw_near(edit rng, tick, tempo)
      if rng.chance(0.8) or start - 45 <= time <= keys[count].0 + 45 { continue }
      hand = Hand.all[rng.below(2)]
      others.push((time, hand))
      around.add(" {43 + tick / 4}/{hand.name}:{time}-{time + 40}")
    }

    written = starts_of(struck_text(keys, 50, start + 3000) + around, tempo, time_signature)
    beat = [96, 120, 144].first_where(tick => {
      time_signature.unit != 8 and tick % beat_ticks == 0 and Hand.all.any(hand => {
        keys.all(key => key.1 != hand or is_near(key.0, tick, tempo)) and others.all(note => {
          note.1 != hand
            or not (2500 * tick <= note.0 * tempo < 2500 * (tick + beat_ticks))
            or is_near(note.0, (note.0 * tempo + 2500 * 4) / (2500 * 8) * 8, tempo)
        })
      })
    })

    if beat is some(tick) {
      expect written[..keys.size] == List.filled(keys.size, tick)
    } else {
      plain = struck_text(keys.map(key => (average(keys), key.1)), 50, start + 3000)
      expect written == starts_of(plain + around, tempo, time_signature)
    }
  }
}

test "each hand goes by its own time if a short note takes the first key of a roll" {
  roll = "C3/left:500-2000 E3/left:540-2000 G3/left:580-2000 B3/left:620-2000 E5/right:660-2000"
  expect starts_of(roll, tempo: 120) == [24, 24, 24, 24, 24]
  expect starts_of("{roll} B4/right:480-525", tempo: 120) == [24, 24, 24, 24, 32, 24]
}
