import random
import ./hands { Hand }
import ./playing { play, recording_of, starts_of, written_notes }
import ./slips { SlipLimits }

fn sizes(text: Str) -> List<Int> { gather(play(text)).map(chord => Int(chord.presses.size)) }

test "keys that go down together are one chord, at their average time" {
  presses = play("C4:0-400 E4:10-400 G4:50-400 D4:500-900")
  expect gather(presses).map(chord => (Int(chord.presses.size), Int(chord.time())))
    == [(3, 20), (1, 500)]
  expect sizes("") == []
}

test "a rolled chord is gathered, up to the longest gap" {
  expect sizes("C4:0-900 E4:45-900 G4:90-900 C5:135-900") == [4]
  expect sizes("C4:0-900 E4:46-900") == [1, 1]
}

test "a fast run or a repeated key isn't a chord" {
  expect sizes("C4:0-40 D4:40-80 E4:80-120") == [1, 1, 1]
  expect sizes("C4:0-30 C4:30-400") == [1, 1]
}

test "keys that make a chord in one hand start together, whatever the other hand plays" (
  tempo: meter.Tempo,
  seed: u64,
) {
  var rng = random.new(seed), text = ""
  for start in 0..20_000 by 2000 {
    // Either hand may roll or not, and hold its keys or let some go.
    for (hand, lowest) in [(Hand.left, 40), (Hand.right, 70)] {
      var time = start + rng.below(150)
      is_held = rng.chance(0.5)
      for key in lowest..=lowest + rng.below(6) {
        up = if is_held or rng.chance(0.3) {
          start + 1500
        } else {
          time + rng.below([1, 120][rng.below(2)])
        }

        text.add(" {key}/{hand.name}:{time}-{up}")
        time += [0, 45, 45, rng.below(60)][rng.below(4)]
      }
    }
  }

  played = recording_of(text, tempo)
  written = written_notes(played, SlipLimits { ms: 0 })
  start_on_line = Map.of(written, note => (note.press.line, note.span.start))
  for hand in Hand.all {
    own = played.presses.filter(press => press.stated_hand == hand)
    for chord in gather(own) {
      // At the slowest tempos, a key of the next chord is soon enough to be a bounce.
      ticks = chord.presses.filter_map(press => start_on_line.get(press.line))
      expect ticks.min() == ticks.max()
    }
  }
}

test "a key on a triplet's place counts at the time of its hand's chord" {
  expect starts_of("C5/right:200-900") == [8]
  expect starts_of("C5/right:200-900 E5/right:245-900 G5/right:290-900") == [12, 12, 12]
  expect starts_of("C5/right:178-900 E5/right:222-900") == [8, 8]
}
