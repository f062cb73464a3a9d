import random
import ./hands { Hand }
import ./playing { starts_of }

// At each of these, a thirty-second lasts 100 ms or more.
type SlowTempo = Int where 1 <= it <= 75

test "a key that's struck every thirty-second loses no note, wherever it falls in the beat" (
  tempo: SlowTempo,
  seed: u64,
) {
  var rng = random.new(seed)
  gap = 7500.ceil_div(tempo)
  first = [0, gap / 2, rng.below(gap)][rng.below(3)]
  presses = List.filled_by(32, i => {
    "C4/{Hand.all[rng.below(2)].name}:{first + i * gap}-{first + i * gap + 50}"
  })

  expect starts_of(presses.join(" "), tempo).size == 32
}

test "a key that's struck halfway between thirty-seconds loses no note" {
  presses = List.filled_by(32, i => "C4/{Hand.all[i % 2].name}:{50 + 100 * i}-{100 + 100 * i}")
  expect starts_of(presses.join(" "), tempo: 75) == List.filled_by(32, i => 3 + 3 * i)
}
