// Decides which hand played each key. Each chord is split at some pitch, and a beam search looks
// for the series of splits that takes the least effort. A key with a stated hand keeps it,
// whichever side of the split it's on.
import ./chords { Chord }
import ./meter { Ms }
import ./pitch { middle_c }
import ./recording { Press }

pub type Hand = right | left

// The widest that one hand can span, in semitones. An octave is 12.
pub type Reach = Int where 1 <= it <= 87

// How many ways of playing the chords so far are kept for the next one.
const beam_width = 24

// Efforts are in points. A point is a semitone on the wrong side of middle C.
const max_range_effort = 6
const free_leap = 7
const effort_per_leapt_semitone = 2
const free_span = 9
const effort_per_stretched_semitone = 5
const effort_beyond_reach = 100
const fingers = 5
const effort_per_missing_finger = 50
const effort_to_enter = 8
const effort_for_second_line = 14
const effort_to_cross = 30

// A hand that's silent for longer than this, while the other plays, has to enter again.
const max_pause_ms = 150

// One hand, just after a chord. `center` is the middle of what it last struck, and `keys` is what
// it has down. `free_at` is when the last key that it has struck so far comes up.
// `home` is its last center apart from those at which it was stated to reach over the other hand.
type Posture { center: Int? = none, home: Int? = none, keys: List<Press> = [], free_at: Ms? = none }

// The keys that have to be guessed go to the right hand from `pitch` up, or to the left if the
// hands are crossed.
type Split { pitch: Int, is_crossed: Bool = false }

fn Split.hand_for(self, press: Press) -> Hand {
  claim if press.stated_hand is some(hand) { result == hand }

  press.stated_hand else if (press.pitch >= @pitch) != @is_crossed { :right } else { :left }
}

// `previous` is a place in the beam for the chord before.
type Choice { previous: Int, split: Split }

// What each hand strikes of a chord, from low to high.
type Sharing { split: Split, left: List<Press>, right: List<Press> }

type Candidate { effort: Int, left: Posture, right: Posture, choice: Choice }

// Returns the hand for each press. The presses are in order of time.
pub fn assign(presses: [Press], reach: Reach) -> List<Hand> {
  all_chords = chords.gather(presses)
  var beam: List<Candidate> = [
    Candidate {
      effort: 0,
      left: Posture {},
      right: Posture {},
      choice: Choice { previous: 0, split: Split { pitch: 0 } },
    },
  ]
  var history = List<List<Choice>>()
  for chord in all_chords {
    beam = advance(beam, chord, reach)
    history.push(beam.map(candidate => candidate.choice))
  }

  var hands = List<Hand>(), place = 0
  for index, chord in reverse all_chords {
    choice = history[index][place]
    for press in reverse chord.presses { hands.push(choice.split.hand_for(press)) }
    place = choice.previous
  }

  hands.reverse()
  hands
}

fn sharings(chord: Chord, is_crossed: Bool) -> List<Sharing> {
  rising = chord.presses.sorted_by(press => press.pitch)
  guessed = rising.filter(press => press.stated_hand is none).map(press => Int(press.pitch))
  (guessed + [Int.max_value()]).map(lowest => {
    split = Split { pitch: lowest, is_crossed }
    Sharing {
      split,
      left: rising.filter(press => split.hand_for(press) == :left),
      right: rising.filter(press => split.hand_for(press) == :right),
    }
  })
}

// Tries each split of the chord after each candidate, and keeps the easiest, in order of effort.
fn advance(beam: [Candidate], chord: Chord, reach: Reach) -> List<Candidate> {
  time = chord.time()
  var ways = sharings(chord, is_crossed: false)
  if has_stated_key_down(beam[0], chord) { ways += sharings(chord, is_crossed: true) }
  var candidates = List<Candidate>()
  candidates.reserve(beam.size * ways.size)
  for previous, before in beam {
    for way in ways {
      left = before.left.after(time, way.left, before.right)
      right = before.right.after(time, way.right, before.left)
      effort = before.effort
        + strike_effort(:left, before.left, way.left, left, reach)
        + strike_effort(:right, before.right, way.right, right, reach)
        + crossing_effort(left, right)
      choice = Choice { previous, split: way.split }
      candidates.push(Candidate { effort, left, right, choice })
    }
  }

  candidates.sort_by_int(candidate => candidate.effort)
  var kept = List<Candidate>()
  kept.reserve(beam_width)
  for candidate in take candidates {
    if kept.size == beam_width { break }
    if kept.any(other => other.left == candidate.left and other.right == candidate.right) {
      continue
    }

    kept.push(candidate)
  }

  kept
}

// Any candidate will do, since they differ only in the keys that were guessed.
fn has_stated_key_down(before: Candidate, chord: Chord) -> Bool {
  chord.presses.any(press => press.stated_hand is not none)
    or before.left.holds_stated_key(chord.time())
    or before.right.holds_stated_key(chord.time())
}

fn Posture.holds_stated_key(self, time: Ms) -> Bool {
  @keys.any(press => press.stated_hand is not none and chords.is_held_past(press, time))
}

// `struck` is this hand's share of the chord at that time, from low to high.
fn Posture.after(self, time: Ms, struck: [Press], other: Posture) -> Posture {
  var keys = @keys.filter(press => chords.is_held_past(press, time))
  keys.extend(struck)
  center = if struck.is_empty() { @center } else { (lowest(struck) + highest(struck)) / 2 }
  keeps_home = struck.is_empty() or struck.any(press => reaches_over(press, other))
  Posture {
    center,
    home: if keeps_home { @home } else { center },
    keys,
    free_at: keys.max_by(press => press.up)?.up else @free_at,
  }
}

// Whether a key's stated hand has to pass over the other hand to get to it. We know that it did,
// so that's no effort. Otherwise the keys around it would change hands just to make it easier.
fn reaches_over(press: Press, other: Posture) -> Bool {
  match (press.stated_hand, other.center) {
    (some(:left), some(center)) => press.pitch > center
    (some(:right), some(center)) => press.pitch < center
    else => false
  }
}

fn Posture.is_reaching_over(self) -> Bool { @center != @home }

fn strike_effort(
  hand: Hand,
  before: Posture,
  struck: [Press],
  after: Posture,
  reach: Reach,
) -> Int {
  if struck.is_empty() { return 0 }

  var effort = range_effort(hand, struck) + stretch_effort(after.keys, reach)
  if before.center is some(from) and after.center is some(to) and not after.is_reaching_over() {
    // A hand that has reached over may stay there, or go back.
    leap = min((to - from).abs(), (to - (before.home else from)).abs())
    effort += max(leap - free_leap, 0) * effort_per_leapt_semitone
  }

  // These keep a line in the hand that has it, and give a second line to the other hand.
  if before.has_paused(struck[0].down) { effort += effort_to_enter }
  if after.keys.size > struck.size or has_two_lengths(struck) { effort += effort_for_second_line }
  effort
}

fn Posture.has_paused(self, now: Ms) -> Bool {
  free_at = @free_at else return true
  @keys.is_empty() and now - free_at > max_pause_ms
}

fn has_two_lengths(struck: [Press]) -> Bool {
  struck.any(long => struck.any(short => chords.is_held_past(long, short.up)))
}

// This has a ceiling, so that both hands can play high up or low down together.
fn range_effort(hand: Hand, struck: [Press]) -> Int {
  trespass = match hand {
    :right => middle_c - lowest(struck)
    :left => highest(struck) - middle_c + 1
  }

  trespass.clamp(0, max_range_effort)
}

fn stretch_effort(keys: [Press], reach: Reach) -> Int {
  span = highest(keys) - lowest(keys)
  max(span - free_span, 0) * effort_per_stretched_semitone
    + max(keys.size - fingers, 0) * effort_per_missing_finger
    + if span > reach { effort_beyond_reach } else { 0 }
}

fn crossing_effort(left: Posture, right: Posture) -> Int {
  is_stated = left.is_reaching_over() or right.is_reaching_over()
  if are_crossed(left, right) and not is_stated { effort_to_cross } else { 0 }
}

fn are_crossed(left: Posture, right: Posture) -> Bool {
  left.keys.any(low => right.keys.any(high => high.pitch < low.pitch))
}

fn lowest(keys: [Press]) -> Int {
  keys.min_by(press => press.pitch)?.pitch else panic("the hand has a key down")
}

fn highest(keys: [Press]) -> Int {
  keys.max_by(press => press.pitch)?.pitch else panic("the hand has a key down")
}
