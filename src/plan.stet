// What the teacher states about the hands for a run, a recording or a passage.
import ./hands { Hand }
import ./pitch { Pitch }

// A split's own key is the right hand's. With `both`, nothing is stated.
pub type Plan = both | only(Hand) | split(Pitch)

pub spec fn hand_named(word: [u8]) -> Hand? {
  if word == "right" { Hand.right } else if word == "left" { Hand.left } else { none }
}

// The hand that a plan's words give to a key.
pub spec fn hand_under(words: [List<u8>], key: Int) -> Hand? {
  if words.size == 1 { return hand_named(words[0]) }
  if key >= (try pitch.midi_number(try words.get(1))) { Hand.right } else { Hand.left }
}

pub spec fn Plan.is_written_as(self, words: [List<u8>]) -> Bool {
  match self {
    :both => words.size == 1 and words[0] == "both"
    :only(hand) => words.size == 1 and hand_named(words[0]) == hand
    :split(lowest) =>
      words.size == 2 and words[0] == "split" and pitch.midi_number(words[1]) == lowest
  }
}

pub fn Plan.hand_for(self, key: Pitch) -> Hand? {
  match self {
    :both => none
    :only(hand) => hand
    :split(lowest) => if key >= lowest { Hand.right } else { Hand.left }
  }
}

pub fn from_words(words: [Str]) -> Plan? {
  match words {
    ["both"] => Plan.both
    [hand] => Plan.only(try Hand.from_name(hand))
    ["split", name] => Plan.split(try pitch.parse_pitch(name))
    else => none
  }
}

pub fn parse_plan(text: Str) -> Plan? { from_words(text.words().list()) }

pub Plan is Shown {
  fn text(self) -> Text {
    match self {
      :both => "both"
      :only(hand) => hand.name
      :split(lowest) => "split {lowest}"
    }
  }
}

pub Plan is FromText {
  misfit = `has to be right, left, both or "split PITCH", such as "split C4"`

  fn read(text: Str) -> Plan? { parse_plan(text) }
}

test "a plan is a hand, both hands, or a split at a name or a number" {
  expect parse_plan("left") == :only(:left) and parse_plan("right") == :only(:right)
  expect parse_plan("both") == :both
  expect parse_plan(each("split C#4", "split  Db4", "split\t61")) == :split(61)
  expect parse_plan(each("", "Left", "left right", "both C4", "C4")) is none
  expect parse_plan(each("split", "split H4", "split 20", "split 109", "split C4 C5")) is none
}

test "a split gives its own key to the right hand" {
  expect Plan.split(60).hand_for(60) == :right and Plan.split(60).hand_for(59) == :left
}
