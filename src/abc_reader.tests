// Reads ABC back for the tests. It's written from the standard, and calls none of the program.

// A note, or a group of tied notes. Times are in 96ths of a whole note, from the first barline.
pub data Sound { is_left: Bool, pitch: Int, start: Int, end: Int }

// What the header says. `click` is the length that `tempo` counts, and `sharps` is negative for
// flats.
pub data Header {
  number: Int,
  title: Text,
  meter: (Int, Int),
  click: Int,
  tempo: Int,
  sharps: Int,
  is_minor: Bool,
}

pub data Tune {
  header: Header,
  sounds: List<Sound> = [],
  flags: List<(Bool, Int)> = [],          // Whether each is in the left hand, and its time.
  measure_lengths: List<List<Int>> = [],  // For each voice.
}

// From seven flats to seven sharps.
const major_keys = "Cb Gb Db Ab Eb Bb F C G D A E B F# C#"
const minor_keys = "Abm Ebm Bbm Fm Cm Gm Dm Am Em Bm F#m C#m G#m D#m A#m"

// Some readers carry an accidental to every octave.
pub fn read_tune(abc: Str, carries_to_octaves: Bool) -> Tune {
  lines = abc.lines()
  body = 1 + (lines.find_where(line => line.starts_with("K:")) else panic("no key ends the header"))
  fields = lines[..body]
  var music = Map<Text, Text>(), tune = Tune { header: read_header(fields) }
  for line in lines[body..] {
    rest = line.strip_prefix("[V:") else panic("{line} isn't in a voice")
    (id, some(bars)) = rest.cut(']') else panic("no ] in {line}")
    music.get_or_insert(id, "").add(bars)
  }

  (upper, some(lower)) = field(fields, "%%score ").cut('|') else panic("there aren't two staves")
  if voice_ids(upper) + voice_ids(lower) != music.keys() { panic("the staves have other voices") }
  for id, text in music {
    _ = field(fields, "V:{id} clef=")
    var reader = Reader {
      is_left: voice_ids(lower).has(id),
      sharps: tune.header.sharps,
      unit: length_of(field(fields, "L:")),
      carries_to_octaves,
    }

    bars = text.strip_suffix("|]") else panic("{id} has no final barline")
    var lengths = List<Int>()
    for bar in bars.split('|') { lengths.push(reader.read_bar(bar, edit tune)) }
    if not reader.tied.is_empty() { panic("{id} ends with a tie") }
    tune.measure_lengths.push(lengths)
  }

  tune
}

fn read_header(fields: [Str]) -> Header {
  (click, some(tempo)) = field(fields, "Q:").cut('=') else panic("the tempo has no note value")
  key = field(fields, "K:")
  is_minor = key.ends_with("m")
  names = (if is_minor { minor_keys } else { major_keys }).words().list()
  Header {
    number: integer(field(fields[..1], "X:")),
    title: field(fields[1..2], "T:"),
    meter: fraction(field(fields, "M:")),
    click: length_of(click),
    tempo: integer(tempo),
    sharps: (names.find(key) else panic("{key} isn't a key")) - 7,
    is_minor,
  }
}

fn field(fields: [Str], prefix: Str) -> Text {
  [value] = fields.filter_map(line => line.strip_prefix(prefix)) else panic("expected one {prefix}")
  value
}

fn voice_ids(staff: Str) -> List<Text> {
  staff.trim_chars(ascii_set("\{( )}")).words().map(id => "{id}")
}

fn integer(text: Str) -> Int { text.to_int() else panic("{text} isn't a number") }

fn fraction(text: Str) -> (Int, Int) {
  (top, some(bottom)) = text.cut('/') else panic("{text} isn't a fraction")
  (integer(top), integer(bottom))
}

fn length_of(text: Str) -> Int {
  (top, bottom) = fraction(text)
  divided(96 * top, bottom)
}

// Rounding could hide a wrong length.
fn divided(length: Int, divisor: Int) -> Int {
  if length % divisor != 0 { panic("{length}/{divisor} isn't a whole number of 96ths") }
  length / divisor
}

type Reader {
  is_left: Bool,
  sharps: Int,
  unit: Int,  // The length of a note that has no number.
  carries_to_octaves: Bool,
  rest: Text = "",
  time: Int = 0,
  tied: Map<Int, Int> = Map(),  // When each pitch that's tied onward began.
  accidentals: Map<Int, Int> = Map(),
}

// Returns the measure's length.
fn Reader.read_bar(edit self, bar: Str, edit tune: Tune) -> Int {
  @rest = bar.trim()
  @accidentals.clear()
  start = @time
  var triplet_items = 0
  while not @rest.is_empty() {
    _ = @eat(" ")
    if @eat("(3") {
      if triplet_items > 0 { panic("a triplet starts inside another") }
      triplet_items = if @eat(":2:") { @number() else panic("a triplet has no size") } else { 3 }
    }

    if @eat(`"^reach"`) { tune.flags.push((@is_left, @time)) }

    var heads = List<(Int, Bool)>()
    if @eat("[") {
      while not @eat("]") { heads.push((@pitch(), @eat("-"))) }
    } else if not @eat("z") and not @eat("x") {
      heads.push((@pitch(), false))
    }

    var length = @unit * (@number() else 1)
    if @eat("/") { length = divided(length, @number() else 2) }
    if @eat("-") { heads[0].1 = true }
    if triplet_items > 0 {
      triplet_items -= 1
      length = divided(length * 2, 3)
    }

    @sound(heads, length, edit tune)
  }

  if triplet_items > 0 { panic("a triplet crosses the barline") }
  @time - start
}

fn Reader.sound(edit self, heads: [(Int, Bool)], length: Int, edit tune: Tune) {
  var arriving = replace(edit @tied, Map())
  for (pitch, is_tied) in heads {
    start = arriving.swap_remove(pitch) else @time
    if is_tied {
      @tied[pitch] = start
    } else {
      tune.sounds.push(Sound { is_left: @is_left, pitch, start, end: @time + length })
    }
  }

  if not arriving.is_empty() { panic("a tie leads nowhere") }
  @time += length
}

fn Reader.pitch(edit self) -> Int {
  var accidental: Int? = none
  for (sign, alteration) in [("^^", 2), ("__", -2), ("^", 1), ("_", -1), ("=", 0)] {
    if accidental is none and @eat(sign) { accidental = alteration }
  }

  letter = @rest[0].upper_ascii()
  var natural = 60 + ("C D EF G A B".find(letter) else panic("expected a note at {@rest}"))
  if @rest[0] != letter { natural += 12 }
  @rest = @rest[1..]
  while @eat("'") { natural += 12 }
  while @eat(",") { natural -= 12 }

  scope = if @carries_to_octaves { natural % 12 } else { natural }
  if accidental is some(alteration) { @accidentals[scope] = alteration }
  if @accidentals.get(scope) is some(alteration) { return natural + alteration }
  if "FCGDAEB"[..max(@sharps, 0)].has(letter) { return natural + 1 }
  if "BEADGCF"[..max(-@sharps, 0)].has(letter) { return natural - 1 }
  natural
}

fn Reader.eat(edit self, prefix: Str) -> Bool {
  @rest = @rest.strip_prefix(prefix) else return false
  true
}

fn Reader.number(edit self) -> Int? {
  size = @rest.skip(0, ascii_set("0123456789"))
  value = @rest[..size].to_int()
  @rest = @rest[size..]
  value
}

const sample = """
  X:2
  T:Study
  M:2/4
  L:1/8
  Q:3/8=90
  %%score \{() | (B)}
  V:B clef=bass
  K:Dm
  [V:B] (3:2:2^C2z "^reach"[C-b,]3/2C/2- | ^C2 z2 |]
  """

test "reads the header" {
  expect read_tune(sample, false).header == Header {
    number: 2,
    title: "Study",
    meter: (2, 4),
    click: 36,
    tempo: 90,
    sharps: -1,
    is_minor: true,
  }

  expect read_tune(sample.replace("L:1/8", "L:1/4"), false).measure_lengths == [[96, 96]]
}

test "reads ties, triplets and accidentals" {
  tune = read_tune(sample, false)
  expect tune.measure_lengths == [[48, 48]] and tune.flags == [(true, 24)]
  expect tune.sounds.map(sound => (sound.pitch, sound.start, sound.end))
    == [(61, 0, 16), (70, 24, 42), (61, 24, 72)]
}
