// Reads ABC back for the tests. It's written from the standard, and calls none of the program.

// A note, or a group of tied notes. Times are in 96ths of a whole note, from the first barline.
pub data Sound { is_left: Bool, pitch: Int, start: Int, end: Int }

pub data Tune {
  sounds: List<Sound> = [],
  flags: List<(Bool, Int)> = [],          // Whether each is in the left hand, and its time.
  measure_lengths: List<List<Int>> = [],  // For each voice.
}

// `sharps` is negative for flats. Some readers carry an accidental to every octave.
pub fn read_tune(abc: Str, sharps: Int, carries_to_octaves: Bool) -> Tune {
  var music = Map<Text, Text>(), tune = Tune {}
  for line in abc.lines() {
    (id, some(rest)) =
      (line.strip_prefix("[V:") else continue).cut(']') else panic("no ] in {line}")
    music.get_or_insert(id, "").add(rest.trim_suffix("]"))
  }

  for id, text in music {
    var reader = Reader { is_left: id.starts_with("LH"), sharps, carries_to_octaves }
    var lengths = List<Int>()
    for bar in text.trim_suffix("|").split('|') { lengths.push(reader.read_bar(bar, edit tune)) }
    if not reader.tied.is_empty() { panic("{id} ends with a tie") }
    tune.measure_lengths.push(lengths)
  }

  tune
}

type Reader {
  is_left: Bool,
  sharps: Int,
  carries_to_octaves: Bool,
  rest: Text = "",
  time: Int = 0,
  tied: Map<Int, Int> = Map(),  // When each pitch that's tied onward began.
  accidentals: Map<Int, Int> = Map(),
}

// Returns the measure's length.
fn Reader.read_bar(edit self, bar: Str, edit tune: Tune) -> Int {
  @rest = bar.trim()
  @accidentals.clear()
  start = @time
  var triplet_items = 0
  while not @rest.is_empty() {
    _ = @eat(" ")
    if @eat("(3") {
      if triplet_items > 0 { panic("a triplet starts inside another") }
      triplet_items = if @eat(":2:") { @number() else panic("a triplet has no size") } else { 3 }
    }

    if @eat(`"^reach"`) { tune.flags.push((@is_left, @time)) }

    var heads = List<(Int, Bool)>()
    if @eat("[") {
      while not @eat("]") { heads.push((@pitch(), @eat("-"))) }
    } else if not @eat("z") and not @eat("x") {
      heads.push((@pitch(), false))
    }

    var length = 12 * (@number() else 1)
    if @eat("/") { length /= @number() else 2 }
    if @eat("-") { heads[0].1 = true }
    if triplet_items > 0 {
      triplet_items -= 1
      length = length * 2 / 3
    }

    @sound(heads, length, edit tune)
  }

  if triplet_items > 0 { panic("a triplet crosses the barline") }
  @time - start
}

fn Reader.sound(edit self, heads: [(Int, Bool)], length: Int, edit tune: Tune) {
  var arriving = replace(edit @tied, Map())
  for (pitch, is_tied) in heads {
    start = arriving.swap_remove(pitch) else @time
    if is_tied {
      @tied[pitch] = start
    } else {
      tune.sounds.push(Sound { is_left: @is_left, pitch, start, end: @time + length })
    }
  }

  if not arriving.is_empty() { panic("a tie leads nowhere") }
  @time += length
}

fn Reader.pitch(edit self) -> Int {
  var accidental: Int? = none
  for (sign, alteration) in [("^^", 2), ("__", -2), ("^", 1), ("_", -1), ("=", 0)] {
    if accidental is none and @eat(sign) { accidental = alteration }
  }

  letter = @rest[0].upper_ascii()
  var natural = 60 + ("C D EF G A B".find(letter) else panic("expected a note at {@rest}"))
  if @rest[0] != letter { natural += 12 }
  @rest = @rest[1..]
  while @eat("'") { natural += 12 }
  while @eat(",") { natural -= 12 }

  scope = if @carries_to_octaves { natural % 12 } else { natural }
  if accidental is some(alteration) { @accidentals[scope] = alteration }
  if @accidentals.get(scope) is some(alteration) { return natural + alteration }
  if "FCGDAEB"[..max(@sharps, 0)].has(letter) { return natural + 1 }
  if "BEADGCF"[..max(-@sharps, 0)].has(letter) { return natural - 1 }
  natural
}

fn Reader.eat(edit self, prefix: Str) -> Bool {
  @rest = @rest.strip_prefix(prefix) else return false
  true
}

fn Reader.number(edit self) -> Int? {
  size = @rest.skip(0, ascii_set("0123456789"))
  value = @rest[..size].to_int()
  @rest = @rest[size..]
  value
}

test "reads ties, triplets and accidentals" {
  tune = read_tune(`[V:LH1] (3:2:2^C2z "^reach"[C-b,]3/2C/2- | ^C2 z2 |]`, -1, false)
  expect tune.measure_lengths == [[48, 48]] and tune.flags == [(true, 24)]
  expect tune.sounds.map(sound => (sound.pitch, sound.start, sound.end))
    == [(61, 0, 16), (70, 24, 42), (61, 24, 72)]
}
