import tasks

const settings = "tempo: 120\nmeter: 4/4\n"

fn times(recording: Recording) -> List<(Int, Int, Int)> {
  recording.presses.map(press => (Int(press.pitch), Int(press.down), Int(press.up)))
}

const full_example = """
  # Week 3
  title: 小星星: Twinkle #1
  tempo: 60
  meter: 6/8
  key: F#m
  click: eighth
  downbeat: 2000

  2000 pedal down
  2010 down C#4 80
  2020 down 64
  2400 up Db4
  2500 up E4
  2600 pedal up
  """

test "reads the settings, the presses and the pedal" {
  expect parse(full_example) == Recording {
    title: "小星星: Twinkle #1",
    meter: Meter { beats: 6, unit: 8 },
    key: Key { sharps: 3, is_minor: true },
    metronome: Metronome { tempo: 60, click: :eighth, downbeat: 2000 },
    presses: [
      Press { line: 10, pitch: 61, down: 2010, up: 2400, velocity: 80 },
      Press { line: 11, pitch: 64, down: 2020, up: 2500 },
    ],
    pedalings: [Pedaling { line: 9, down: 2000, up: 2600 }],
    repairs: [],
  }
}

test "a file saved on Windows reads the same" {
  expect parse("\u{feff}" + full_example.replace("\n", "\r\n")) == parse(full_example)
}

test "the metronome clicks the meter's pulse unless the recording says otherwise" {
  expect parse("tempo: 60\nmeter: 6/8").metronome.click == :dotted_quarter
  expect parse("tempo: 60\nmeter: 2/2").metronome.click == :half
}

test "lost events are worked around and listed" {
  recording = parse(settings + "0 up D4\n0 pedal up\n0 down C4\n500 down C4\n900 pedal down")
  expect times(recording) == [(60, 0, 500), (60, 500, 900)]
  expect recording.pedalings == [Pedaling { line: 7, down: 900, up: none }]
  expect recording.repairs == [
    Repair { line: 3, gap: :stray_release(62) },
    Repair { line: 4, gap: :stray_pedal_up },
    Repair { line: 5, gap: :pressed_again(60) },
    Repair { line: 6, gap: :never_released(60) },
  ]
}

test "a release and a press of one key in the same millisecond may come in either order" {
  middle = each("500 up C4\n500 down C4", "500 down C4\n500 up C4")
  recording = parse(settings + "0 down C4\n{middle}\n900 up C4")
  expect times(recording) == [(60, 0, 500), (60, 500, 900)] and recording.repairs.is_empty()
}

test "a release that's a millisecond after a repeated press is that press's own" {
  expect times(parse(settings + "0 down C4\n500 down C4\n501 up C4"))
    == [(60, 0, 500), (60, 500, 501)]
}

test "a down line may end with a hand, after any velocity, for that press alone" {
  presses = parse(settings + "0 down C6 72 left\n0 down C2 right\n9 down C6 60").presses
  expect presses.map(press => press.stated_hand) == [:left, :right, none]
  expect presses.map(press => press.velocity) == [72, none, 60]
}

// The lines have commas between them.
fn stated(lines: Str) -> List<Hand?> {
  parse(settings + lines.replace(", ", "\n")).presses.map(press => press.stated_hand)
}

test "the hands setting holds from the start, wherever it's written" {
  expect stated("0 down B3, 0 down C4, hands: split C4") == [:left, :right]
  expect stated("0 down C4, 5 hands right, 5 down D4, hands: left") == [:left, :right]
}

test "a hands event is for the down lines after it, and a line's own hand outranks it" {
  expect stated("0 down C4, 0 hands left, 0 down D4, 0 down E4 right, 0 down F4")
    == [none, :left, :right, :left]
  expect stated("hands: left, 0 down C4, 5 hands both, 9 down D4") == [:left, none]
}

test "a hands event isn't playing" {
  expect times(parse(settings + "0 down C4\n500 pedal down\n900 hands left")) == [(60, 0, 500)]
  expect times(parse(settings + "0 down C4\n5 down C4\n5 hands left\n5 up C4\n9 up C4"))
    == [(60, 0, 5), (60, 5, 9)]
  expect parse(settings + "900 hands left") == parse(settings)
}

fn refusal(text: Str) -> InvalidRecording? {
  _ = parse(text) catch invalid { return invalid }
  none
}

test "a mistake is refused with its line" {
  cases: List<(Str, Problem)> = [
    ("5 push C4", :bad_line),
    ("temp: 90", :unknown_setting),
    ("tempo: 90", :repeated_setting),
    ("title:", :bad_title),
    ("title: a\rK:G", :bad_title),
    ("key: H", :bad_key),
    ("click: whole", :bad_click),
    ("downbeat: -1", :bad_time),
    ("86400001 down C4", :bad_time),
    ("0:05 down C4", :bad_time),
    ("5 down C9", :bad_pitch),
    ("5 down C4 0", :bad_velocity),
    ("5 down C4 7.5", :bad_velocity),
    ("5 down C4 128 left", :bad_velocity),
    ("5 down left", :bad_pitch),
    ("5 down C4 Left", :bad_last_word),
    ("5 down C4 both", :bad_last_word),
    ("5 down C4 72 lft", :bad_last_word),
    ("5 down C4 left 72", :bad_last_word),
    ("5 down C4 left right", :bad_last_word),
    ("5 down C4 72 left hand", :bad_last_word),
    ("5 up C4 left", :hand_on_release),
    ("5 up C4 64 right", :hand_on_release),
    ("5 up C4 64", :bad_line),
    ("hands:", :bad_plan),
    ("hands: split H4", :bad_plan),
    ("5 hands", :bad_plan),
    ("5 hands left right", :bad_plan),
    ("-5 hands left", :bad_time),
    ("hands left", :bad_line),
  ]
  for (text, problem) in cases {
    expect refusal(settings + text) == InvalidRecording { line: 3, problem }
  }

  expect refusal("tempo: 0") == InvalidRecording { line: 1, problem: :bad_tempo }
  expect refusal("meter: 4/5") == InvalidRecording { line: 1, problem: :bad_meter }
  expect refusal("9 down C4\n8 up C4") == InvalidRecording { line: 2, problem: :out_of_order }
  expect refusal(each("9 down C4\n8 hands left", "9 hands left\n8 down C4"))
    == InvalidRecording { line: 2, problem: :out_of_order }
  expect refusal("hands: both\nhands: both")
    == InvalidRecording { line: 2, problem: :repeated_hands }
  expect refusal("") == InvalidRecording { line: none, problem: :no_tempo }
  expect refusal("tempo: 90") == InvalidRecording { line: none, problem: :no_meter }
}

test "each down line is one press, in any order of events" (moves: List<(Bool, Bool, Bool)>) {
  var text: Text = settings, time = 0, expected = List<(Int, Int, Int)>()
  for index, (waits, is_down, is_c) in moves {
    if waits { time += 100 }
    key = if is_c { 60 } else { 62 }
    text.add("{time} {if is_down { "down" } else { "up" }} {key}\n")
    if is_down { expected.push((index + 3, key, time)) }
  }

  presses = parse(text).presses
  expect presses.map(press => (press.line, Int(press.pitch), Int(press.down))) == expected
  for index, press in presses {
    expect press.down <= press.up
    expect presses[..index].all(earlier => earlier.pitch != press.pitch or earlier.up <= press.down)
  }
}

// Takes one key's times and whether it goes down at each. A press lasts until the key's next event,
// and is still down if there's none.
fn model_releases(take events: List<(Int, Bool)>, last_time: Int) -> List<(Int, Bool)> {
  var releases = List<(Int, Bool)>()
  for index in 0..events.size {
    (time, is_down) = events[index]
    is_held = index > 0 and events[index - 1].1
    if is_held and is_down and events.get(index + 1) == (time, false) {
      events.swap(index, index + 1)
    }

    if events[index].1 {
      releases.push(
        if events.get(index + 1) is some(next) { (next.0, false) } else { (last_time, true) }
      )
    }
  }

  releases
}

test "each press gets its release, in any order of events" (moves: List<(Bool, Bool, Bool)>) {
  var text: Text = settings, time = 0, events = List<(Int, Bool)>()
  for (waits, is_down, is_c) in moves {
    if waits { time += 100 }
    text.add("{time} {if is_down { "down" } else { "up" }} {if is_c { 60 } else { 62 }}\n")
    if is_c { events.push((time, is_down)) }
  }

  presses = parse(text).presses.filter(press => press.pitch == 60)
  expect presses.map(press => (Int(press.up), press.is_still_down)) == model_releases(events, time)
}

test "a damaged recording is read or refused" (position: u16, new_byte: u8?) {
  var input = copy full_example.bytes
  index = Int(position) % input.size
  if new_byte is some(byte) { input[index] = byte } else { input.truncate(index) }
  _ = tasks.isolated(limits: tasks.Limits { cpu: :total(1s) }, () => refusal(input.utf8_lossy()))
}
