// Reads a recording: a few settings, and then the key and pedal movements in order of time.
part proofs/recording

import ./hands { Hand }
import ./meter { Click, Meter, Metronome, Ms, Tempo }
import ./pitch { Key, Pitch }
import ./plan { Plan }

// How hard a key was struck, as MIDI measures it.
pub type Velocity = Int where 1 <= it <= 127

// `line` is where the key went down in the recording, which tells each press from all the others.
// If the key is still down when the recording ends, `up` is when a key or the pedal last moved.
// `stated_hand` is none if the teacher left the hand to be guessed.
pub data Press {
  line: Int,
  pitch: Pitch,
  down: Ms,
  up: Ms,
  is_still_down: Bool = false,
  velocity: Velocity? = none,
  stated_hand: Hand? = none,
}

pub fn Press.release(self) -> Ms? {
  if @is_still_down { none } else { @up }
}

// `up` is none if the recording ends with the pedal down.
pub data Pedaling { line: Int, down: Ms, up: Ms? }

// Recorders lose events, so these are worked around and reported, and not refused.
pub type Gap = pressed_again(Pitch) | never_released(Pitch) | stray_release(Pitch) | stray_pedal_up

pub data Repair { line: Int, gap: Gap }

// The presses are in the order in which they went down.
pub data Recording {
  title: Text?,
  meter: Meter,
  key: Key,
  metronome: Metronome,
  presses: List<Press>,
  pedalings: List<Pedaling>,
  repairs: List<Repair>,
}

pub table Problem  | message: Str {
  bad_line         | "expected a setting such as `tempo: 90`, or an event such as `500 down C4`"
  unknown_setting  | "the settings are title, tempo, meter, key, click, downbeat and hands"
  repeated_setting | "this setting was already given"
  repeated_hands   | "`hands:` was already given: to change it, use an event such as `4000 hands left`"
  bad_title        | "a title can't be empty or hold control characters"
  bad_tempo        | "a tempo is a whole number of clicks per minute, from 1 to 600"
  bad_meter        | "a meter is 1 to 32 beats over 2, 4 or 8, such as 3/4"
  bad_key          | "a key is written like G, Bb or F#m, and has at most 7 sharps or flats"
  bad_click        | "a click is eighth, quarter, dotted-quarter, half or dotted-half"
  bad_plan         | "a plan for the hands is right, left, both or split PITCH, such as `split C4`"
  bad_time         | "a time is a whole number of milliseconds, from 0 to 86400000"
  bad_pitch        | "a pitch is a name from A0 to C8, or a MIDI number from 21 to 108"
  bad_velocity     | "a velocity is a whole number from 1 to 127"
  bad_last_word    | "after its pitch, a `down` line may have a velocity, and then left or right"
  hand_on_release  | "an `up` line ends with its pitch: only a `down` line may say left or right"
  out_of_order     | "this event is earlier than the one before it"
  no_tempo         | "there is no tempo, such as `tempo: 90`"
  no_meter         | "there is no meter, such as `meter: 4/4`"
}

pub data InvalidRecording { line: Int?, problem: Problem }

type Action =
  | key_down(Pitch, Velocity?, Hand?)
  | key_up(Pitch)
  | pedal_down
  | pedal_up
  | hands(Plan)

type Event { line: Int, time: Ms, action: Action }

type Settings {
  title: Text? = none,
  tempo: Tempo? = none,
  meter: Meter? = none,
  key: Key? = none,
  click: Click? = none,
  downbeat: Ms? = none,
  hands: Plan? = none,
}

spec fn words_of(line: [u8]) -> List<List<u8>> { line.trim().word_list() }

// Whether a line is like "500 down C4" or "500 pedal up", with this as its second word.
pub spec fn is_event(line: [u8], verb: [u8]) -> Bool {
  words = words_of(line)
  words.size >= 3 and parsed_int(words[0]) is not none and words[1] == verb
}

pub spec fn is_press_of(line: [u8], key: Int, time: Int) -> Bool {
  words = words_of(line)
  is_event(line, "down") and parsed_int(words[0]) == time and pitch.midi_number(words[2]) == key
}

// The number that follows the pitch on a `down` line.
pub spec fn velocity_on(line: [u8]) -> Int? {
  words = words_of(line)
  if words.size > 3 { parsed_int(words[3]) } else { none }
}

spec fn gives_velocity(line: [u8], velocity: Velocity?) -> Bool {
  if velocity is some(given) { velocity_on(line) == Int(given) } else { velocity_on(line) is none }
}

spec fn moves_key(line: [u8], key: Int) -> Bool {
  (is_event(line, "down") or is_event(line, "up")) and pitch.midi_number(words_of(line)[2]) == key
}

// Whether no later line presses or releases this press's key.
pub spec fn Press.is_left_down(self, lines: [Str]) -> Bool {
  every i, line in lines { i + 1 <= @line or not moves_key(line, @pitch) }
}

spec fn moves_pedal(line: [u8], direction: [u8]) -> Bool {
  is_event(line, "pedal") and words_of(line)[2] == direction
}

// Whether there's one press for each `down` line, with its pitch and its time, and no other.
pub spec fn Recording.has_presses_of(self, lines: [Str]) -> Bool {
  (every i, line in lines {
    if is_event(line, "down") {
      any press in @presses { press.line == i + 1 }
    }
  })
    and (every press in @presses {
      1 <= press.line <= lines.size and is_press_of(lines[press.line - 1], press.pitch, press.down)
    })
    and every j in 0..@presses.size, i in 0..j { @presses[i].line < @presses[j].line }
}

pub spec fn Recording.has_velocities_of(self, lines: [Str]) -> Bool {
  every press in @presses {
    1 <= press.line <= lines.size and gives_velocity(lines[press.line - 1], press.velocity)
  }
}

// Whether each `pedal down` line starts a pedaling, or comes before the release of an earlier one.
pub spec fn Recording.has_pedaling_of(self, lines: [Str]) -> Bool {
  every i, line in lines {
    if moves_pedal(line, "down") {
      any pedaling in @pedalings {
        1 <= pedaling.line <= i + 1
          and every j in pedaling.line..i { not moves_pedal(lines[j], "up") }
      }
    }
  }
}

// Whether each press has the hand that's stated for it in the highest-ranking way, or none.
pub spec fn Recording.has_hands_of(self, lines: [Str], run_plan: Plan) -> Bool {
  any setting: Plan? {
    is_hands_setting(setting, lines)
      and every press in @presses { press.has_hand_of(lines, setting else run_plan) }
  }
}

spec fn is_hands_setting(setting: Plan?, lines: [Str]) -> Bool {
  if setting is some(stated) {
    any line in lines {
      hands_value(line) is some(value) and stated.is_written_as(words_of(value))
    }
  } else {
    every line in lines { hands_value(line) is none }
  }
}

spec fn hands_value(line: [u8]) -> [u8]? {
  (name, value) = line.trim().cut(':')
  if name.trim() == "hands" { value } else { none }
}

// Whether a press has the hand that its own line states, or else the one that the last `hands`
// event before it does, or else the first plan's.
spec fn Press.has_hand_of(self, lines: [Str], first_plan: Plan) -> Bool {
  1 <= @line <= lines.size
    and if mark_on(lines[@line - 1]) is some(hand) {
      @stated_hand == hand
    } else {
      (if keeps_plan(lines, 0, @line) { @stated_hand == first_plan.hand_for(@pitch) })
        and every i in 0..@line {
          if is_event(lines[i], "hands") and keeps_plan(lines, i + 1, @line) {
            @stated_hand == plan.hand_under(words_of(lines[i])[2..], @pitch)
          }
        }
    }
}

spec fn mark_on(line: [u8]) -> Hand? { plan.hand_named(try words_of(line).last()) }

spec fn keeps_plan(lines: [Str], from: Int, to: Int) -> Bool {
  every i, line in lines { not (from <= i < to and is_event(line, "hands")) }
}

pub spec fn are_in_time_order(presses: [Press]) -> Bool {
  every j in 0..presses.size, i in 0..j { presses[i].down <= presses[j].down }
}

pub fn lines_of(text: Str) -> List<Str> { text.trim_prefix("\u{feff}").lines() }

// `run_plan` is for a recording that has no `hands` setting.
pub fn parse(text: Str, run_plan: Plan = :both) -> Recording {
  claim if succeeds { result.has_presses_of(lines_of(text)) }
  claim if succeeds { result.has_velocities_of(lines_of(text)) }
  claim if succeeds { result.has_pedaling_of(lines_of(text)) }
  claim if succeeds { are_in_time_order(result.presses) }
  claim if succeeds {
    every press in result.presses {
      press.is_still_down or not press.is_left_down(lines_of(text))
    }
  }

  claim if succeeds { result.has_hands_of(lines_of(text), run_plan) }

  lines = lines_of(text)
  var settings = Settings {}, events = List<Event>()
  for index, raw_line in lines {
    // The events say just what their lines do, and none that matters is missing.
    invariant every event in events {
      1 <= event.line <= index and event.agrees_with(lines[event.line - 1])
    }

    invariant every i in 0..index {
      if is_event(lines[i], "down") or is_event(lines[i], "pedal") or is_event(lines[i], "hands") {
        any event in events { event.line == i + 1 }
      }
    }

    invariant is_hands_setting(settings.hands, lines[..index])

    proof event_starts_with_number(raw_line)
    line = index + 1
    content = raw_line.trim()
    if content.is_empty() or content.starts_with("#") { continue }
    {
      if content.cut(':') is (name, some(value)) and content[0].is_letter() {
        settings.set(name.trim(), value.trim())
      } else {
        event = parse_event(line, raw_line)
        if events.last() is some(last) and event.time < last.time { fail Problem.out_of_order }
        events.push(event)
      }
    } catch problem {
      fail InvalidRecording { line, problem }
    }
  }

  tempo = settings.tempo else fail InvalidRecording { line: none, problem: :no_tempo }
  given_meter = settings.meter else fail InvalidRecording { line: none, problem: :no_meter }
  var recording = Recording {
    title: settings.title,
    meter: given_meter,
    key: settings.key else Key {},
    metronome: Metronome {
      tempo,
      click: settings.click else given_meter.pulse(),
      downbeat: settings.downbeat else 0,
    },
    presses: [],
    pedalings: [],
    repairs: [],
  }

  first_plan = settings.hands else run_plan
  recording.pair_up(events, first_plan)
  proof pedaling_agrees_with_lines(recording, events, lines)
  prove every press in recording.presses { press.has_hand_of(lines, first_plan) } by {
    hand_agrees_with_lines(press, events, lines, first_plan)
  }

  recording
}

fn Settings.set(edit self, name: Str, value: Str) {
  claim if name != "hands" { @hands == old @hands }
  claim if succeeds and name == "hands" {
    @hands is some(stated) and stated.is_written_as(value.bytes.word_list())
  }

  match name {
    "title" => set_once(edit @title, parse_title(value), :bad_title)
    "tempo" => set_once(edit @tempo, parse_tempo(value), :bad_tempo)
    "meter" => set_once(edit @meter, meter.parse_meter(value), :bad_meter)
    "key" => set_once(edit @key, pitch.parse_key(value), :bad_key)
    "click" => set_once(edit @click, parse_click(value), :bad_click)
    "downbeat" => set_once(edit @downbeat, parse_time(value), :bad_time)
    "hands" if @hands is not none => fail Problem.repeated_hands
    "hands" => set_once(edit @hands, plan.parse_plan(value), :bad_plan)
    else => fail Problem.unknown_setting
  }
}

fn set_once<T>(edit setting: T?, take parsed: T?, if_invalid: Problem) {
  if setting is not none { fail Problem.repeated_setting }
  if parsed is none { fail if_invalid }
  setting = parsed
}

fn parse_title(text: Str) -> Text? {
  if text.is_empty() or text.chars.any(char => char.is_unsafe_to_print()) { return none }
  text
}

fn parse_tempo(text: Str) -> Tempo? { Tempo.of(try text.to_int()) }

fn parse_click(text: Str) -> Click? { Click.all.first_where(click => click.word == text) }

fn parse_time(text: Str) -> Ms? { Ms.of(try text.to_int()) }

fn parse_velocity(text: Str) -> Velocity? { Velocity.of(try text.to_int()) }

fn read_pitch(text: Str) -> Pitch { pitch.parse_pitch(text) else fail Problem.bad_pitch }

// Reads the words that follow the pitch on a `down` line.
fn read_touch(words: [Str]) -> (Velocity?, Hand?) {
  hand = final_hand(words)
  match words[..words.size - Int(hand is not none)] {
    [] => (none, hand)
    [word] if word.to_float() is not none =>
      (parse_velocity(word) else fail Problem.bad_velocity, hand)
    else => fail Problem.bad_last_word
  }
}

fn final_hand(words: [Str]) -> Hand? { Hand.from_name(try words.last()) }

fn parse_event(line: Int, text: Str) -> Event {
  claim if succeeds { result.line == line and result.agrees_with(text) }

  words = text.trim().words().list()
  action: Action = match words {
    [_, "down", name, ..] => {
      key = read_pitch(name)
      (velocity, hand) = read_touch(words[3..])
      :key_down(key, velocity, hand)
    }
    [_, "up", name] => :key_up(read_pitch(name))
    [_, "up", _, ..] if final_hand(words) is not none => fail Problem.hand_on_release
    [_, "pedal", "down"] => :pedal_down
    [_, "pedal", "up"] => :pedal_up
    [_, "hands", ..] => :hands(plan.from_words(words[2..]) else fail Problem.bad_plan)
    else => fail Problem.bad_line
  }

  Event { line, time: parse_time(words[0]) else fail Problem.bad_time, action }
}

// Gives each press of a key or the pedal its release, and each key its stated hand.
fn Recording.pair_up(edit self, events: [Event], first_plan: Plan) {
  proved require @presses.is_empty() and @pedalings.is_empty()
  proved require are_in_order(events) and every event in events { event.line >= 1 }
  claim are_presses_of(@presses, events, events.size)
  claim cover_pedal(@pedalings, events, events.size)
  claim every press in @presses { press.is_still_down or moves_again(press, events) }
  claim every press in @presses { follows_plans(press, events, first_plan) }

  // For each key that's down, its places in `presses`. There are two only for an instant, when a
  // repeated key's press is listed before the release that came in the same millisecond.
  var held = Map<Pitch, List<Int>>()
  var current_plan = first_plan
  for index, event in events {
    invariant are_presses_of(@presses, events, index) and cover_pedal(@pedalings, events, index)
    invariant if @pedalings.last() is some(open) and open.up is none {
      (any i in 0..index { events[i].line == open.line })
        and every i in 0..index { events[i].action != :pedal_up or events[i].line < open.line }
    }

    invariant every i, press in @presses {
      is_held(held, press.pitch, i) or moves_again(press, events)
    }

    invariant current_plan == plan_after(events, index, first_plan)
    invariant every press in @presses { follows_plans(press, events, first_plan) }

    Event { line, time, action } = event
    match action {
      :key_down(key, velocity, mark) => {
        edit places = held.get_or_insert(key, [])
        if not is_released_at_once(events[index..], key) {
          for place in places {
            @presses[place].up = time
            @repairs.push(Repair { line: @presses[place].line, gap: :pressed_again(key) })
          }

          places.clear()
        }

        places.push(@presses.size)
        stated_hand = mark else current_plan.hand_for(key)
        @presses.push(Press { line, pitch: key, down: time, up: time, velocity, stated_hand })
      }
      :key_up(key) => {
        edit places = held.get_or_insert(key, [])
        if places.is_empty() {
          @repairs.push(Repair { line, gap: :stray_release(key) })
        } else {
          @presses[places.remove(0)].up = time
        }
      }
      :pedal_down => if not @is_pedal_down() {
        @pedalings.push(Pedaling { line, down: time, up: none })
      }
      :pedal_up => if @is_pedal_down() {
        @pedalings[@pedalings.size - 1].up = time
      } else {
        @repairs.push(Repair { line, gap: :stray_pedal_up })
      }
      :hands(next_plan) => current_plan = next_plan
    }
  }

  // A change of plan isn't playing, so it doesn't keep a key down.
  last = events.last_where(event => event.action is not :hands(_)) else return
  for key, places in held {
    invariant every i, press in @presses {
      press.is_still_down
        or moves_again(press, events)
        or (_rest.has(press.pitch) and is_held(held, press.pitch, i))
    }

    spec before = @presses
    for index, place in places {
      invariant @presses.size == before.size and every i, press in @presses {
        if places[..index].has(i) {
          press == Press { ..before[i], up: last.time, is_still_down: true }
        } else {
          press == before[i]
        }
      }

      @presses[place].up = last.time
      @presses[place].is_still_down = true
      @repairs.push(Repair { line: @presses[place].line, gap: :never_released(key) })
    }
  }

  @repairs.sort_by(repair => repair.line)
}

// Whether the key that goes down in the first event is next released, in that same millisecond.
fn is_released_at_once(events: [Event], key: Pitch) -> Bool {
  for event in events[1..] {
    if event.time > events[0].time { break }
    if event.action is :key_down(other, _, _) and other == key { break }
    if event.action == :key_up(key) { return true }
  }

  false
}

fn Recording.is_pedal_down(self) -> Bool { @pedalings.last() is some(last) and last.up is none }
