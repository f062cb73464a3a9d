// The steps from a recording's lines to its events, and from those to its presses and pedalings.
part of recording

// Whether an event is what its line says, as far as presses and pedaling go.
spec fn Event.agrees_with(self, text: [u8]) -> Bool {
  match @action {
    :key_down(key, _, _) => is_press_of(text, key, @time)
    :key_up(key) => is_event(text, "up") and moves_key(text, key)
    :pedal_down => moves_pedal(text, "down")
    :pedal_up => moves_pedal(text, "up")
    :hands(_) => is_event(text, "hands")
  }
}

spec fn are_in_order(events: [Event]) -> Bool {
  every j in 0..events.size, i in 0..j {
    events[i].line < events[j].line and events[i].time <= events[j].time
  }
}

// An event can't be taken for a blank line, a comment or a setting.
proof fn event_starts_with_number(line: [u8]) {
  claim if is_event(line, "down") or is_event(line, "pedal") {
    line.trim().size > 0 and line.trim()[0] is '0'..='9' | '+' | '-'
  }
}

spec fn Event.starts(self, press: Press) -> Bool {
  @action is :key_down(key, _, _)
    and press.pitch == key
    and press.line == @line
    and press.down == @time
}

// Whether the presses are those of the first `count` events, in order.
spec fn are_presses_of(presses: [Press], events: [Event], count: Int) -> Bool {
  0 <= count <= events.size
    and (every i in 0..count {
      if events[i].action is :key_down(_, _, _) {
        any press in presses { press.line == events[i].line }
      }
    })
    and (every press in presses {
      any i in 0..count { events[i].starts(press) }
    })
    and every j in 0..presses.size, i in 0..j {
      presses[i].line < presses[j].line and presses[i].down <= presses[j].down
    }
}

spec fn moves_again(press: Press, events: [Event]) -> Bool {
  any event in events {
    event.line > press.line
      and event.action is :key_down(key, _, _) | :key_up(key)
      and key == press.pitch
  }
}

spec fn is_held(held: Map<Pitch, List<Int>>, key: Pitch, place: Int) -> Bool {
  held.get(key) is some(places) and places.has(place)
}

// Whether the pedal doesn't come up between two lines.
spec fn stays_down(events: [Event], from: Int, to: Int) -> Bool {
  1 <= from <= to
    and every event in events { event.action != :pedal_up or not (from < event.line < to) }
}

spec fn cover_pedal(pedalings: [Pedaling], events: [Event], count: Int) -> Bool {
  0 <= count <= events.size and every i in 0..count {
    if events[i].action == :pedal_down {
      any pedaling in pedalings { stays_down(events, pedaling.line, events[i].line) }
    }
  }
}
