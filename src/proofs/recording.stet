// The steps from a recording's lines to its events, and from those to its presses and pedalings.
part of recording

// Whether an event is what its line says, as far as presses, hands and pedaling go.
spec fn Event.agrees_with(self, text: [u8]) -> Bool {
  match @action {
    :key_down(key, velocity, mark) =>
      is_press_of(text, key, @time) and gives_velocity(text, velocity) and mark == mark_on(text)
    :key_up(key) => is_event(text, "up") and moves_key(text, key)
    :pedal_down => moves_pedal(text, "down")
    :pedal_up => moves_pedal(text, "up")
    :hands(stated) => is_event(text, "hands") and stated.is_written_as(words_of(text)[2..])
  }
}

spec fn are_in_order(events: [Event]) -> Bool {
  every j in 0..events.size, i in 0..j {
    events[i].line < events[j].line and events[i].time <= events[j].time
  }
}

// An event can't be taken for a blank line, a comment or a setting.
proof fn event_starts_with_number(line: [u8]) {
  claim if is_event(line, "down") or is_event(line, "pedal") or is_event(line, "hands") {
    line.trim().size > 0 and line.trim()[0] is '0'..='9' | '+' | '-'
  }
}

spec fn Event.starts(self, press: Press) -> Bool {
  @action is :key_down(key, velocity, _)
    and press.pitch == key
    and press.velocity == velocity
    and press.line == @line
    and press.down == @time
}

// Whether the presses are those of the first `count` events, in order.
spec fn are_presses_of(presses: [Press], events: [Event], count: Int) -> Bool {
  0 <= count <= events.size
    and (every i in 0..count {
      if events[i].action is :key_down(_, _, _) {
        any press in presses { press.line == events[i].line }
      }
    })
    and (every press in presses {
      any i in 0..count { events[i].starts(press) }
    })
    and every j in 0..presses.size, i in 0..j {
      presses[i].line < presses[j].line and presses[i].down <= presses[j].down
    }
}

spec fn moves_again(press: Press, events: [Event]) -> Bool {
  any event in events {
    event.line > press.line
      and event.action is :key_down(key, _, _) | :key_up(key)
      and key == press.pitch
  }
}

spec fn is_held(held: Map<Pitch, List<Int>>, key: Pitch, place: Int) -> Bool {
  held.get(key) is some(places) and places.has(place)
}

// Whether the pedal doesn't come up between two lines.
spec fn stays_down(events: [Event], from: Int, to: Int) -> Bool {
  1 <= from <= to
    and every event in events { event.action != :pedal_up or not (from < event.line < to) }
}

spec fn cover_pedal(pedalings: [Pedaling], events: [Event], count: Int) -> Bool {
  0 <= count <= events.size and every i in 0..count {
    if events[i].action == :pedal_down {
      any pedaling in pedalings { stays_down(events, pedaling.line, events[i].line) }
    }
  }
}

// The plan that holds after the first `count` events.
spec fn plan_after(events: [Event], count: Int, first_plan: Plan) -> Plan {
  claim if count <= events.size {
    (result == first_plan and every i in 0..count { events[i].action is not :hands(_) })
      or any i in 0..count {
        events[i].action == :hands(result)
          and every j in i + 1..count { events[j].action is not :hands(_) }
      }
  }

  if count <= 0 or count > events.size { return first_plan }
  if events[count - 1].action is :hands(stated) {
    stated
  } else {
    plan_after(events, count - 1, first_plan)
  }
}

spec fn follows_plans(press: Press, events: [Event], first_plan: Plan) -> Bool {
  any i, event in events {
    event.line == press.line
      and event.action is :key_down(_, _, mark)
      and press.stated_hand == (mark else plan_after(events, i, first_plan).hand_for(press.pitch))
  }
}

proof fn hand_agrees_with_lines(press: Press, events: [Event], lines: [Str], first_plan: Plan) {
  require are_in_order(events) and follows_plans(press, events, first_plan)
  require every event in events {
    1 <= event.line <= lines.size and event.agrees_with(lines[event.line - 1])
  }

  require every i, line in lines {
    if is_event(line, "hands") {
      any event in events { event.line == i + 1 }
    }
  }

  claim press.has_hand_of(lines, first_plan)
}

proof fn pedaling_agrees_with_lines(played: Recording, events: [Event], lines: [Str]) {
  require cover_pedal(played.pedalings, events, events.size)
  require every event in events {
    1 <= event.line <= lines.size and event.agrees_with(lines[event.line - 1])
  }

  require every i, line in lines {
    if is_event(line, "pedal") {
      any event in events { event.line == i + 1 }
    }
  }

  claim played.has_pedaling_of(lines)
}
