// Tells the slips, which are too brief or too soft to be notes, from the presses that were meant.
import ./meter { Ms }
import ./notes { Dropped, Transcription }
import ./recording { Press, Velocity }

// A press is a slip if it's shorter than `ms` or softer than `velocity`, unless its key is still
// down when the recording stops.
pub data SlipLimits { ms: Ms, velocity: Velocity = 1 }

// A slip that's both brief and soft counts as brief.
pub type Slip = brief | soft(Velocity)

spec fn comes_up_within(press: Press, ms: Int) -> Bool {
  not press.is_still_down and press.up - press.down < ms
}

spec fn is_brushed(press: Press, limit: Int) -> Bool {
  not press.is_still_down and press.velocity is some(velocity) and velocity < limit
}

spec fn is_meant(press: Press, limits: SlipLimits) -> Bool {
  not comes_up_within(press, limits.ms) and not is_brushed(press, limits.velocity)
}

// Whether a press is taken for a slip just when it's too brief or too soft, and for that reason.
pub spec fn are_right(transcription: Transcription, limits: SlipLimits) -> Bool {
  (every note in transcription.notes { is_meant(note.press, limits) })
    and every each in transcription.dropped {
      match each.reason {
        :slip(:brief) => comes_up_within(each.press, limits.ms)
        :slip(:soft(velocity)) => each.press.velocity == velocity
          and is_brushed(each.press, limits.velocity)
          and not comes_up_within(each.press, limits.ms)
        :bounce => is_meant(each.press, limits)
      }
    }
}

pub fn among(presses: [Press], limits: SlipLimits) -> List<Dropped> {
  claim every press: Press {
    result.count(each => each.press == press)
      == if is_slip(press, limits) { notes.occurrences(presses, press) } else { 0 }
  }

  claim every each in result {
    each.reason is :slip(slip) and slip_of(each.press, limits) == slip
  }

  var slips = List<Dropped>()
  for press in presses {
    if slip_of(press, limits) is some(slip) { slips.push(Dropped { press, reason: :slip(slip) }) }
  }

  slips
}

fn slip_of(press: Press, limits: SlipLimits) -> Slip? {
  up = try press.release()
  if up - press.down < limits.ms { return :brief }
  velocity = try press.velocity
  if velocity < limits.velocity { :soft(velocity) } else { none }
}

pub fn is_slip(press: Press, limits: SlipLimits) -> Bool { slip_of(press, limits) is not none }
