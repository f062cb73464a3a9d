// Follows a `down` line through each stage's claim.
part of exercise

proof fn no_press_is_lost(converted: Exercise, played: Recording, lines: [Str]) {
  require played.has_presses_of(lines) and converted.transcription.accounts_for(played.presses)
  require every note in converted.transcription.notes { converted.piece.has_head_for(note) }
  require every each in converted.transcription.dropped {
    report.dropped_entry(each).is_in(converted.report)
  }

  claim converted.keeps_every_press(lines)

  prove every press in played.presses {
    is_on_a_staff(converted.piece, press.line, lines[press.line - 1])
      or is_listed_as_dropped(converted.report, press.line)
  } by {
    prove converted.transcription.mentions(press) > 0
  }
}

proof fn soft_slip_is_listed(
  each: Dropped,
  converted: Exercise,
  played: Recording,
  lines: [Str],
  limits: SlipLimits,
) {
  require played.has_velocities_of(lines) and converted.transcription.accounts_for(played.presses)
  require slips.are_right(converted.transcription, limits)
  require converted.transcription.dropped.has(each)
  require report.dropped_entry(each).is_in(converted.report)
  claim if each.reason is :slip(:soft(_)) {
    converted.lists_as_soft(each.press, lines, limits.velocity)
  }
}
