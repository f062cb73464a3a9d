// Why a line that's made for the report is still in it once the pieces are joined.
part of report

spec fn Entry.is_among(self, lines: [Text]) -> Bool {
  any line in lines { @is_in_line(line) }
}

spec fn has_shifts(lines: [Text], note: Note, metronome: Metronome, shift_ms: Int) -> Bool {
  (if start_entry(note, metronome, shift_ms) is some(entry) { entry.is_among(lines) })
    and if release_entry(note, metronome, shift_ms) is some(entry) { entry.is_among(lines) }
}
