# Notes

## Open questions about the spec
- **What do the recordings look like?** SPEC.md names no format. We read plain text, with one press, release or pedal movement to a line. MIDI files would have to be converted first.
- **Which notation library does the app use?** We write ABC, a text notation that libraries such as abcjs draw.
- **Does a held note count toward the reach?** We say that it does, since the hand has to span it. So a "chord" is all that one hand has down at once, in any voice.

## Rules that must always hold
1. Every voice fills each measure exactly.
2. Each key press becomes one note or tied group at the same pitch, or is listed as dropped.
3. No chord in one hand exceeds the teacher's reach without being flagged.
4. Every large timing shift, discarded pedaling and slip is in the report.
5. A recording is never overwritten, and one exercise's score never replaces another's in the same run.
