小圓舞曲 Little Waltz
3 measures from 17 key presses: 16 written, 1 dropped. 1 chord is too wide.

Wider than the reach of 12 semitones:
  measure 3, beat 1: left hand, G2 to B3, 16 semitones

Dropped:
  measure 2, beat 1 (line 24): E5 was touched for 25 ms, and taken for a slip

Timing shifts of 60 ms or more:
  measure 2, beat 1 (line 26): D5 was played 67 ms late

Pedaling discarded:
  measure 2, beat 3 (line 35): the pedal was held for 2350 ms

Also removed:
  unevenness of up to 15 ms in 13 notes
  dynamics, with velocities from 56 to 84
