X:1
T:小圓舞曲 Little Waltz
M:3/4
L:1/8
Q:1/4=100
%%score {(RH1) | (LH1)}
V:RH1 clef=treble
V:LH1 clef=bass
K:G
[V:RH1] d2 (3GAB c^c | d2 f3/2g/2 [B-g-]2 | [Bg]6 |]
[V:LH1] [G,B,]6 | D,4 z2 | "^reach"[G,,B,]6 |]
