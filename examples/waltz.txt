title: 小圓舞曲 Little Waltz
tempo: 100
meter: 3/4
key: G
downbeat: 1000

992 down D5 73
997 down B3 78
1012 down G3 84
1560 up D5
1589 down G4 66
1800 up G4
1804 down A4 70
1991 up A4
2003 down B4 57
2185 down C5 84
2190 up B4
2490 up C5
2500 down C#5 63
2659 up B3
2675 up G3
2781 up C#5
2806 down D3 79
2810 down E5 20
2835 up E5
2867 down D5 61
3365 up D5
3400 down F#5 72
3829 up F#5
3852 down G5 70
3903 up D3
3986 up G5
3992 down G5 75
4005 down B4 82
4050 pedal down
4590 down G2 79
4603 down B3 56
6221 up B4
6221 up G5
6267 up B3
6288 up G2
6400 pedal up
