Scene Change
Part for vc, at written pitch

    [A], on cello, meter 2/4, key 0, tempo 4=60
1 | 4:C3 4:G#3~

    CUT from the end of bar 1 to bar 4

    meter 3/4, key 3b, tempo 4=90
4 | 4:Ab3 2:Bb3
