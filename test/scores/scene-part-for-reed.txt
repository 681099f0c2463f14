Scene Change
Part for reed, at written pitch

    [A], on flute, meter 2/4, key 0, tempo 4=60
1 | 4:C5 4:r

    CUT from the end of bar 1 to bar 4

    switch to clarinet, meter 3/4, key 1b, tempo 4=90
    QUICK: only 1.6s between flute in bar 1 and clarinet in bar 4, which needs 5s
4 | 4:r 2:F4
