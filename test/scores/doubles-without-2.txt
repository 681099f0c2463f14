title Doubles
instrument bass sounds C3 needs 0s
instrument tuba sounds C4 needs 0s
instrument cello sounds C4 needs 0s
player low on bass
player vc on cello

bar 1 meter 2/4 key 0 tempo 4=120
  low: p < 2:C2
  vc: mf 2:G3
  vc: mf < 2:C3

bar 3
  switch low to tuba
  low: p 2:G1
  vc: pizz 2:G3

bar 4
  switch low to bass
  low: pizz 2:E2
  vc: 2:A3
  vc: f < 2:E3
