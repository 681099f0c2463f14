title Doubler
instrument bass sounds C3 needs 2s
instrument tuba sounds C4 needs 3s mute 6s
player low on bass

bar 1 meter 3/4 key 0 tempo 4=60
  low: 2.:C2

bar 2

bar 3

bar 4
  switch low to tuba
  mute low straight
  low: 2.:G1
