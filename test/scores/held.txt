title Held
instrument trumpet sounds Bb3 needs 4s mute 2s
player tpt on trumpet
bar 1 meter 2/4 key 0 tempo 4=120
  tpt: 2:C5~
bar 2
  mute tpt cup
  tpt: 2:C5
