title Rooftop
instrument trumpet sounds Bb3 needs 4s mute 2s
instrument violin sounds C4 needs 0s
player tpt on trumpet
player vln on violin

bar 1 mark A meter 4/4 key 0 tempo 4=120
  mute tpt cup
  tpt: p "solo, freely" 2:C5 4:D5 4:r
  vln: mp < 1:E4

bar 4 cue "Door slams"
  mute tpt off
  tpt: ff 1:E5
  vln: 2:r f > pizz 2:C5

bar 5
  tpt: ff 1:C5
  vln: p arco 1:C4
