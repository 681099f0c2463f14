title Rooftop
instrument trumpet sounds Bb3 needs 4s mute 2s
instrument violin sounds C4 needs 0s
player tpt on trumpet
player vln on violin

bar 1 mark A meter 4/4 key 0 tempo 4=120
  mute tpt cup
  tpt: p "solo, freely" 2:C5 4:D5 4:r
  vln: mp < 1:E4

bar 2 mark B cue "Goodnight, Anna"
  vln: f pizz "very dry" 2:G4 > 2:A4

bar 3
  mute tpt off
  tpt: ff 1:G5

bar 4 cue "Door slams"
  tpt: 1:E5
  vln: 2:r 2:C5

bar 5
  mute tpt off
  tpt: ff 1:C5
  vln: arco p 1:C4
