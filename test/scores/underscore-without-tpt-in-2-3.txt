title Underscore
instrument trumpet sounds Bb3 needs 4s mute 2s
instrument flute sounds C4 needs 3s
instrument clarinet sounds Bb3 needs 5s
player tpt on trumpet
player reed on flute

bar 1 mark A meter 2/4 key 0 tempo 4=120
  tpt: mf 4:C5 4:D5
  reed: p 4:G5( 4:A5

bar 2 mark B cue "Anna speaks"
  reed: 2:B5

bar 3 meter 3/4
  mute tpt cup
  reed: 2.:C6)

bar 4
  tpt: 4:G5( 4:F5 4:E5)
  switch reed to clarinet
  reed: 2.:E4

bar 5
  tpt: f 2.:C5
