title Scene Change
instrument flute sounds C4 needs 3s
instrument clarinet sounds Bb3 needs 5s
instrument cello sounds C4 needs 0s
player reed on flute
player vc on cello

bar 1 mark A meter 2/4 key 0 tempo 4=60
  reed: 4:C5 4:r
  vc: 4:C3 4:G#3~

bar 2 meter 3/4 key 3b tempo 4=90
  switch reed to clarinet
  vc: 2.:G#3~

bar 3
  vc: 2.:Ab3~(

bar 4
  reed: 4:r 2:Eb4
  vc: 4:Ab3) 2:Bb3
