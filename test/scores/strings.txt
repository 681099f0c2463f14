title Strings
instrument violin sounds C4 needs 0s
player vln2 on violin
player vln on violin

bar 1 meter 2/4 key 0 tempo 4=120
  vln2: "warmly" 2:E4
  vln: p 2:G4

bar 2 mark B cue "Anna enters"
  vln: "8va to the end" 4:A4 f "lean" 4:B4
  vln: "lean" 2:D4
  vln2: 4:F4 "at the tip" 4:G4

bar 3
  vln2: "hold" 2:D4
  vln: 2:C5

bar 4
  vln2: 2:C4
  vln: 2:E5
