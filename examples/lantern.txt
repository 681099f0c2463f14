title The Lantern Waltz
instrument flute sounds C4 needs 3s
instrument clarinet sounds Bb3 needs 5s
instrument horn sounds F3 needs 4s
instrument piano sounds C4 needs 2s
player reed on flute
player horn on horn
player keys on piano

bar 1 mark A meter 4/4 key 1b tempo 4=120
  reed: 4:F5( 4:G5 4:A5) 12:Bb5 12:A5 12:G5
  keys: 1:F4+A4+C5
  keys: 2:F2 2:C3

bar 2
  reed: 2.:F5 4:r
  keys: 1:F4+Bb4+D5

bar 3
  keys: 2:E4+G4( 2:G4~+C5~

bar 4
  horn: 2:r 2:D4~
  keys: 2:G4+C5 2:A4+D5

bar 5 mark B meter 3/4 key 2#
  switch reed to clarinet
  horn: 2.:D4~
  keys: 2.:F#4+A4)

bar 6
  horn: 2.:D4~
  keys: 4:D3 4:F#4+A4 4:F#4+A4

bar 7
  horn: 2.:D4~
  keys: 4:A2 4:G4+A4 4:G4+A4

bar 8
  reed: 4:D4( 4.:F#4 8:A4)
  horn: 2:D4 4:r

bar 9
  reed: 2.:B4

bar 10
  reed: 2.:C#5

bar 11 mark C
  reed: 2.:D5~

bar 12
  reed: 2.:D5
