title Hush
instrument violin sounds C4 needs 0s
player vln on violin
bar 1 meter 2/4 key 0 tempo 4=120
  vln: pp 4:r 4:C5
