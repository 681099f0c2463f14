#!/bin/sh
# Takes 30 players for 10,000 bars through each command, with markings, mutes and cues throughout.
# Every tie ends on a pizz or an arco, so each has to be checked against what's in force.
set -eu

awk 'BEGIN {
  print "title Marathon"
  print "instrument viola sounds C4 needs 5s mute 1s"
  for (player = 1; player <= 30; player++) print "player p" player " on viola"
  for (bar = 1; bar <= 10000; bar++) {
    print "\nbar " bar (bar == 1 ? " meter 4/4 key 0 tempo 4=120" : "") " cue \"Go " bar "\""
    for (player = 1; player <= 30; player++) {
      if (bar % 10 == 5) print "  mute p" player (bar % 20 == 5 ? " cup" : " off")
      level = bar % 10 != 5 ? "" : bar % 20 == 5 ? "f > " : "p < "
      print "  p" player ": " level "\"very dry\" 4:C4~ arco 4:C4 pizz 4:G4~ pizz 8:G4 arco 8:C4"
    }
  }
}' > large.txt

"$PROGRAM" pack large.txt -o large.pit 2> warnings
test "$(grep -c 'which needs 1s' warnings)" = 30000
"$PROGRAM" show large.pit | cmp - large.txt

# A thousand separate cuts, each of which takes a mute, a dynamic and a hairpin from every player.
"$PROGRAM" cut large.pit $(seq 5 10 9995) -o cut.pit > report 2> warnings
test "$(grep -c 'cue .* is cut' report)" = 1000
test "$(grep -c 'words "very dry" for p.* are cut' report)" = 30000
test "$(grep -c 'restated cup mute' report)" = 15000
test "$(grep -c 'restated p < for' report)" = 15000

"$PROGRAM" parts cut.pit -o parts 2> warnings
test "$(grep -cF '| f > "very dry" 4:C4~' parts/p30.txt)" = 500
test "$(grep -c QUICK parts/p30.txt)" = 1000

# Cut from the same bars, one player loses dynamics, hairpins and words, but no mute or cue.
"$PROGRAM" cut large.pit $(seq 5 10 9995) --player p30 -o thinner.pit > report 2> warnings
test "$(grep -cE 'restated (f >|p <) for p30' report)" = 1000
test "$(grep -c 'words "very dry" for p30 are cut' report)" = 1000
test "$(wc -l < report)" -eq 2001
