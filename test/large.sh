#!/bin/sh
# Takes a score that's far longer than any show through each command: 30 players for 10,000 bars,
# with a tie over every bar line and one slur from end to end.
set -eu

awk 'BEGIN {
  print "title Marathon"
  print "instrument clarinet sounds Bb3 needs 5s"
  for (player = 1; player <= 30; player++) print "player p" player " on clarinet"
  for (bar = 1; bar <= 10000; bar++) {
    print "\nbar " bar (bar == 1 ? " meter 4/4 key 0 tempo 4=120" : "")
    for (player = 1; player <= 30; player++)
      print "  p" player ": 4:C4" (bar == 1 ? "(" : "") " 4:E4( 4:G4) 4:C4" (bar == 10000 ? ")" : "~")
  }
}' > large.txt

"$PROGRAM" pack large.txt -o large.pit
"$PROGRAM" show large.pit | cmp - large.txt

# A thousand separate cuts, each of which joins a tie for every player.
"$PROGRAM" cut large.pit $(seq 5 10 9995) -o cut.pit > report
test "$(head -n 1 report)" = "cut 1000 of 10000 bars"
test "$(grep -c 'tie is joined' report)" = 30000

"$PROGRAM" parts cut.pit -o parts
test "$(ls parts | wc -l)" -eq 30
test "$(grep -cF '| 4:D4 4:F#4( 4:A4) 4:D4~' parts/p30.txt)" = 8998

# One player is cut from the same bars, where no tie is joined, and then from every bar.
"$PROGRAM" cut large.pit $(seq 5 10 9995) --player p30 -o thinner.pit > report
test "$(head -n 1 report)" = "cut p30 from 1000 of 10000 bars"
test "$(grep -c 'p30: tie .* is dropped' report)" = 2000
test "$(wc -l < report)" -eq 2001

test "$("$PROGRAM" cut thinner.pit 1-10000 --player p30 -o tacet.pit)" = "cut p30 from 10000 of 10000 bars"
grep -v '^  p30:' large.txt > tacet.txt
"$PROGRAM" show tacet.pit | cmp - tacet.txt
