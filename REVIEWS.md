# Reviews

## 2027-01-09, at e373173: no bug found

### What I tried
- 4,000 random scores, each cut three times in a row, by bars or by player, against a model written
  for this review. The scores had unisons, nested slurs, markings, mutes, cues and gaps. It checked
  the new score, the report's markings, ties and slurs, which warnings are given, each part's bars,
  pitches, instruments and mutes, and that a cut of one player leaves the other parts byte for byte.
  A fifth of the scores were packed by two versions from before there were markings.
- Odd text: a byte order mark, CRLF, Unicode spaces, players named `bar`, `mute` and `-`, quotes in
  marks, words that look like notes, a score pasted twice, and the extremes of pitch, meter, tempo
  and bar number. None of 10,000 garbled texts caused a panic.
- Files: two scores cut short at every byte, doubled, and garbled 8,000 ways with a right checksum.
  Links, pipes, full output, `-o` naming the input, six runs at once, and `parts` killed midway.
  Nothing was overwritten or left half written.
- Size: 100,000 bars with 10,000 cuts, 500 players, and 5,000 nested slurs. The slowest took 2s.

### For the owner to decide
These are documented or asked for, so they aren't bugs. I saw each one, and each could hurt a
player. The worst come first.

1. **A voice is known only by its line's place.** Bar 1 has `a: pp 2:C5` and `a: ff 2:C3`, and
   bar 2 has just the lower voice, `a: 2:C3`. That line is now the first voice, so cutting bar 1
   writes `pp` on it, where the copyist meant `ff`. A line of rests for the upper voice avoids it.
   Should `pack` warn when a voice that has its own markings changes place?
2. **Words on a cut note go without a line in the report.** Cut a bar that has
   `"8va to the end" 2:C4`, and the report is just `cut 1 of 3 bars`. The player then plays the
   rest an octave low. Cut cues and rehearsal marks are reported. Should words be?
3. **A mute that comes with a switch isn't timed.** With `tuba … needs 3s mute 6s`, a switch to
   tuba with a straight mute in 3s of rest gives no warning and no QUICK line. The ticket asks for
   that, but rule 6 in NOTES.md promises a warning for any mute. Should the longer time count?
4. **A player who's cut comes back at the dynamic of the notes that were cut.** With `p` in bar 1,
   `ff` in bar 2 and no marking in bar 3, `cut … 2 --player t` writes `ff` in bar 3, and reports it.
   This is the open question in NOTES.md.

The owner has already accepted these four, and they still happen:
- A cut of the first or last bars isn't marked, so the part just starts later or ends sooner.
- A tie is joined across a cut even if the note was released in it, and struck again bars later.
- `parts` into an empty shared folder, of mode 2770, leaves one of mode 750 with the user's own
  group, so the others can't get at the parts.
- Two overlapping slurs in another program's binary score are shown as nested, with no warning.
