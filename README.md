# pit

Cuts bars from a musical's binary score and writes a new part for each player, at written pitch.
It repairs ties and slurs across the cut, restates the key, meter, tempo and instrument changes
that the cut took with it, groups silent bars, and warns of switches that are too quick.

## Running it
`stet build` writes the program to tmp/main.

    tmp/main pack examples/lantern.txt -o tmp/monday.pit    # text notation to a binary score
    tmp/main cut tmp/monday.pit 5-7 10 -o tmp/tuesday.pit   # cuts bars 5 to 7, and bar 10
    tmp/main parts tmp/tuesday.pit -o tmp/tuesday           # a file for each player
    tmp/main show tmp/tuesday.pit                           # the score as text again

`cut` prints what it restated and repaired. tmp/tuesday/reed.txt then has:

          [A], on flute, meter 4/4, key 1b, tempo 4=120
      1 | 4:F5( 4:G5 4:A5) 12:Bb5 12:A5 12:G5
      2 | 2.:F5 4:r

          switch to clarinet, key 1#
          QUICK: only 4.5s between flute in bar 2 and clarinet in bar 8, which needs 5s
    3-4 | rest 2 bars

          CUT from the end of bar 4 to bar 8

          meter 3/4, key 4#
      8 | 4:E4( 4.:G#4 8:B4)

Nothing is overwritten, so `-o` has to name a new file, or a new or empty folder. Warnings go to
standard error. The exit code is 0 even if there are some, 1 if the score or the cut is wrong, and
2 for a wrong command line, or a file that can't be read or written.

## The notation
A score is at concert pitch. examples/lantern.txt is a whole one.

| Line | What it says |
|-|-|
| `title The Lantern Waltz` | This comes first, then the instruments and players, and then the bars. |
| `instrument clarinet sounds Bb3 needs 5s` | What its written C4 sounds as, and how long it takes to switch to it. |
| `player reed on flute` | A player and their first instrument. Names use a to z, digits and hyphens. |
| `bar 5 mark B meter 3/4 key 2# tempo 4=120` | Starts a bar. The first needs a meter, key and tempo, which last until they're changed. A key is `2#`, `3b` or `0`. |
| `switch reed to clarinet` | From the start of this bar. |
| `reed: 4:C5( 4:D5) 4:r` | A voice. Give a player more lines for more voices, or none for a silent bar. |
| `# …` | A comment. |

A note is its length and its pitch, where C4 is middle C. `4` is a quarter, `8.` a dotted eighth,
and `12` a triplet eighth, since twelve fill a whole note. `4:r` is a rest and `4:C4+E4` a chord.
`~` after a pitch ties it to the next note. `(` after a note starts a slur, and `)` ends one.

The binary score has the notes by bar, player and voice, and separate lists of ties and slurs.
src/score_file.stet gives its layout.

## What's proved, and what's tested
Proved, for every score and every cut:
- Every voice fills its bar exactly, and a tie never joins different pitches. A file is checked
  for both as it's read.
- A cut removes just the bars that it names. The others keep their numbers, marks, notes, key,
  meter, tempo and instruments. It's refused only if it names a missing bar or would leave none.
- A transposed note, and a transposed key, sound at concert pitch on the given instrument.
- The rows of a part count every bar once. A group of silent bars hides no note, and breaks at
  every rehearsal mark, cut, and change of meter, key or tempo.
- A score reads back from its binary form unchanged.

Only tested, with examples and on generated scores:
- Which ties and slurs are kept, joined, shortened or dropped, against a simple model.
- The text of a part: that it uses the right instrument, and states each change.
- The warnings about switches, against a simple model.
- Reading and writing the notation, and refusing a damaged file.

Only tested with examples: how transposed notes are spelled, the cut's report, and that no file is
overwritten or left half written, even by a crash or by two runs at once.
