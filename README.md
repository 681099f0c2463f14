# pit

pit is a command for the copyist of a musical. During previews a show can lose sixteen bars
overnight, and every player in the pit needs a new part by the next performance. You tell pit which
bars to cut, or which player to take out of them. It mends the score across the cut, tells you what
it changed, and writes each player's part at the pitch that their instrument reads.

## Making a cut
This score, examples/scene.txt, has four bars for a reed player and a cellist:

    title Scene Change
    instrument flute sounds C4 needs 3s
    instrument clarinet sounds Bb3 needs 5s
    instrument cello sounds C4 needs 0s
    player reed on flute
    player vc on cello

    bar 1 mark A meter 2/4 key 0 tempo 4=60
      reed: 4:C5 4:r
      vc: 4:C3 4:G#3~

    bar 2 meter 3/4 key 3b tempo 4=90
      switch reed to clarinet
      vc: 2.:G#3~

    bar 3
      vc: 2.:Ab3~(

    bar 4
      reed: 4:r 2:Eb4
      vc: 4:Ab3) 2:Bb3

Run `stet build` in this folder, which writes the program to tmp/main. The commands below then pack
the text into a binary score, cut bars 2 and 3, and write a file for each player.

    $ tmp/main pack examples/scene.txt -o tmp/monday.pit
    $ tmp/main cut tmp/monday.pit 2-3 -o tmp/tuesday.pit
    pit: warning: reed has only 1.6s between flute in bar 1 and clarinet in bar 4, which needs 5s
    cut 2 of 4 bars
    bar 1: vc: tie is joined across the cut
    bar 4: restated meter 3/4
    bar 4: restated key 3b
    bar 4: restated tempo 4=90
    bar 4: restated the switch to clarinet for reed
    bar 4: vc: slur is dropped, since only one of its notes is left
    $ tmp/main parts tmp/tuesday.pit -o tmp/tuesday
    pit: warning: reed has only 1.6s between flute in bar 1 and clarinet in bar 4, which needs 5s
    $ cat tmp/tuesday/reed.txt
    Scene Change
    Part for reed, at written pitch

        [A], on flute, meter 2/4, key 0, tempo 4=60
    1 | 4:C5 4:r

        CUT from the end of bar 1 to bar 4

        switch to clarinet, meter 3/4, key 1b, tempo 4=90
        QUICK: only 1.6s between flute in bar 1 and clarinet in bar 4, which needs 5s
    4 | 4:r 2:F4

The warning says that the cut has left the reed player too little time to pick up the clarinet. A
rushed change of mute gets one too. The other lines from `cut` are its report. Bar 2 held a new
meter, key, tempo and instrument, so bar 4 now has to state them. Lost mutes and markings are
restated in the same way, and a cut adds the fewest markings that it can.

Rehearsal marks and cues go with their bars, and words go with their notes. The report lists them
all, with a line for each note that had words, such as `bar 2: words "solo" for vc are cut`.

A part is plain text, and not engraved music. It counts silent bars in groups, and marks each cut
except one at the very start or end.

## The commands
| Command | What it does |
|-|-|
| `pack TEXT -o SCORE` | It makes a binary score from the notation below. |
| `show SCORE` | It prints a binary score in that notation. |
| `cut SCORE 5-7 10 -o NEW` | It cuts bars 5 to 7, and bar 10. |
| `cut SCORE 5-7 --player reed -o NEW` | It takes one player out of those bars, and leaves the bars in. |
| `parts SCORE -o FOLDER` | It writes a file for each player. |

A player who's cut loses their voices in those bars, with all that's written on them, and their part
counts the bars as rests. Rehearsal marks, cues, switches and mute lines stay. Ties and slurs are
repaired as for any cut, but no tie is joined across the silence. If a dynamic, a hairpin, or a pizz
or arco went with the notes, it's restated where the player next needs it.

If `-o` is given twice, the last one holds. But with `--player`, no option may be given twice.

Nothing is overwritten, so `-o` has to name a new file or a new folder. `parts` refuses a folder
that exists, even if it's empty. To put the parts in a shared folder, name a new one inside it.

An interrupted `parts` can leave a hidden folder with some of the parts, `.partial-tree-of-NAME`,
beside the one that you named. It stays until `parts` is run again with the same name.

Warnings go to standard error. The exit code is 0 even if there are some, 1 if the score or the cut
is wrong, and 2 for a wrong command line, or a file that can't be read or written.

## The notation
A score is at concert pitch. examples/lantern.txt is a longer one, and examples/rooftop.txt has
markings, mutes and cues.

| Line | What it says |
|-|-|
| `title The Lantern Waltz` | This comes first, then the instruments and players, and then the bars. |
| `instrument clarinet sounds Bb3 needs 5s` | What its written C4 sounds as, and how long it takes to switch to it. |
| `instrument trumpet sounds Bb3 needs 4s mute 2s` | This one takes mutes, and changing one takes 2s. |
| `player reed on flute` | A player and their first instrument. Names use a to z, digits and hyphens. |
| `bar 5 mark B meter 3/4 key 2# tempo 4=120` | Starts a bar. The first needs a meter, key and tempo, which last until they're changed. A key is `2#`, `3b` or `0`. |
| `bar 5 cue "Door slams"` | A bar with words for everybody, which every part prints. |
| `switch reed to clarinet` | From the start of this bar. A switch to another instrument takes the mute off. |
| `mute tpt cup`, `mute tpt off` | From the start of this bar. It comes after any switch, and before the player's notes. Mutes are named like players. |
| `reed: 4:C5( 4:D5) 4:r` | A voice. Give a player more lines for more voices, or none for a silent bar. |
| `# …` | A comment. |

A line ends at LF or CRLF. Some editors also start a new one at a lone CR, a vertical tab, a form
feed, U+0085, U+2028 or U+2029, so a comment that has more text after one of those is refused.

A note is its length and its pitch, where C4 is middle C. `4` is a quarter, `8.` a dotted eighth,
and `12` a triplet eighth, since twelve fill a whole note. `4:r` is a rest and `4:C4+E4` a chord.
`~` after a pitch ties it to the next note. `(` after a note starts a slur, and `)` ends one.

Markings stand before their note, as in `vln: p < pizz "very dry" 4:C5`, and never before a rest.
A note has at most one of each kind, in any order.

| Marking | How long it lasts |
|-|-|
| `ppp pp p mp mf f ff fff` | Until that voice's next dynamic. |
| `<` or `>` | Until that voice's next dynamic or hairpin. |
| `pizz` or `arco` | Until that voice's next on the same instrument. Each instrument starts arco. |
| `"very dry"` | For its own note. Words are any printable text, with no double quote inside. |

A voice is known by its line's place in the bar, and shares no markings with the player's other
voices. So a player's second line carries on from the last bar that had a second line, and a new one
starts arco, with no dynamic. If the first line is left out, the second takes its place and its
markings. A line of rests, such as `vln: 1:r`, keeps a voice's place.

A tie can't cross a change of mute, or between pizz and arco. After a switch, or eight silent bars,
a part reminds each voice of the dynamic, hairpin and any pizz in force.

The binary score has the notes by bar, player and voice, and separate lists of ties and slurs.
src/score_file.stet gives its layout. Scores that were saved before there were markings still open,
but that older program can't open the ones that this one saves.

## What is proved
`stet prove` proves these for every score and every cut.

- Every voice fills its bar exactly, and no tie joins different pitches, crosses a change of mute or
  goes between pizz and arco. That's checked whenever a file is read, and a cut is proved to keep
  it true.
- A score reads back from its binary form unchanged. Files and folders are only written by calls
  that refuse to replace one.
- A cut takes just the bars that it names, or just one player's voices in them. What's left keeps
  its bar numbers, rehearsal marks, cues, notes, markings, keys, meters, tempos, instruments and
  mutes, and gains no words. Cutting one player never changes anybody else's part.
- Once its bars and its player have been found, a cut is refused only if it would leave no bars.
- Every note that's left is played with the dynamic, hairpin, and pizz or arco that it had before.
  Any note's words are still on it, or else the report has them, with the bar and the player.
- Every tie and slur whose two ends survive is kept. A note that was released is still released,
  one that was struck is still struck, and no note has more ties into it than before.
- A part counts every bar once. It states each rehearsal mark, cue, cut between two bars, and change
  of meter, written key or tempo at its bar, and no group of silent bars hides one of those or a
  note.
- A part has each of the player's notes, with its length, its ties and a sign for each end of a
  slur. Each note and each key sounds as the score has it, on the instrument that the part last
  named. A note of the bar's key is spelled as a note of the written key, and both ends of a tie are
  written at one pitch, though they may be spelled differently.
- A player who follows their part from the top plays each note with the score's dynamic, hairpin,
  mute, and pizz or arco, and gets the reminders described above.
- A switch or a change of mute has a QUICK line exactly when the silence around it is shorter than
  the instrument needs. A switch that comes with a mute needs the longer of the new instrument's two
  times.

The proofs go by written definitions. src/layout.stet and src/notation.stet define a part's text,
apart from the width of its margin. src/links.stet defines which note a tie leads to,
src/lasting.stet how long a marking lasts, and src/timing.stet the length of a silence, with each
bar rounded up to a microsecond. src/promises.stet says what must never happen to a player. The
proofs don't cover the command line or what reaches the disk and the screen, and they don't rule out
a run that panics, runs out of memory or never finishes.

## What is only tested
`stet test --scripts` tests these with examples, and on generated scores of up to 16 bars and three
players, mostly against slow, simple models:

- Those definitions give the right music, and a note from outside the key is spelled rightly.
- A cut joins a tie whenever it can, shortens or drops a slur that loses an end, adds no other slur,
  and adds the fewest markings.
- The rest of the report is right, and each cut note's words get a line of their own, in order.
- The notation is read rightly, no comment hides a line of music, and what `show` prints reads back
  as the same score.
- Each player's file holds their own part, and each warning reaches standard error.

These are tested with examples alone:

- The command line is read rightly, and the bars and the player that it names are found or refused.
- A damaged file is refused, an older program's score opens, and a part's columns line up.
- No file is overwritten or left half written, even by a crash or by two runs at once, and a folder
  that's refused stays as it was.
