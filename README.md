# pit

Cuts bars from a musical's binary score, or one player from a passage, and writes a new part for
each player, at written pitch. It repairs ties and slurs across the cut, restates the keys, meters,
tempos, instruments, mutes and markings that the cut took with it, groups silent bars, and warns of
switches and changes of mute that are too quick.

## Running it
`stet build` writes the program to tmp/main.

    tmp/main pack examples/lantern.txt -o tmp/monday.pit    # text notation to a binary score
    tmp/main cut tmp/monday.pit 5-7 10 -o tmp/tuesday.pit   # cuts bars 5 to 7, and bar 10
    tmp/main parts tmp/tuesday.pit -o tmp/tuesday           # a file for each player
    tmp/main show tmp/tuesday.pit                           # the score as text again

`cut` prints what it restated and repaired, and the rehearsal marks, cues and words that it took.
Each cut note that has words gets a line, such as `bar 2: words "8va to the end" for vln are cut`,
even if the same words come again. tmp/tuesday/reed.txt then has:

          [A], on flute, meter 4/4, key 1b, tempo 4=120
      1 | 4:F5( 4:G5 4:A5) 12:Bb5 12:A5 12:G5
      2 | 2.:F5 4:r

          switch to clarinet, key 1#
          QUICK: only 4.5s between flute in bar 2 and clarinet in bar 8, which needs 5s
    3-4 | rest 2 bars

          CUT from the end of bar 4 to bar 8

          meter 3/4, key 4#
      8 | 4:E4( 4.:G#4 8:B4)

To take out one player and leave the bars in, give `cut` the option `--player`, once:

    tmp/main cut tmp/monday.pit 8-10 --player reed -o tmp/thinner.pit

Their voices in those bars go, with all that's written on them, and their part counts the bars as
rests. Rehearsal marks, cues, switches and mute lines stay. Ties and slurs are repaired as for any
cut, but no tie is joined across the silence. If a dynamic, a hairpin, or a pizz or arco went with
the notes, it's restated where the player next needs it.

If `-o` is given twice, the last one holds. But with `--player`, no option may be given twice.

A part is plain text, and not engraved music.

Nothing is overwritten, so `-o` has to name a new file or a new folder. `parts` refuses a folder
that exists, even if it's empty. To put the parts in a shared folder, name a new one inside it.

An interrupted `parts` can leave a hidden folder with some of the parts, `.partial-tree-of-NAME`,
beside the one that you named. It stays until `parts` is run again with the same name.

Warnings go to standard error. The exit code is 0 even if there are some, 1 if the score or the cut
is wrong, and 2 for a wrong command line, or a file that can't be read or written.

## The notation
A score is at concert pitch. examples/lantern.txt is a whole one, and examples/rooftop.txt has
markings, mutes and cues.

| Line | What it says |
|-|-|
| `title The Lantern Waltz` | This comes first, then the instruments and players, and then the bars. |
| `instrument clarinet sounds Bb3 needs 5s` | What its written C4 sounds as, and how long it takes to switch to it. |
| `instrument trumpet sounds Bb3 needs 4s mute 2s` | This one takes mutes, and changing one takes 2s. |
| `player reed on flute` | A player and their first instrument. Names use a to z, digits and hyphens. |
| `bar 5 mark B meter 3/4 key 2# tempo 4=120` | Starts a bar. The first needs a meter, key and tempo, which last until they're changed. A key is `2#`, `3b` or `0`. |
| `bar 5 cue "Door slams"` | A bar with words for everybody, which every part prints. |
| `switch reed to clarinet` | From the start of this bar. A switch to another instrument takes the mute off. |
| `mute tpt cup`, `mute tpt off` | From the start of this bar. It comes after any switch, and before the player's notes. Mutes are named like players. |
| `reed: 4:C5( 4:D5) 4:r` | A voice. Give a player more lines for more voices, or none for a silent bar. |
| `# …` | A comment. |

A line ends at LF or CRLF. Some editors also start a new one at a lone CR, a vertical tab, a form
feed, U+0085, U+2028 or U+2029, so a comment that has more text after one of those is refused.

A note is its length and its pitch, where C4 is middle C. `4` is a quarter, `8.` a dotted eighth,
and `12` a triplet eighth, since twelve fill a whole note. `4:r` is a rest and `4:C4+E4` a chord.
`~` after a pitch ties it to the next note. `(` after a note starts a slur, and `)` ends one.

Markings stand before their note, as in `vln: p < pizz "very dry" 4:C5`, and never before a rest.
A note has at most one of each kind, in any order.

| Marking | How long it lasts |
|-|-|
| `ppp pp p mp mf f ff fff` | Until that voice's next dynamic. |
| `<` or `>` | Until that voice's next dynamic or hairpin. |
| `pizz` or `arco` | Until that voice's next on the same instrument. Each instrument starts arco. |
| `"very dry"` | For its own note. Words are any printable text, with no double quote inside. |

A voice is known by its line's place in the bar, and shares no markings with the player's other
voices. So a player's second line carries on from the last bar that had a second line, and a new one
starts arco, with no dynamic. If the first line is left out, the second takes its place and its
markings. A line of rests, such as `vln: 1:r`, keeps a voice's place.

A tie can't cross a change of mute, or between pizz and arco. After a switch, or eight silent bars,
a part reminds each voice of the dynamic, hairpin and any pizz in force.

The binary score has the notes by bar, player and voice, and separate lists of ties and slurs.
src/score_file.stet gives its layout. Scores that were saved before there were markings still open,
but that older program can't open the ones that this one saves.

## What's proved, and what's tested
These are proved, for every score and every cut.

In a score:
- Every voice fills its bar exactly. A tie never joins different pitches, or crosses a change of
  mute or between pizz and arco. These are checked whenever a file is read, and a cut is proved to
  keep them.
- A score reads back from its binary form unchanged.

In a cut:
- A cut of whole bars removes just those that it names. The others keep their numbers, marks, cues,
  notes, markings, key, meter, tempo, instruments and mutes, and gain no words.
- A cut of one player leaves them no voices in the named bars. They keep every note and marking
  outside those bars. Every bar keeps its number, mark, cue, key, meter, tempo, instruments and
  mutes.
- Cutting one player never changes anybody else's part.
- Every note that's left is played with the dynamic, hairpin, and pizz or arco that it had before.
- A note's words are still on it afterward, or else the report has a line with those words, the bar
  and the player. That each note gets a line of its own, in order, is only tested.
- Every tie and slur whose two ends survive is kept. A note that was released is still released,
  one that was struck is still struck, and no note has more ties into it than before.
- A cut is refused only if it names a bar or a player that can't be found, or would leave no bars.
  Finding them is only tested.

In a part:
- Every bar is counted once. A group of silent bars hides no note, and breaks at every rehearsal
  mark, cue, cut, and change of meter, key or tempo.
- Each rehearsal mark, cue, and change of meter, written key or tempo is stated at its bar. So is
  each cut between two bars, but not one at the very start or end.
- Each bar that the player plays has all of their voices. Each note sounds at the score's pitch on
  the instrument that the part last named. It has its own length, its ties, and a sign for each
  slur that starts or ends on it.
- The two ends of a tie are written at the same pitch, though they may be spelled differently.
- A written key sounds as the concert key, and a note of the bar's key is spelled as a note of the
  written key.
- A player who follows their part from the top plays each note with the score's dynamic, hairpin,
  mute, and pizz or arco. Each voice's first note after an announced switch, or after eight silent
  bars, shows its dynamic, its hairpin and any pizz.
- A switch or a change of mute has a QUICK line exactly when the silence around it is shorter than
  the instrument needs. The line follows the last bar that's played before the change. A switch
  that comes with a mute needs the longer of the new instrument's two times, and any other switch
  needs only its own.

Where the proofs stop:
- A voice means a player's first line in each bar, or their second, and so on.
- The proofs go by definitions, and it's only tested that those give the right music. A part's text
  is just what src/layout.stet and src/notation.stet define, apart from the width of its margin.
  src/links.stet defines which note a tie leads to, and src/lasting.stet how long a marking lasts.
  src/timing.stet defines the length of a silence, with each bar rounded up to a microsecond.
  src/promises.stet has what must never happen to a player.
- They don't cover the command line, or what's saved and printed. It is proved that files and
  folders are only written by calls that refuse to replace one, even an empty folder.
- They don't rule out a run that panics, runs out of memory or never finishes.

Only tested, with examples and on generated scores:
- That a tie is joined across a cut whenever it can be, what becomes of a slur that loses an end,
  and that a cut adds no other slur, against a simple model.
- That a cut adds the fewest markings, against a model that tries every set of them on each note.
- The rest of the cut's report, against a simple model.
- How a transposed note from outside the key is spelled.
- That each player's file holds their own part, and each warning reaches standard error.
- That a comment never hides a line of music.
- Reading the notation, and that `show` writes a score that reads back the same.

The generated scores have up to 16 bars, three players and three voices each, any pitch, key and
transposition, chords, triplets, nested and touching slurs, markings, mutes, cues, long rests, and
gaps in the bar numbers. Their parts and warnings are also checked against models, before a cut,
after one or two, and after a cut of one player.

Only tested with examples: that a part's columns line up, that a damaged file is refused, that an
older program's score opens, that a folder which is refused stays as it was, and that no file is
overwritten or left half written, even by a crash or by two runs at once.
