# Reviews

The owner has since answered the questions in both of these reviews. A mute that comes with a switch
is timed, cut words are reported, a comment that hides a line is refused, and `parts` makes only a
new folder. For the rest, the behavior that they describe stands.

## 2027-01-09, at e373173: no bug found

### What I tried
- 4,000 random scores, each cut three times in a row, by bars or by player, against a model written
  for this review. The scores had unisons, nested slurs, markings, mutes, cues and gaps. It checked
  the new score, the report's markings, ties and slurs, which warnings are given, each part's bars,
  pitches, instruments and mutes, and that a cut of one player leaves the other parts byte for byte.
  A fifth of the scores were packed by two versions from before there were markings.
- Odd text: a byte order mark, CRLF, Unicode spaces, players named `bar`, `mute` and `-`, quotes in
  marks, words that look like notes, a score pasted twice, and the extremes of pitch, meter, tempo
  and bar number. None of 10,000 garbled texts caused a panic.
- Files: two scores cut short at every byte, doubled, and garbled 8,000 ways with a right checksum.
  Links, pipes, full output, `-o` naming the input, six runs at once, and `parts` killed midway.
  Nothing was overwritten or left half written.
- Size: 100,000 bars with 10,000 cuts, 500 players, and 5,000 nested slurs. The slowest took 2s.

### For the owner to decide
These are documented or asked for, so they aren't bugs. I saw each one, and each could hurt a
player. The worst come first.

1. **A voice is known only by its line's place.** Bar 1 has `a: pp 2:C5` and `a: ff 2:C3`, and
   bar 2 has just the lower voice, `a: 2:C3`. That line is now the first voice, so cutting bar 1
   writes `pp` on it, where the copyist meant `ff`. A line of rests for the upper voice avoids it.
   Should `pack` warn when a voice that has its own markings changes place?
2. **Words on a cut note go without a line in the report.** Cut a bar that has
   `"8va to the end" 2:C4`, and the report is just `cut 1 of 3 bars`. The player then plays the
   rest an octave low. Cut cues and rehearsal marks are reported. Should words be?
3. **A mute that comes with a switch isn't timed.** With `tuba … needs 3s mute 6s`, a switch to
   tuba with a straight mute in 3s of rest gives no warning and no QUICK line. The ticket asks for
   that, but rule 6 in NOTES.md promises a warning for any mute. Should the longer time count?
4. **A player who's cut comes back at the dynamic of the notes that were cut.** With `p` in bar 1,
   `ff` in bar 2 and no marking in bar 3, `cut … 2 --player t` writes `ff` in bar 3, and reports it.
   This is the open question in NOTES.md.

The owner has already accepted these four, and they still happen:
- A cut of the first or last bars isn't marked, so the part just starts later or ends sooner.
- A tie is joined across a cut even if the note was released in it, and struck again bars later.
- `parts` into an empty shared folder, of mode 2770, leaves one of mode 750 with the user's own
  group, so the others can't get at the parts.
- Two overlapping slurs in another program's binary score are shown as nested, with no warning.

## 2027-01-09, at 98966e9: a second look, and no bug found

### What I tried
The code hasn't changed since the review above, so I tried what that one doesn't list.
- 5,500 cuts of 2,000 random scores, with the release build, against a new model. It checked every
  row and direction of each part, so also groups of rests, reminders, spelling and QUICK lines. It
  checked each warning's time in exact fractions, with about 100 changes that had just enough. And
  it checked the report's marks, cues and all that's restated, in order.
- Each of those cuts again, after `show` and `pack`, with its bars named singly and backward. The
  score and the report's lines were the same. For the 1,300 with no markings, the version from
  before there were markings gave the same score, report, warnings and parts.
- About 50 command lines: joined and reordered options, mistyped ranges such as `5 -7` and `5,7`,
  an empty `--player`, and output names that are very long, aren't UTF-8, or end in `/` or `/.`.
- A write that fails midway, closed standard streams, too few file handles, three umasks, a score
  rewritten while it's read, and 120 runs sent Ctrl-C, a hangup or SIGTERM. Each output was whole or
  absent, and an interrupted `parts` could be run again.
- Players named `aux`, `con` and `2`, no players at all, Persian and emoji in a cue, and a rehearsal
  mark used three times.
- Size: 50,000 switches, 500 voices for one player, tied unisons of 200, and bars of 32,000 tied
  notes. Each command took under a second.

### For the owner to decide
I saw each of these. None breaks a stated rule, and the worst come first. The questions above are
still open.

1. **A new second voice doesn't share the first one's markings.** Bar 1 has `a: pp pizz 2:C4`, and
   bar 2 divides into `a: 2:D4` and `a: 2:G3`. By the rules the lower line is arco, with no dynamic,
   but the part prints nothing on it, so a player would go on plucking. Should a part say `arco`?
2. **A slur stays over a player's silence, even across a switch.** Cut a player from the middle of
   a slur, and the part has `2:C4(`, a switch, `rest 2 bars` and `2:F#4)`. The ticket asks that the
   slur stay, but the report doesn't mention it. Should it?
3. **A comment can hide a line of music.** Lines end only at LF or CRLF. If a comment ends in a lone
   CR or U+2028, which some editors show as a line break, the voice after it is part of the comment.
   `pack` exits with 0, and that player rests. Should such a comment be refused?
4. **Ctrl-C during `parts` can leave a hidden folder with some of the parts.** One run left 21 of 30
   inside `.partial-tree-of-NAME`. The named folder isn't made, so rule 7 holds, but the hidden one
   stays until `parts` is run with the same name. README.md doesn't mention it.
5. **`parts … -o "$PWD"` in an empty folder seems to write nothing.** `-o .` is refused, but this
   succeeds and swaps the folder, so `ls` shows no parts until you enter the folder again.
