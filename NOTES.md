# Notes

## Rules that must always hold
1. Every voice fills its bar exactly.
2. A tie never joins different pitches, though it may join two spellings of one, such as G#4 and
   Ab4. It never crosses a switch or a change of mute, or goes between pizz and arco.
3. A cut of whole bars takes out the bars that I named and no others. The rest keep their numbers,
   rehearsal marks and notes, in the same key, meter and tempo and on the same instruments as
   before.
4. A cut of one player takes all of their notes in the bars that I named, and no others. It keeps
   every bar, with its mark, cue, switches and mute lines, and never changes anybody else's part.
5. After any cuts, every surviving note has the dynamic, hairpin, pizz or arco, and mute that it had
   before, in the score and as my part reads.
6. No words are cut without a line in the report.
7. If I play what my part says, it sounds at the pitch that's in the score.
8. My part counts every bar once. A group of silent bars never hides a note or a cue, and always
   breaks at a rehearsal mark or a change of meter.
9. I'm warned if I have too little time to switch instruments, or for a mute, even one that comes
   with a switch.
10. No file or folder of mine is replaced, and I never get half a set of parts.
11. Binary scores that I already have still open.
12. A comment never hides a line of music.

## Other rules
In a score:
- Bar numbers have to rise, and may start at 0. A gap in them is shown in the parts as a cut.
- A pickup is a bar with a short meter of its own.
- Keys, meters, tempos, instruments and mutes change only at bar lines. The format has no repeats,
  fermatas or lyrics.
- The format holds octaves 0 to 9, notes down to 128ths with up to three dots, tuplets of 3, 5, 7,
  9, 11 and 13, up to 255 beats in a bar, and tempos from 1 to 999.
- A switch to the instrument that's already in hand leaves its mute on. If a bar has two mute lines
  for a player, the last one holds. No mute can be named `off`, and `mute vln off` is accepted even
  on an instrument that takes no mutes.
- After a break in a comment, spaces of any kind and further breaks don't count as text, but another
  comment does. Such a comment is reported before any other mistake, since the hidden line may be
  the cause of that.
- A binary score from another program may have two slurs of one voice that overlap with neither
  inside the other. `show` and the parts write them as nested.

In a cut:
- Both ends of a range have to be bars that the score still has. Ranges may overlap.
- A cut of one player may name every bar. If it names both a missing player and a missing bar, the
  message is about the player.
- A tie is joined across a cut of whole bars if one note was tied into the cut and another out of
  it, in the same voice, and rule 2 lets them be tied. It needn't have been held all through the
  cut. Each tie out of the cut is joined to at most one into it, so if a chord has one pitch twice,
  the notes that come first get them. Any other tie that loses an end is dropped.
- A slur keeps those of its notes that survive, and is dropped if fewer than two do. Two nested
  slurs that are left with the same notes are both kept.
- Each marking that a cut adds goes on the first note that needs it, however much later. To end a
  hairpin, a cut restates the dynamic. It never takes a marking away, even one that an earlier cut
  added.

In the cut's report:
- A cut of one player counts each named bar once, whether or not they played in it. It doesn't count
  bars in a range that an earlier cut took out.
- A change is called restated if a bar has to state it now and didn't before. A shortened slur is
  listed where it now starts, or where it now ends if only that has moved.
- Within a bar, the report has the rehearsal mark, the cue and the words that are cut, or else the
  restated meter, key, tempo, switches, mutes and markings, and then the ties and slurs. Words and
  markings come by player, voice and time. A line of markings has only those that its note gained.
- `cut` saves the score before it prints its report, so the score is there even if printing fails.

In a part:
- A bar that has only rests counts as silent.
- A switch or a change of mute is announced right after the last note before it, wherever the score
  marks it, and is left out if it's never played. Its time runs from the end of that note to the
  start of the next, at the marked tempos.
- The eight silent bars that bring a reminder have to be in a row, but may be in several groups, and
  bars that were cut don't count. A change of mute brings no reminder.
- A transposed key with more than six sharps or flats is respelled, and its notes with it. So is a
  note that would need a triple sharp or flat.
