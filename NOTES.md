# Notes

## Open questions about the spec
None.

## Rules that must always hold
1. Every voice fills its bar exactly.
2. A cut of whole bars takes out the bars that I named and no others. The rest keep their numbers,
   rehearsal marks and notes, in the same key, meter and tempo and on the same instruments as
   before. A cut of one player keeps every bar, with its mark, cue, switches and mute lines.
3. A tie never joins different pitches, and never crosses a change of mute, or between pizz and
   arco.
4. If I play what my part says, it sounds at the pitch that's in the score.
5. My part counts every bar once. A group of silent bars never hides a note or a cue, and always
   breaks at a rehearsal mark or a change of meter.
6. I'm warned if I have too little time to switch instruments, or for a mute, even one that comes
   with a switch.
7. No file or folder of mine is replaced, and I never get half a set of parts.
8. After any cuts, every surviving note has the dynamic, hairpin, pizz or arco, and mute that it had
   before, in the score and as my part reads.
9. Binary scores that I already have still open.
10. Cutting one player never changes anybody else's part.
11. That player keeps every note outside the bars that I named, and has none inside them.
12. No words are cut without a line in the report.
13. A comment never hides a line of music.

## Other rules
- A rehearsal mark or a cue on a bar that's cut goes with it, and so do the words on its notes.
- A tie is joined across a cut of whole bars only if a note was tied into the cut and another out
  of it, in the same voice, on the same pitch, instrument and mute, and both pizz or both arco. It
  needn't have been held all through the cut. Any other tie that loses an end is dropped, so none
  is joined across a player's silence.
- If a chord has one pitch twice, each tie out of a cut is joined to at most one tie into it, and
  the notes that come first in the chord get them.
- A tie may join two spellings of one pitch, such as G#4 and Ab4, but never crosses a switch.
- A slur keeps those of its notes that survive, and is dropped if fewer than two do. Two nested
  slurs that are left with the same notes are both kept.
- A binary score from another program may have two slurs of one voice that overlap with neither
  inside the other. `show` and the parts write them as nested.
- A cut adds the fewest markings that leave every surviving note as it was, each on the first note
  that needs it, however much later. To end a hairpin it restates the dynamic. It never takes a
  marking away, even one that an earlier cut added.
- The cut's report calls a change restated if a bar has to state it now and didn't before. It lists
  a shortened slur where it now starts, or where it now ends if only that has moved.
- Within a bar, the report has the rehearsal mark, the cue and the words that are cut, or else the
  restated meter, key, tempo, switches, mutes and markings, and then the ties and slurs. Words and
  markings come by player, voice and time. A line of markings has only those that its note gained.
- `cut` saves the score before it prints its report, so the score is there even if printing fails.
- Both ends of a range have to be bars that the score still has. Ranges may overlap.
- The report on a cut of one player counts each named bar once, whether or not they played in it.
  It doesn't count bars in a range that an earlier cut took out.
- A cut of one player may name every bar. If it names both a missing player and a missing bar, the
  message is about the player.
- With `--player`, no option may be given twice. Without it, the last `-o` holds.
- Bar numbers have to rise, and may start at 0. A gap in them is shown in the parts as a cut. A cut
  at the very start or end isn't marked.
- After a break in a comment, spaces of any kind and further breaks don't count as text, but another
  comment does. Such a comment is reported before any other mistake, since the hidden line may be
  the cause of that.
- A pickup is a bar with a short meter of its own.
- A bar that has only rests counts as silent.
- A switch to the instrument that's already in hand leaves its mute on. If a bar has two mute lines
  for a player, the last one holds. No mute can be named `off`.
- `mute vln off` is accepted, and does nothing, on an instrument that takes no mutes.
- A part announces a switch or a change of mute right after the last note before it, wherever the
  score marks it, and leaves out one that's never played.
- The time for a switch or a change of mute runs from the end of the last note before it to the
  start of the first after it, at the marked tempos. Exactly enough isn't warned of. Each bar's
  share is rounded up to a microsecond.
- In a part, each voice's first note after an announced switch, or after eight or more silent bars
  in a row, also shows the dynamic, hairpin and any pizz in force. Those bars may be in several
  groups, and bars that were cut don't count. A change of mute brings no reminder.
- A transposed key with more than six sharps or flats is respelled, and its notes with it. So is a
  note that would need a triple sharp or flat.
- Keys, meters, tempos, instruments and mutes change only at bar lines. The format has no repeats,
  fermatas or lyrics.
- A part is plain text, and not engraved music.
- The format holds octaves 0 to 9, notes down to 128ths with up to three dots, tuplets of 3, 5, 7,
  9, 11 and 13, up to 255 beats in a bar, and tempos from 1 to 999.
