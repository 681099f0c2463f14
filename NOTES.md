# Notes

## Open questions about the spec
- **What is a "rehearsal number"?** It could be a bar's number or the boxed mark above it, so a
  surviving bar keeps both. A mark on a bar that's cut goes with it, and isn't moved to the next.
- **How much time is "too little"?** The spec gives no figure, so the score says how many seconds
  each instrument takes to pick up.
- **What kind of file is a part?** The spec doesn't say. It's plain text, not engraved music.
- **Should a tie be joined if the note wasn't held all through the cut?** It is, so a note that was
  tied into the cut and released there joins a later one of the same pitch that was tied out of it.
  The alternative is to drop both ties, so that the second note is struck.
- **Should a part mark a cut at its very start or end?** It doesn't, so a player whose last bars
  were cut sees a part that just ends sooner. Marking it needs the score to record its cuts.
- **Should `parts` accept an empty folder?** It swaps in a new one, so that the parts appear all at
  once. A shared folder can lose its group and that group's right to write, and a terminal that was
  in the old folder shows no files. The alternative is to insist on a new name.
- **Will other programs write binary scores?** The format lets two slurs of one voice overlap with
  neither inside the other. `pack` and `cut` never make those, but `show` and the parts would write
  them as nested, without warning. The alternative is to refuse such a file.

## Rules that must always hold
1. Every voice fills its bar exactly.
2. A cut takes out the bars that I named and no others. The rest keep their numbers, rehearsal
   marks and notes, in the same key, meter and tempo and on the same instruments as before.
3. A tie never joins different pitches.
4. If I play what my part says, it sounds at the pitch that's in the score.
5. My part counts every bar once. A group of silent bars never hides a note, and always breaks at
   a rehearsal mark or a change of meter.
6. I'm warned if I have too little time to switch instruments.
7. No file of mine is overwritten, and I never get half a set of parts.

## Other rules
- A tie is joined across a cut only if a note was tied into the cut and another out of it, in the same
  voice, on the same pitch and instrument. Any other tie that loses an end is dropped.
- If a chord has one pitch twice, each tie out of a cut is joined to at most one tie into it, and
  the notes that come first in the chord get them.
- A tie may join two spellings of one pitch, such as G#4 and Ab4, but never crosses a switch.
- A slur keeps those of its notes that survive, and is dropped if fewer than two do. Two nested
  slurs that are left with the same notes are both kept.
- The cut's report calls a change restated if a bar has to state it now and didn't before. It lists
  a shortened slur where it now starts, or where it now ends if only that has moved.
- `cut` saves the score before it prints its report, so the score is there even if printing fails.
- Both ends of a range have to be bars that the score still has. Ranges may overlap.
- Bar numbers have to rise, and may start at 0. A gap in them is shown in the parts as a cut. A cut
  at the very start or end isn't marked.
- A pickup is a bar with a short meter of its own.
- A bar that has only rests counts as silent.
- A part announces a switch right after the last note on the old instrument, wherever the score
  marks it, and leaves out a switch to an instrument that then plays nothing.
- The time for a switch runs from the end of the last note on one instrument to the start of the
  first on the next, at the marked tempos. Exactly enough isn't warned of. Each bar's share is
  rounded up to a microsecond.
- A transposed key with more than six sharps or flats is respelled, and its notes with it. So is a
  note that would need a triple sharp or flat.
- Keys, meters, tempos and instruments change only at bar lines. The format has no repeats,
  fermatas, dynamics or lyrics.
- The format holds octaves 0 to 9, notes down to 128ths with up to three dots, tuplets of 3, 5, 7,
  9, 11 and 13, up to 255 beats in a bar, and tempos from 1 to 999.
