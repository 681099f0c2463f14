# Notes

## Open questions about the spec
- **What is a "rehearsal number"?** It could be a bar's number or the boxed mark above it, so a
  surviving bar keeps both. A mark on a bar that's cut goes with it, and isn't moved to the next.
- **How much time is "too little"?** The spec gives no figure, so the score says how many seconds
  each instrument takes to pick up.
- **What kind of file is a part?** The spec doesn't say. It's plain text, not engraved music.

## Rules that must always hold
1. Every voice fills its bar exactly.
2. A cut takes out the bars that I named and no others. The rest keep their numbers, rehearsal
   marks and notes, in the same key, meter and tempo and on the same instruments as before.
3. A tie never joins different pitches.
4. If I play what my part says, it sounds at the pitch that's in the score.
5. My part counts every bar once. A group of silent bars never hides a note, and always breaks at
   a rehearsal mark or a change of meter.
6. I'm warned if I have too little time to switch instruments.
7. No file of mine is overwritten, and I never get half a set of parts.
