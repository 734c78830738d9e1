# Notes

## Rules that must always hold
1. Two passages that are paired last exactly the same number of beats. Nothing is rounded.
2. A note on music that the other edition lacks, or may lack, is flagged and never given a place. So a
   missing named section is never taken for some other repeat, whichever side of its pickup the name is.
3. Every beat that either player plays is in the table once, in playing order.
4. A place inside a repeat says which time through it is, and a note stays on its own time through.
   A line only says `(every time)` if it's true each time that either part plays its place.
5. Editions have no cut if they differ only in numbering, rests, written-out repeats or the side of a
   pickup that a name is on. A written-out repeat may retype its landmarks, whatever they're called and
   however often it's played. Its music never counts as cut where landmarks show that both editions have it.
6. No note is moved to other music because one player typed a name or a pickup before `|:` and the
   other after it, or left `|:` out.
7. No note is lost: each is converted or flagged, or else the list is refused with the line at fault.
   `--once` never joins lines of different notes, and never changes the counts or the exit code.
8. No jump silently passes over one of two signs that it could obey.
9. Music that the players agreed on is paired exactly as they said, and music that they said is lacking
   is never given a place, or else the file is refused. A passage that's copied from the table means
   just that music.
10. The order of an accepted file's lines and columns changes no answer. If two parts have no cut, nor
    do lines that agree with their table.

Different histories can be typed alike. So rules 2 and 6, and what rule 5 says of landmarks in a
written-out repeat, hold as far as the assumptions and limits in README.md do. The players' word outranks
landmarks and those assumptions, so rules 2, 5 and 6 hold where the agreed lines are true.

## Other rules that a user would notice
- A beat within a bar is counted in the time signature's lower number, so 6/8 has beats 1 to 6.
- Rests don't help to align, since different instruments rest in different places.
- A number, or a played length in bars, of more than 1,000,000 is refused.
- If the barring narrows a stretch so that it starts at one part's own landmark, that landmark still
  stops the repeats there from matching.
- A change of meter at a stretch's edge isn't matched with one further in, if both parts are in the
  same meter just inside that edge, and differ just outside it.
- A change of meter on either side of a named pickup goes with the name. Beside any other pickup, it
  has to be on the same side in both parts.
- A part whose repeat sign is on a downbeat is taken to have the other's pickup before that sign, if
  the pickup is named, or it types one there, or its bar before the sign is filled up differently.
  Otherwise it just lacks the pickup, and the signs aren't on opposite sides.
- A name before a pickup that a `:|` or a jump follows counts as often as if it were typed after it.
- After a cut, a named pickup that only one part types is paired with the end of the other's bar. But
  it stays with the music before it if their meters differ, or if it ends a section or a repeat that's
  just the missing length.
- A section is also "just the missing length" if it's that long between its downbeat and the next one's.
- Several sections together may be "just the missing length", but not if a later one has a name that the
  other part has in that stretch, and that's nowhere else in it.
- If a missing section has a pickup and the other part fills up that bar, both are flagged.
- A landmark inside a repeat that isn't retyped where that's written out is a difference in landmarks.
  Rule 5 doesn't cover it, so it may make a cut.
- A second ending is on the 2nd time through, and a da capo is one more time through.
- If a repeat has only a first ending, a `fine` or da capo just after its `:|` leaves that ending out.
- A repeat inside another is refused.
- A landmark typed before `|:` is passed once, and one typed after it each time through.
- Where a name is used several times, and the other part has it before some `|:`, one at the start of a
  repeat is only passed once. That's unless its first pass matches one that isn't before a `|:`.
- A landmark is only taken to be retyped where that saves a cut, or corrects another match without
  adding a cut. If a repeat or a jump of its own part comes in between, that also has to put every
  shared landmark of the stretch in step.
- A landmark typed before a da capo, a dal segno or an ending's `:|` is passed just before the jump.
  One typed before any other `:|` goes with the next bar, so it's passed after the last time through.
- A short `bar` that opens the piece, or fills up the short bar that's played before it, is a counted
  pickup. So a second ending follows the bar before the first ending, and a coda the bar at `to-coda`.
- A short bar and an uncounted pickup after it are lettered, as 8a and 8b, if they'd have a beat in
  common or their time signatures' lower numbers differ.
- Beats with which only one edition fills up its opening or closing bar aren't a cut, but a note on
  them is flagged. If a repeat or a da capo plays those beats again, that counts as a cut.
- A part that leaves out the upbeat altogether is only recognized if both have a landmark at the
  first downbeat. Otherwise the first stretch is flagged.
- If a cut comes straight after the opening upbeat, that upbeat is flagged along with it, unless both
  parts have the same landmark at the first downbeat.
- A note that's partly on cut music is split: the rest of it is converted.
- A note on a number that several bars share is refused, unless its letter or time through picks one.
- A line ends at a line feed, a carriage return, or Unicode's line or paragraph separator.
- Two parts with the same name are called by their files' names.
- An agreed file is refused at its earliest line that has any fault. A skipped line is only checked for
  its number of entries.
- An agreed place is one that the table prints if just its capitals, spacing, brackets, commas or an
  opening "bars" differ. Any other has one time through at most, at its end or at both ends. Its first
  and last beats have to be in the part, but the last may be cut short by the end of its bar.
- A landmark on the barline at either end of agreed music belongs to the stretch beside it too.
- Lacking music at the very edge of a stretch with an unlocated cut isn't inside it, and gets its own row.
- Lacking passages that overlap are one passage. Where they only touch, each keeps its opening landmark.
- A name on either side of a lacking passage's pickup is at its start.
- A repeat that `none` leaves with just one time through doesn't count as a repeat.
- `none` on a filled-up opening or closing bar changes nothing if the parts have no cut. Otherwise it's
  shown as a cut.
- Agreed music begins a stretch, so a name just after it doesn't stop the repeats there from matching.
- `--once` counts a time through that's within a longer line of the same note, as before a first ending.
  So `6-7 (2nd time)` and `6-7 (3rd time)` are joined if `6-8 (1st time)` treats those bars alike.
