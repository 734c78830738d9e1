# Notes

## Rules that must always hold
1. Two passages that are paired last exactly the same number of beats. Nothing is rounded.
2. A note on music that the other edition lacks, or may lack, is flagged and never given a place. So a
   missing named section is never taken for some other repeat, whichever side of its pickup the name is.
3. Every beat that either player plays is in the table once, in playing order.
4. A place inside a repeat says which time through it is, and a note stays on its own time through.
   A line only says `(every time)` if it's true each time that either part plays its place.
5. Editions have no cut if they differ only in numbering, rests, written-out repeats or the side of a
   pickup that a name is on. A written-out repeat may retype its landmarks, whatever they're called and
   however often it's played. Its music never counts as cut where landmarks show that both editions have it.
6. No note is moved to other music because one player typed a name or a pickup before `|:` and the
   other after it, or left `|:` out.
7. No note is lost: each is converted or flagged, or else the list is refused with the line at fault.
   `--once` never joins lines of different notes, and never changes the counts or the exit code.
8. No jump silently passes over one of two signs that it could obey.
9. Music that the players agreed on is paired exactly as they said, and music that they said is lacking
   is never given a place, or else the file is refused. A passage that's copied from the table means
   just that music.
10. The order of an accepted file's lines and columns changes no answer. If two parts have no cut, nor
    do lines that agree with their table.

Different histories can be typed alike. So rules 2 and 6, and what rule 5 says of landmarks in a
written-out repeat, hold as far as the assumptions and limits in README.md do. The players' word outranks
landmarks and those assumptions, so rules 2, 5 and 6 hold where the agreed lines are true.

## Other rules that a user would notice
### Parts
- A line ends at a line feed, a carriage return, or Unicode's line or paragraph separator.
- Two parts with the same name are called by their files' names.
- A beat within a bar is counted in the time signature's lower number, so 6/8 has beats 1 to 6.
- An ending always has a time through, and a second ending is on the 2nd. A da capo is one more time through.
- If a repeat has only a first ending, a `fine` or da capo just after its `:|` leaves that ending out.
- A jump is refused if more than one `fine` or `to-coda` in all was typed since the previous jump or the
  top, and a `dal-segno` likewise for more than one `segno`. If there's none since the previous jump, the
  last one before that still holds, unless it was itself one of several.
- A short `bar` that opens the piece, or fills up the short bar that's played before it, is a counted
  pickup. So a second ending follows the bar before the first ending, and a coda the bar at `to-coda`.
- A short bar and an uncounted pickup after it are lettered, as 8a and 8b, if they'd have a beat in
  common or their time signatures' lower numbers differ.

### Landmarks
- Landmarks that share a barline in both parts may be in any order. Remarks show each where it was typed.
- A landmark typed before `|:` is passed once, and one typed after it each time through.
- A landmark typed before a da capo, a dal segno or an ending's `:|` is passed just before the jump.
  One typed before any other `:|` goes with the next bar, so it's passed after the last time through.
- If one player types a name before `|:`, and the other at the start of that repeat, after `|:` or with no
  such sign, both are taken to have typed it before. Where the name is used several times, that goes for
  each at the start of a repeat, unless its first pass matches one that isn't before a `|:`.
- In a stretch with a cut, a later pass of one typed landmark or change of meter is matched only if the
  first in that stretch is too. A match that this forbids is dropped, and not moved.
- A written-out repeat may retype, each time through, a landmark that the other part has just before `|:`,
  before `:|` or before the first ending. It's only taken to be retyped where that saves a cut, or corrects
  another match without adding a cut. If a repeat or a jump of its own part comes in between, that also has
  to put every shared landmark of the stretch in step.

### Pickups and outer bars
- A landmark just before a pickup and one on the downbeat after it mark the same place, each time through,
  even if the other part doesn't divide that bar. A name before a pickup that a `:|` or a jump follows
  counts as often as if it were typed after it.
- A change of meter on either side of a named pickup goes with the name. Beside any other pickup, it
  has to be on the same side in both parts.
- After a cut, a named pickup that only one part types is paired with the end of the other's bar. But
  it stays with the music before it if their meters differ, or if it ends a section or a repeat that's
  just the missing length.
- If a missing section has a pickup and the other part fills up that bar, both are flagged.
- Beats with which only one edition fills up its opening or closing bar aren't a cut, but a note on
  them is flagged. If a repeat or a da capo plays those beats again, that counts as a cut.
- A part that leaves out the upbeat altogether is only recognized if both have a landmark at the
  first downbeat. Otherwise the first stretch is flagged.
- If a cut comes straight after the opening upbeat, that upbeat is flagged along with it, unless both
  parts have the same landmark at the first downbeat.

### Locating a cut
- Rests don't help to align, since different instruments rest in different places.
- A change of meter at a stretch's edge isn't matched with one further in, if both parts are in the
  same meter just inside that edge, and differ just outside it.
- A landmark that only one part has in a stretch stops all of the repeat signs there from matching, unless
  it's after that part's last repeat has begun, or at the stretch's very start. That start is the opening, a
  match or the end of agreed music, and not a place to which the barring has narrowed the stretch.
- A part whose repeat sign is on a downbeat is taken to have the other's unnamed pickup before that sign, if
  it types one there, or its bar before the sign is filled up differently. Otherwise it just lacks the pickup.
- A section is also "just the missing length" if it's that long between its downbeat and the next one's.
  So may several sections be together, but not if a later one has a name that the other part has in that
  stretch, and that's nowhere else in it.

### Notes
- A note that's partly on cut music is split: the rest of it is converted.
- A note on a number that several bars share is refused, unless its letter or time through picks one.
- `--once` puts a joined line where the first of its lines stood. It joins flagged lines if their flags
  are the same.
- `--once` counts a time through that's within a longer line of the same note, as before a first ending.
  So `6-7 (2nd time)` and `6-7 (3rd time)` are joined if `6-8 (1st time)` treats those bars alike.

### Agreed files
- Blank lines are skipped, `#` starts a comment, and lines may repeat or overlap. A run reads only its own
  two parts' entries, and skips a line where either is `?` or both are `none`. A skipped line is only
  checked for its number of entries.
- The file is refused at its earliest line that has any fault. The first has to name two or more parts,
  including both of the run's. A place can't run backwards, or have a number that could mean several bars.
- A line contradicts an earlier one if they cross in playing order, give some music a second counterpart,
  or have music both paired and lacking.
- A place that the table can print means all that's played from its first beat to its last. So
  `9 to 20 (2nd time)`, where 9 is played once, takes in the first time through a repeat between them. It
  counts as such a place if just its capitals, spacing, brackets, commas or an opening "bars" differ.
- Any other place has one time through at most, at its end or at both ends. Its first and last beats have
  to be in the part. Without `before`, the last runs to that beat's end, or to the end of its bar if
  that's sooner.
- Nothing before agreed music is matched with anything after it. A landmark on the barline at either end
  of it belongs to the stretch beside it too.
- With `none`, the rest is aligned as though that passage weren't played. A repeat that's left with just
  one time through doesn't count as a repeat.
- Lacking music is shown as a located cut, unless it's inside a stretch that still has an unlocated one.
  At the very edge of such a stretch, it gets its own row. Where both parts have such music at one place,
  the first part's comes first.
- Lacking passages that overlap are one passage. Where they only touch, each keeps its opening landmark.
  A name on either side of a lacking passage's pickup is at its start.
- `none` on a filled-up opening or closing bar is shown as a cut, unless the parts have no other.
