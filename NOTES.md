# Notes

## Open questions about the spec
- **What if the typed parts don't show where a cut is?** Forty bars of 4/4 against thirty-six could
  lack any four. We say how much is missing and between which places, and flag every note in that
  stretch, since a guess could relocate a note.
- **Can "never relocated" be absolute?** Not from bar lengths alone. Two editions that each cut four
  different bars between the same landmarks are typed just like two that agree. README.md lists what's
  assumed in such cases, and rule 2 holds as far as that does.
- **What is a beat?** A length is given in quarter notes, so that it means the same in both parts. A
  beat within a bar is counted in the time signature's lower number, so 6/8 has beats 1 to 6.
- **Do rests help to align?** No. The two parts are usually for different instruments, which rest in
  different places.
- **Is there a largest part?** The spec gives none. A number or a played length of more than 1,000,000
  bars is refused, so that a mistyped count doesn't fill the memory.

## Rules that must always hold
1. Two passages that are paired last exactly the same number of beats. Nothing is rounded.
2. A note on music that the other edition lacks, or may lack, is flagged and never given a place.
3. Every beat that either player plays is in the table once, in playing order.
4. A place inside a repeat says which time through it is, and a note stays on its own time through.
5. Editions that differ only in numbering, rests or written-out repeats are never said to have a cut.
6. No note is lost: each is converted or flagged, or else the list is refused with the line at fault.

## Other rules that a user would notice
- A second ending is on the 2nd time through, and a da capo is one more time through.
- A repeat inside another is refused.
- A landmark typed before `|:` is passed once, and one typed after it each time through.
- A short `bar` that opens the piece, or fills up the short bar before it, is a counted pickup.
- Beats with which only one edition fills up its opening or closing bar aren't a cut, but a note on
  them is flagged. If a repeat or a da capo plays those beats again, that counts as a cut.
- A part that leaves out the upbeat altogether is only recognized if both have a landmark at the
  first downbeat. Otherwise the first stretch is flagged.
- A note that's partly on cut music is split: the rest of it is converted.
- A note on a number that several bars share is refused, unless its letter or time through picks one.
- A range with a time through keeps its bars that are only played once.
- Two parts with the same name are called by their files' names.
