# Notes

## Open questions about the spec
- **What if the typed parts don't show where a cut is?** Forty bars of 4/4 against thirty-six could
  lack any four. We say how much is missing and between which places, and flag every note in that
  stretch, since a guess could relocate a note. One more landmark in both parts narrows it.
- **What is a beat?** A length is given in quarter notes, so that it means the same in both parts. A
  beat within a bar is counted in the time signature's lower number, so 6/8 has beats 1 to 6.
- **Do rests help to align?** No. The two parts are usually for different instruments, which rest in
  different places.

## Rules that must always hold
1. Two passages that are paired last exactly the same number of beats. Nothing is rounded.
2. A note on music that the other edition lacks, or may lack, is flagged and never given a place.
3. Every beat that either player plays is in the table once, in playing order.
4. A place inside a repeat says which time through it is, and a note stays on its own time through.
5. Editions that differ only in numbering, rests or written-out repeats are never said to have a cut.
6. No note is lost: each is converted or flagged, or else the list is refused with the line at fault.
