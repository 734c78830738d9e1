# Quartet Bar Number Concordance

Players who practice from different editions find that their bar numbers don't agree. This command
finds the same place in two parts. It unfolds each part's repeats and long rests into playing order,
and aligns the two. Then it prints a table of equivalent places, locates any cut, and converts
rehearsal notes from one player's bar numbers to the other's.

## A first example
Build the program with `stet release -o out/concordance`, and run these commands from this folder.
Each player has typed the bars, signs and tempos of their part into a file.

    $ cat examples/violin.part
    # This edition leaves the pickup unnumbered, and calls its endings 8a and 8b.
    name "Violin"
    "Allegretto"  time 3/4  pickup 1/4
    |: bars 7  [1 bar :|  [2 number 8 bar ]
    bars 12
    "Adagio"  time 2/4  bars 4
    "Tempo I"  time 3/4  rest 6  bars 10

    $ cat examples/cello.part
    # This edition counts the pickup as bar 1, writes out the repeat, and has no Adagio.
    name "Cello"
    "Allegretto"  time 3/4  pickup 1/4 counted
    bars 16
    rest 4  bars 8
    "Tempo I"  bars 16

`compare` prints the table, and then any cuts. Lengths are in quarter notes.

    $ out/concordance compare examples/violin.part examples/cello.part
    Violin           Cello     Beats  Remarks
    0 beat 3         1 beat 3      1  Allegretto
    1-8a (1st time)  2-9          24
    1-7 (2nd time)   10-16        21  repeat written out in Cello
    8b (2nd time)    17            3
    9-12             18-21        12  Cello: 4-bar rest
    13-20            22-29        24
    21-24            -             8  Adagio; CUT: not in Cello
    25-30            30-35        18  Tempo I; Violin: 6-bar rest
    31-40            36-45        30

    Cut: Cello lacks 8 beats (4 bars) at Violin 21-24.
      Cello goes on at 30.

`notes` converts a list of notes from the first part to the second. A note on music that the second
part lacks, or may lack, is flagged and gets no place.

    $ cat examples/rehearsal.notes
    # From the violinist, in the violin's bar numbers.
    0 beat 3: breathe together
    3-4 (2nd time): echo, pianissimo
    8b: lean into the cadence
    11 beat 2+1/2: place the off-beat
    19-22: broaden
    33: watch the viola

    $ out/concordance notes examples/violin.part examples/cello.part examples/rehearsal.notes
    Violin          Cello                                   Note
    0 beat 3        1 beat 3                                breathe together
    3-4 (2nd time)  12-13                                   echo, pianissimo
    8b (2nd time)   17                                      lean into the cadence
    11 beat 2+1/2   20 beat 2+1/2, bar 3 of the 4-bar rest  place the off-beat
    19-20           28-29                                   broaden
    21-22           FLAGGED: not in Cello                   broaden
    33              38                                      watch the viola

    6 notes, 1 flagged.

`compare --every-bar` gives each bar a row. `unfold PART` prints one part in playing order, so that you
can check how it was typed. The exit code is 1 if a note was flagged, 2 if the input can't be used,
and 3 if the output was lost.

## Typing a part
Type one movement as it's printed. Line breaks don't matter, and `#` starts a comment.

| Type | For |
|-|-|
| `name "Violin"` | what to call the part, in place of its file's name |
| `time 3/4` | the time signature from here on |
| `bar`, `bars 8` | one full bar, or several |
| `bar 2/4` | one bar of another length, in whole notes, so a triplet eighth is `1/12` |
| `rest 12` | a rest of so many bars |
| `pickup 1/4` | an upbeat with no number of its own: bar 0, or the rest of a bar that a repeat sign divides |
| `pickup 1/4 counted` | an upbeat that has its own number |
| `number 17` | the next bar's printed number. Bars with the same number become 17a, 17b and so on |
| `"Adagio"` | a landmark at this barline. Capitals, spacing and full stops don't matter |
| `\|:` `:\|` `:\|:` `:\| x3` | repeat signs. Without `\|:`, it goes back to the end of the last repeat or da capo, or the top |
| `[1` … `:\|` `[2` … `]` | endings. `[1,2` serves two times through |
| `da-capo`, `dal-segno` | play again from the top or from `segno`, without repeats, as far as `fine` or `to-coda`, and then go on from here |

A landmark is a name that both players can find in the music, such as a tempo or a key change. Give it
the same name in both parts, and leave out rehearsal letters if the editions differ in them. Where an
edition writes out a repeat or a da capo, type its landmarks there again. A named section includes its
pickup, on whichever side you type the name.

## Typing notes
Each line is a place in the first part, a colon and the note. Give `-` as the file to read standard input.

    12: every time through bar 12
    12-15 (2nd time): just the second time
    8b beat 2+1/2: half a beat after the second beat

A note inside a repeat gets a line for each time through. With `--once`, lines of one note that differ
only in their times through become a single line.

    $ out/concordance notes examples/violin.part examples/second.part examples/pencil.notes --once
    Violin            Violin II                                Note
    3 (every time)    4 (every time), bar 3 of the 4-bar rest  wait for the viola
    5-6 (every time)  6-7 (every time)                         softer
    7 (2nd time)      8 (2nd time)                             echo
    12                14                                       broaden

    4 notes, 0 flagged.

## How cuts are found
The parts are matched at their landmarks, and then at their changes of meter. The music between one
match and the next is called a *stretch*. If a stretch is longer in one part, it has a cut, which repeat
signs and barring may locate. Often they can't, since forty bars against thirty-six could lack any four.
Then the table says how much is missing, and every note in that stretch is flagged.

More landmarks narrow a cut down. Two at one barline, as in `"Episode" "Coda"`, pin it exactly, if you
type them in the order in which the other part has them.

## Telling it what you've agreed on
`compare` and `notes` take `--agreed FILE`, with places that you've settled at rehearsal. Your word
outranks the landmarks and the program's assumptions. One file serves the whole quartet: its first line
names the parts as the table's heading would, and each later line has an entry for each part.

    $ cat examples/quartet.agreed
    "Violin"       = "Viola" = "Cello"
    8a             = none    = 9
    1-7 (2nd time) = none    = 10-16
    34             = 34      = 39
    37-38          = 35-36   = ?  # The viola lacks two bars.

    $ out/concordance compare examples/violin.part examples/viola.part --agreed examples/quartet.agreed
    Violin                         Viola     Beats  Remarks
    0 beat 3                       0 beat 3      1  Allegretto
    1-7 (1st time)                 1-7          21
    8a (1st time) to 7 (2nd time)  -            24  CUT: not in Viola
    8b (2nd time)                  8             3
    9-20                           9-20         36
    21-24                          21-24         8  Adagio
    25-30                          25-30        18  Tempo I; Violin: 6-bar rest
    31-34                          31-34        12
    35-36                          -             6  CUT: not in Viola
    37-40                          35-38        12

    Cut: Viola lacks 24 beats (8 bars) at Violin 8a (1st time) to 7 (2nd time).
      Viola goes on at 8.
    Cut: Viola lacks 6 beats (2 bars) at Violin 35-36.
      Viola goes on at 35.

- Two places are the same music, and are paired beat for beat. So `1-8 = 1-16` pairs a repeat with its
  written-out form, and agreeing on the bars either side of a cut locates it.
- `none` means that this part lacks the other's passage, and `?` means that you don't know.
- A place that you copy from the table means just that passage. Any other is like `8b`, `1-30 (2nd time)`,
  `8 beats 1-2`, `8 beat 3 to 16` or `0 to 8 before beat 2+1/2`, and picks its bars as a note does.

The file is refused, with the line at fault, if a line can't be read, if its places aren't in their parts
or differ in length, or if it contradicts an earlier line.

## Limits
The program never sees the notes of the music, so within a stretch it assumes that:
- equal lengths are the same music, unless landmarks or changes of meter are out of step;
- if both parts have equally many repeats, they're the same repeats, unless one begins at or after a
  landmark that only its part has there;
- a part that has a repeat's length just once plays it once, if there's nothing else in the stretch;
- a section is the cut if it's just the missing length, and only one part has its landmark.

**A note can be misplaced** where the parts are typed just as they would be for another history.
- Equally long sections with different names, such as "Trio I" and "Trio II", are paired. Only `compare`
  shows the names, so `notes` gives no warning of this or of the next.
- A note on a missing Trio is still placed if its name is at the stretch's start, as in
  `"Trio" |: bars 8 :| bars 16` against `|: bars 8 :|`, or comes after the repeats, or is one that the
  other part uses in that stretch too.
- Equally many repeats may be different ones. `"A" bars 8 "A" bars 8 |: bars 8 :| "Coda" bars 20` may
  differ from `"A" |: bars 8 :| bars 16` in just its Coda, but its first 16 bars are called a cut.
- A landmark or a change of meter that one part passes more often than the other is matched where that
  needs the fewest cuts. A cut of just the wrong length can make that the wrong place.
- Retyping a name in a written-out repeat can misplace a note, if a cut before it is as long as one time
  through. Against `"Theme" bars 8 "Var. 2" bars 8 "Var. 2" bars 8`, a note on an eight-bar Var. 1 goes
  into Var. 2.
- If a name is at several places and there's a cut, its first passes may be matched at the wrong one.
  Then it can still matter which side of `|:` it's on.

**Music that both parts have can be flagged.**
- A landmark inside a repeat may make a cut, if it isn't retyped where that repeat is written out.
- In a stretch with a cut, repeats aren't matched if their signs are on opposite sides of a pickup, as in
  `pickup 1/4 |:` against `|: pickup 1/4`. If the other part just lacks the pickup, a named one still
  keeps the repeats apart, but an unnamed one doesn't.
- A landmark at the start of a `none` passage still counts. If each edition has its own "Cadenza" in a
  different place, the two names are matched, and the music that both have is flagged.
- Each stretch between agreed music is read by itself, and a section is taken to end where agreed music
  begins. So one that still has a cut may be read differently, or flagged further, once you divide it.

**Some things can't be typed or printed.**
- A time through is counted bar by bar, so a note can't say "in the da capo". In `|: bars 8 :| bars 8 fine
  "Trio" bars 8 da-capo`, `7-10 (2nd time)` is 7-8 in the repeat, with 9-10 in the da capo. And
  `7-10 (3rd time)` is just 7-8, with no word about 9-10.
- A note with a time through keeps music that's played once. In `|: pickup 1/4 bars 7 bar 2/4 :|
  pickup 1/4`, `8 beat 3 (1st time)` is the upbeat after the repeat.
- `--once` only joins lines if `(every time)` is true in both parts. So they stay apart where one part
  writes out a repeat or a da capo, or lacks a time through, even if some are placed or flagged alike.
- A repeat inside another is refused, and so is a jump that has two signs to choose from. So is a number,
  or a played length in bars, of more than 1,000,000.

## What's proved, and what's tested
**These are proved,** for every input that isn't refused.
- Each played bar lasts exactly its typed length, and passages that are paired last equally long.
- Every printed bar is played, and a bar that's played again is on a later time through. A `:|` plays its
  bars twice, or as often as it says. Given its endings, a repeat plays its body and then that time's
  ending. Given its bars and the endings to leave out, a jump plays the rest in order.
- The table's rows hold every beat of both parts once, in playing order. A row that pairs two places
  pairs just what the alignment did, and stays on one time through in both parts.
- Each line that isn't blank or a comment becomes a note. Its first and last bars have the numbers that
  it names. It covers those and the bars between, or just its beat, each time that they're played. If it
  names a time through, it covers just that one, and any of its bars that have no time through.
- A note's music is divided into passages, with none lost or taken twice, and each is on one time through
  in both parts. A passage that the alignment paired gets the matching place in the other part, beat for
  beat. Any other gets `FLAGGED` and no place.
- Every note has a line for each of its passages, there's no other line, and the count of flagged notes
  is right. With `--once`, a line may say `(every time)` in place of its time through.
- Once agreed places are found in the parts, none is lost or moved when they're put together.

**These are checked on every run,** by checks that are proved to miss nothing. If one fails, the
program stops.
- The alignment reaches the end of both parts. The proofs about the table and the notes rely on that.
- It pairs agreed music exactly as you said, and pairs no music that you said is lacking.

**The rest is only tested.** Above all, that's choosing which passages to pair. So it isn't proved that
missing music is never paired, or that editions which differ only in how they're printed have no cut.

The proofs also stop short of the input and the output. Reading the typed files and refusing what's wrong
are only tested. So is working out what a part's signs mean: where its repeats and jumps begin and end,
which bars are pickups or get a letter or a time through, and when each landmark is passed. So are
choosing among bars such as 8a and 8b, taking both halves of a divided bar, and finding and pairing agreed
places, in any order. Of the output, the wording, the remarks, the order of the lines, that none is printed
twice and the exit code are only tested. Tests read printed places back, and a slow model checks which
lines `--once` joins and that `(every time)` is true.

The main test prints two editions of a made-up piece with at most one cut, and checks where a note on
every bar goes. It only lets a note go astray where the limits above explain it. Parts with several
separate cuts are only checked by examples, and for giving a complete table.

NOTES.md has the rules that must always hold, and the finer rules that this page leaves out.
