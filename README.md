# Quartet Bar Number Concordance

Finds the same place in two parts from different editions. It unfolds each part's repeats and long
rests into playing order, aligns the two, and then prints a table of equivalent places, locates any
cut, and converts rehearsal notes.

Build it with `stet release -o out/concordance`.

    $ out/concordance compare examples/violin.part examples/cello.part
    Violin           Cello     Beats  Remarks
    0 beat 3         1 beat 3      1  Allegretto
    1-8a (1st time)  2-9          24
    1-7 (2nd time)   10-16        21  repeat written out in Cello
    8b (2nd time)    17            3
    9-12             18-21        12  Cello: 4-bar rest
    13-20            22-29        24
    21-24            -             8  Adagio; CUT: not in Cello
    25-30            30-35        18  Tempo I; Violin: 6-bar rest
    31-40            36-45        30

    Cut: Cello lacks 8 beats (4 bars) at Violin 21-24.
      Cello goes on at 30.

    $ out/concordance notes examples/violin.part examples/cello.part examples/rehearsal.notes
    Violin          Cello                                   Note
    0 beat 3        1 beat 3                                breathe together
    3-4 (2nd time)  12-13                                   echo, pianissimo
    8b (2nd time)   17                                      lean into the cadence
    11 beat 2+1/2   20 beat 2+1/2, bar 3 of the 4-bar rest  place the off-beat
    19-20           28-29                                   broaden
    21-22           FLAGGED: not in Cello                   broaden
    33              38                                      watch the viola

    6 notes, 1 flagged.

`compare --every-bar` gives each bar a row, and `unfold PART` prints one part in playing order, to
check how it was typed. Lengths are in quarter notes. The exit code is 1 if a note was flagged, 2 if
the input can't be used, and 3 if the output was lost.

## Typing a part
Type one movement as it's printed. Line breaks don't matter, and `#` starts a comment.

    name "Violin"
    "Allegretto"  time 3/4  pickup 1/4
    |: bars 7  [1 bar :|  [2 number 8 bar ]
    bars 12
    "Adagio"  time 2/4  bars 4
    "Tempo I"  time 3/4  rest 6  bars 10

| Type | For |
|-|-|
| `name "Violin"` | what to call the part, in place of its file's name |
| `time 3/4` | the time signature from here on |
| `bar`, `bars 8` | one full bar, or several |
| `bar 2/4` | one bar of another length, in whole notes, so a triplet eighth is `1/12` |
| `rest 12` | a rest of so many bars |
| `pickup 1/4` | an upbeat with no number of its own: bar 0, or the rest of a bar that a repeat sign divides |
| `pickup 1/4 counted` | an upbeat that has its own number |
| `number 17` | the next bar's printed number. Bars with the same number become 17a, 17b and so on |
| `"Adagio"` | a landmark at this barline. Capitals, spacing and full stops don't matter |
| `\|:` `:\|` `:\|:` `:\| x3` | repeat signs. Without `\|:`, it goes back to the end of the last repeat or da capo, or the top |
| `[1` … `:\|` `[2` … `]` | endings. `[1,2` serves two times through |
| `da-capo`, `dal-segno` | play again from the top or from `segno`, without repeats, as far as `fine` or `to-coda`, and then go on from here |

A jump is refused if more than one `fine` or `to-coda` in all was typed since the previous jump or the
top, and a `dal-segno` likewise for more than one `segno`. If there's none since the previous jump, the
last one before that still holds, unless it was itself one of several.

Give a landmark the same name in both parts, and type only what's in the music, such as a tempo or a
key change, or a place that you've agreed on. Leave out rehearsal letters if the editions differ in them.

## Typing notes
Each line is a place in the first part, a colon and the note. `-` reads them from standard input.

    12: every time through bar 12
    12-15 (2nd time): just the second time
    8b beat 2+1/2: half a beat after the second beat

A time through is counted bar by bar, so a note can't say "in the da capo". In `|: bars 8 :| bars 8 fine
"Trio" bars 8 da-capo`, `7-10 (2nd time)` is 7-8 in the repeat, with 9-10 in the da capo. And
`7-10 (3rd time)` is just 7-8, with no word about 9-10.

## One line for a note that you pencil in once
A note inside a repeat gets a line for each time through. With `--once`, lines of one note that differ
only in their times through become a single line, where the first of them stood.

    $ out/concordance notes examples/violin.part examples/second.part examples/pencil.notes --once
    Violin            Violin II                                Note
    3 (every time)    4 (every time), bar 3 of the 4-bar rest  wait for the viola
    5-6 (every time)  6-7 (every time)                         softer
    7 (2nd time)      8 (2nd time)                             echo
    12                14                                       broaden

    4 notes, 0 flagged.

Flagged lines are joined too, if their flags are the same, and it works with `--agreed`. Lines that
differ in anything else stay apart, as where one part writes out the repeat, and so do lines of
different notes. The counts and the exit code don't change.

`(every time)` always means just that, in both parts. So if one part has a time through that the other
lacks, or a da capo that the other writes out, the lines for that place each keep their own time through.
Lines for only some of the times through are never joined, even if they're placed or flagged alike. Against
`|: bars 8 :|`, a note on bar 3 of `|: bars 8 :| x4` takes four lines.

## Telling it what you've agreed on
`compare` and `notes` take `--agreed FILE`, with places that you've settled at rehearsal. One file
serves the whole quartet. Blank lines are skipped, and `#` starts a comment.

    $ cat examples/quartet.agreed
    "Violin"       = "Viola" = "Cello"
    8a             = none    = 9
    1-7 (2nd time) = none    = 10-16
    34             = 34      = 39
    37-38          = 35-36   = ?  # The viola lacks two bars.

The first line names two or more parts, just as the table's heading would, and each later line has an
entry for each. A run reads only its own two parts' entries, and skips a line where either is `?` or
both are `none`. Lines may come in any order, and may repeat or overlap.

    $ out/concordance compare examples/violin.part examples/viola.part --agreed examples/quartet.agreed
    Violin                         Viola     Beats  Remarks
    0 beat 3                       0 beat 3      1  Allegretto
    1-7 (1st time)                 1-7          21
    8a (1st time) to 7 (2nd time)  -            24  CUT: not in Viola
    8b (2nd time)                  8             3
    9-20                           9-20         36
    21-24                          21-24         8  Adagio
    25-30                          25-30        18  Tempo I; Violin: 6-bar rest
    31-34                          31-34        12
    35-36                          -             6  CUT: not in Viola
    37-40                          35-38        12

    Cut: Viola lacks 24 beats (8 bars) at Violin 8a (1st time) to 7 (2nd time).
      Viola goes on at 8.
    Cut: Viola lacks 6 beats (2 bars) at Violin 35-36.
      Viola goes on at 35.

- **A place that the table can print** for a passage means all that's played from its first beat to its
  last. So `9 to 20 (2nd time)`, where 9 is played once, takes in the first time through a repeat between
  them, and `17 to 36` takes in a da capo. `33 (1st time) to 32 (2nd time)` is a place too.
- **Any other place** is in a form such as `8b`, `1-30 (2nd time)`, `8 beats 1-2`, `8 beat 3 to 16` or
  `0 to 8 before beat 2+1/2`. Without `before`, its last beat runs to that beat's end. It picks bars and
  times through as a note does, so one with no time through means every time.
- **Two places** are the same music, and are paired beat for beat in playing order. So `1-8 = 1-16`
  pairs a repeat with its written-out form. Nothing before them is matched with anything after them, so
  agreeing on the bars either side of a cut locates it.
- **`none`** means that this part lacks the other's passage. The rest is aligned as though that weren't
  played, though a landmark at its start still counts. It's shown as a located cut, unless it's inside a
  stretch that still has an unlocated one. Where both parts have such music at one place, the first
  part's comes first.

Since that landmark counts, true `none` lines can leave false cuts. If each edition has its own "Cadenza"
in a different place, the two names are still matched, and the music that both have is flagged.

Your word outranks landmarks and all of the assumptions below. But those still apply to each stretch
between agreed music, by itself. So a section is taken to end where agreed music begins, and a stretch
that still has a cut may be read differently, or flagged further, than it was before you divided it.

The file is refused, with the line at fault, if:
- the first line is missing or malformed, or lacks either part;
- a line has the wrong number of entries;
- a place is malformed, runs backwards, isn't in its part or could mean several bars;
- two places differ in length;
- a line crosses an earlier one in playing order, gives some music a second counterpart, or has music
  both paired and lacking.

## How cuts are found
The parts are matched at their landmarks, and then at their changes of meter. Where the music between
two matches differs in length, there's a cut, which repeat signs and barring may locate. Often they
can't: forty bars against thirty-six could lack any four. Then the table says how much is missing and
between which places, and every note in that stretch is flagged. More landmarks narrow it down, and
two at one barline, as in `"Episode" "Coda"`, pin it exactly. Type those in the order in which the
other part has them. Landmarks that share a barline in both parts may be in any order.

A landmark just before a pickup and one on the downbeat after it mark the same place, each time
through, even if the other part doesn't divide that bar. A named section includes its pickup, on
whichever side the name is. Remarks show each landmark where it was typed. The opening upbeat has
rules of its own, which are in NOTES.md.

If one player types a name before `|:`, and the other types it at the start of that repeat, after `|:` or
with no such sign, the parts are matched as though both had typed it before.

In a stretch with a cut, where a repeat or a jump passes one typed landmark or change of meter several
times, a later pass is matched only if the first in that stretch is too. A match that this forbids is
dropped, and not moved. Otherwise, one that a part passes more often than the other is matched where
that needs the fewest cuts, which a cut of just the wrong length can make the wrong place. So where an
edition writes out a repeat or a da capo, type its landmarks there again. It may also retype, each
time through, a landmark that the other part has just before `|:`, before `:|` or before the first
ending. That makes no cut.

The program never sees the notes of the music, so between two matches it assumes that:
- equal lengths are the same music, unless landmarks or changes of meter are out of step;
- if both parts have equally many repeats, they're the same repeats, within the limit below;
- a part that has a repeat's length just once plays it once, if there's nothing else in the stretch;
- a section is the cut if it's just the missing length, and only one part has its landmark.

A repeat may belong to a section that the other edition leaves out. So if either part has a landmark
after a stretch's start that the other lacks in that stretch, and one of its repeats there begins at
or after that landmark, repeat signs match nothing in the stretch. The cut is then located in the
other ways, or else the stretch is flagged. A landmark at the stretch's very start, or after its last
repeat has begun, doesn't stop the repeats from matching.

In a stretch with a cut, repeats aren't matched if their signs are on opposite sides of a pickup, named
or not. That includes the opening upbeat, as in `pickup 1/4 |:` against `|: pickup 1/4`.

These limits follow, since each is typed just like another history:
- A note on a missing Trio is still placed if its name is at the stretch's start, as in
  `"Trio" |: bars 8 :| bars 16` against `|: bars 8 :|`, or comes after the repeats, or is one that the
  other part uses in that stretch too.
- Equally long sections with different names, such as "Trio I" and "Trio II", are paired. Only `compare`
  shows the names, so `notes` gives no warning of this or of the last.
- Retyping a name in a written-out repeat can misplace a note, if a cut before it is as long as one time
  through. Against `"Theme" bars 8 "Var. 2" bars 8 "Var. 2" bars 8`, a note on an eight-bar Var. 1 goes
  into Var. 2.
- Equally many repeats may be different ones. `"A" bars 8 "A" bars 8 |: bars 8 :| "Coda" bars 20` may
  differ from `"A" |: bars 8 :| bars 16` in just its Coda, but its first 16 bars are called a cut.
- If a name is at several places and there's a cut, its first passes may be matched at the wrong one.
  Then it can still matter which side of `|:` it's on.
- A note with a time through keeps music that's played once. In `|: pickup 1/4 bars 7 bar 2/4 :|
  pickup 1/4`, `8 beat 3 (1st time)` is the upbeat after the repeat.

## What's proved, and what's tested
**Proved,** for every input that isn't refused:
- **Lengths.** Each played bar lasts exactly its typed length, in units of time that both parts share.
  Passages that are paired last equally long.
- **Unfolding.** Every printed bar is played, and a bar that's played again is on a later time through.
  A `:|` plays its bars twice, or as often as it says. Given its endings, a repeat plays its body and
  then that time's ending. Given its bars and the endings to leave out, a jump plays the rest in order.
- **The table.** Its rows hold every beat of both parts once, in playing order. A row that pairs two
  places pairs just what the alignment did, and stays on one time through in both parts.
- **A note's music.** Each line that isn't blank or a comment becomes a note. Its first and last bars
  have the numbers that it names. It covers those and the bars between, or just its beat, each time
  that they're played. If it names a time through, it covers just that one, and any of its bars that
  have no time through. An ending always has one, so `(1st time)` leaves out a second ending.
- **Converting.** A note's music is divided into passages, with none lost or taken twice, and each is on
  one time through in both parts. A passage that the alignment paired gets the matching place in the
  other part, beat for beat. Any other gets `FLAGGED` and no place. The count of flagged notes is right.
- **The list of notes.** Every note has a line for each of its passages, and there's no other line. With
  `--once`, a line may say `(every time)` in place of its time through, and the count of flagged notes
  is the same.
- **Agreed places.** Once they're found in the parts, none is lost or moved when they're put together.

**Checked on every run,** by checks that are proved to miss nothing. If one fails, the program stops.
- The alignment reaches the end of both parts. The proofs about the table and converting rely on that.
- It pairs agreed music exactly as you said, and pairs no music that you said is lacking.

**Only tested,** which is where those proofs stop:
- Reading the words of a part or a note, and refusing just the input that's wrong, with its line.
- Obeying each sign in turn, and finding where a repeat begins, its endings, and the bars that a da
  capo or a dal segno plays again.
- Which short bars are pickups, which bars get a letter, and when the player passes each landmark.
- Choosing among several bars that have a note's number, such as 8a and 8b, and covering both halves of
  a divided bar.
- That a bar which is played once, and isn't in an ending, has no time through.
- That whatever the table prints for a passage is read back from an agreed file as just that passage.
- Reading an agreed file, finding its places and pairing them beat for beat, and refusing just the lines
  that contradict each other.
- That the order of agreed lines and columns changes nothing, and nor do rows of a table with no cut.
- The order of the converted lines, that none is printed twice, and that notes which are typed alike
  each keep their own.
- Which lines `--once` joins, and that `(every time)` is true. A slow model checks those on drawn parts.
- Deciding which passages to pair. So it's only tested that missing music is never paired, and that
  editions which differ only in how they're printed have no cut. That includes which side of `|:` a
  name or a pickup is on, and written-out repeats. It holds within the limits under "How cuts are found".
- Putting a place or a length into words, laying out the columns, the remarks, the list of cuts and the
  exit code. Tests read printed places back, and expect each to name just the right music.

The main test prints two editions of a made-up piece, and checks where a note on every bar goes. It
draws repeats of up to four times through, shared endings, divided bars, a da capo or a dal segno, and
at most one cut. It only lets a note go astray where the assumptions under "How cuts are found" explain
it. Parts with several separate cuts are only checked by examples, and for giving a complete table.
Another test draws dances with names on either side of their pickups, shared, retyped or left out.
Both are also given true agreed lines, and odd parts are given arbitrary ones. Others draw titles on
either side of `|:`, and try repeat signs on either side of a pickup, and ways to write a repeat out.
