# Reviews
Bugs 1 to 4 below have been fixed. The owner settled the six other points as they stand, and README.md
gives them as limits.

## 2027-01-09, after `--once` (ef6da30)
I found two bugs, both in the alignment and both rare, and none in `--once`.

**Tried,** with the built program:
- `--once` on minuets, divided bars, endings, da capos and flagged lines.
- Odd text: byte order marks, control characters, `#` and `♭` in names, empty files and a full disk.
- 30,000 random pairs of odd parts, swapped, and with true and arbitrary agreed lines. None panicked or
  paired differently when swapped, and every row that was typed back as an agreed line was accepted.
- Several hundred thousand pairs made from a known piece, with no cut, one or several. Both bugs came
  from these. Of the other pairs that misplaced a note I read only the shortest, which looked like
  bug 1 or like README.md's limits.
- A million played bars with `--once`, and 5,000 changes of meter with 20 cuts: each under a second.

### Bug 1. A note on a missing variation is placed in another one, unflagged
    A: name "A" time 2/4 "Theme" bars 8 "Var. 1" bars 8 "Var. 2" |: bars 8 :| "Var. 3" |: bars 8 :|
    B: name "B" time 2/4 "Theme" bars 8 |: "Var. 2" bars 8 :|

`notes A B -`, given `19: var2` and `27: var3`.

**Right:** B has Var. 2 and lacks the other two. So 27, in Var. 3, is flagged (SPEC.md, and rules 2 and 7
in NOTES.md). Bar 19 goes to 11, or at worst can't be placed. That's the answer, with 19 at 11, if B types
`"Var. 2" |:`. No limit in README.md covers this: a match that's dropped should leave the stretch
flagged, and the music that's called the cut holds Var. 2, which both parts name.

**It did:** pair A's Var. 3 with B's Var. 2, and say that B lacks Var. 2. With `--once`:

    19 (every time)  FLAGGED: not in B  var2
    27 (every time)  11 (every time)    var3

Without `--once` the places are the same, and the note on 27 alone exits with 0. `compare` says
`B lacks 48 beats (24 bars) at A 9 to 24 (2nd time)`. Ending both parts with `"Coda" bars 4` doesn't help.

### Bug 2. Writing out a repeat that's played three times makes false cuts, and moves a note
    A: name "A" time 4/4 "rit." |: "a tempo" bars 4 "rit." bars 4 :| x3
       "rit." bars 4 "rit." bars 4
    B: name "B" time 4/4 "rit." "a tempo" bars 4 "rit." bars 4 "rit." "a tempo" bars 4 "rit." bars 4
       "rit." "a tempo" bars 4 "rit." bars 4 "rit." |: bars 4 :|

`notes A B -`, given `3: x` and `7: y`.

**Right:** each part writes out the other's repeat, and retypes the landmark before its `|:`. README.md
says "That makes no cut", and so do rules 5 and 8. So 3 goes to 3, 11 and 19, and 7 goes to 7, 15 and 23.

**It did:** flag `3 (2nd time)` as `not in B`, and send `7 (2nd time)` to 11, unflagged. `compare` gives
each part a cut of four bars.

These two are the same music as well, but all after the first eight bars is flagged:

    A: time 4/4 "Tutti" |: "f" bars 8 :| x3 "Tutti" bars 8 "Tutti" bars 8 "Tutti" bars 8
    B: time 4/4 "Tutti" "f" bars 8 "Tutti" "f" bars 8 "Tutti" "f" bars 8 "Tutti" |: bars 8 :| x3

With `"A"` for `"Tutti"` and `"dolce"` for `"f"`, they have no cut. Every failing pair that I read had `x3`.

### For the owner to decide
README.md or NOTES.md allows each of these, but they could hurt a player. I saw each one.
1. **Retyping a name in a written-out repeat can misplace a note.** Take bug 1's A, against
   `time 2/4 "Theme" bars 8 "Var. 2" bars 8 "Var. 2" bars 8`. A note on 11, in the missing Var. 1, goes to
   11, in Var. 2, with exit code 0. README.md both advises the retyping and warns of "a cut of just the
   wrong length". Among eight-bar variations that length is the usual one.
2. **Equally many repeats are taken for the same ones.** `"A" bars 8 "A" bars 8 |: bars 8 :| "Coda" bars 20`
   against `"A" |: bars 8 :| bars 16` lacks just the Coda. But it calls the opening 16 bars a cut, and sends
   19 to 3, unflagged.
3. **Sections with different names are paired.** A note in `"Trio I" bars 8` goes into `"Trio II" bars 8`,
   and one in `"Trio" |: bars 8 :| bars 16` into `|: bars 8 :|`. Only `compare` shows the names, so someone
   who just runs `notes` has no warning.
4. **A time through is counted bar by bar, so a range can't say "in the da capo".** In
   `|: bars 8 :| bars 8 fine "Trio" bars 8 da-capo`, `7-10 (3rd time)` converts just 7-8, with no word about
   9-10. And `7-10 (2nd time)` is 7-8 in the repeat, with 9-10 in the da capo.
5. **`--once` joins less than the ticket says** (the open question in NOTES.md). Where one part writes out
   a minuet's da capo, a note still takes three lines. For `x4` against a plain repeat, the two lines that
   are flagged alike stay apart too, though the ticket joins those.

## 2027-01-09, a second look (5bf374b)
I found two more bugs. Each gives a note a wrong place, with exit code 0. Bugs 1 and 2 are still open.

**Tried,** with the built program, where the first review didn't look:
- 36,000 random parts with endings such as `[1,3`, segnos and several jumps, against a model written from
  README.md. A note on every bar and time through got just the model's places.
- Several hundred thousand pairs made from a known piece, with true agreed lines, with the table's own cuts
  typed back as `none`, with titles on either side of `|:`, and with upbeats counted, filled up or merged
  into a bar. I read only the shortest failures of each kind. Those that aren't below looked like bug 1, or
  like the limits in README.md and NOTES.md.
- Links, folders, pipes, one file as both parts, the program's output as its input, and odd places in notes.
- 5,000 notes and 9,000 agreed lines on 10,000 played bars took under a second. Two inputs that no player
  would have are slow: 5,000 notes on a million bars took 135 s, and 8,000 alternating changes of meter
  against 4,000 took 6 s and 770 MB.

### Bug 3. A missing da capo is paired with the other part's repeat, and shared music is called cut
    A: name "A" time 3/4 "Menuetto" |: bars 8 :| bars 12 fine "Trio" bars 16 da-capo
    B: name "B" time 3/4 "Menuetto" bars 8 :| bars 12

`notes A B -`, given `3 (2nd time): echo`, `12 (1st time): first` and `12 (2nd time): da capo`.

**Right:** B is the minuet alone, with no `|:` at the top, as is usual in print. So the first two notes go
to `3 (2nd time)` and 12, and the third is flagged (SPEC.md, and rules 2 and 4). That's the answer if both
parts type the `|:`, or neither does. README.md's "cut of just the wrong length" doesn't cover this: each
part passes "Menuetto" twice, and Trios of 13 and 27 bars fail alike.

**It did:** the opposite. The third note alone exits with 0.

    3 (2nd time)   FLAGGED: not in B  echo
    12 (1st time)  FLAGGED: not in B  first
    12 (2nd time)  12                 da capo

`compare` says that B lacks `1 (2nd time) to 36`, and pairs A's da capo with B's repeat. It's the same if B
types `|: "Menuetto"`. Where the name returns over other music, the note lands in the wrong music. Here B
lacks the last two sections, but `40: x` goes to 12, unflagged:

    A: time 4/4 "Allegro" |: bars 8 :| bars 16 "Adagio" bars 4 "Allegro" bars 24
    B: time 4/4 "Allegro" bars 8 :| bars 16

### Bug 4. A cut that's copied from the table into an agreed file is read as other music
    A: name "A" time 3/4 bars 4 |: bars 8 :| bars 4 fine |: bars 8 :| da-capo
    B: name "B" time 3/4 bars 4 |: bars 8 :| bars 4 |: bars 8 :|

`compare A B` rightly says that B lacks the da capo, which it calls `1 (2nd time) to 16 (2nd time)`. The
players confirm that in a file, and run `notes A B - --agreed FILE`, given `20: y`.

    "A" = "B"
    1 (2nd time) to 16 (2nd time) = none

**Right:** 20 stays at 20 both times, as it does with no file. Or else the line is refused, as
`1 (1st time) to 3 (2nd time)` would be: README.md allows the table's forms "for one time through", and
this place has bars 5-12 on their 3rd. NOTES.md does allow a time through at both ends, but no owner would
want the program to accept its own name for a passage, and silently take it for another.

**It did:** accept the line, cut `5-12 (2nd time)`, which B has, and pair `5-12 (3rd time)`, which B lacks.
All the music between moves by eight bars, with exit code 0:

    20 (1st time)  12 (2nd time)  y
    20 (2nd time)  20 (1st time)  y

The table's other form is misread too. In `bars 12 |: bars 8 :| bars 8`, it says `9 to 20 (2nd time)` for
bars 9-12 and both times through 13-20. Typed back, that leaves out the first time through.

### For the owner to decide
6. **True `none` lines can leave false cuts, since a landmark at a lacking passage's start still counts.**
   Two editions each have their own cadenza: `bars 20 "Cadenza" bars 6 bars 30` and
   `bars 40 "Cadenza" bars 4 bars 10`. With `21-26 = none` and `none = 41-44`, the rest is the same 50
   bars. But the two names are matched, each part is said to lack 20 more bars, and all 50 are flagged.
