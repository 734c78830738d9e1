#!/bin/sh
# Runs parts of about a million bars, the most that's allowed, through each command.
set -eu

# Each section plays 100 bars. The cello writes the repeats out, and lacks one section.
awk 'BEGIN { for (i = 1; i <= 10000; i++)
  printf "\"T%d\" time 3/4 |: bars 20 :| time 2/4 rest 60\n", i }' > violin
awk 'BEGIN { for (i = 1; i <= 10000; i++) if (i != 5000)
  printf "\"T%d\" time 3/4 bars 40 time 2/4 bars 60\n", i }' > cello
awk 'BEGIN { for (i = 1; i <= 200; i++) printf "%d: note\n", i * 4000 }' > notes

"$PROGRAM" unfold violin > out
grep -q '^In all  *2400000$' out

"$PROGRAM" compare violin cello > out
[ "$(grep -c '^Cut: ' out)" = 1 ]
grep -qF 'Cut: cello lacks 240 beats at violin 399921 (1st time) to 400000.' out

code=0
"$PROGRAM" notes violin cello notes > out || code=$?
[ "$code" = 1 ]
grep -q '^800000  *999900  *note$' out
grep -q '^200 notes, 1 flagged' out

# Agreeing on a beat in every 200th section before the cut changes nothing.
"$PROGRAM" compare violin cello > unaided
awk 'BEGIN { print "\"cello\" = \"violin\""
  for (i = 0; i < 4999; i += 200) printf "%d beat 2 = %d beat 2\n", i * 100 + 50, i * 80 + 30 }' > agreed
"$PROGRAM" compare violin cello --agreed agreed > out
cmp out unaided

# Two lines can speak of every bar.
echo 'time 2/4 |: bars 2 :| x500000' > violin
echo 'time 2/4 |: bar :| x500000' > cello
printf '"violin" = "cello"\n1 beat 1 = 1 beat 1\n2 = none\n' > agreed
"$PROGRAM" compare violin cello --agreed agreed > out
[ "$(grep -c 'CUT: not in cello$' out)" = 500000 ]
echo '1 (499999th time): note' | "$PROGRAM" notes cello violin - --agreed agreed > out
grep -q '^1 (499999th time)  1 (499999th time)  note$' out

# The violin writes out each repeat, and follows it with a Trio that the cello lacks.
awk 'BEGIN { for (i = 1; i <= 31250; i++)
  printf "\"T%d\" time 4/4 bars 16 \"Trio %d\" |: bars 8 :|\n", i, i }' > violin
awk 'BEGIN { for (i = 1; i <= 31250; i++) printf "\"T%d\" time 4/4 |: bars 8 :|\n", i }' > cello
"$PROGRAM" compare violin cello > out
[ "$(grep -c 'Trio [0-9]*; CUT: not in cello$' out)" = 31250 ]

# With --once, a note on every bar gets a line for each of very many repeats.
awk 'BEGIN { print "time 2/4"; for (i = 1; i <= 500000; i++) print "|: bar :|" }' > violin
echo '1-500000: note' | "$PROGRAM" notes violin violin - --once > out
[ "$(grep -c '^[0-9]* (every time)  *[0-9]* (every time)  *note$' out)" = 500000 ]

# A meter that changes at every bar, with no landmarks, gives the most signposts that could match.
echo '|: time 2/4 bar time 3/4 bar :| x100000' > restless
echo '|: time 2/4 bar time 3/4 bar :| x99998' > shorter
"$PROGRAM" compare restless shorter > out
grep -qF 'Cut: shorter lacks 10 beats' out

# One bar more than the limit is refused, however it comes about.
expect_too_long() {
  echo "time 1/4 $1" > long
  code=0
  "$PROGRAM" unfold long > out 2> err || code=$?
  [ "$code" = 2 ]
  grep -qF "long:1: the part $2 more than 1,000,000 bars" err
}

expect_too_long 'bars 1000000 bar' has
expect_too_long '|: bars 500000 :| bar' plays
expect_too_long 'bar segno bars 500000 dal-segno' plays
