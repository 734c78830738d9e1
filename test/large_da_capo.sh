#!/bin/sh
# Runs a long da capo that one part lacks, with and without an agreed file. It takes as long as
# all of large.sh, so it has a script of its own: the gate runs scripts side by side.
set -eu

# The cello types each title inside its repeat, and they agree on all before the da capo.
awk 'BEGIN { for (i = 1; i <= 31250; i++) printf "\"T%d\" time 4/4 |: bars 8 :|\n", i
  print "da-capo" }' > violin
awk 'BEGIN { for (i = 1; i <= 31250; i++) printf "time 4/4 |: \"T%d\" bars 8 :|\n", i }' > cello
"$PROGRAM" compare violin cello > unaided
grep -qF 'Cut: cello lacks 1000000 beats (250,000 bars) at violin 1-250000 (3rd time).' unaided
printf '"violin" = "cello"\n1 (1st time) to 250000 (2nd time) = 1-250000\n' > agreed
"$PROGRAM" compare violin cello --agreed agreed > out
cmp out unaided
