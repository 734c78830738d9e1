# This edition leaves the pickup unnumbered, and calls its endings 8a and 8b.
name "Violin"
"Allegretto"  time 3/4  pickup 1/4
|: bars 7  [1 bar :|  [2 number 8 bar ]
bars 12
"Adagio"  time 2/4  bars 4
"Tempo I"  time 3/4  rest 6  bars 10
