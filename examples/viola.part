# This edition doesn't repeat the opening, and lacks two bars near the end.
name "Viola"
"Allegretto"  time 3/4  pickup 1/4  bars 20
"Adagio"  time 2/4  bars 4
"Tempo I"  time 3/4  bars 14
