# This edition counts the pickup as bar 1, and numbers on through the endings.
name "Violin II"
"Allegretto"  time 3/4  pickup 1/4 counted
|: rest 4  bars 3  [1 bar :|  [2 bar ]
bars 12
"Adagio"  time 2/4  bars 4
"Tempo I"  time 3/4  bars 16
