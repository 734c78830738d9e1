# This edition counts the pickup as bar 1, writes out the repeat, and has no Adagio.
name "Cello"
"Allegretto"  time 3/4  pickup 1/4 counted
bars 16
rest 4  bars 8
"Tempo I"  bars 16
