# From the violinist, in the violin's bar numbers.
0 beat 3: breathe together
3-4 (2nd time): echo, pianissimo
8b: lean into the cadence
11 beat 2+1/2: place the off-beat
19-22: broaden
33: watch the viola
