# From the violinist, in the violin's bar numbers.
3: wait for the viola
5-6: softer
7 (2nd time): echo
12: broaden
