"Violin"       = "Viola" = "Cello"
8a             = none    = 9
1-7 (2nd time) = none    = 10-16
34             = 34      = 39
37-38          = 35-36   = ?  # The viola lacks two bars.
