scanner,deck
S-01,ward-1
S-02,ward-1
S-03,ward-1
S-04,ward-1
S-05,ward-1
S-06,ward-2
S-07,ward-2
S-08,ward-2
S-09,early-voting
S-10,early-voting
