== bob, so far: 1 issue, 2 events shown, 0 hidden
[open] Crash on exit
  99d73a8c  ann opened it
  f0257fd8  ann: Note 1  (after 99d73a8c)

== ann, bob: 1 issue, 5 events shown, 0 hidden
[open] Crash on exit
  99d73a8c  ann opened it
  f0257fd8  ann: Note 1  (after 99d73a8c)
  bd5f05e6  ann: Note 2  (after f0257fd8)
  54a429bc  ann: Note 3  (after bd5f05e6)
  ca000681  ann: Note 4  (after 54a429bc)

sync  caller  peer  result     round trips  retries  holes  events  redundant
   1  bob     ann   forgotten            0        0      0       2          0
   2  bob     ann   complete             2        0      0       3          0

Syncs          2  (1 complete, 1 forgotten)
Round trips    2  (1 sync took 2)
Retries        0
Holes chased   0
Events moved   5  (0 redundant)
Filter bytes  18
Messages       7  (0 lost, 0 repeated)
All laptops agree.
