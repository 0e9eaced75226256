== ann, bob: 2 issues, 5 events shown, 0 hidden
[open] Docs are stale
  32a7e16a  bob opened it
[open] Crash on start
  a83bce66  ann opened it
  587f487c  ann: one  (after a83bce66)
  e5fc3c4c  ann: two  (after 587f487c)
  09b21cb1  ann: three  (after e5fc3c4c)

sync  caller  peer  result    round trips  retries  holes  events  redundant
   1  bob     ann   complete            4        0      3      22         17

Syncs          1  (1 complete)
Round trips    4  (1 sync took 4)
Retries        0
Holes chased   3
Events moved  22  (17 redundant)
Filter bytes   3
Messages      13  (0 lost, 13 repeated)
All laptops agree.
