== bob, so far: 2 issues, 5 events shown, 0 hidden
[open] Crash on exit
  99d73a8c  ann opened it
[open] Memory leak
  42467d35  ann opened it  (after 99d73a8c)
  duplicate: [open] Killed after an hour
    63ed3e6c  ann opened it  (after 42467d35)
    fa3ab778  ann: duplicate of 99d73a8c  (after 63ed3e6c)
    8d102c04  bob: duplicate of 42467d35  (after fa3ab778)

== ann, bob: 3 issues, 6 events shown, 0 hidden
[open] Crash on exit
  99d73a8c  ann opened it
[open] Memory leak
  42467d35  ann opened it  (after 99d73a8c)
[open] Killed after an hour
  63ed3e6c  ann opened it  (after 42467d35)
  fa3ab778  ann: duplicate of 99d73a8c  (after 63ed3e6c)
  8d102c04  bob: duplicate of 42467d35  (after fa3ab778)
  bc681ac3  ann: not a duplicate  (after 8d102c04)

sync  caller  peer  result    round trips  retries  holes  events  redundant
   1  bob     ann   complete            1        0      0       4          0
   2  ann     bob   complete            1        0      0       1          0
   3  bob     ann   complete            1        0      0       1          0

Syncs          3  (3 complete)
Round trips    3  (3 syncs took 1)
Retries        0
Holes chased   0
Events moved   6  (0 redundant)
Filter bytes  12
Messages       9  (0 lost, 0 repeated)
All laptops agree.
