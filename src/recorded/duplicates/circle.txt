== ann, bob: 1 issue, 9 events shown, 0 hidden
[open] Core dump at shutdown
  0604dd9f  ann opened it  (after ec77fc2c)
  3a0c6979  bob: duplicate of 99d73a8c  (after 1fb1711d)
  duplicate: [open] Crash on exit
    99d73a8c  ann opened it
    57203683  ann: I have a fix.  (after 1fb1711d)
    d74b70ef  ann: duplicate of ec77fc2c  (after 57203683)
  duplicate: [open] Segfault when quitting
    ec77fc2c  ann opened it  (after 99d73a8c)
    1e798589  ann: duplicate of 0604dd9f  (after d74b70ef)
  duplicate: [open] Hang on exit
    5975d0b0  ann opened it  (after 0604dd9f)
    1fb1711d  ann: duplicate of 99d73a8c  (after 5975d0b0)

sync  caller  peer  result    round trips  retries  holes  events  redundant
   1  bob     ann   complete            1        0      0       5          0
   2  ann     bob   complete            2        0      0       4          0

Syncs          2  (2 complete)
Round trips    3  (1 sync took 1, 1 sync took 2)
Retries        0
Holes chased   0
Events moved   9  (0 redundant)
Filter bytes  14
Messages       8  (0 lost, 0 repeated)
All laptops agree.
