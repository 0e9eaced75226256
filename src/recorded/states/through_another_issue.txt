== ann, bob, cat: 2 issues, 7 events shown, 0 hidden
[closed] Crash on start
  a83bce66  ann opened it
  1d182031  ann closed it  (after fdd6d784)
  0f221e90  ann reopened it  (after 1d182031)
  6fc8837a  cat closed it  (after a39143ca)
[open] Docs are stale
  fdd6d784  ann opened it  (after a83bce66)
  88ab2d33  bob: See #1  (after 0f221e90)
  a39143ca  cat: Done  (after 88ab2d33)

sync  caller  peer  result    round trips  retries  holes  events  redundant
   1  ann     bob   complete            2        0      0       4          0
   2  bob     cat   complete            2        0      0       5          0
   3  cat     ann   complete            2        0      0       3          0
   4  cat     bob   complete            2        0      0       2          0

Syncs          4  (4 complete)
Round trips    8  (4 syncs took 2)
Retries        0
Holes chased   0
Events moved  14  (0 redundant)
Filter bytes  32
Messages      20  (0 lost, 0 repeated)
All laptops agree.
