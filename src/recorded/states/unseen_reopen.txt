== ann, bob: 2 issues, 8 events shown, 0 hidden
[open, disputed] Crash on start
  a83bce66  ann opened it
  1d182031  ann closed it  (after fdd6d784)
  0f221e90  ann reopened it  (after 1d182031)
  f92feb9a  bob closed it  (after 6ba341df)
[open] Docs are stale
  fdd6d784  ann opened it  (after a83bce66)
  d262f944  bob: one  (after fdd6d784)
  a6112b62  bob: two  (after d262f944)
  6ba341df  bob: three  (after a6112b62)

sync  caller  peer  result    round trips  retries  holes  events  redundant
   1  ann     bob   complete            2        0      0       2          0
   2  ann     bob   complete            2        0      0       6          0

Syncs          2  (2 complete)
Round trips    4  (2 syncs took 2)
Retries        0
Holes chased   0
Events moved   8  (0 redundant)
Filter bytes  12
Messages      10  (0 lost, 0 repeated)
All laptops agree.
