== ann, bob: 2 issues, 7 events shown, 0 hidden
[closed] Crash on start
  a83bce66  ann opened it
  65df77eb  ann closed it  (after 03e75af6)
  f48e0e15  bob closed it  (after 03e75af6)
[open] Docs are stale
  fdd6d784  ann opened it  (after a83bce66)
  03e75af6  ann closed it  (after fdd6d784)
  056eab80  bob reopened it  (after f48e0e15)
  1ec598b1  ann reopened it  (after 65df77eb)

sync  caller  peer  result    round trips  retries  holes  events  redundant
   1  ann     bob   complete            2        0      0       3          0
   2  bob     ann   complete            2        0      0       4          0

Syncs          2  (2 complete)
Round trips    4  (2 syncs took 2)
Retries        0
Holes chased   0
Events moved   7  (0 redundant)
Filter bytes  11
Messages      10  (0 lost, 0 repeated)
All laptops agree.
