== ann, bob: 2 issues, 4 events shown, 0 hidden
[open] Hang 28940
  1fa97306  bob opened it
[open] Crash 64627
  1fa97306  ann opened it
  duplicate: [open] Segfault
    ab173cf4  ann opened it  (after 1fa97306)
    072d1117  ann: duplicate of 1fa97306  (after ab173cf4)

sync  caller  peer  result    round trips  retries  holes  events  redundant
   1  ann     bob   complete            2        0      0       4          0

Syncs         1  (1 complete)
Round trips   2  (1 sync took 2)
Retries       0
Holes chased  0
Events moved  4  (0 redundant)
Filter bytes  6
Messages      5  (0 lost, 0 repeated)
All laptops agree.
