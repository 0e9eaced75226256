== ann, bob: 2 issues, 6 events shown, 0 hidden
[open] Crash 64627  (duplicate disputed)
  1fa97306  ann opened it
  3aaf5614  ann: duplicate of 8a773726  (after 1fa97306, 8a773726)
  49c755d0  bob: not a duplicate  (after b043bf52)
  duplicate: [open] Hang 28940
    1fa97306  bob opened it
    b043bf52  bob: duplicate of 1fa97306  (after 1fa97306, 8a773726)
[open] Memory leak
  8a773726  ann opened it  (after 1fa97306)

sync  caller  peer  result    round trips  retries  holes  events  redundant
   1  ann     bob   complete            2        0      0       3          0
   2  ann     bob   complete            2        0      0       3          0

Syncs          2  (2 complete)
Round trips    4  (2 syncs took 2)
Retries        0
Holes chased   0
Events moved   6  (0 redundant)
Filter bytes  10
Messages      10  (0 lost, 0 repeated)
All laptops agree.
