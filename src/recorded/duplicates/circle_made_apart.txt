== ann, bob: 2 issues, 6 events shown, 0 hidden
[open] Segfault when quitting
  ec77fc2c  ann opened it  (after 99d73a8c)
  14a3f270  bob: duplicate of 99d73a8c  (after d7485068)
  duplicate: [open] Crash on exit
    99d73a8c  ann opened it
    0a676efc  ann: duplicate of ec77fc2c  (after 47510247)
[open] Document the parser
  d7485068  ann opened it  (after ec77fc2c)
  47510247  ann: I have a draft.  (after d7485068)

sync  caller  peer  result    round trips  retries  holes  events  redundant
   1  bob     ann   complete            1        0      0       3          0
   2  ann     bob   complete            2        0      0       3          0

Syncs          2  (2 complete)
Round trips    3  (1 sync took 1, 1 sync took 2)
Retries        0
Holes chased   0
Events moved   6  (0 redundant)
Filter bytes  10
Messages       8  (0 lost, 0 repeated)
All laptops agree.
