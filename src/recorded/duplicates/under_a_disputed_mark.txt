== ann, bob: 3 issues, 9 events shown, 0 hidden
[open] Crash on exit
  99d73a8c  ann opened it
[open] Memory leak
  42467d35  ann opened it  (after 99d73a8c)
[closed] Killed after an hour  (duplicate disputed)
  63ed3e6c  ann opened it  (after 42467d35)
  8a92b619  bob: duplicate of 42467d35  (after 72c2f079)
  da532f0c  ann: duplicate of 99d73a8c  (after 72c2f079)
  3d04b6fb  bob closed it  (after 42538440)
  duplicate: [open] Out of memory
    72c2f079  ann opened it  (after 63ed3e6c)
    42538440  bob: duplicate of 63ed3e6c  (after 8a92b619)
    97b8d570  ann: duplicate of 63ed3e6c  (after da532f0c)

sync  caller  peer  result    round trips  retries  holes  events  redundant
   1  bob     ann   complete            1        0      0       4          0
   2  ann     bob   complete            2        0      0       5          0

Syncs          2  (2 complete)
Round trips    3  (1 sync took 1, 1 sync took 2)
Retries        0
Holes chased   0
Events moved   9  (0 redundant)
Filter bytes  13
Messages       8  (0 lost, 0 repeated)
All laptops agree.
