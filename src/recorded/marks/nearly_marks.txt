== ann: 2 issues, 11 events shown, 0 hidden
[open] Crash on exit
  99d73a8c  ann opened it
  13390365  ann: I can reproduce it.  (after 99d73a8c)
  duplicate: [open] Memory leak
    64b6d3ca  ann opened it  (after 2c11b782)
    621999c3  ann: duplicate of 99d73a8c  (after 3fe73c3b)
    b16d3ec1  ann: duplicate of 64b6d3ca  (after 621999c3)
    111411a6  ann: not a duplicate after all  (after b16d3ec1)
[open] Segfault when quitting
  2c11b782  ann opened it  (after 13390365)
  d3d92c79  ann: duplicate of 00000000  (after 64b6d3ca)
  d06e30dc  ann: duplicate of 13390365  (after d3d92c79)
  83a4fa22  ann: duplicate of 99d73a8c perhaps  (after d06e30dc)
  3fe73c3b  ann: Duplicate of 99d73a8c  (after 83a4fa22)

Syncs         0
Round trips   0
Retries       0
Holes chased  0
Events moved  0  (0 redundant)
Filter bytes  0
Messages      0  (0 lost, 0 repeated)
All laptops agree.
