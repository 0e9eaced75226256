== ann, bob: 1 issue, 5 events shown, 0 hidden
[open] Crash on start
  a83bce66  ann opened it
  1894a4a2  ann: I can reproduce it  (after a83bce66)
  28c6b6b9  ann: It needs an empty file  (after 1894a4a2)
  7dcfd06e  ann: It began with 2.1  (after 28c6b6b9)
  f353339f  ann: I have a fix  (after 7dcfd06e)

== cat, dan: 1 issue, 6 events shown, 0 hidden
[closed] Crash on start
  a83bce66  ann opened it
  1894a4a2  ann: I can reproduce it  (after a83bce66)
  28c6b6b9  ann: It needs an empty file  (after 1894a4a2)
  7dcfd06e  ann: It began with 2.1  (after 28c6b6b9)
  f353339f  ann: I have a fix  (after 7dcfd06e)
  834647f1  cat closed it  (after f353339f)

sync  caller  peer  result    round trips  retries  holes  events  redundant
   1  bob     ann   complete            3        0      0       5          0
   2  bob     ann   complete            1        0      0       0          0
   3  ann     cat   complete            4        0      0       5          0
   4  dan     cat   complete            3        0      0       6          0

Syncs          4  (4 complete)
Round trips   11  (1 sync took 1, 2 syncs took 3, 1 sync took 4)
Retries        0
Holes chased   0
Events moved  16  (0 redundant)
Filter bytes  27
Messages      26  (0 lost, 0 repeated)
The laptops differ.
