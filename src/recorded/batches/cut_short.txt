== bob, so far: 1 issue, 4 events shown, 0 hidden
[open] Crash on start
  a83bce66  ann opened it
  1894a4a2  ann: I can reproduce it  (after a83bce66)
  28c6b6b9  ann: It needs an empty file  (after 1894a4a2)
  7dcfd06e  ann: It began with 2.1  (after 28c6b6b9)

== ann, bob: 1 issue, 7 events shown, 0 hidden
[open] Crash on start
  a83bce66  ann opened it
  1894a4a2  ann: I can reproduce it  (after a83bce66)
  28c6b6b9  ann: It needs an empty file  (after 1894a4a2)
  7dcfd06e  ann: It began with 2.1  (after 28c6b6b9)
  f353339f  ann: I have a fix  (after 7dcfd06e)
  91adaf7b  ann: It has a test now  (after f353339f)
  4622fa06  ann: The fix is merged  (after 91adaf7b)

sync  caller  peer  result    round trips  retries  holes  events  redundant
   1  bob     ann   gave up             2        3      0       4          0
   2  bob     ann   complete            2        0      0       3          0

Syncs          2  (1 complete, 1 gave up)
Round trips    4  (1 sync took 2)
Retries        3
Holes chased   0
Events moved   7  (0 redundant)
Filter bytes  24
Messages      13  (4 lost, 0 repeated)
All laptops agree.
