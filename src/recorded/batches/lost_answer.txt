== bob, so far: 1 issue, 4 events shown, 0 hidden
[open] Crash on start
  a83bce66  ann opened it
  1894a4a2  ann: I can reproduce it  (after a83bce66)
  28c6b6b9  ann: It needs an empty file  (after 1894a4a2)
  7dcfd06e  ann: It began with 2.1  (after 28c6b6b9)

== ann, bob: 1 issue, 6 events shown, 0 hidden
[open] Crash on start
  a83bce66  ann opened it
  1894a4a2  ann: I can reproduce it  (after a83bce66)
  28c6b6b9  ann: It needs an empty file  (after 1894a4a2)
  7dcfd06e  ann: It began with 2.1  (after 28c6b6b9)
  f353339f  ann: I have a fix  (after 7dcfd06e)
  91adaf7b  ann: It has a test now  (after f353339f)

sync  caller  peer  result    round trips  retries  holes  events  redundant
   1  ann     bob   complete            4        1      0       8          2

Syncs          1  (1 complete)
Round trips    4  (1 sync took 4)
Retries        1
Holes chased   0
Events moved   8  (2 redundant)
Filter bytes   9
Messages      11  (1 lost, 0 repeated)
All laptops agree.
