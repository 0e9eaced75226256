== bob, so far: 1 issue, 1 event shown, 4 hidden
[open] Typo in the guide
  3657ab07  bob opened it

== ann, bob: 2 issues, 9 events shown, 0 hidden
[closed] Typo in the guide
  3657ab07  bob opened it
  51b19945  ann: It is on page 2  (after 3657ab07, 91adaf7b)
  112cf2cc  ann closed it  (after 51b19945)
[open] Crash on start
  a83bce66  ann opened it
  1894a4a2  ann: I can reproduce it  (after a83bce66)
  28c6b6b9  ann: It needs an empty file  (after 1894a4a2)
  7dcfd06e  ann: It began with 2.1  (after 28c6b6b9)
  f353339f  ann: I have a fix  (after 7dcfd06e)
  91adaf7b  ann: It has a test now  (after f353339f)

sync  caller  peer  result    round trips  retries  holes  events  redundant
   1  bob     ann   gave up             5        0      5       5          0
   2  bob     ann   complete            2        0      0       4          0

Syncs          2  (1 complete, 1 gave up)
Round trips    7  (1 sync took 2)
Retries        0
Holes chased   5
Events moved   9  (0 redundant)
Filter bytes   4
Messages      16  (1 lost, 0 repeated)
All laptops agree.
