== ann, bob: 2 issues, 13 events shown, 0 hidden
[open] Hang on exit
  a778187d  bob opened it
  e6fa43ae  bob: I can reproduce it  (after a778187d)
  a823140f  bob: It needs an empty file  (after e6fa43ae)
  8a418864  bob: It began with 2.1  (after a823140f)
  f1279a14  bob: I have a fix  (after 8a418864)
  4fcaaa8e  bob: It has a test now  (after f1279a14)
[open] Crash on start
  a83bce66  ann opened it
  1894a4a2  ann: I can reproduce it  (after a83bce66)
  28c6b6b9  ann: It needs an empty file  (after 1894a4a2)
  7dcfd06e  ann: It began with 2.1  (after 28c6b6b9)
  f353339f  ann: I have a fix  (after 7dcfd06e)
  91adaf7b  ann: It has a test now  (after f353339f)
  4622fa06  ann: The fix is merged  (after 91adaf7b)

sync  caller  peer  result    round trips  retries  holes  events  redundant
   1  bob     ann   complete            3        0      0      13          0

Syncs          1  (1 complete)
Round trips    3  (1 sync took 3)
Retries        0
Holes chased   0
Events moved  13  (0 redundant)
Filter bytes  17
Messages       7  (0 lost, 0 repeated)
All laptops agree.
