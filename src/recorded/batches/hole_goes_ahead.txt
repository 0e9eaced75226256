== bob, so far: 1 issue, 1 event shown, 2 hidden
[open] Typo in the guide
  3657ab07  bob opened it

== bob, so far: 2 issues, 5 events shown, 0 hidden
[open] Typo in the guide
  3657ab07  bob opened it
[open] Crash in version 2
  4cc6ca96  ann opened it
  65c8925b  ann: I can reproduce it  (after 4cc6ca96)
  9599f64e  ann: It needs an empty file  (after 65c8925b)
  fe146b39  ann: It began with 2.1  (after 9599f64e)

== ann, bob: 2 issues, 7 events shown, 0 hidden
[open] Typo in the guide
  3657ab07  bob opened it
[open] Crash in version 2
  4cc6ca96  ann opened it
  65c8925b  ann: I can reproduce it  (after 4cc6ca96)
  9599f64e  ann: It needs an empty file  (after 65c8925b)
  fe146b39  ann: It began with 2.1  (after 9599f64e)
  2ea516d4  ann: I have a fix  (after fe146b39)
  71cf72ec  ann: It has a test now  (after 2ea516d4)

sync  caller  peer  result    round trips  retries  holes  events  redundant
   1  bob     ann   complete            3        0      1       7          0

Syncs         1  (1 complete)
Round trips   3  (1 sync took 3)
Retries       0
Holes chased  1
Events moved  7  (0 redundant)
Filter bytes  3
Messages      7  (0 lost, 0 repeated)
All laptops agree.
