== bob, so far: 1 issue, 2 events shown, 0 hidden
[open] Segfault when quitting
  e13ac85f  bob opened it
  13277f42  bob: duplicate of 99d73a8c  (after e13ac85f)

== bob, so far: 1 issue, 3 events shown, 0 hidden
[open] Crash on exit
  99d73a8c  ann opened it
  duplicate: [open] Segfault when quitting
    e13ac85f  bob opened it
    13277f42  bob: duplicate of 99d73a8c  (after e13ac85f)

== ann, bob: 1 issue, 3 events shown, 0 hidden

Syncs         1  (1 complete)
Round trips   2  (1 sync took 2)
Retries       0
Holes chased  0
Events moved  3  (0 redundant)
Filter bytes  5
Messages      5  (0 lost, 0 repeated)
All laptops agree.
