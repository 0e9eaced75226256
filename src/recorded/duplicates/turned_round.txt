== ann, so far: 1 issue, 4 events shown, 0 hidden
[open] Segfault when quitting
  ec77fc2c  ann opened it  (after 99d73a8c)
  9b1dcfab  ann: duplicate of 99d73a8c  (after ec77fc2c)
  duplicate: [open] Crash on exit
    99d73a8c  ann opened it
    20d5eb67  ann: duplicate of ec77fc2c  (after 9b1dcfab)

== ann: 1 issue, 5 events shown, 0 hidden
[open] Crash on exit
  99d73a8c  ann opened it
  20d5eb67  ann: duplicate of ec77fc2c  (after 9b1dcfab)
  063f0894  ann: not a duplicate  (after 20d5eb67)
  duplicate: [open] Segfault when quitting
    ec77fc2c  ann opened it  (after 99d73a8c)
    9b1dcfab  ann: duplicate of 99d73a8c  (after ec77fc2c)

Syncs         0
Round trips   0
Retries       0
Holes chased  0
Events moved  0  (0 redundant)
Filter bytes  0
Messages      0  (0 lost, 0 repeated)
All laptops agree.
