== bob, so far: 1 issue, 4 events shown, 0 hidden
[closed] Crash on start
  a83bce66  ann opened it
  e97ec2a0  ann closed it  (after a83bce66)
  d96564db  ann reopened it  (after e97ec2a0)
  65b042da  bob closed it  (after d96564db)

== ann: 1 issue, 3 events shown, 0 hidden
[open] Crash on start
  a83bce66  ann opened it
  e97ec2a0  ann closed it  (after a83bce66)
  d96564db  ann reopened it  (after e97ec2a0)

== bob, cat: 1 issue, 5 events shown, 0 hidden
[open, disputed] Crash on start
  a83bce66  ann opened it
  e97ec2a0  ann closed it  (after a83bce66)
  6a9530b6  cat reopened it  (after e97ec2a0)
  d96564db  ann reopened it  (after e97ec2a0)
  65b042da  bob closed it  (after d96564db)

sync  caller  peer  result    round trips  retries  holes  events  redundant
   1  ann     bob   complete            2        0      0       2          0
   2  ann     cat   complete            2        0      0       2          0
   3  ann     bob   complete            2        0      0       1          0
   4  bob     cat   complete            2        0      0       3          0

Syncs          4  (4 complete)
Round trips    8  (4 syncs took 2)
Retries        0
Holes chased   0
Events moved   8  (0 redundant)
Filter bytes  20
Messages      20  (0 lost, 0 repeated)
The laptops differ.
