== ann, so far: 1 issue, 6 events shown, 0 hidden
[open, disputed] Crash on start
  a83bce66  ann opened it
  e97ec2a0  ann closed it  (after a83bce66)
  3922a11f  bob reopened it  (after e97ec2a0)
  d96564db  ann reopened it  (after e97ec2a0)
  da2d5215  bob closed it  (after 3922a11f)
  c8e4405b  ann: Is it fixed or not?  (after d96564db, da2d5215)

== bob, so far: 1 issue, 5 events shown, 0 hidden
[open, disputed] Crash on start
  a83bce66  ann opened it
  e97ec2a0  ann closed it  (after a83bce66)
  3922a11f  bob reopened it  (after e97ec2a0)
  d96564db  ann reopened it  (after e97ec2a0)
  da2d5215  bob closed it  (after 3922a11f)

== ann, bob: 1 issue, 7 events shown, 0 hidden
[closed] Crash on start
  a83bce66  ann opened it
  e97ec2a0  ann closed it  (after a83bce66)
  3922a11f  bob reopened it  (after e97ec2a0)
  d96564db  ann reopened it  (after e97ec2a0)
  da2d5215  bob closed it  (after 3922a11f)
  c8e4405b  ann: Is it fixed or not?  (after d96564db, da2d5215)
  9da7c366  ann closed it  (after c8e4405b)

sync  caller  peer  result    round trips  retries  holes  events  redundant
   1  ann     bob   complete            2        0      0       2          0
   2  ann     bob   complete            2        0      0       3          0
   3  ann     bob   complete            2        0      0       2          0

Syncs          3  (3 complete)
Round trips    6  (3 syncs took 2)
Retries        0
Holes chased   0
Events moved   7  (0 redundant)
Filter bytes  13
Messages      15  (0 lost, 0 repeated)
All laptops agree.
